// What needs another look.
import server/backend { User }
import ../share/entries { Entry, Ref, Standing }
import ./decisions { Downfall, Reason, Stakes }
import ./log { Byline, Chain, Snapshot }
import ./rechecks
import ./rulings { ShownRemark }
import ./state { State }

// One fall can shake most of the log, so each list stops here, and the page links to the rest.
const most_listed = 20
const most_reasons = 3
const most_changes = 3

// A chain can be as long as the log, so only this many entries are sent from each of its ends.
const end_size = 5

pub data Totals {
  standing: Int,
  shaken: Int,
  challenged: Int,
  fallen: Int,
  shaken_and_mine: Int,
  to_recheck: Int,
  to_recheck_and_mine: Int,
}

// The entries that a chain leaves out, which would come just before the one that's `at`.
pub data Gap { at: Size, size: Size }

pub data BriefReason { chain: Chain, gap: Gap?, cause: Downfall }

pub data ShakenDecision {
  entry: Entry,
  reasons: List<BriefReason>,
  more_reasons: Int,
  stakes: Stakes,
}

// A changed ground in brief. `was` and `now` are its titles.
pub data BriefChange { ground: Ref, was: Text, now: Text, note: Text, by: Byline }

pub data DecisionToRecheck {
  entry: Entry,
  changes: List<BriefChange>,
  more_changes: Int,
  stakes: Stakes,
}

pub data Doubt { entry: Entry, open_challenges: List<ShownRemark>, more_challenges: Int }

pub data Review {
  is_log_empty: Bool,
  totals: Totals,
  mine: List<ShakenDecision>,
  mine_to_recheck: List<DecisionToRecheck>,
  others: List<Entry>,
  doubts: List<Doubt>,
}

export query summary(user: User, db: State) -> Review {
  snapshot = log.snapshot(db, user)
  (shaken, challenged) = (all_that(snapshot, :shaken), all_that(snapshot, :challenged))

  // Those that rest directly on what gave way come first, since restating them may steady the rest.
  mine = shaken
    .filter(entry => db.is_author(user, entry.ref.number))
    .sorted_by(
      entry => not entry.grounds.any(
        ground => snapshot.entries.get(ground)?.standing.has_given_way() == true
      )
    )

  to_recheck = snapshot.entries.values().filter(entry => entry.is_to_recheck())
  mine_to_recheck = to_recheck.filter(entry => db.is_author(user, entry.ref.number))

  Review {
    is_log_empty: snapshot.entries.is_empty(),
    totals: Totals {
      standing: all_that(snapshot, :stands).size,
      shaken: shaken.size,
      challenged: challenged.size,
      fallen: all_that(snapshot, :fallen).size,
      shaken_and_mine: mine.size,
      to_recheck: to_recheck.size,
      to_recheck_and_mine: mine_to_recheck.size,
    },
    mine: first(mine, most_listed).map(entry => explain(db, user, snapshot, entry)),
    mine_to_recheck: first(mine_to_recheck, most_listed)
      .map(entry => with_changes(db, user, snapshot, entry)),
    others: first(shaken.filter(entry => not db.is_author(user, entry.ref.number)), most_listed),
    doubts: first(challenged, most_listed).map(entry => doubt(db, user, entry)),
  }
}

// How many things are waiting for this person: their decisions that are shaken or to recheck, and
// an architect's rulings.
export query waiting_count(user: User, db: State) -> Int {
  // Nobody whose decision is shaken is told that nothing's waiting.
  claim every number: Int {
    if db.is_in_order() and db.is_author(user, number) and db.is_shaken(Ref.decision(number)) {
      succeeds and result > 0
    }
  }

  // Nor is anyone whose decision is to recheck.
  claim every number: Int {
    if db.is_in_order() and db.is_author(user, number) and db.is_to_recheck(Ref.decision(number)) {
      succeeds and result > 0
    }
  }

  log.snapshot(db, user).entries.count((ref, entry) => match entry.standing {
    :shaken => db.is_author(user, ref.number)
    :stands => entry.is_to_recheck() and db.is_author(user, ref.number)
    :challenged => state.is_architect(user)
    else => false
  })
}

fn all_that(snapshot: Snapshot, standing: Standing) -> List<Entry> {
  snapshot.entries.values().filter(entry => entry.standing == standing)
}

fn first<T: Copy + Owned>(items: [T], count: Size) -> List<T> { items[..min(items.size, count)] }

fn explain(db: State, user: User, snapshot: Snapshot, entry: Entry) -> ShakenDecision {
  trails = snapshot.trails_under(entry.ref)
  chains = snapshot.chains_along(first(trails, most_reasons))
  ShakenDecision {
    entry,
    reasons: decisions.with_causes(db, user, chains).map(abridge),
    more_reasons: trails.size - chains.size,
    stakes: decisions.stakes(db, user, snapshot, entry.ref.number),
  }
}

fn abridge(reason: Reason) -> BriefReason {
  claim result.chain.size <= 10
  claim result.chain.size + (result.gap?.size else 0) == reason.chain.size
  claim result.chain.first() == reason.chain.first() and result.chain.last() == reason.chain.last()

  (chain, cause) = (reason.chain, reason.cause)
  if chain.size <= 2 * end_size { return BriefReason { chain, gap: none, cause } }
  BriefReason {
    chain: chain[..end_size] + chain[chain.size - end_size..],
    gap: Gap { at: end_size, size: chain.size - 2 * end_size },
    cause,
  }
}

fn with_changes(db: State, user: User, snapshot: Snapshot, entry: Entry) -> DecisionToRecheck {
  all = db.changes_under(user, entry.ref.number)
  changes = first(all, most_changes).map(change => {
    ground = rechecks.spell_out(db, user, change)
    BriefChange {
      ground: Ref.decision(change.number),
      was: ground.was.title,
      now: ground.now.title,
      note: ground.note,
      by: ground.by,
    }
  })

  DecisionToRecheck {
    entry,
    more_changes: all.size - changes.size,
    changes,
    stakes: decisions.stakes(db, user, snapshot, entry.ref.number),
  }
}

fn doubt(db: State, user: User, entry: Entry) -> Doubt {
  debate = db.debate_on(user, entry.ref.number)
  (count, end) = (min(debate.open_challenges, most_listed), debate.remark_count)
  Doubt {
    entry,
    open_challenges: rulings.shown_remarks(db, user, entry.ref.number, end - count, end),
    more_challenges: debate.open_challenges - count,
  }
}
