// Reading decisions. deciding.stet writes them.
import calls
import fields
import server/backend { User }
import ../share/entries { Entry, Ref, Standing, most_compared }
import ./log { Byline, Chain, Dependent, Snapshot }
import ./paging { Span }
import ./rechecks { AlsoConfirm, Candidate, ChangedGround, Recheck, ShownConfirmation }
import ./records { Statement, WordingRef }
import ./state { Change, Known, State }

pub data DecisionRow {
  number: Int,
  label: Text,
  title: Text,
  standing: Standing,
  is_to_recheck: Bool,
  author: Text,
  rests_on: Text,
}

pub DecisionRow is fields.Fields

spec fn is_standing_of(shown: Standing, db: State, decision: Ref) -> Bool {
  (shown is :shaken) == db.is_shaken(decision)
    and (shown is :withdrawn) == db.is_withdrawn(decision)
}

export query list(user: User, db: State) -> List<DecisionRow> {
  claim if db.is_in_order() {
    succeeds and every number: Int {
      db.is_saved(Ref.decision(number)) == any row in result { row.number == number }
    }
  }

  claim if db.is_in_order() {
    succeeds and every row in result { is_standing_of(row.standing, db, Ref.decision(row.number)) }
  }

  claim if db.is_in_order() {
    succeeds and every row in result {
      row.is_to_recheck == db.is_to_recheck(Ref.decision(row.number))
    }
  }

  snapshot = log.snapshot(db, user)
  all = snapshot.all(:decision)
  prove every number: Int {
    if db.is_in_order() and db.is_saved(Ref.decision(number)) {
      snapshot.entries.get(Ref.decision(number)) is some(entry) and all.has(entry)
    }
  }

  rows = all.map(entry => DecisionRow {
    number: entry.ref.number,
    label: entry.ref.label(),
    title: entry.title,
    standing: entry.standing,
    is_to_recheck: entry.is_to_recheck(),
    author: entry.author,
    rests_on: entry.grounds.map(ground => ground.label()).join(", "),
  })

  prove every i in 0..all.size { rows[i].number == all[i].ref.number }
  rows
}

pub data ShownWording { statement: Statement, note: Text, by: Byline }

// The ruling that felled an assumption, or the withdrawal of a decision.
pub data Downfall { note: Text, by: Byline }

fn downfall(db: State, user: User, entry: Entry) -> Downfall? {
  (note, signed) = try match entry.standing {
    :fallen => db.debate_on(user, entry.ref.number).latest_ruling.map(it => (it.note, it.signed))
    :withdrawn => db.withdrawal_of(user, entry.ref.number).map(it => (it.note, it.signed))
    else => none
  }

  Downfall { note, by: log.byline(db, signed) }
}

// One reason that a decision is shaken: a chain of grounds, and what happened to the last of them.
pub data Reason { chain: Chain, cause: Downfall }

pub fn with_causes(db: State, user: User, chains: [Chain]) -> List<Reason> {
  claim if succeeds { result.map(it => it.chain) == chains }
  claim if db.is_in_order()
      and (every chain in chains {
        every link in chain { log.is_true_to_rows(link, db) }
      }) {
    succeeds
  }

  var reasons = List<Reason>()
  for chain in chains {
    cause =
      downfall(db, user, chain[chain.size - 1]) else panic("a chain ends at what has given way")
    reasons.push(Reason { chain, cause })
  }

  reasons
}

// What an author knows when they withdraw a decision: how it's worded, and how much rests on it.
pub data Stakes { number: Int, version: Int, resting_on_it: Int }

pub fn stakes(db: State, user: User, snapshot: Snapshot, number: Int) -> Stakes {
  Stakes {
    number,
    version: db.count_wordings(user, number),
    resting_on_it: snapshot.count_resting_on(Ref.decision(number)),
  }
}

// All that the Withdraw dialog shows.
pub data AtStake { title: Text, stakes: Stakes }

export query at_stake(user: User, db: State, number: Int) -> AtStake {
  snapshot = log.snapshot(db, user)
  AtStake {
    title: snapshot.entry(Ref.decision(number)).title,
    stakes: stakes(db, user, snapshot, number),
  }
}

pub data DecisionPage {
  entry: Entry,
  recorded: Byline,
  statement: Statement,
  grounds: List<Entry>,
  changed_grounds: List<ChangedGround>,
  under_changed_grounds: List<Entry>,
  reasons: List<Reason>,
  reasons_span: Span,
  built_on_it: List<Dependent>,
  wordings: List<ShownWording>,  // Oldest first.
  wordings_span: Span,
  earlier_statement: Statement?,           // What the first of those wordings replaced.
  confirmations: List<ShownConfirmation>,  // Oldest first.
  confirmations_span: Span,
  withdrawal: Downfall?,
  stakes: Stakes,
  recheck: Recheck,
  also: AlsoConfirm,  // It's empty unless it was asked for.
  may_confirm: Bool,
  may_revise: Bool,
  may_take_over: Bool,
}

export query one(
  user: User,
  db: State,
  number: Int,
  reasons_page: Int = 1,
  wordings_page: Int = 1,
  confirmations_page: Int = 1,
  with_also: Bool = false,
) -> DecisionPage {
  // Nobody who's signed in is refused it, whoever wrote it and however it stands.
  claim if db.is_in_order() and db.is_grounded() { succeeds == db.is_saved(Ref.decision(number)) }

  claim if succeeds and db.is_in_order() {
    is_standing_of(result.entry.standing, db, Ref.decision(number))
  }

  claim if succeeds and db.is_in_order() {
    result.entry.is_to_recheck() == db.is_to_recheck(Ref.decision(number))
  }

  // What an author would confirm is every changed ground, and they're sent each one's latest words.
  claim if succeeds and db.is_in_order() { db.are_changes_under(result.recheck.changes, number) }
  claim if succeeds {
    changes = result.recheck.changes
    result.changed_grounds.size == changes.size and every i in 0..changes.size {
      db.saved_wording(changes[i].number, changes[i].current)?.statement
        == result.changed_grounds[i].now
    }
  }

  // Nobody is told that a decision is shaken without being told why.
  claim if succeeds and db.is_in_order() {
    result.reasons.is_empty() != db.is_shaken(Ref.decision(number))
  }

  // No cause is missing from the trails, and the page that's asked for has a real chain for each of
  // its share of them.
  claim if succeeds and result.entry.standing is :shaken {
    now = log.snapshot(db, user)
    (all, span) = (now.trails_under(result.entry.ref), result.reasons_span)
    log.misses_no_cause(now.entries, result.entry.grounds, all)
      and (every trail in all { result.entry.grounds.has(trail.ground) })
      and span == paging.from_first(all.size, reasons_page)
      and log.spells_out(now.entries, all[span.start..span.end], result.reasons.map(it => it.chain))
  }

  // The pages share out every wording that was ever saved, and no other.
  claim if succeeds and db.is_in_order() {
    span = result.wordings_span
    span == paging.from_last(span.total, wordings_page) and every version: Int {
      (db.saved_wording(number, version) is not none) == (1 <= version <= span.total)
    }
  }

  // Whoever asks for a page is sent all of its share, in order and as they were saved.
  claim if succeeds {
    span = result.wordings_span
    result.wordings.size == span.end - span.start and every i in 0..result.wordings.size {
      db.saved_wording(number, span.start + i + 1) is some(saved)
        and result.wordings[i] == ShownWording {
          statement: saved.statement,
          note: saved.note,
          by: Byline { name: db.name_of(saved.signed.user_id), at: saved.signed.at },
        }
    }
  }

  claim if succeeds {
    db.saved_wording(number, result.wordings_span.total)?.statement == result.statement
  }

  snapshot = log.snapshot(db, user)
  entry = snapshot.entry(Ref.decision(number))
  current = db.current_wording(user, number)
  first = db.wording(user, number, 1) else panic("each decision has a wording")
  wordings_span = paging.from_last(db.count_wordings(user, number), wordings_page)
  wordings = db.wordings_of(user, number, wordings_span.start, wordings_span.end)
    .map(wording => ShownWording {
      statement: wording.statement,
      note: wording.note,
      by: log.byline(db, wording.signed),
    })

  trails = snapshot.trails_under(entry.ref)
  proof log.shaken_has_a_trail(db, snapshot.entries, entry, trails)
  reasons_span = paging.from_first(trails.size, reasons_page)
  chains = snapshot.chains_along(trails[reasons_span.start..reasons_span.end])

  recheck = rechecks.recheck(db, user, number)
  changed_grounds = recheck.changes.map(it => rechecks.spell_out(db, user, it))
  confirmations_span = paging.from_last(db.count_confirmations(user, number), confirmations_page)
  confirmations =
    db.confirmations_of(user, number, confirmations_span.start, confirmations_span.end)

  DecisionPage {
    entry,
    recorded: log.byline(db, first.signed),
    statement: current.statement,
    grounds: entry.grounds.map(ground => snapshot.entry(ground)),
    under_changed_grounds: rechecks.entries_under(snapshot, changed_grounds),
    changed_grounds,
    reasons: with_causes(db, user, chains),
    reasons_span,
    built_on_it: snapshot.built_on(entry.ref),
    wordings,
    wordings_span,
    earlier_statement: db.wording(user, number, wordings_span.start)?.statement,
    confirmations: confirmations.map(it => rechecks.shown_confirmation(db, user, it)),
    confirmations_span,
    withdrawal: downfall(db, user, entry),
    stakes: stakes(db, user, snapshot, number),
    also: if with_also {
      rechecks.also_confirm(db, user, snapshot, recheck)
    } else {
      AlsoConfirm {}
    },
    recheck,
    may_confirm: db.may_confirm(user.id, entry),
    may_revise: db.may_revise(user.id, number),
    may_take_over: db.may_take_over(number),
  }
}

// A form that's opened now was begun before any wording that has this serial, or a later one.
export query next_serial(_user: User, db: State) -> Int { db.next_serial() }

// What a draft's author has yet to be told about these grounds.
export query unseen(user: User, db: State, grounds: List<Ref>, known: Known) -> List<WordingRef> {
  db.unseen_among(user, grounds, known)
}

// Those of these decisions that the caller may confirm, as they are now.
export query candidates(user: User, db: State, numbers: List<Int>) -> List<Candidate> {
  wanted = Set.of(numbers)
  log.snapshot(db, user)
    .all(:decision)
    .filter(it => wanted.has(it.ref.number) and db.may_confirm(user.id, it))
    .map(it => rechecks.candidate(db, user, it))
}

pub type Changes = List<Change> where it.size <= most_compared

pub data Comparisons { grounds: List<ChangedGround>, beneath: List<Entry> }

// The changed grounds of 20 decisions may be too long for one reply, so they're asked for as
// needed.
export query compare(user: User, db: State, changes: Changes) -> Comparisons {
  if changes.any(it => it.current > db.count_wordings(user, it.number)) {
    fail calls.not_found("There's no such wording.")
  }

  grounds = changes.map(it => rechecks.spell_out(db, user, it))
  Comparisons { beneath: rechecks.entries_under(log.snapshot(db, user), grounds), grounds }
}

// Every entry in brief, with the assumptions first.
export query outline(user: User, db: State) -> List<Entry> {
  log.snapshot(db, user).entries.values()
}

// The part of the outline that's tied to an entry such as "D4". It's empty if there's no such
// entry.
export query related_to(user: User, db: State, label: Text) -> List<Entry> {
  snapshot = log.snapshot(db, user)
  center = snapshot.entries.keys().first_where(ref => ref.label() == label) else return []
  snapshot.related_to(center)
}
