// Reading decisions. deciding.stet writes them. This file has the list of them all, and the reasons
// that one is shaken.
//
// The other queries are in parts, and not in modules of their own, since a query's address has its
// module's name, and open tabs and scripts go on calling /_calls/decisions/….
part decisions/forms
part decisions/map
part decisions/page
part decisions/stakes

import calls
import fields
import server/backend { User }
import ../share/entries { Entry, Ref, Standing, most_compared }
import ./log { Byline, Chain, Dependent, Snapshot }
import ./paging { Span }
import ./rechecks { AlsoConfirm, Candidate, ChangedGround, Recheck, ShownConfirmation }
import ./records { Statement, WordingRef }
import ./state { Change, Known, State }

pub data DecisionRow {
  number: Int,
  label: Text,
  title: Text,
  standing: Standing,
  is_to_recheck: Bool,
  author: Text,
  rests_on: Text,
}

pub DecisionRow is fields.Fields

spec fn is_standing_of(shown: Standing, db: State, decision: Ref) -> Bool {
  (shown is :shaken) == db.is_shaken(decision)
    and (shown is :withdrawn) == db.is_withdrawn(decision)
}

export query list(user: User, db: State) -> List<DecisionRow> {
  claim if db.is_in_order() {
    succeeds and every number: Int {
      db.is_saved(Ref.decision(number)) == any row in result { row.number == number }
    }
  }

  claim if db.is_in_order() {
    succeeds and every row in result { is_standing_of(row.standing, db, Ref.decision(row.number)) }
  }

  claim if db.is_in_order() {
    succeeds and every row in result {
      row.is_to_recheck == db.is_to_recheck(Ref.decision(row.number))
    }
  }

  snapshot = log.snapshot(db, user)
  all = snapshot.all(:decision)
  prove every number: Int {
    if db.is_in_order() and db.is_saved(Ref.decision(number)) {
      snapshot.entries.get(Ref.decision(number)) is some(entry) and all.has(entry)
    }
  }

  rows = all.map(entry => DecisionRow {
    number: entry.ref.number,
    label: entry.ref.label(),
    title: entry.title,
    standing: entry.standing,
    is_to_recheck: entry.is_to_recheck(),
    author: entry.author,
    rests_on: entry.grounds.map(ground => ground.label()).join(", "),
  })

  prove every i in 0..all.size { rows[i].number == all[i].ref.number }
  rows
}

// ## Reasons

// The ruling that felled an assumption, or the withdrawal of a decision.
pub data Downfall { note: Text, by: Byline }

fn downfall(db: State, user: User, entry: Entry) -> Downfall? {
  (note, signed) = try match entry.standing {
    :fallen => db.debate_on(user, entry.ref.number).latest_ruling.map(it => (it.note, it.signed))
    :withdrawn => db.withdrawal_of(user, entry.ref.number).map(it => (it.note, it.signed))
    else => none
  }

  Downfall { note, by: log.byline(db, signed) }
}

// One reason that a decision is shaken: a chain of grounds, and what happened to the last of them.
pub data Reason { chain: Chain, cause: Downfall }

pub fn with_causes(db: State, user: User, chains: [Chain]) -> List<Reason> {
  claim if succeeds { result.map(it => it.chain) == chains }
  claim if db.is_in_order()
      and (every chain in chains {
        every link in chain { log.is_true_to_rows(link, db) }
      }) {
    succeeds
  }

  var reasons = List<Reason>()
  for chain in chains {
    cause =
      downfall(db, user, chain[chain.size - 1]) else panic("a chain ends at what has given way")
    reasons.push(Reason { chain, cause })
  }

  reasons
}
