// What a decision's screens say about the grounds that have changed beneath it, and about the
// changes that its author has accepted.
import server/backend { User }
import ../share/entries { Entry, Ref }
import ./log { Byline, Snapshot }
import ./records { Confirmation, Statement, Wording, WordingRef }
import ./state { Change, State }

// `note` and `by` are the latest restatement's.
pub data ChangedGround { change: Change, was: Statement, now: Statement, note: Text, by: Byline }

pub fn spell_out(db: State, user: User, change: Change) -> ChangedGround {
  was = wording(db, user, change.number, change.relied_on)
  now = wording(db, user, change.number, change.current)
  ChangedGround {
    change,
    was: was.statement,
    now: now.statement,
    note: now.note,
    by: log.byline(db, now.signed),
  }
}

// All that they rested on then, or rest on now. They may share most of it, so it's sent just once.
pub fn entries_under(snapshot: Snapshot, changed: [ChangedGround]) -> List<Entry> {
  refs = Set.of(changed.flat_map(it => it.was.grounds + it.now.grounds))
  var found = List<Entry>()
  for ref, entry in snapshot.entries {
    if refs.has(ref) { found.push(entry) }
  }

  found
}

// What an author knows when they confirm a decision: how it's worded, and how its grounds are. A
// new wording of any ground adds to `changes`, or alters one of them.
pub data Recheck { number: Int, version: Int, changes: List<Change> }

pub fn recheck(db: State, user: User, number: Int) -> Recheck {
  Recheck {
    number,
    version: db.count_wordings(user, number),
    changes: db.changes_under(user, number),
  }
}

// A decision that its author may confirm along with another.
pub data Candidate { title: Text, recheck: Recheck }

pub fn candidate(db: State, user: User, entry: Entry) -> Candidate {
  Candidate { title: entry.title, recheck: recheck(db, user, entry.ref.number) }
}

const most_candidates = 20

pub data AlsoConfirm { listed: List<Candidate> = [], more: Int = 0 }

// The author's other decisions to recheck that share a changed ground with this one, in order.
pub fn also_confirm(db: State, user: User, snapshot: Snapshot, first: Recheck) -> AlsoConfirm {
  if not db.is_author(user, first.number) { return AlsoConfirm {} }
  restated = db.restatements_of(user, first.changes.map(it => Ref.decision(it.number)))
  var also = AlsoConfirm {}
  for ref, entry in snapshot.entries {
    if not entry.is_to_recheck() or ref.number == first.number { continue }
    if not db.is_entry_changed_by(user, entry, restated) or not db.is_author(user, ref.number) {
      continue
    }

    if also.listed.size < most_candidates {
      also.listed.push(candidate(db, user, entry))
    } else {
      also.more += 1
    }
  }

  also
}

pub data AcceptedWording { wording: WordingRef, title: Text }

pub data ShownConfirmation { accepted: List<AcceptedWording>, note: Text, by: Byline }

pub fn shown_confirmation(db: State, user: User, saved: Confirmation) -> ShownConfirmation {
  ShownConfirmation {
    accepted: saved.accepted.map(it => AcceptedWording {
      wording: it,
      title: wording(db, user, it.number, it.version).statement.title,
    }),
    note: saved.note,
    by: log.byline(db, saved.signed),
  }
}

fn wording(db: State, user: User, number: Int, version: Int) -> Wording {
  db.wording(user, number, version) else panic("no wording is ever removed")
}
