// What a decision's screens say about the grounds that have changed beneath it.
import server/backend { User }
import ../share/entries { Entry, Ref }
import ./log { Byline, Snapshot }
import ./records { Statement }
import ./state { Change, State }

// `note` and `by` are the latest restatement's.
pub data ChangedGround { change: Change, was: Statement, now: Statement, note: Text, by: Byline }

pub fn spell_out(db: State, user: User, change: Change) -> ChangedGround {
  was = db.wording(user, change.number, change.relied_on) else panic("the wordings have a gap")
  now = db.wording(user, change.number, change.current) else panic("the wordings have a gap")
  ChangedGround {
    change,
    was: was.statement,
    now: now.statement,
    note: now.note,
    by: log.byline(db, now.signed),
  }
}

// All that they rested on then, or rest on now. They may share most of it, so it's sent just once.
pub fn entries_under(snapshot: Snapshot, changed: [ChangedGround]) -> List<Entry> {
  refs = Set.of(changed.flat_map(it => it.was.grounds + it.now.grounds))
  var found = List<Entry>()
  for ref, entry in snapshot.entries {
    if refs.has(ref) { found.push(entry) }
  }

  found
}
