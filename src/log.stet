// The log in brief, as it stands now. No standing is ever saved. Each is worked out from the
// history when it's asked for, so none can be left behind by a change elsewhere.
import calls
import server/backend { User }
import ../share/entries { Entry, Ref, Standing }
import ./account
import ./links { Links }
import ./records { Remark, Signature }
import ./shaking { Entries }
import ./state { State }

pub type Snapshot { pub readonly entries: Entries, upward: Links }

pub fn snapshot(db: State, user: User) -> Snapshot {
  var saved = Map<Ref, Entry>()
  for (number, assumption) in db.all_assumptions(user) {
    ref = Ref.assumption(number)
    saved[ref] = Entry {
      ref,
      title: assumption.title,
      author: account.name_of(db, assumption.signed.user_id),
      standing: standing_after(db.remarks_on(user, number)),
      grounds: [],
    }
  }

  Snapshot { entries: shaking.mark_shaken(saved), upward: shaking.dependents(saved) }
}

// An assumption's standing, given all that's been said about it, oldest first.
pub fn standing_after(remarks: [Remark]) -> Standing {
  // It has fallen just when the latest ruling says so. No challenge can fell it, or bring it back.
  claim (result is :fallen) == (any i in 0..remarks.size {
    remarks[i].kind is :ruled_false
      and (every j in i + 1..remarks.size { remarks[j].kind is :challenge })
  })

  ruling = remarks.last_where(remark => remark.kind is not :challenge)
  if ruling?.kind == :ruled_false { return :fallen }
  if remarks.last()?.kind == :challenge { :challenged } else { :holds }
}

pub fn Snapshot.entry(self, ref: Ref) -> Entry {
  @entries.get(ref) else fail calls.not_found("There's no {ref.kind.name} {ref.label()}.")
}

// A signature as the page shows it.
pub data Byline { name: Text, at: Moment }

pub fn byline(db: State, signed: Signature) -> Byline {
  Byline { name: account.name_of(db, signed.user_id), at: signed.at }
}
