// The log in brief, as it stands now. No standing is ever saved. Each is worked out from the
// history when it's asked for, so none can be left behind by a change elsewhere.
import calls
import server/backend { User }
import ../share/entries { Entry, Kind, Ref, Standing }
import ./links { Links }
import ./records { Remark, Signature }
import ./shaking { Entries }
import ./state { State }

pub type Snapshot {
  pub readonly entries: Entries,
  upward: Links,  // From each entry to the decisions that rest on it.
  damage: Links,  // From each shaken decision to the grounds that shake it.
}

pub fn snapshot(db: State, user: User) -> Snapshot {
  entries = shaking.mark_shaken(saved_entries(db, user))
  var damage = Map<Ref, List<Ref>>()
  for ref, entry in entries {
    if entry.standing is not :shaken { continue }
    damage[ref] = entry.grounds.filter(ground => entries.get(ground)?.standing.is_unsound() == true)
  }

  Snapshot { upward: shaking.dependents(entries), entries, damage }
}

fn saved_entries(db: State, user: User) -> Entries {
  var saved = Map<Ref, Entry>()
  for (number, assumption) in db.all_assumptions(user) {
    ref = Ref.assumption(number)
    saved[ref] = Entry {
      ref,
      title: assumption.title,
      author: db.name_of(assumption.signed.user_id),
      standing: standing_after(db.remarks_on(user, number)),
      grounds: [],
    }
  }

  for (number, decision) in db.all_decisions(user) {
    ref = Ref.decision(number)
    statement = db.current_wording(user, number).statement
    saved[ref] = Entry {
      ref,
      title: statement.title,
      author: db.name_of(decision.author_id),
      standing: if db.withdrawal_of(user, number) is none { :stands } else { :withdrawn },
      grounds: statement.grounds,
    }
  }

  saved
}

// An assumption's standing, given all that's been said about it, oldest first.
pub fn standing_after(remarks: [Remark]) -> Standing {
  // It has fallen just when the latest ruling says so. No challenge can fell it, or bring it back.
  claim (result is :fallen) == (any i in 0..remarks.size {
    remarks[i].kind is :ruled_false
      and (every j in i + 1..remarks.size { remarks[j].kind is :challenge })
  })

  ruling = remarks.last_where(remark => remark.kind is not :challenge)
  if ruling?.kind == :ruled_false { return :fallen }
  if remarks.last()?.kind == :challenge { :challenged } else { :holds }
}

pub fn Snapshot.entry(self, ref: Ref) -> Entry {
  @entries.get(ref) else fail calls.not_found("There's no {ref.kind.name} {ref.label()}.")
}

pub fn Snapshot.all(self, kind: Kind) -> List<Entry> {
  @entries.values().filter(entry => entry.ref.kind == kind)
}

// A decision that's built on some entry. `through` is its ground on the shortest way down to that.
pub data Dependent { entry: Entry, through: Ref }

// The decisions that are built on an entry, directly or through others, nearest first. One
// that's withdrawn is listed too, since others may still rest on it.
pub fn Snapshot.built_on(self, base: Ref) -> List<Dependent> {
  var found = List<Dependent>()
  for ref, step in links.follow(@upward, [base]) {
    if step.from is some(through) { found.push(Dependent { entry: @entry(ref), through }) }
  }

  found
}

// How many of those are still in force.
pub fn Snapshot.count_resting_on(self, base: Ref) -> Int {
  reached = links.follow(@upward, [base])
  reached.count((ref, _) => ref != base and @entries.get(ref)?.standing != :withdrawn)
}

// An entry, with all that it rests on and all that's built on it.
pub fn Snapshot.related_to(self, center: Ref) -> List<Entry> {
  all = @entries.values()
  downward = Map.of(all, entry => (entry.ref, entry.grounds))
  (below, above) = (links.follow(downward, [center]), links.follow(@upward, [center]))
  all.filter(entry => below.has(entry.ref) or above.has(entry.ref))
}

// Entries that each rest on the next, down to one that has fallen or been withdrawn.
pub type Chain = List<Entry>

// Why a decision is shaken: the shortest chain from each of its unsound grounds to each thing that
// has given way beneath that ground.
pub fn Snapshot.chains_under(self, decision: Entry) -> List<Chain> {
  var chains = List<Chain>()
  for ground in @damage.get(decision.ref) else [] {
    reached = links.follow(@damage, [ground])
    for ref, _ in reached {
      if not @damage.has(ref) {
        chains.push(links.way_to(reached, ref).map(link => @entry(link)))
      }
    }
  }

  chains
}

// A signature as the page shows it.
pub data Byline { name: Text, at: Moment }

pub fn byline(db: State, signed: Signature) -> Byline {
  Byline { name: db.name_of(signed.user_id), at: signed.at }
}
