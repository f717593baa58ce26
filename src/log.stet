// The log in brief, as it stands now. No standing is ever saved. Each is worked out from the
// history when it's asked for, so none can be left behind by a change elsewhere.
part chains
part proofs/chains
part proofs/shaken

import calls
import server/backend { User }
import ../share/entries { Entry, Kind, Ref, Standing }
import ./links { Links, Reached, is_link }
import ./records { Signature }
import ./shaking { Entries }
import ./state { Restatements, State }

pub type Snapshot {
  pub readonly entries: Entries,
  upward: Links,  // From each entry to the decisions that rest on it.
  damage: Links,  // From each shaken decision to the grounds that shake it.
}
  claim every ref, entry in @entries { entry.ref == ref }
  claim shaking.is_upward(@upward, @entries)
  claim is_damage(@damage, @entries)

pub fn snapshot(db: State, user: User) -> Snapshot {
  claim if db.is_in_order() { succeeds and is_faithful(result.entries, db) }

  entries = marked_entries(db, user)
  Snapshot { upward: shaking.dependents(entries), damage: damage_in(entries), entries }
}

fn marked_entries(db: State, user: User) -> Entries {
  claim if db.is_in_order() { succeeds and is_faithful(result, db) }
  claim if succeeds {
    every ref, entry in result { entry.ref == ref }
  }

  saved = saved_entries(db, user)
  marked = shaking.mark_shaken(saved)
  prove if db.is_in_order() { agrees_with_rows(marked, db) }
  prove every ref, entry in marked {
    if db.is_in_order() { (entry.standing is :shaken) == db.is_shaken(ref) }
  } by {
    marked_is_shaken(db, saved, ref)
    shaken_is_marked(db, marked, ref)
  }

  marked
}

// The entries agree with the saved rows, and just those that the brief calls shaken are marked so.
pub spec fn is_faithful(entries: Entries, db: State) -> Bool {
  agrees_with_rows(entries, db)
    and (every ref, entry in entries { (entry.standing is :shaken) == db.is_shaken(ref) })
}

// There's an entry for all that's saved, and each says what its rows do.
spec fn agrees_with_rows(entries: Entries, db: State) -> Bool {
  are_true_to_rows(entries, db)
    and (every ref: Ref {
      if db.is_saved(ref) { entries.has(ref) }
    })
}

spec fn are_true_to_rows(entries: Entries, db: State) -> Bool {
  every ref, entry in entries { entry.ref == ref and is_true_to_rows(entry, db) }
}

pub spec fn is_true_to_rows(entry: Entry, db: State) -> Bool {
  db.is_saved(entry.ref)
    and entry.grounds == db.latest_grounds(entry.ref)
    and entry.has_changed_ground == db.has_changed_ground(entry.ref)
    and (entry.standing is :fallen) == db.has_fallen(entry.ref)
    and (entry.standing is :withdrawn) == db.is_withdrawn(entry.ref)
    and (entry.standing is :stands | :shaken | :withdrawn) == (entry.ref.kind is :decision)
}

fn saved_entries(db: State, user: User) -> Entries {
  claim if db.is_in_order() { succeeds and agrees_with_rows(result, db) }
  claim if succeeds {
    every ref, entry in result { entry.ref == ref and entry.standing is not :shaken }
  }

  var saved = Map<Ref, Entry>()
  (names, assumptions, decisions) =
    (db.all_names(), db.all_assumptions(user), db.all_decisions(user))
  restated = db.restatements_of(user, decisions.map(row => Ref.decision(row.0)))
  for at, (number, assumption) in assumptions {
    invariant if db.is_in_order() { are_true_to_rows(saved, db) }
    invariant every i in 0..at { saved.has(Ref.assumption(assumptions[i].0)) }

    author = names.get(assumption.author_id) else ""
    saved[Ref.assumption(number)] = assumption_entry(db, user, number, assumption.title, author)
  }

  for at, (number, decision) in decisions {
    invariant if db.is_in_order() { are_true_to_rows(saved, db) }
    invariant every row in assumptions { saved.has(Ref.assumption(row.0)) }
    invariant every i in 0..at { saved.has(Ref.decision(decisions[i].0)) }

    author = names.get(decision.author_id) else ""
    saved[Ref.decision(number)] = decision_entry(db, user, number, author, restated)
  }

  saved
}

fn assumption_entry(db: State, user: User, number: Int, title: Str, author: Str) -> Entry {
  claim if db.is_saved(Ref.assumption(number)) { succeeds }
  claim if succeeds {
    result.ref == Ref.assumption(number) and result.standing is not :shaken
  }

  claim if succeeds and db.is_in_order() { is_true_to_rows(result, db) }

  Entry {
    ref: Ref.assumption(number),
    title,
    author,
    standing: db.debate_on(user, number).standing(),
    grounds: [],
  }
}

fn decision_entry(
  db: State,
  user: User,
  number: Int,
  author: Str,
  restated: Restatements,
) -> Entry {
  proved require if db.is_in_order() {
    every ref: Ref { restated.get(ref) == db.last_restated(ref) }
  }

  claim if db.is_saved(Ref.decision(number)) and db.is_in_order() {
    succeeds and is_true_to_rows(result, db)
  }

  claim if succeeds {
    result.ref == Ref.decision(number) and result.standing is not :shaken
  }

  current = db.current_wording(user, number)
  statement = current.statement
  Entry {
    ref: Ref.decision(number),
    title: statement.title,
    author,
    standing: if db.withdrawal_of(user, number) is none { :stands } else { :withdrawn },
    has_changed_ground: db.is_changed_by(user, number, current, restated),
    grounds: statement.grounds,
  }
}

pub fn Snapshot.entry(self, ref: Ref) -> Entry {
  @entries.get(ref) else fail calls.not_found("There's no {ref.kind.name} {ref.label()}.")
}

pub fn Snapshot.all(self, kind: Kind) -> List<Entry> {
  claim every _, entry in @entries {
    if entry.ref.kind == kind { result.has(entry) }
  }

  @entries.values().filter(entry => entry.ref.kind == kind)
}

// A decision that's built on some entry. `through` is its ground on the shortest way down to that.
pub data Dependent { entry: Entry, through: Ref }

// The decisions that are built on an entry, directly or through others, nearest first. One
// that's withdrawn is listed too, since others may still rest on it.
pub fn Snapshot.built_on(self, base: Ref) -> List<Dependent> {
  claim never fails

  var found = List<Dependent>()
  for ref, step in links.follow(@upward, [base]) {
    if step.from is some(through) { found.push(Dependent { entry: @entry(ref), through }) }
  }

  found
}

// Just their names, with the entry's own.
pub fn Snapshot.at_or_above(self, base: Ref) -> List<Ref> {
  claim result.has(base)
  claim every ref, entry in @entries {
    every ground in entry.grounds {
      if result.has(ground) { result.has(ref) }
    }
  }

  reached = links.follow(@upward, [base])
  prove every ref, entry in @entries {
    every ground in entry.grounds { is_link(@upward, ground, ref) }
  }

  reached.keys()
}

// How many of those are still in force.
pub fn Snapshot.count_resting_on(self, base: Ref) -> Int {
  reached = links.follow(@upward, [base])
  reached.count((ref, _) => ref != base and @entries.get(ref)?.standing != :withdrawn)
}

// An entry, with all that it rests on and all that's built on it.
pub fn Snapshot.related_to(self, center: Ref) -> List<Entry> {
  all = @entries.values()
  downward = Map.of(all, entry => (entry.ref, entry.grounds))
  (below, above) = (links.follow(downward, [center]), links.follow(@upward, [center]))
  all.filter(entry => below.has(entry.ref) or above.has(entry.ref))
}

// A signature as the page shows it.
pub data Byline { name: Text, at: Moment }

pub fn byline(db: State, signed: Signature) -> Byline {
  Byline { name: db.name_of(signed.user_id), at: signed.at }
}
