// What has been restated since what. Like a standing, none of this is saved.
//
// A ground has changed beneath a decision if its `latest_restatement` has a later turn than the
// decision's `last_checked`. Each question here compares those two.
part of state

fn State.turn_of_wording(self, number: Int, version: Int) -> Turn {
  @wordings.read((number, version), it => it.turn()) else panic("the wordings have a gap")
}

data Restatement { version: Int, turn: Turn }

// An assumption has none, and nor has a decision that's still in its first wording.
fn State.latest_restatement(self, ground: Ref) -> Restatement? {
  claim if @is_in_order() { result?.turn == @last_restated(ground) }
  claim if result is some(latest) { @is_latest_version(ground.number, latest.version) }

  if ground.kind is :assumption or not @wordings.has((ground.number, 2)) { return none }
  version = @wordings.count_under(ground.number)
  Restatement { version, turn: @turn_of_wording(ground.number, version) }
}

pub spec fn State.last_restated(self, ref: Ref) -> Turn? {
  if ref.kind is :assumption or @saved_wording(ref.number, 2) is none { return none }
  latest = try @latest_wording(ref.number)
  Turn { serial: latest.serial, at: latest.signed.at }
}

// When a decision was last recorded, restated or confirmed, given its current wording.
fn State.last_checked(self, number: Int, current: Wording) -> Turn {
  latest = (number, @confirmations.count_under(number))
  confirmed = @confirmations.read(latest, it => it.turn()) else return current.turn()
  if confirmed > current.turn() { confirmed } else { current.turn() }
}

// ## Whether a ground has changed, for many decisions at once

// When each of some grounds was last restated. Many decisions rest on each, so this is looked up
// just once. It leaves out those that never were.
pub type Restatements = Map<Ref, Turn>

pub fn State.restatements_of(self, _user: User, grounds: [Ref]) -> Restatements {
  claim if @is_in_order() {
    every ref: Ref {
      result.get(ref) == if grounds.has(ref) { @last_restated(ref) } else { none }
    }
  }

  var restated = Map<Ref, Turn>()
  for at, ground in grounds {
    invariant every ref, turn in restated {
      if @is_in_order() { grounds.has(ref) and @last_restated(ref) == turn }
    }

    invariant every i in 0..at {
      if @is_in_order() {
        @last_restated(grounds[i]) is none or restated.has(grounds[i])
      }
    }

    if @latest_restatement(ground) is some(latest) { restated[ground] = latest.turn }
  }

  restated
}

// Whether one of those is a changed ground of a decision, given its current wording.
pub fn State.is_changed_by(
  self,
  _user: User,
  number: Int,
  current: Wording,
  restated: Restatements,
) -> Bool {
  checked = @last_checked(number, current)
  current.statement.grounds.any(it => restated.get(it) is some(turn) and turn > checked)
}

// The same for a decision's entry, which can often give the answer with no lookup.
pub fn State.is_entry_changed_by(self, user: User, entry: Entry, restated: Restatements) -> Bool {
  if not entry.grounds.any(it => restated.has(it)) { return false }

  // If no other ground could have changed, its mark is the answer.
  if entry.grounds.all(it => it.kind is :assumption or restated.has(it)) {
    return entry.has_changed_ground
  }

  number = entry.ref.number
  latest = (number, @wordings.count_under(number))
  @wordings.read(latest, current => @is_changed_by(user, number, current, restated))
    else panic("each decision has a wording")
}

// ## Which grounds have changed beneath one decision, and how

// A ground that has changed: the decision's number, and which of its wordings are compared.
pub data Change { number: Int, relied_on: Int, current: Int } where 1 <= relied_on < current

// They're all of a decision's changed grounds and no others, each at its latest wording.
pub spec fn State.are_changes_under(self, changes: [Change], number: Int) -> Bool {
  grounds = @latest_grounds(Ref.decision(number))
  (every change in changes {
    grounds.has(Ref.decision(change.number))
      and @is_restated_since(Ref.decision(change.number), number)
      and @is_latest_version(change.number, change.current)
  })
    and (every ground in grounds {
      if @is_restated_since(ground, number) {
        any change in changes { change.number == ground.number }
      }
    })
}

// In the order of the decision's grounds.
pub fn State.changes_under(self, user: User, number: Int) -> List<Change> {
  claim if @is_in_order() and @is_saved(Ref.decision(number)) {
    succeeds and @are_changes_under(result, number)
  }

  current = @current_wording(user, number)
  checked = @last_checked(number, current)
  current.statement.grounds.filter_map(ground => @change_since(ground, checked))
}

fn State.change_since(self, ground: Ref, checked: Turn) -> Change? {
  claim if @is_in_order() {
    (result is not none) == (@last_restated(ground) is some(turn) and turn > checked)
  }

  claim if result is some(change) {
    change.number == ground.number and @is_latest_version(change.number, change.current)
  }

  latest = try @latest_restatement(ground)
  if latest.turn <= checked { return none }

  // A history can be long, so this halves it until the two are side by side.
  var relied_on = 1, unseen = latest.version
  while relied_on + 1 < unseen {
    middle = relied_on + (unseen - relied_on) / 2
    if @turn_of_wording(ground.number, middle) > checked {
      unseen = middle
    } else {
      relied_on = middle
    }
  }

  Change { number: ground.number, relied_on, current: latest.version }
}
