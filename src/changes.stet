// What has been restated since what. Like a standing, none of this is saved.
part of state

// A place in the order of saving: a serial and a time. Only rows that were saved together share a
// serial, apart from the old ones that have 0, so the clock only decides between those.
pub type Turn = (Int, Moment)

fn State.turn_of_wording(self, number: Int, version: Int) -> Turn {
  @wordings.read((number, version), it => (it.serial, it.signed.at))
    else panic("the wordings have a gap")
}

// When a decision was last recorded, restated or confirmed, given its current wording.
pub fn State.last_checked(self, _user: User, number: Int, current: Wording) -> Turn {
  @or_confirmed(number, (current.serial, current.signed.at))
}

fn State.or_confirmed(self, number: Int, worded: Turn) -> Turn {
  latest = (number, @confirmations.count_under(number))
  confirmed = @confirmations.read(latest, it => (it.serial, it.signed.at)) else return worded
  if confirmed > worded { confirmed } else { worded }
}

// When each decision was last restated. It leaves out those that never were.
pub type Restatements = Map<Ref, Turn>

pub spec fn State.last_restated(self, ref: Ref) -> Turn? {
  if ref.kind is :assumption or @saved_wording(ref.number, 2) is none { return none }
  latest = try @latest_wording(ref.number)
  (latest.serial, latest.signed.at)
}

pub fn State.restatements(self, _user: User) -> Restatements {
  claim if @is_in_order() {
    every ref: Ref { result.get(ref) == @last_restated(ref) }
  }

  var latest = Map<Ref, Turn>()
  numbers = @decisions.all().keys()
  for at, number in numbers {
    invariant every ref, turn in latest { @last_restated(ref) == turn }
    invariant every i in 0..at {
      @saved_wording(numbers[i], 2) is none or latest.has(Ref.decision(numbers[i]))
    }

    if @wordings.has((number, 2)) {
      latest[Ref.decision(number)] = @turn_of_wording(number, @wordings.count_under(number))
    }
  }

  latest
}

// What the author of a draft knows. `begun` is the serial that was next as its form was first
// opened, and `told` has the later wordings that a refusal has told them of. With no `begun`, they
// know of no other restatement.
pub data Known { begun: Int? = none, told: List<WordingRef> = [] }

// The latest wording of each of these grounds that has been restated without their knowing.
pub fn State.unseen_among(self, _user: User, grounds: [Ref], known: Known) -> List<WordingRef> {
  claim if @is_in_order() {
    result.is_empty() == every ground in grounds { not @is_news(ground, known) }
  }

  grounds.filter_map(ground => @unseen_wording(ground, known))
}

fn State.unseen_wording(self, ground: Ref, known: Known) -> WordingRef? {
  claim if @is_in_order() { (result is not none) == @is_news(ground, known) }

  if ground.kind is :assumption { return none }
  latest = WordingRef { number: ground.number, version: @wordings.count_under(ground.number) }
  if latest.version <= 1 or known.told.has(latest) { return none }
  serial = @turn_of_wording(latest.number, latest.version).0
  if known.begun is some(begun) and serial < begun { none } else { latest }
}

// A ground that has changed: the decision's number, and which of its wordings are compared.
pub data Change { number: Int, relied_on: Int, current: Int } where 1 <= relied_on < current

// They're all of a decision's changed grounds and no others, each at its latest wording.
pub spec fn State.are_changes_under(self, changes: [Change], number: Int) -> Bool {
  grounds = @latest_grounds(Ref.decision(number))
  (every change in changes {
    grounds.has(Ref.decision(change.number))
      and @is_restated_since(Ref.decision(change.number), number)
      and @is_latest_version(change.number, change.current)
  })
    and (every ground in grounds {
      if @is_restated_since(ground, number) {
        any change in changes { change.number == ground.number }
      }
    })
}

// In the order of the decision's grounds.
pub fn State.changes_under(self, user: User, number: Int) -> List<Change> {
  claim if @is_in_order() and @is_saved(Ref.decision(number)) {
    succeeds and @are_changes_under(result, number)
  }

  current = @current_wording(user, number)
  checked = @last_checked(user, number, current)
  current.statement.grounds.filter_map(ground => @change_since(ground, checked))
}

// When each of these changed grounds was last restated.
pub fn State.restatements_in(self, _user: User, changes: [Change]) -> Restatements {
  Map.of(changes, it => (Ref.decision(it.number), @turn_of_wording(it.number, it.current)))
}

// Whether one of those is a changed ground of this decision too.
pub fn State.is_changed_by(self, _user: User, decision: Entry, restated: Restatements) -> Bool {
  if not decision.grounds.any(it => restated.has(it)) { return false }

  // If no other ground could have changed, its mark is the answer, which saves three lookups.
  if decision.grounds.all(it => it.kind is :assumption or restated.has(it)) {
    return decision.has_changed_ground
  }

  number = decision.ref.number
  checked = @or_confirmed(number, @turn_of_wording(number, @wordings.count_under(number)))
  decision.grounds.any(it => restated.get(it) is some(turn) and turn > checked)
}

fn State.change_since(self, ground: Ref, checked: Turn) -> Change? {
  claim if @is_in_order() {
    (result is not none) == (@last_restated(ground) is some(turn) and turn > checked)
  }

  claim if result is some(change) {
    change.number == ground.number and @is_latest_version(change.number, change.current)
  }

  if ground.kind is :assumption { return none }
  current = @wordings.count_under(ground.number)
  if current <= 1 or @turn_of_wording(ground.number, current) <= checked { return none }

  // A history can be long, so this halves it until the two are side by side.
  var relied_on = 1, unseen = current
  while relied_on + 1 < unseen {
    middle = relied_on + (unseen - relied_on) / 2
    if @turn_of_wording(ground.number, middle) > checked {
      unseen = middle
    } else {
      relied_on = middle
    }
  }

  Change { number: ground.number, relied_on, current }
}
