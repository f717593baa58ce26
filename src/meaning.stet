// What the saved rows say, in the brief's terms. None of this is ever run. The queries are proved
// against it, so it shares no helper with them.
part of state

pub spec fn State.saved_wording(self, number: Int, version: Int) -> Wording? {
  @wordings.row((number, version))
}

pub spec fn State.latest_wording(self, number: Int) -> Wording? {
  count = @wordings.count_in(:under(number))
  if count > Int.max_value() { none } else { @wordings.row((number, count)) }
}

pub spec fn State.saved_remark(self, number: Int, place: Int) -> Remark? {
  @remarks.row((number, place))
}

pub spec fn State.is_saved(self, ref: Ref) -> Bool {
  match ref.kind {
    :assumption => @assumptions.row(ref.number) is not none
    :decision => @decisions.row(ref.number) is not none
  }
}

// Its latest ruling is that it's false.
pub spec fn State.has_fallen(self, ref: Ref) -> Bool {
  ref.kind is :assumption and @is_saved(ref) and any place: Int {
    @remarks.row((ref.number, place))?.kind == :ruled_false and every later: Int {
      if later > place {
        @remarks.row((ref.number, later))?.kind is none | some(:challenge)
      }
    }
  }
}

pub spec fn State.author_of(self, number: Int) -> Text? { @decisions.row(number)?.author_id }

pub spec fn State.is_withdrawn(self, ref: Ref) -> Bool {
  ref.kind is :decision and @is_saved(ref) and @withdrawals.row(ref.number) is not none
}

pub spec fn State.has_given_way(self, ref: Ref) -> Bool { @has_fallen(ref) or @is_withdrawn(ref) }

pub spec fn State.latest_grounds(self, ref: Ref) -> [Ref] { grounds_in(@wordings, ref) }

// Whether some chain of grounds leads down from one entry to the other. It may have no links.
pub spec fn State.reaches(self, from: Ref, to: Ref) -> Bool { reaches_in(@wordings, from, to) }

pub spec fn State.has_chain(self, from: Ref, to: Ref, length: Int) -> Bool {
  has_chain(@wordings, from, to, length)
}

// The brief's central rule.
pub spec fn State.is_shaken(self, ref: Ref) -> Bool {
  ref.kind is :decision
    and not @is_withdrawn(ref)
    and any cause: Ref { @reaches(ref, cause) and @has_given_way(cause) }
}

// Every decision rests only on what's in the log, and never on itself, even through others.
pub spec fn State.is_grounded(self) -> Bool {
  has_no_circle(@wordings) and every ref: Ref {
    every ground in @latest_grounds(ref) { @is_saved(ground) }
  }
}

pub proof fn an_empty_log_is_grounded() { claim State {}.is_grounded() }

// ## Rechecks

pub spec fn State.latest_confirmation(self, number: Int) -> Confirmation? {
  count = @confirmations.count_in(:under(number))
  if count > Int.max_value() { none } else { @confirmations.row((number, count)) }
}

pub spec fn State.times_confirmed(self, number: Int) -> Int {
  @confirmations.count_in(:under(number))
}

pub spec fn State.differs_only_in_confirmations(self, before: State) -> Bool {
  identical(self, State { ..before, confirmations: @confirmations })
}

pub spec fn State.is_latest_version(self, number: Int, version: Int) -> Bool {
  version == @wordings.count_in(:under(number))
}

// The clock only orders the old wordings, which share a serial.
spec fn is_saved_after(wording: Wording, serial: Int, at: Moment) -> Bool {
  if wording.serial == serial { wording.signed.at > at } else { wording.serial > serial }
}

// The ground has been restated since that decision was last recorded, restated or confirmed.
pub spec fn State.is_restated_since(self, ground: Ref, number: Int) -> Bool {
  if ground.kind is :assumption or @saved_wording(ground.number, 2) is none { return false }
  restated = @latest_wording(ground.number) else return false
  worded = @latest_wording(number) else return false
  is_saved_after(restated, worded.serial, worded.signed.at) and match @latest_confirmation(number) {
    none => true
    some(confirmed) => is_saved_after(restated, confirmed.serial, confirmed.signed.at)
  }
}

pub spec fn State.has_changed_ground(self, ref: Ref) -> Bool {
  any ground in @latest_grounds(ref) { @is_restated_since(ground, ref.number) }
}

pub spec fn State.is_to_recheck(self, ref: Ref) -> Bool {
  @has_changed_ground(ref) and not @is_withdrawn(ref) and not @is_shaken(ref)
}

// The ground has been restated since a draft was begun, and its author hasn't been told of that.
pub spec fn State.is_news(self, ground: Ref, known: Known) -> Bool {
  if ground.kind is :assumption or @saved_wording(ground.number, 2) is none { return false }
  restated = @latest_wording(ground.number) else return false
  (if known.begun is some(begun) { restated.serial >= begun }) and not any told in known.told {
    told.number == ground.number and @is_latest_version(told.number, told.version)
  }
}

// None of its grounds has changed, and it's a change to any other decision that rests on it.
pub spec fn State.is_last_word(self, number: Int) -> Bool {
  not @has_changed_ground(Ref.decision(number)) and every other: Int {
    if other != number and @latest_grounds(Ref.decision(other)).has(Ref.decision(number)) {
      @is_restated_since(Ref.decision(number), other)
    }
  }
}

// ## Chains of grounds
// These take only the wordings, so a proof can see that no other table matters to them.

type Wordings = store.Table<(Int, Int), Wording>

// Unlike an Int of the code's, this has no limit.
pub spec data Length { links: Int }

spec fn grounds_in(wordings: Wordings, ref: Ref) -> [Ref] {
  count = wordings.count_in(:under(ref.number))
  if ref.kind is :assumption or count > Int.max_value() { return [] }
  latest = wordings.row((ref.number, count)) else return []
  latest.statement.grounds
}

spec fn has_chain(wordings: Wordings, from: Ref, to: Ref, length: Int) -> Bool {
  if length <= 0 { return from == to }
  any ground in grounds_in(wordings, from) { has_chain(wordings, ground, to, length - 1) }
}

spec fn reaches_in(wordings: Wordings, from: Ref, to: Ref) -> Bool {
  any length: Length { has_chain(wordings, from, to, length.links) }
}

spec fn has_no_circle(wordings: Wordings) -> Bool {
  every ref: Ref {
    every ground in grounds_in(wordings, ref) { not reaches_in(wordings, ground, ref) }
  }
}
