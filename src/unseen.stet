// The server's half of rule 14 in NOTES.md: which grounds have been restated without the knowledge
// of a draft's author. site/src/unseen_changes.stet keeps track of what they know.
part of state

// What the author of a draft knows. `begun` is the serial that was next as its form was first
// opened, and `told` has the later wordings that a refusal has told them of. With no `begun`, they
// know of no other restatement.
pub data Known { begun: Int? = none, told: List<WordingRef> = [] }

// The latest wording of each of these grounds that has been restated without their knowing.
pub fn State.unseen_among(self, _user: User, grounds: [Ref], known: Known) -> List<WordingRef> {
  claim if @is_in_order() {
    result.is_empty() == every ground in grounds { not @is_news(ground, known) }
  }

  grounds.filter_map(ground => @unseen_wording(ground, known))
}

fn State.unseen_wording(self, ground: Ref, known: Known) -> WordingRef? {
  claim if @is_in_order() { (result is not none) == @is_news(ground, known) }

  latest = try @latest_restatement(ground)
  wording = WordingRef { number: ground.number, version: latest.version }
  came_before_draft = known.begun is some(begun) and latest.turn.serial < begun
  if came_before_draft or known.told.has(wording) { none } else { wording }
}
