// The log has two kinds of entry: assumptions and decisions. This is how the server and the page
// both refer to them.

pub table Kind | letter: Str {
  assumption   | "A"
  decision     | "D"
}

// Names an entry as people do, such as A3 or D12. Each kind is numbered from 1.
pub data Ref { kind: Kind, number: Int }

pub fn Ref.assumption(number: Int) -> Ref { Ref { kind: :assumption, number } }
pub fn Ref.decision(number: Int) -> Ref { Ref { kind: :decision, number } }
pub fn Ref.label(self) -> Text { "{@kind.letter}{@number}" }

// As in "D3, D4 and D7".
pub fn labels(refs: [Ref]) -> Text {
  last = refs.last()?.label() else return ""
  if refs.size == 1 { return last }
  "{refs[..refs.size - 1].map(ref => ref.label()).join(", ")} and {last}"
}

expect labels([Ref.decision(3)]) == "D3"
expect labels([Ref.decision(3), Ref.decision(4), Ref.assumption(7)]) == "D3, D4 and A7"

// An assumption holds, is challenged or has fallen. A decision stands, is shaken or is withdrawn.
pub table Standing | label: Str {
  holds            | "Holds"
  challenged       | "Challenged"
  fallen           | "Fallen"
  stands           | "Stands"
  shaken           | "Shaken"
  withdrawn        | "Withdrawn"
}

pub fn Standing.has_given_way(self) -> Bool { self is :fallen | :withdrawn }

// Whether a decision that rests on such an entry is shaken by it.
pub fn Standing.is_unsound(self) -> Bool { @has_given_way() or self is :shaken }

// An entry in brief. `grounds` is what it rests on, which for an assumption is nothing. A ground
// has changed if it's been restated since the decision was last recorded, restated or confirmed.
pub data Entry {
  key ref: Ref,
  title: Text,
  author: Text,
  standing: Standing,
  grounds: List<Ref>,
  has_changed_ground: Bool = false,
}

pub fn Entry.is_to_recheck(self) -> Bool { @standing is :stands and @has_changed_ground }

// The code of a refusal to record or restate a decision, since a ground changed while it was being
// written.
pub const ground_restated = "ground_restated"

// The grounds whose restatement stops a form: those that the decision has now, even if they're
// being unticked, and then the others that are ticked. The server refuses for these, and the page
// then asks which of them to name, so both have to use this.
pub fn grounds_to_check(present: [Ref], ticked: [Ref]) -> List<Ref> {
  present + ticked.filter(it => not present.has(it))
}

pub fn tell_of_restated(grounds: [Ref]) -> Text {
  verb = if grounds.size == 1 { "has" } else { "have" }
  "{labels(grounds)} {verb} been restated since you opened this form. Read what has changed, and send it again."
}

// One query compares this many changed grounds, which is all that one decision can have.
pub const most_compared = 50
