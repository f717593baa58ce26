// The log has two kinds of entry: assumptions and decisions. This is how the server and the page
// both refer to them.

pub table Kind | letter: Str {
  assumption   | "A"
  decision     | "D"
}

// Names an entry as people do, such as A3 or D12. Each kind is numbered from 1.
pub data Ref { kind: Kind, number: Int }

pub fn Ref.assumption(number: Int) -> Ref { Ref { kind: :assumption, number } }
pub fn Ref.decision(number: Int) -> Ref { Ref { kind: :decision, number } }
pub fn Ref.label(self) -> Text { "{@kind.letter}{@number}" }
