// The rows that the server saves. A form shows the message that follows each `where`.
import ../share/entries { Ref }

pub type UserName = Text
  where not it.is_blank() and it.char_count() <= 100, "Enter a name of up to 100 characters."

pub type Title = Text
  where not it.is_blank() and it.char_count() <= 200, "Say it in a line of up to 200 characters."

pub type Prose = Text where it.char_count() <= 10_000, "Keep this to 10,000 characters."

pub type Note = Text
  where not it.is_blank() and it.char_count() <= 2_000, "Say why, in up to 2,000 characters."

// Who wrote something, and when.
pub data Signature { user_id: Text, at: Moment }

pub data Assumption { title: Title, background: Prose, signed: Signature }

pub type RemarkKind = challenge | upheld | ruled_false

// A challenge to an assumption, or a ruling on it.
pub data Remark { kind: RemarkKind, note: Note, signed: Signature }

pub type Grounds = List<Ref>
  where 1 <= it.size <= 50 and Set.of(it).size == it.size,
    "Tick from 1 to 50 different things that this rests on."

// All that an author says of a decision. A caller may set any of it.
pub data Statement { title: Title, reasoning: Prose, grounds: Grounds }

// One version of a decision. `note` says why it was restated, and is empty for the first.
// `serial` is its place in the order of saving, or 0 if it was saved before that was kept.
pub data Wording { statement: Statement, note: Text, signed: Signature, serial: Int = 0 }

// `author_id` is whoever recorded it, until they leave and someone else takes it over.
pub data Decision { author_id: Text }

pub data Withdrawal { note: Note, signed: Signature }

// One wording of one decision.
pub data WordingRef { number: Int, version: Int }

// An author's word that a decision is still right. `accepted` has the wording that each changed
// ground had then. Its `serial` is from the same series as a wording's.
pub data Confirmation { accepted: List<WordingRef>, note: Note, signed: Signature, serial: Int }

// A place in the order of saving. Only rows that were saved together share a serial, apart from the
// old ones that have 0, so the clock only decides between those.
pub data Turn { serial: Int, at: Moment }

pub Turn is Ordered

pub fn Wording.turn(self) -> Turn { Turn { serial: @serial, at: @signed.at } }
pub fn Confirmation.turn(self) -> Turn { Turn { serial: @serial, at: @signed.at } }
