// Which titles can be read, and which count as the same.
import test_tabs { css }
import server/scenarios { TestClient }
import ./account { joined, signed_in }
import ./assumptions
import ./form_steps { toggle }
import ./main { play }
import ./team { a, statement }

with scenarios

// What the server says to that title, for an assumption.
fn answer_to(who: TestClient, title: Str) -> Text {
  recorded = who.send(Server.assumptions.record(title, "")) catch refusal { return refusal.message }
  recorded.label()
}

test "a missing space, a curly apostrophe or a full stop doesn't make a new assumption" {
  play(() => {
    ann = team.two_to_recheck().ann
    expect answer_to(ann, "Replies take under 10 ms") == "A4"
    expect answer_to(ann, "We don't ship abroad") == "A5"
    expect answer_to(ann, "replies take under 10ms") == "That's already in the log, as A4."
    expect answer_to(ann, "We don’t ship abroad") == "That's already in the log, as A5."
    expect answer_to(ann, "We have one warehouse.") == "That's already in the log, as A1."
    expect ["Replies take under 1.0 ms", "We use C", "We use C++"].map(it => answer_to(ann, it))
      == ["A6", "A7", "A8"]

    // Such a difference is still a change in a restatement.
    for title in ["Ship oneparcel", "Ship one parcel"] { team.restate(ann, 4, title, [a(2)]) }
  })
}

test "a second space doesn't make a second copy of an assumption" {
  play(() => {
    ann = joined("ann")
    team.assume(ann, "We have one warehouse")
    expect team.assume(ann, "We have  one warehouse") fails e
      and e.message == "That's already in the log, as A1."
  })
}

// The statuses for that title in an assumption, a new decision and a restatement of D1.
fn statuses_for(who: TestClient, title: Str) -> List<Int> {
  [
    who.post_call(Server.assumptions.record(title, "")).status(),
    who.post_call(team.recording(who, statement(title, [a(1)]))).status(),
    who.post_call(team.restating(who, 1, statement(title, [a(1)]))).status(),
  ]
}

test "a new title needs a visible letter or digit, and no control character" {
  play(() => {
    ann = team.two_to_recheck().ann
    for title in ["\u{0}", "\u{2800}", "\u{3164}", "...", "a\u{0}b"] {
      expect statuses_for(ann, title) == [400, 400, 400]
    }

    expect statuses_for(ann, "倉庫は一つ") == [200, 200, 200]
  })
}

test "each form says at its field why a title is refused" with test_tabs {
  play(() => {
    tab = team.two_to_recheck().bo.open_tab("/decisions/2/restate")
    message = "A title needs a letter or a digit, and can't have a control character."
    tab.type("The decision", "...")
    tab.type("Why are you restating it?", "It's shorter.")
    tab.click("Restate it")
    expect tab.texts(css(".field-error")) == [message]

    tab.visit("/decisions/new")
    tab.type("The decision", "...")
    toggle(tab, a(1))
    tab.click("Record the decision")
    expect tab.texts(css(".field-error")) == [message]

    tab.click("Add an assumption")
    tab.type("We assume that…", "...")
    tab.click("Record it")
    expect tab.texts(css("dialog .field-error")) == [message]
  })
}

// ## Any title

// Each can be typed in two ways that count as the same, and no two signs count as the same.
table Sign       | one_way: Str | other_way: Str {
  letter         | "c"          | "C"
  accented       | "é"          | "E\u{301}"
  greek          | "ς"          | "Σ"
  digit          | "1"          | "1"
  apostrophe     | "'"          | "’"
  opening_single | "x'"         | "x‘"
  opening_double | "x\""        | "x“"
  closing_double | "\""         | "”"
  full_stop      | "."          | "."
  comma          | ","          | ","
  plus           | "+"          | "+"
  question       | "?"          | "?"
}

// What a slip or a paste can put in a title, where a reader sees nothing. The page draws a run of
// spaces as one, skips what's invisible, and draws an empty sign as a character with no ink.
type Drawn = as_space | not_at_all | as_empty_sign

table Blank      | spelling: Str | drawn: Drawn {
  nothing        | ""            | :not_at_all
  space          | " "           | :as_space
  tab            | "\t"          | :as_space
  line_break     | "\r\n"        | :as_space
  no_break       | "\u{A0}"      | :as_space
  wide_space     | "\u{3000}"    | :as_space
  soft_hyphen    | "\u{AD}"      | :not_at_all
  zero_width     | "\u{200B}"    | :not_at_all
  direction_mark | "\u{200E}"    | :not_at_all
  hangul_filler  | "\u{3164}"    | :not_at_all
  braille        | "\u{2800}"    | :as_empty_sign
  hieroglyph     | "\u{13441}"   | :as_empty_sign
}

table Ending       | spelling: Str {
  bare             | ""
  stop             | "."
  spaced_stops     | " . .\u{200B}. "
  ideographic_stop | "。"
}

data Typing { slips: List<(Bool, Blank)>, ending: Ending }

fn spell(signs: [Sign], typing: Typing) -> Text {
  var title = ""
  for i, sign in signs {
    (is_other_way, gap) = typing.slips.get(i) else (false, Blank.nothing)
    title.add("{gap.spelling}{if is_other_way { sign.other_way } else { sign.one_way }}")
  }

  "{title}{typing.ending.spelling}"
}

type Signs = List<Sign> where it.size <= 20
type Addition = nothing | at_start(Sign) | at_end(Sign)

test "however two assumptions are typed, they're copies just if they have the same signs" (
  more: Signs,
  addition: Addition,
  typings: (Typing, Typing),
) {
  play(() => {
    (admin, first) = (signed_in("admin"), [Sign.digit] + more)
    second = match addition {
      :nothing => first
      :at_start(sign) => [sign] + first
      :at_end(sign) => first + [sign]
    }

    expect answer_to(admin, spell(first, typings.0)) == "A1"
    expect answer_to(admin, spell(second, typings.1))
      == if addition is :nothing | :at_end(:full_stop) {
        "That's already in the log, as A1."
      } else {
        "A2"
      }
  })
}

// These differ by little, but a reader can tell them apart.
table Word     | spelling: Str {
  under        | "<"
  over         | ">"
  fifteen      | "15"
  one_and_half | "1.5"
}

type Gap = (Blank, Blank, Blank)

// A gap that's drawn as one space, which a restatement can change without changing its words.
fn as_one_space(gap: Gap) -> Text {
  blanks = [gap.0, gap.1, gap.2].filter(it => it.drawn is not :as_empty_sign)
  typed = blanks.map(it => it.spelling).join("")
  if blanks.any(it => it.drawn is :as_space) { typed } else { "{typed} " }
}

fn title_of(words: [Word], gaps: [Gap]) -> Text {
  typed = gaps.map(as_one_space)
  var title = "Load"
  for i, word in words { title.add("{typed.get(i) else " "}{word.spelling}") }
  "{title}{typed.get(words.size) else ""}"
}

test "a title is new just if it reads differently, in an assumption or a restatement" (
  first: (Word, Word),
  other_last: Word?,
  first_gaps: List<Gap>,
  second_gaps: List<Gap>,
) {
  play(() => {
    (admin, last) = (signed_in("admin"), other_last else first.1)
    (was, now) = (title_of([first.0, first.1], first_gaps), title_of([first.0, last], second_gaps))
    team.assume(admin, was)
    team.decide(admin, was, [a(1)])
    status = if last == first.1 { 400 } else { 200 }
    expect admin.post_call(Server.assumptions.record(now, "")).status() == status
    expect admin.post_call(team.restating(admin, 1, statement(now, [a(1)]))).status() == status
  })
}

table Piece    | spelling: Str | is_readable: Bool | is_control: Bool {
  letter       | "q"           | true              | false
  han          | "倉"          | true              | false
  arabic_digit | "٣"           | true              | false
  dash         | "-"           | false             | false
  emoji        | "🚚"          | false             | false
  accent       | "\u{301}"     | false             | false
  tab          | "\t"          | false             | false
  next_line    | "\u{85}"      | false             | false
  nul          | "\u{0}"       | false             | true
  escape       | "\u{1B}"      | false             | true
  separator    | "\u{1F}"      | false             | true
  delete       | "\u{7F}"      | false             | true
  high_control | "\u{9B}"      | false             | true
}

type Pieces = List<(Piece, Blank)> where it.size <= 4

test "whatever is in a title, it's accepted just if it can be read" (pieces: Pieces) {
  play(() => {
    admin = signed_in("admin")
    team.assume(admin, "We have one warehouse")
    team.decide(admin, "Keep one stock count", [a(1)])
    title = "!{pieces.map(it => "{it.0.spelling}{it.1.spelling}").join("")}"
    is_fit = pieces.any(it => it.0.is_readable) and not pieces.any(it => it.0.is_control)
    expect statuses_for(admin, title) == List.filled(3, if is_fit { 200 } else { 400 })
  })
}
