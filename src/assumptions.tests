import test_tabs { css }
import server/scenarios { anonymous, kill, start }
import ./account { joined, signed_in }
import ./main { play }
import ./team

test "an engineer records assumptions, and is told of a blank or a repeat"
    with scenarios, test_tabs {
  play(() => {
    tab = joined("ann").open_tab("/assumptions")
    tab.click("Record an assumption")
    tab.type("We assume that…", "We have one warehouse")
    tab.click("Record it")

    tab.click("Record an assumption")
    tab.type("We assume that…", " ")
    tab.click("Record it")
    expect tab.is_visible("Say it in a line of up to 200 characters.")
    tab.type("We assume that…", " we have ONE warehouse")
    tab.click("Record it")
    expect tab.is_visible("That's already in the log, as A1.")
    tab.type("We assume that…", "Everyone pays in euros")
    tab.click("Record it")
    expect tab.texts(css("tbody .title")) == ["Everyone pays in euros", "We have one warehouse"]
  })
}

test "an assumption is recorded once, even if it's sent again after a crash" with scenarios {
  play(() => {
    ann = joined("ann")
    same_call = ann.with_header("idempotency-key", "k1")
    recording = Server.assumptions.record("We have one warehouse", "")
    expect same_call.send(recording).label() == "A1"
    kill()
    start([])
    expect same_call.send(recording).label() == "A1"
    expect ann.send(Server.assumptions.list()).size == 1
    expect anonymous().send(Server.assumptions.list()) fails e and e.kind is :signed_out
  })
}

test "a second space doesn't make a second copy of an assumption" with scenarios {
  play(() => {
    ann = joined("ann")
    team.assume(ann, "We have one warehouse")
    expect team.assume(ann, "We have  one warehouse") fails e
      and e.message == "That's already in the log, as A1."
  })
}

// These differ by little, but a reader can tell them apart.
table Word     | spelling: Str {
  under        | "<"
  over         | ">"
  fifteen      | "15"
  one_and_half | "1.5"
}

// What a slip or a paste can put between words. The page draws each as one space.
table Gap        | spelling: Str {
  space          | " "
  two_spaces     | "  "
  tab            | "\t"
  line_break     | "\r\n"
  no_break       | "\u{A0}"
  soft_hyphen    | "\u{AD} "
  zero_width     | " \u{200B} "
  direction_mark | " \u{200E}"
}

fn title_of(words: [Word], gaps: [Gap]) -> Text {
  var title = "Load"
  for i, word in words { title.add("{gaps.get(i)?.spelling else " "}{word.spelling}") }
  "{title}{gaps.get(words.size)?.spelling else ""}"
}

test "a title is new just if it reads differently, in an assumption or a restatement" (
  first: (Word, Word),
  other_last: Word?,
  first_gaps: List<Gap>,
  second_gaps: List<Gap>,
) with scenarios {
  play(() => {
    (admin, last) = (signed_in("admin"), other_last else first.1)
    (was, now) = (title_of([first.0, first.1], first_gaps), title_of([first.0, last], second_gaps))
    team.assume(admin, was)
    team.decide(admin, was, [team.a(1)])
    status = if last == first.1 { 400 } else { 200 }
    expect admin.post_call(Server.assumptions.record(now, "")).status() == status
    expect admin.post_call(team.restating(admin, 1, team.statement(now, [team.a(1)]))).status()
      == status
  })
}
