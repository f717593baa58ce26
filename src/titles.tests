// Which titles can be read, and which count as the same.
import server/scenarios { TestClient }
import ./account { signed_in }
import ./assumptions
import ./decisions
import ./main { play }
import ./team { a, statement }

with scenarios

// What the server says to that title, for an assumption.
fn answer_to(who: TestClient, title: Str) -> Text {
  recorded = who.send(Server.assumptions.record(title, "")) catch refusal { return refusal.message }
  recorded.label()
}

test "a missing space, a curly apostrophe or a full stop doesn't make a new assumption" {
  play(() => {
    ann = team.two_to_recheck().ann
    expect answer_to(ann, "Replies take under 10 ms") == "A4"
    expect answer_to(ann, "We don't ship abroad") == "A5"
    expect answer_to(ann, "replies take under 10ms") == "That's already in the log, as A4."
    expect answer_to(ann, "We don’t ship abroad") == "That's already in the log, as A5."
    expect answer_to(ann, "We have one warehouse.") == "That's already in the log, as A1."
    expect ["Replies take under 1.0 ms", "We use C", "We use C++"].map(it => answer_to(ann, it))
      == ["A6", "A7", "A8"]

    // Such a difference is still a change in a restatement.
    for title in ["Ship oneparcel", "Ship one parcel"] { team.restate(ann, 4, title, [a(2)]) }
  })
}

// The statuses for that title in an assumption, a new decision and a restatement of D1.
fn statuses_for(who: TestClient, title: Str) -> List<Int> {
  [
    who.post_call(Server.assumptions.record(title, "")).status(),
    who.post_call(team.recording(who, statement(title, [a(1)]))).status(),
    who.post_call(team.restating(who, 1, title, [a(1)])).status(),
  ]
}

test "a new title needs a visible letter or digit, and no control character" {
  play(() => {
    ann = team.two_to_recheck().ann
    for title in ["\u{0}", "\u{2800}", "\u{3164}", "...", "a\u{0}b"] {
      expect statuses_for(ann, title) == [400, 400, 400]
    }

    expect statuses_for(ann, "倉庫は一つ") == [200, 200, 200]
  })
}
