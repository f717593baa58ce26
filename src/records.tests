// The limits in NOTES.md, tried as a caller who skips the page's forms would.
import json
import server/scenarios { TestClient }
import ./account { signed_in }
import ./main { play }
import ./team

with scenarios

fn post_decision(who: TestClient, title: Str, reasoning: Str, assumptions: [Int]) -> Int {
  grounds = assumptions.map(it => json.fill(`{"kind":"assumption","number":?}`, it)).join(",")
  words = json.fill(`{"title":?,"reasoning":?,"grounds":[]}`, title, reasoning)
  statement = words.replace("[]", "[{grounds}]")
  who.post("/_calls/deciding/record", "\{\"statement\":{statement}}").status()
}

test "a decision has from 1 to 50 different grounds" {
  play(() => {
    (admin, numbers) = (signed_in("admin"), List.filled_by(51, i => Int(i) + 1))
    for number in numbers { team.assume(admin, "Assumption {number}") }
    expect post_decision(admin, "None", "", []) == 400
    expect post_decision(admin, "One twice", "", [1, 1]) == 400
    expect post_decision(admin, "Fifty", "", numbers[..50]) == 200
    expect post_decision(admin, "Fifty-one", "", numbers) == 400
  })
}

test "a title, reasoning and a note are limited in characters, and only reasoning may be blank" {
  play(() => {
    admin = signed_in("admin")
    team.assume(admin, "We have one warehouse")
    for (extra, status) in [(0, 200), (1, 400)] {
      expect post_decision(admin, "é".repeat(200 + extra), "", [1]) == status
      expect post_decision(admin, "Long", "é".repeat(10_000 + extra), [1]) == status
      expect post_challenge(admin, "é".repeat(2_000 + extra)) == status
    }

    expect post_decision(admin, " ", "", [1]) == 400 and post_challenge(admin, " ") == 400
  })
}

fn post_challenge(who: TestClient, note: Str) -> Int {
  who.post("/_calls/rulings/challenge", json.fill(`{"number":1,"note":?}`, note)).status()
}
