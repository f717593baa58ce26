// Saying that a decision is still right.
import json
import tasks
import server/scenarios { TestClient, kill, move_clock, start }
import ./decisions
import ./main { play }
import ./people
import ./review
import ./team { a, d, to_recheck }
import ./deciding

with scenarios

// Each confirmation of D2, as in "Bo accepted D1.2: It still fits."
fn confirmations(who: TestClient) -> List<Text> {
  who.send(Server.decisions.one(2)).confirmations.map(shown => {
    accepted = shown.accepted.map(it => "D{it.wording.number}.{it.wording.version}").join(" ")
    "{shown.by.name} accepted {accepted}: {shown.note}"
  })
}

fn compared(who: TestClient) -> List<(Int, Int)> {
  who.send(Server.decisions.one(2)).changed_grounds
    .map(it => (it.change.relied_on, it.change.current))
}

test "only its author confirms a decision, just once, and that outlasts a restart" {
  play(() => {
    shop = team.after_lyon()
    for other in [shop.ann, shop.architect] {
      expect team.confirm(other, 2) fails e and e.kind is :forbidden
    }

    team.confirm(shop.bo, 2, note: "We reserve at the nearest one")
    kill()
    start([])
    expect to_recheck(shop.ann) == "" and shop.ann.send(Server.decisions.one(2)).wordings.size == 1
    expect confirmations(shop.ann) == ["Bo accepted D1.2: We reserve at the nearest one"]
    expect team.confirm(shop.bo, 2) fails e and e.kind is :invalid
  })
}

test "a confirmation's note has the usual limits" {
  play(() => {
    bo = team.after_lyon().bo
    for (note, status) in [(Text(" "), 400), ("é".repeat(2_001), 400), ("é".repeat(2_000), 200)] {
      body = json.fill(
        `{"seen":{"number":2,"version":1,"changes":[{"number":1,"relied_on":1,"current":2}]},"note":?}`,
        note,
      )
      expect bo.post("/_calls/deciding/confirm", body).status() == status
    }
  })
}

test "a restatement at the very time of a confirmation is still a change" {
  play(() => {
    shop = team.after_lyon()
    for version in [3, 4] { team.restate(shop.ann, 1, "Count {version}", [a(2)]) }
    expect compared(shop.bo) == [(1, 4)] and shop.bo.send(Server.review.waiting_count()) == 1

    move_clock(-30s)  // The server's time stands still until the clock catches up.
    team.confirm(shop.bo, 2)
    team.restate(shop.ann, 1, "Count 5", [a(2)])
    page = shop.bo.send(Server.decisions.one(2))
    expect page.confirmations[0].by.at == page.changed_grounds[0].by.at
    expect to_recheck(shop.bo) == "D2" and compared(shop.bo) == [(4, 5)]
  })
}

test "a shaken decision can't be confirmed until it's steadied" {
  play(() => {
    shop = team.after_lyon()
    team.rule(shop.architect, 3, :is_false)
    expect team.confirm(shop.bo, 2) fails e and e.kind is :invalid
    team.rule(shop.architect, 3, :holds)
    team.confirm(shop.bo, 2)
  })
}

type Reworded = changed_ground | other_ground | decision

test "a confirmation is refused after a new wording of the decision, or of any of its grounds" {
  play(() => {
    shop = team.shop()
    team.restate(shop.bo, 2, "Reserve at payment", [d(1)])
    late = team.confirming(shop.ann, 5)
    reworded = each(Reworded.all)
    if reworded is :decision { team.restate(shop.ann, 5, "Charge later", [d(2), d(3)]) }
    team.restate(shop.bo, if reworded is :other_ground { 3 } else { 2 }, "Think again", [a(3)])
    expect shop.ann.send(late) fails e and e.code == "changed_elsewhere"
    expect to_recheck(shop.ann) == "D4 D5"
    team.confirm(shop.ann, 5)
    expect to_recheck(shop.ann) == "D4"
  })
}

test "a confirmation that races with a restatement never covers the new wording" {
  play(() => {
    shop = team.after_lyon()
    confirming = team.confirming(shop.bo, 2)
    restating = team.restating(shop.ann, 1, "Count by shelf", [a(2)])
    replies = simulate(only: [], () => tasks.map_index(2, i => if i == 0 {
      shop.bo.post_call(confirming)
    } else {
      shop.ann.post_call(restating)
    }))

    expect to_recheck(shop.bo) == "D2"
    expect compared(shop.bo) == [(if replies[0].status() == 200 { 2 } else { 1 }, 3)]
  })
}

test "whoever takes a decision over takes its recheck, and confirms in their own name" {
  play(() => {
    shop = team.after_lyon()
    bo = shop.architect.send(Server.people.list()).filter(it => it.name == "Bo")[0]
    shop.architect.send(Server.people.set_disabled(bo.id, true))
    shop.ann.send(Server.deciding.take_over(2))
    expect to_recheck(shop.ann) == "D2" and shop.ann.send(Server.review.waiting_count()) == 1
    team.confirm(shop.ann, 2)
    expect confirmations(shop.architect) == ["Ann accepted D1.2: It still fits."]
  })
}
