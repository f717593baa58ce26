import calls
import server/scenarios { TestClient, kill, start }
import ./account { joined }
import ./main { play }
import ./team { a, assume, d, shaken, statement }
import ./rulings

with scenarios

fn reasons_for(who: TestClient, number: Int) -> List<Text> {
  reasons = who.send(Server.decisions.one(number)).reasons
  reasons.map(it => it.chain.map(link => link.ref.label()).join(" > "))
}

test "a fall shakes all that's built on it, through a restart, until it's reversed" {
  play(() => {
    shop = team.shop()
    shop.bo.send(Server.rulings.challenge(1, "Porto opens in May."))
    expect shaken(shop.ann) == ""
    team.rule(shop.architect, 1, :is_false)
    expect shaken(shop.ann) == "D1 D2 D4 D5"
    kill()
    start([])
    expect shaken(shop.ann) == "D1 D2 D4 D5"

    team.rule(shop.architect, 2, :is_false)
    team.rule(shop.architect, 1, :holds)
    expect shaken(shop.ann) == "D3 D5"
  })
}

test "the reasons lead from each unsound ground to each thing that gave way beneath it" {
  play(() => {
    shop = team.shop()
    team.rule(shop.architect, 1, :is_false)
    expect reasons_for(shop.ann, 3).is_empty()
    expect reasons_for(shop.ann, 5) == ["D2 > D1 > A1"]
    team.rule(shop.architect, 2, :is_false)
    team.rule(shop.architect, 3, :is_false)
    expect reasons_for(shop.ann, 5) == ["D2 > A3", "D2 > D1 > A1", "D3 > A2"]
  })
}

test "a new decision can rest on a shaken one, but not on what's fallen or missing" {
  play(() => {
    shop = team.shop()
    team.rule(shop.architect, 2, :is_false)
    expect team.decide(shop.ann, "Use one bank", [a(1), a(2)]) fails e
      and e.message == "A2 has been ruled false. Untick it to go on."
    expect team.decide(shop.ann, "Use one bank", [d(6)]) fails e
      and e.message == "There's no decision D6."
    team.decide(shop.ann, "Use one bank", [d(3)])
    expect shaken(shop.ann) == "D3 D5 D6"
  })
}

test "a decision that races with a ruling is either refused or shaken" {
  play(() => {
    shop = team.shop()
    ruling = Server.rulings.rule(team.hearing(shop.ann, 4), :is_false, "It varies.")
    deciding = team.recording(shop.ann, statement("Print labels at noon", [a(4)]))
    replies = team.race(shop.ann, deciding, shop.architect, ruling)
    expect shaken(shop.ann) == (if replies[0].status() == 200 { "D6" } else { "" })
  })
}

test "a decision is saved whole and once, even if the server crashes or its disk fails" {
  play(() => {
    ann = joined("ann")
    assume(ann, "We have one warehouse")
    same_call = ann.with_header("idempotency-key", "k1")
    deciding = team.recording(ann, statement("Keep one stock count", [a(1)]))
    _ = simulate(() => same_call.post_call(deciding))
    expect same_call.send(deciding) == d(1)
    expect ann.send(Server.decisions.list()).map(row => row.rests_on) == ["A1"]
  })
}

test "a reason quotes the ruling that's in force, and not one that was reversed" {
  play(() => {
    shop = team.shop()
    team.rule(shop.architect, 1, :is_false, note: "A rumor.")
    team.rule(shop.architect, 1, :holds)
    team.rule(shop.architect, 1, :is_false, note: "A lease.")
    expect shop.ann.send(Server.decisions.one(1)).reasons.map(it => it.cause.note) == ["A lease."]
  })
}
