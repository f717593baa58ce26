import test_tabs
import server/scenarios { kill, start }
import ./decisions
import ./main { play }
import ./people { invited }
import ./team { a, d, shaken, statement }

with scenarios

test "restating a decision steadies what was shaken only through it, and keeps the old wording" {
  play(() => {
    shop = team.shop()
    team.rule(shop.architect, 1, :is_false)
    team.restate(shop.ann, 1, "Count stock by site", [a(4)])
    kill()
    start([])
    expect shaken(shop.bo) == "D4"
    expect shop.bo.send(Server.decisions.one(1)).wordings.map(it => it.statement)
      == [statement("Keep one stock count", [a(1)]), statement("Count stock by site", [a(4)])]
  })
}

test "a withdrawal shakes what's built on it, which can move onto a newer decision" {
  play(() => {
    shop = team.shop()
    team.withdraw(shop.ann, 1)
    expect shaken(shop.bo) == "D2 D4 D5"
    expect team.restate(shop.bo, 2, "Reserve it anyway", [d(1)]) fails e
      and e.message == "D1 has been withdrawn. Untick it to go on."
    team.decide(shop.ann, "Count stock by site", [a(4)])
    team.restate(shop.bo, 2, "Reserve stock by site", [d(6)])
    expect shaken(shop.bo) == ""
  })
}

test "nobody but its author restates or withdraws a decision, not even the architect" {
  play(() => {
    shop = team.shop()
    for other in [shop.bo, shop.architect] {
      refusal = "Only its author can restate or withdraw a decision."
      expect team.restate(other, 1, "Mine now", [a(1)]) fails e and e.message == refusal
      expect team.withdraw(other, 1) fails e and e.message == refusal
    }
  })
}

test "a withdrawn decision can't be restated, or withdrawn again" {
  play(() => {
    shop = team.shop()
    team.withdraw(shop.ann, 1)
    expect team.restate(shop.ann, 1, "It's back", [a(1)]) fails e
      and e.message == "D1 has already been withdrawn."
    expect team.withdraw(shop.ann, 1) fails e and e.message == "D1 has already been withdrawn."
  })
}

test "a restatement has to change something, and can't close a circle" {
  play(() => {
    shop = team.shop()
    expect team.restate(shop.ann, 4, "Ship one parcel", [d(2), a(1)]) fails e
      and e.message.starts_with("Nothing has changed.")
    for ground in [d(1), d(2), d(5)] {
      expect team.restate(shop.ann, 1, "Go round", [ground]) fails e
        and e.message
          == "{ground.label()} would make this decision rest on itself. Untick it to go on."
    }
  })
}

test "two authors who restate at once can't make a circle between them" {
  play(() => {
    shop = team.shop()
    begun = Int.max_value()  // So neither is stopped just because the other has restated a ground.
    anns = team.restating(shop.ann, 1, statement("On D3", [d(3)]), begun: begun)
    bos = team.restating(shop.bo, 3, statement("On D1", [d(1)]), begun: begun)
    replies = team.race(shop.ann, anns, shop.bo, bos)
    expect replies.count(reply => reply.status() == 200) == 1
    expect replies.count(reply => reply.contains("rest on itself")) == 1
  })
}

test "a screen that's behind can't overwrite a restatement, or withdraw more than it showed" {
  play(() => {
    shop = team.shop()
    late_restatement = team.restating(shop.ann, 1, statement("From the phone", [a(1)]))
    late_withdrawal = team.withdrawing(shop.ann, 1)
    team.restate(shop.ann, 1, "From the laptop", [a(1)])
    expect shop.ann.send(late_restatement) fails e and e.code == "changed_elsewhere"
    expect shop.ann.send(late_withdrawal) fails e and e.code == "changed_elsewhere"

    harmless_withdrawal = team.withdrawing(shop.ann, 5)
    team.decide(shop.bo, "Refund by card", [d(5)])
    expect shop.ann.send(harmless_withdrawal) fails e and e.code == "changed_elsewhere"
  })
}

test "one person can take over a decision, and only while its author is gone" with test_tabs {
  play(() => {
    (shop, (cy, cy_id)) = (team.shop(), invited("Cy"))
    team.decide(cy, "Print labels at noon", [a(4)])
    team.decide(cy, "Write labels by hand", [a(4)])
    team.withdraw(cy, 7)
    for is_disabled in [true, false] {
      shop.architect.send(Server.people.set_disabled(cy_id, is_disabled))
    }

    expect shop.bo.send(Server.deciding.take_over(6)) fails e and e.kind is :forbidden

    shop.architect.send(Server.people.set_disabled(cy_id, true))
    expect shop.bo.send(Server.deciding.take_over(7)) fails e and e.kind is :forbidden
    tab = shop.bo.open_tab("/decisions/6")
    tab.click("Take it over")
    expect tab.is_visible("Bo has taken this decision over.")
    expect shop.ann.send(Server.deciding.take_over(6)) fails e and e.kind is :forbidden
    team.restate(shop.bo, 6, "Print labels at four", [a(4)])
    page = shop.ann.send(Server.decisions.one(6))
    expect page.recorded.name == "Cy" and page.wordings.map(it => it.by.name) == ["Cy", "Bo"]
  })
}

test "of two people who take over a decision at once, only one gets it" {
  play(() => {
    (shop, (cy, cy_id)) = (team.shop(), invited("Cy"))
    team.decide(cy, "Print labels at noon", [a(4)])
    shop.architect.send(Server.people.set_disabled(cy_id, true))
    taking_over = Server.deciding.take_over(6)
    replies = team.race(shop.ann, taking_over, shop.bo, taking_over)
    expect replies.count(reply => reply.status() == 403) == 1
    for i, rival in [shop.ann, shop.bo] {
      expect rival.send(Server.decisions.one(6)).may_revise == (replies[i].status() != 403)
    }
  })
}

test "a restatement needs a note" {
  play(() => {
    was = Proposal.of(statement("Reserve stock at checkout", [d(1)]))
    change = Edit.of(was, Proposal { ..was, title: "Reserve at payment" })
    expect team.two_to_recheck().bo.send(Server.deciding.restate(2, change)) fails e
      and e.message == "Say why you're restating it."
  })
}
