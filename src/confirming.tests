// Saying that a decision is still right.
import json
import test_tabs { css }
import server/scenarios { TestClient, kill, move_clock, start, wait }
import ./decisions
import ./form_steps { alerts, press_despite }
import ./main { play }
import ./people
import ./review
import ./team { a, confirmations, d, to_recheck }
import ./deciding

with scenarios

fn compared(who: TestClient) -> List<(Int, Int)> {
  who.send(Server.decisions.one(2)).changed_grounds
    .map(it => (it.change.relied_on, it.change.current))
}

test "only its author confirms a decision, just once, and that outlasts a restart" {
  play(() => {
    shop = team.after_lyon()
    for other in [shop.ann, shop.architect] {
      expect team.confirm(other, 2) fails e and e.kind is :forbidden
    }

    team.confirm(shop.bo, 2, note: "We reserve at the nearest one")
    kill()
    start([])
    expect to_recheck(shop.ann) == "" and shop.ann.send(Server.decisions.one(2)).wordings.size == 1
    expect confirmations(shop.ann, 2) == ["Bo accepted D1.2: We reserve at the nearest one"]
    expect team.confirm(shop.bo, 2) fails e and e.kind is :invalid
  })
}

test "a confirmation's note has the usual limits" {
  play(() => {
    bo = team.after_lyon().bo
    for (note, status) in [(Text(" "), 400), ("é".repeat(2_001), 400), ("é".repeat(2_000), 200)] {
      body = json.fill(
        `{"seen":{"number":2,"version":1,"changes":[{"number":1,"relied_on":1,"current":2}]},"note":?}`,
        note,
      )
      expect bo.post("/_calls/deciding/confirm", body).status() == status
    }
  })
}

test "a restatement at the very time of a confirmation is still a change" {
  play(() => {
    shop = team.after_lyon()
    for version in [3, 4] { team.restate(shop.ann, 1, "Count {version}", [a(2)]) }
    expect compared(shop.bo) == [(1, 4)] and shop.bo.send(Server.review.waiting_count()) == 1

    move_clock(-30s)  // The server's time stands still until the clock catches up.
    team.confirm(shop.bo, 2)
    team.restate(shop.ann, 1, "Count 5", [a(2)])
    page = shop.bo.send(Server.decisions.one(2))
    expect page.confirmations[0].by.at == page.changed_grounds[0].by.at
    expect to_recheck(shop.bo) == "D2" and compared(shop.bo) == [(4, 5)]
  })
}

test "a shaken decision can't be confirmed until it's steadied" {
  play(() => {
    shop = team.after_lyon()
    team.rule(shop.architect, 3, :is_false)
    expect team.confirm(shop.bo, 2) fails e and e.kind is :invalid
    team.rule(shop.architect, 3, :holds)
    team.confirm(shop.bo, 2)
  })
}

type Reworded = changed_ground | other_ground | decision

test "a confirmation is refused after a new wording of the decision, or of any of its grounds" {
  play(() => {
    shop = team.shop()
    team.restate(shop.bo, 2, "Reserve at payment", [d(1)])
    late = team.confirming(shop.ann, 5)
    reworded = each(Reworded.all)
    if reworded is :decision { team.restate(shop.ann, 5, "Charge later", [d(2), d(3)]) }
    team.restate(shop.bo, if reworded is :other_ground { 3 } else { 2 }, "Think again", [a(3)])
    expect shop.ann.send(late) fails e and e.code == "changed_elsewhere"
    expect to_recheck(shop.ann) == "D4 D5"
    team.confirm(shop.ann, 5)
    expect to_recheck(shop.ann) == "D4"
  })
}

test "a confirmation that races with a restatement never covers the new wording" {
  play(() => {
    shop = team.after_lyon()
    confirming = team.confirming(shop.bo, 2)
    restating = team.restating(shop.ann, 1, team.statement("Count by shelf", [a(2)]))
    replies = team.race(shop.bo, confirming, shop.ann, restating)
    expect to_recheck(shop.bo) == "D2"
    expect compared(shop.bo) == [(if replies[0].status() == 200 { 2 } else { 1 }, 3)]
  })
}

test "whoever takes a decision over takes its recheck, and confirms in their own name" {
  play(() => {
    shop = team.after_lyon()
    bo = shop.architect.send(Server.people.list()).filter(it => it.name == "Bo")[0]
    shop.architect.send(Server.people.set_disabled(bo.id, true))
    shop.ann.send(Server.deciding.take_over(2))
    expect to_recheck(shop.ann) == "D2" and shop.ann.send(Server.review.waiting_count()) == 1
    team.confirm(shop.ann, 2)
    expect confirmations(shop.architect, 2) == ["Ann accepted D1.2: It still fits."]
  })
}

// ## Through the page

const note_field = "Why is it still right?"

test "an author confirms from Review or the decision's screen, and everyone can read that"
    with test_tabs {
  play(() => {
    shop = team.after_lyon()
    (ann, bo) = (shop.ann.open_tab("/decisions/2"), shop.bo.open_tab(each("/", "/decisions/2")))
    expect not ann.is_visible("Still right: D2")
    bo.click("Still right: D2")
    bo.type(note_field, " ")
    bo.click("Confirm it")
    expect to_recheck(shop.bo) == "D2"
    bo.type(note_field, "We reserve at the nearest one")
    bo.set_network(:lost_reply(1))
    bo.click("Confirm it")
    wait(45s)
    expect bo.address() == "/decisions/2" and bo.count(css("nav .badge")) == 0
    expect not bo.is_visible("Still right: D2")
    expect ann.texts(css(".entry-header .badge")) == ["Stands"]
    expect ann.count(css(".change, #grounds small")) == 0
    expect ann.texts(css("#confirmations :is(b, p)")) == [
      "Bo",
      "We reserve at the nearest one",
      "Accepted wording 2 of D1: Keep a count for each warehouse",
    ]
  })
}

test "a ground that's restated while the note is typed stops the press, and the note is kept"
    with test_tabs {
  play(() => {
    shop = team.after_lyon()
    tab = shop.bo.open_tab("/")
    tab.click("Still right: D2")
    tab.type(note_field, "We reserve at the nearest one")
    press_despite(tab, "Confirm it", () => team.restate(shop.ann, 1, "Count by shelf", [a(2)]))
    expect to_recheck(shop.bo) == "D2" and tab.value(note_field) == "We reserve at the nearest one"
    expect tab.is_visible("Now: wording 3") and alerts(tab).size == 1
    tab.click("Confirm it")
    expect confirmations(shop.ann, 2) == ["Bo accepted D1.3: We reserve at the nearest one"]
  })
}

test "the form outlasts a shake, and still stops the press if a restatement ended that"
    with test_tabs {
  play(() => {
    shop = team.after_lyon()
    tab = shop.bo.open_tab("/decisions/2/confirm")
    tab.type(note_field, "It fits.")
    team.rule(shop.architect, 2, :is_false)
    wait(2s)
    expect tab.is_disabled("Confirm it")
    team.restate(shop.ann, 1, "Count overnight", [a(3)])
    wait(15m)
    tab.click("Confirm it")
    expect to_recheck(shop.bo) == "D2"
    tab.click("Confirm it")
    expect confirmations(shop.ann, 2) == ["Bo accepted D1.3: It fits."]
  })
}

test "the form shows the grounds that a card leaves out, and one confirmation covers them all"
    with test_tabs {
  play(() => {
    shop = team.shop()
    team.decide(shop.architect, "Rest on everything", [d(1), d(2), d(3), d(4), d(5)])
    team.restate(shop.bo, 3, "Store a currency too", [a(2)])
    for number in [1, 4, 5] { team.restate(shop.ann, number, "Second thoughts", [a(1)]) }
    tab = shop.architect.open_tab("/")
    tab.click("Still right: D6")
    expect tab.count(css(".change")) == 4
    tab.type(note_field, "They all fit.")
    tab.click("Confirm it")
    expect tab.texts(css(".accepted a")) == ["D1", "D3", "D4", "D5"] and to_recheck(shop.bo) == "D2"
  })
}

test "confirmations come ten to a page, also after a restatement and a withdrawal" with test_tabs {
  play(() => {
    shop = team.after_lyon()
    for version in 2..=12 {
      team.confirm(shop.bo, 2, note: "Fits {version}")
      team.restate(shop.ann, 1, "Count {version + 1}", [a(2)])
    }

    team.restate(shop.bo, 2, "Reserve nothing", [a(3)])
    team.withdraw(shop.bo, 2)
    tab = shop.ann.open_tab("/decisions/2")
    expect tab.texts(css("#confirmations .written")) == List.filled_by(10, i => "Fits {12 - i}")
    tab.click("Next page")
    expect tab.texts(css("#confirmations .remark p"))
      == ["Fits 2", "Accepted wording 2 of D1: Keep a count for each warehouse"]
  })
}
