// Confirming several decisions with one note.
import test_tabs { BrowserTab, css }
import server/scenarios { TestClient, kill, start, wait }
import ./decisions
import ./form_steps { alerts, press_despite }
import ./main { play }
import ./state { Change }
import ./team { Shop, a, confirmations, d, to_recheck }
import ./review

with scenarios

// Ann has restated her D1. Bo's D2, D3 and D4 and her own D5 rest on it, and D3 on A3 too. Bo's D6
// rests on D2. Any more of his, from D7 on, rest on D1.
fn many_to_recheck(more: Int = 0) -> Shop {
  team.with_d1_restated(shop => {
    team.decide(shop.bo, "Show what's left", [d(1)])
    team.decide(shop.ann, "Ship one parcel", [d(1)])
    team.decide(shop.bo, "Charge at once", [d(2)])
    for number in 7..7 + more { team.decide(shop.bo, "Decision {number}", [d(1)]) }
  })
}

test "each chosen decision gets one confirmation, which accepts its own changed grounds" {
  play(() => {
    shop = many_to_recheck()
    team.decide(shop.bo, "Refund by card", [d(5), d(1)])
    team.restate(shop.ann, 1, "Count by shelf", [a(1)])
    team.restate(shop.ann, 5, "Ship two parcels", [d(1)])
    team.confirm(shop.bo, 4, note: "Yes", also: [7, 2, 7, 4])
    kill()
    start([])
    for number in [2, 4] {
      expect confirmations(shop.ann, number) == ["Bo accepted D1.3: Yes"]
    }

    expect confirmations(shop.ann, 7) == ["Bo accepted D5.2 D1.3: Yes"]
    expect confirmations(shop.ann, 3).is_empty() and to_recheck(shop.ann) == "D3"

    team.restate(shop.ann, 1, "Count by bin", [a(1)])
    expect to_recheck(shop.ann) == "D2 D3 D4 D5 D7"
  })
}

test "nobody confirms another's decision along with their own" {
  play(() => {
    ann = many_to_recheck().ann
    expect team.confirm(ann, 5, also: [2]) fails e and e.kind is :forbidden
    expect to_recheck(ann) == "D2 D3 D4 D5"
  })
}

type Mishap = shaken | withdrawn | confirmed | restated | ground_restated

test "if anything has become of the last that was chosen, it's named, and none is confirmed" {
  play(() => {
    (shop, mishap) = (many_to_recheck(), each(Mishap.all))
    team.decide(shop.bo, "Refund by card", [d(1), d(5), a(2)])
    team.restate(shop.ann, 1, "Count by shelf", [a(1)])
    late = team.confirming(shop.bo, 2, note: "Late", also: [3, 7])
    match mishap {
      :shaken => team.rule(shop.architect, 2, :is_false)
      :withdrawn => team.withdraw(shop.bo, 7)
      :confirmed => team.confirm(shop.bo, 7)
      :restated => team.restate(shop.bo, 7, "Refund in cash", [d(1)])
      :ground_restated => team.restate(shop.ann, 5, "Ship two parcels", [d(1)])
    }

    expect shop.bo.send(late) fails e and e.message.starts_with("D7")
    expect to_recheck(shop.bo).starts_with("D2 D3 D4")
    for number in 1..=7 {
      expect not confirmations(shop.bo, number).any(it => it.contains("Late"))
    }
  })
}

test "of two forms that overlap and are sent at once, one is saved whole and the other not at all" {
  play(() => {
    bo = many_to_recheck().bo
    (first, second) = (team.confirming(bo, 2, also: [3]), team.confirming(bo, 4, also: [3]))
    replies = team.race(bo, first, bo, second)
    expect replies.count(reply => reply.status() == 200) == 1 and confirmations(bo, 3).size == 1
    expect to_recheck(bo) == if replies[0].status() == 200 { "D4 D5" } else { "D2 D5" }
  })
}

test "whatever fails as they're saved, all are confirmed or none is" {
  play(() => {
    bo = many_to_recheck().bo
    form = team.confirming(bo, 2, also: [3, 4])
    reply = simulate(() => bo.post_call(form))
    counts = [2, 3, 4].map(number => Int(confirmations(bo, number).size))
    expect counts == [1, 1, 1] or (counts == [0, 0, 0] and reply.end is not :status(200))
  })
}

// ## Which are listed

fn listed(who: TestClient, number: Int) -> List<Int> {
  who.send(Server.decisions.one(number, with_also: true)).also.listed.map(it => it.recheck.number)
}

test "only its author's other decisions to recheck are listed, and only for them" {
  play(() => {
    shop = many_to_recheck()
    expect listed(shop.bo, 2) == [3, 4] and listed(shop.bo, 4) == [2, 3]
    expect listed(shop.ann, 5).is_empty() and listed(shop.ann, 2).is_empty()
    team.rule(shop.architect, 3, :is_false)
    expect listed(shop.bo, 2) == [4]
  })
}

test "a decision is listed only if the same ground has changed for both" {
  play(() => {
    shop = many_to_recheck()
    team.decide(shop.ann, "Count by site", [a(2)])
    team.decide(shop.bo, "Order by site", [d(7)])
    team.restate(shop.ann, 7, "Count by shelf", [a(2)])
    expect shop.bo.send(Server.review.waiting_count()) == 4 and listed(shop.bo, 2) == [3, 4]

    // D9 rests on D1 too, but on its latest wording.
    team.decide(shop.bo, "Refund by site", [d(1), d(7)])
    team.restate(shop.ann, 7, "Count by bin", [a(2)])
    expect listed(shop.bo, 2) == [3, 4] and listed(shop.bo, 9) == [8]
  })
}

// ## Through the page

const note_field = "Why is it still right?"

fn rows(tab: BrowserTab) -> Text { tab.texts(css("#also .tag")).join(" ") }
fn ticks(tab: BrowserTab) -> Text { tab.texts(css("#also :checked + .tag")).join(" ") }
fn tick_also(tab: BrowserTab, label: Str) { tab.click(css("#also .tag", text: label)) }
fn count(who: TestClient) -> Int { who.send(Server.review.waiting_count()) }

fn send(tab: BrowserTab, note: Str) {
  tab.type(note_field, note)
  tab.click("Confirm it")
}

test "the form lists the others unticked, and confirms none that isn't ticked" with test_tabs {
  play(() => {
    shop = many_to_recheck()
    expect count(shop.bo) == 3 and count(shop.ann) == 1
    tab = shop.bo.open_tab("/")
    tab.click("Still right: D2")
    expect rows(tab) == "D3 D4" and ticks(tab) == "" and tab.count(css("#also p")) == 0
    expect tab.texts(css("#also .title")) == ["Reorder once a week", "Show what's left"]
    if each(false, true) {
      for _ in 0..2 { tab.click("Tick all") }
      for _ in 0..2 { tick_also(tab, "D3") }
    }

    send(tab, "It fits.")
    expect to_recheck(shop.bo) == "D3 D4 D5" and count(shop.bo) == 2
    ann = shop.ann.open_tab("/decisions/5/confirm")
    expect ann.is_visible(note_field) and not ann.is_visible("Also confirm")
  })
}

test "one control ticks them all, and each is confirmed once, even if the reply is lost"
    with test_tabs {
  play(() => {
    shop = many_to_recheck()
    tab = shop.bo.open_tab("/decisions/2/confirm")
    tab.click("Tick all")
    expect ticks(tab) == "D3 D4" and tab.count(css("#further")) == 0
    tab.set_network(each(:ok, :lost_reply(1)))
    send(tab, "We reserve at the nearest one")
    wait(45s)
    expect tab.address() == "/decisions/2"
    kill()
    start([])
    for number in 2..=4 {
      expect confirmations(shop.ann, number) == ["Bo accepted D1.2: We reserve at the nearest one"]
    }

    expect to_recheck(shop.bo) == "D5" and count(shop.bo) == 0
  })
}

test "a blank note is refused, and the ticks are kept" with test_tabs {
  play(() => {
    bo = many_to_recheck().bo
    tab = bo.open_tab("/decisions/4/confirm")
    expect rows(tab) == "D2 D3"
    tick_also(tab, "D3")
    send(tab, each("", " "))
    expect ticks(tab) == "D3" and to_recheck(bo) == "D2 D3 D4 D5"
    send(tab, "They fit.")
    expect to_recheck(bo) == "D2 D5"
    tab.visit("/decisions/2/confirm")
    expect tab.is_visible(note_field) and not tab.is_visible("Also confirm")
  })
}

test "the form lists 20, and says how many more there are" with test_tabs {
  play(() => {
    bo = many_to_recheck(more: 25).bo
    tab = bo.open_tab("/decisions/2/confirm")
    expect rows(tab) == "D3 D4 " + List.filled_by(18, i => "D{7 + i}").join(" ")
    expect tab.is_visible("There are 7 more.")
    tab.click("Tick all")
    send(tab, "They fit.")
    expect to_recheck(bo) == "D5 D25 D26 D27 D28 D29 D30 D31" and count(bo) == 7
  })
}

// Bo's D7 and D8 rest on D1 and D5, and Ann has restated both since.
fn with_a_second_change() -> Shop {
  shop = many_to_recheck()
  for title in ["Refund by card", "Refund in cash"] { team.decide(shop.bo, title, [d(1), d(5)]) }
  team.restate(shop.ann, 1, "Count by shelf", [a(1)])
  team.restate(shop.ann, 5, "Ship two parcels", [a(2)])
  shop
}

test "a tick shows whatever else it would accept, and the form waits for that" with test_tabs {
  play(() => {
    bo = with_a_second_change().bo
    tab = bo.open_tab("/decisions/2/confirm")
    expect tab.count(css("#also small", text: "This also accepts what has changed in D1 and D5."))
      == 2
    tab.set_network(:late_request(5s), only: "decisions/compare")
    tab.click("Tick all")
    tab.type(note_field, "They fit.")
    tab.press_in("Tick all", "enter")
    expect tab.is_disabled("Confirm it")
    tab.set_network(:ok)
    wait(20s)
    expect to_recheck(bo) == "D2 D3 D4 D7 D8"

    // They relied on a later wording of D1 than D2 did.
    expect tab.texts(css("#further h3")) == [
      "Keep a count for each warehouse",
      "Count by shelf",
      "Ship one parcel",
      "Ship two parcels",
    ]
    expect tab.texts(css("#further .swapped .tag")) == ["A2", "D1"]
    tab.click("Confirm it")
    expect confirmations(bo, 8) == ["Bo accepted D1.3 D5.2: They fit."]
  })
}

test "ticks that bring more changes than one query compares show them all" with test_tabs {
  set_time_limit(3m)
  play(() => {
    shop = many_to_recheck()
    grounds = List.filled_by(52, i => d(7 + i))
    for _ in grounds { team.decide(shop.ann, "Before", [a(1)]) }
    for half in grounds.chunks(26) { team.decide(shop.bo, "On many", half + [d(1)]) }
    for ground in grounds + [d(1)] { team.restate(shop.ann, ground.number, "After", [a(1)]) }
    tab = shop.bo.open_tab("/decisions/2/confirm")
    tab.click("Tick all")
    expect tab.count(css("#further .change")) == 53
    send(tab, "They fit.")
    expect count(shop.bo) == 0
  })
}

test "a wording that doesn't exist can't be compared" {
  play(() => {
    change = Change { number: each(1, 99), relied_on: 1, current: 3 }
    expect many_to_recheck().bo.send(Server.decisions.compare([change])) fails e
      and e.kind is :not_found
  })
}

// ## Forms that are out of date

// Any refusal has to keep the note.
fn send_despite(tab: BrowserTab, change: fn()) {
  tab.type(note_field, "They fit.")
  press_despite(tab, "Confirm it", change)
  expect tab.value(note_field) == "They fit."
}

test "a ticked decision that's no longer to recheck is named and unticked, and the rest is kept"
    with test_tabs {
  play(() => {
    shop = many_to_recheck()
    tab = shop.bo.open_tab("/decisions/2/confirm")
    for label in ["D3", "D4"] { tick_also(tab, label) }
    send_despite(tab, () => team.rule(shop.architect, 3, :is_false))
    expect alerts(tab)
      == ["Nothing was confirmed. D3 is no longer to recheck, so it's been unticked."]
    expect rows(tab) == "D4" and ticks(tab) == "D4" and to_recheck(shop.bo) == "D2 D4 D5"

    tab.click("Confirm it")
    for number in [2, 4] {
      expect confirmations(shop.bo, number) == ["Bo accepted D1.2: They fit."]
    }

    expect team.shaken(shop.bo) == "D3" and confirmations(shop.bo, 3).is_empty()
    expect count(shop.bo) == 1
  })
}

test "a new wording of a shared ground, or of a ticked decision's own, stops the form once"
    with test_tabs {
  play(() => {
    (shop, ground) = (with_a_second_change(), each(1, 5))
    tab = shop.bo.open_tab("/decisions/2/confirm")
    tick_also(tab, "D7")
    send_despite(tab, () => team.restate(shop.ann, ground, "Think again", [a(2)]))
    expect alerts(tab).size == 1 and ticks(tab) == "D7" and count(shop.bo) == 5
    expect tab.texts(css("#further h3")).has("Think again")

    tab.click("Confirm it")
    accepted = if ground == 1 { "D1.4 D5.2" } else { "D1.3 D5.3" }
    expect confirmations(shop.bo, 7) == ["Bo accepted {accepted}: They fit."]
  })
}

test "one refusal tells of all that has happened" with test_tabs {
  play(() => {
    (shop, ground) = (with_a_second_change(), each(1, 5))
    tab = shop.bo.open_tab("/decisions/2/confirm")
    tab.click("Tick all")
    send_despite(tab, () => {
      team.withdraw(shop.bo, 3)
      team.withdraw(shop.bo, 4)
      team.restate(shop.ann, ground, "Think again", [a(2)])
    })

    expect alerts(tab) == [
      "Nothing was confirmed. D3 and D4 are no longer to recheck, so they've been unticked."
        + " There's a newer wording too, so read it before you confirm again.",
    ]
    tab.click("Confirm it")
    expect count(shop.bo) == 0 and confirmations(shop.bo, 8).size == 1
  })
}

test "what becomes of a decision that isn't ticked doesn't stop the form" with test_tabs {
  play(() => {
    shop = many_to_recheck()
    tab = shop.bo.open_tab("/decisions/2/confirm")
    tick_also(tab, "D4")
    team.rule(shop.architect, 3, :is_false)
    wait(2s)
    send(tab, "They fit.")
    expect to_recheck(shop.bo) == "D5"
  })
}

test "a tick that's pushed past the first 20 stays in view, and outlasts a refusal" with test_tabs {
  play(() => {
    shop = many_to_recheck(more: 19)
    team.rule(shop.architect, 3, :is_false)
    tab = shop.bo.open_tab("/decisions/2/confirm")
    tick_also(tab, "D25")
    send_despite(tab, () => {
      team.rule(shop.architect, 3, :holds)
      team.restate(shop.ann, 1, "Count by shelf", [a(1)])
    })

    expect alerts(tab).size == 1 and ticks(tab) == "D25"
    tab.click("Confirm it")
    expect confirmations(shop.bo, 25) == ["Bo accepted D1.3: They fit."] and count(shop.bo) == 20
  })
}
