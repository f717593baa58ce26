// Nobody records or restates a decision without first being told of a ground that was restated
// since they began.
import test_tabs { BrowserTab, css }
import server/scenarios { wait }
import ../share/entries { Ref }
import ./decisions
import ./main { play }
import ./team { a, d, to_recheck }

with scenarios, test_tabs

const note_field = "Why are you restating it?"

fn toggle(tab: BrowserTab, ground: Ref) {
  tab.click(css("[role=option] .tag", text: ground.label()))
}

fn is_told_of(tab: BrowserTab, grounds: [Ref]) -> Bool {
  verb = if grounds.size == 1 { "has" } else { "have" }
  tab.texts(css("form [role=alert]")) == [
    "{entries.labels(grounds)} {verb} been restated since you opened this form. Read what has changed, and send it again.",
  ]
}

type WayBack = link | back | reload

fn leave(tab: BrowserTab, way: WayBack) {
  if way is not :reload { tab.click(css("nav a[href='/']")) }
}

fn come_back(tab: BrowserTab, way: WayBack, link: Str) {
  wait(2s)
  match way {
    :link => tab.click(link)
    :back => tab.back()
    :reload => tab.reload()
  }

  wait(2s)
}

test "a draft that comes back was begun when its form was first opened" {
  play(() => {
    (shop, way) = (team.two_to_recheck(), each(WayBack.all))
    tab = shop.bo.open_tab("/decisions/2/restate")
    tab.type("The decision", "Reserve at the nearest one")
    leave(tab, way)
    team.restate(shop.ann, 1, "Count by shelf", [a(1)])
    come_back(tab, way, "Restate D2")
    tab.type(note_field, "There are two now.")
    tab.click("Restate it")
    expect is_told_of(tab, [d(1)])
    expect tab.value("The decision") == "Reserve at the nearest one"
    expect tab.value(note_field) == "There are two now."
    expect shop.bo.send(Server.decisions.one(2)).wordings.size == 1
    expect to_recheck(shop.bo) == "D2 D3"

    tab.click("Restate it")
    expect tab.texts(css("h1")) == ["Reserve at the nearest one"] and to_recheck(shop.bo) == "D3"
  })
}

test "a note alone is a draft, and was begun when its form was first opened" {
  play(() => {
    (shop, way) = (team.two_to_recheck(), each(WayBack.back, WayBack.reload))
    tab = shop.bo.open_tab("/decisions/2/restate")
    tab.type(note_field, "There are two now.")
    leave(tab, way)
    team.restate(shop.ann, 1, "Count by shelf", [a(1)])
    come_back(tab, way, "Restate D2")
    expect tab.value(note_field) == "There are two now."
    tab.type("The decision", "Reserve at the nearest one")
    tab.click("Restate it")
    expect is_told_of(tab, [d(1)])
  })
}

test "a draft that's continued in another tab was begun in the first" {
  play(() => {
    shop = team.two_to_recheck()
    shop.bo.open_tab("/decisions/2/restate").type("The decision", "Reserve at the nearest one")
    team.restate(shop.ann, 1, "Count by shelf", [a(1)])
    tab = shop.bo.open_tab("/decisions/2/restate")
    tab.click("Continue here")
    tab.type(note_field, "There are two now.")
    tab.click("Restate it")
    expect is_told_of(tab, [d(1)])
  })
}

test "a form begins afresh after Cancel, or if nothing was entered in it" {
  play(() => {
    (shop, is_canceled) = (team.two_to_recheck(), each(true, false))
    tab = shop.bo.open_tab("/decisions/2/restate")
    if is_canceled {
      tab.type("The decision", "Reserve nothing")
      tab.click("Cancel")
    } else {
      leave(tab, :link)
    }

    team.restate(shop.ann, 1, "Count by shelf", [a(1)])
    come_back(tab, each(WayBack.link, WayBack.back), "Restate D2")
    tab.type("The decision", "Reserve at the nearest one")
    tab.type(note_field, "There are two now.")
    tab.click("Restate it")
    expect tab.texts(css("h1")) == ["Reserve at the nearest one"]
  })
}

test "a new decision is stopped once if a ticked ground was restated, but not for any other" {
  play(() => {
    (shop, restated) = (team.two_to_recheck(), each(4, 1))
    tab = shop.bo.open_tab("/decisions/new")
    tab.type("The decision", "Print labels at noon")
    toggle(tab, d(4))
    team.restate(shop.ann, restated, "Ship each item apart", [a(2)])
    wait(2s)
    tab.click("Record the decision")
    if restated == 4 {
      expect is_told_of(tab, [d(4)]) and shop.bo.send(Server.decisions.list()).size == 4
      expect tab.value("The decision") == "Print labels at noon"
      expect tab.texts(css(".ticked .title")) == ["Ship each item apart"]
      tab.click("Record the decision")
    }

    expect tab.address() == "/decisions/5" and to_recheck(shop.bo) == "D2 D3"
  })
}

test "a restatement is stopped once if a newly ticked ground was restated" {
  play(() => {
    shop = team.two_to_recheck()
    tab = shop.bo.open_tab("/decisions/3/restate")
    tab.type(note_field, "It's about parcels too.")
    toggle(tab, d(4))
    team.restate(shop.ann, 4, "Ship each item apart", [a(2)])
    wait(2s)
    tab.click("Restate it")
    expect is_told_of(tab, [d(4)]) and to_recheck(shop.bo) == "D2 D3"
    tab.click("Restate it")
    expect tab.texts(css("#grounds .tag")) == ["D1", "A3", "D4"] and to_recheck(shop.bo) == "D2"
  })
}

test "being told of one ground outlasts a reload, and doesn't cover another" {
  play(() => {
    shop = team.two_to_recheck()
    tab = shop.bo.open_tab("/decisions/2/restate")
    tab.type("The decision", "Reserve at the nearest one")
    tab.type(note_field, "There are two now.")
    for number in [1, 4] { team.restate(shop.ann, number, "Second thoughts", [a(1)]) }
    wait(2s)
    tab.click("Restate it")
    expect is_told_of(tab, [d(1)])
    come_back(tab, :reload, "Restate D2")
    tab.type(note_field, "It's about parcels too.")
    toggle(tab, d(4))
    tab.click("Restate it")
    expect is_told_of(tab, [d(4)])
  })
}
