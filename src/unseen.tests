// Nobody records or restates a decision without first being told of a ground that was restated
// since they began.
import json
import test_tabs { BrowserTab, css }
import server/scenarios { wait }
import ../share/entries { Ref }
import ./deciding { Proposal }
import ./decisions
import ./form_steps { alerts, press_despite, ticked, toggle }
import ./main { play }
import ./team { a, d, statement, to_recheck }

with scenarios, test_tabs

test "a restatement is refused after one of any present ground, even one that it drops" {
  play(() => {
    shop = team.shop()
    late = team.restating(shop.ann, 5, statement("Charge later", [each(d(2), a(4))]))
    team.restate(shop.bo, 3, "Store a currency too", [a(2)])
    expect shop.ann.send(late) fails e and e.message.starts_with("D3 has been restated since")

    // Nor does it help to have confirmed that elsewhere.
    team.restate(shop.bo, 2, "Reserve at payment", [d(1)])
    team.confirm(shop.ann, 5)
    expect shop.ann.send(late) fails e and e.message.starts_with("D2 and D3 have been restated")
    expect shop.ann.send(Server.decisions.one(5)).wordings.size == 1
  })
}

test "no other restatement stops one, and nor does a confirmation" {
  play(() => {
    shop = team.shop()
    team.restate(shop.bo, 2, "Reserve at payment", [d(1)])
    late = team.restating(shop.ann, 4, statement("Ship two parcels", [d(2)]))
    team.restate(shop.ann, 1, "Count stock by site", [a(1)])  // It's beneath a ground.
    team.restate(shop.bo, 3, "Store a currency too", [a(2)])  // It isn't a ground.
    team.confirm(shop.bo, 2)
    team.confirm(shop.ann, 4)
    expect shop.ann.send(late).title == "Ship two parcels"
  })
}

test "a caller who doesn't say when they began knows of no restatement" {
  play(() => {
    undated = Proposal { title: "Reserve at payment", reasoning: "", grounds: [d(1)] }
    expect team.two_to_recheck().bo.send(Server.deciding.record(undated)) fails e
      and e.code == entries.ground_restated
  })
}

test "a restatement that races with its ground's never clears the recheck unseen" {
  play(() => {
    shop = team.shop()
    bos = team.restating(shop.bo, 2, statement("Reserve at payment", [d(1)]))
    anns = team.restating(shop.ann, 1, statement("Count stock by site", [a(1)]))
    replies = team.race(shop.bo, bos, shop.ann, anns)
    expect to_recheck(shop.bo) == if replies[0].status() == 200 { "D2 D4 D5" } else { "D2" }
  })
}

test "a new decision that races with its ground's restatement is either refused or to recheck" {
  play(() => {
    shop = team.shop()
    recording = team.recording(shop.bo, statement("Refund by card", [d(5)]))
    restating = team.restating(shop.ann, 5, statement("Charge later", [d(2)]))
    replies = team.race(shop.bo, recording, shop.ann, restating)
    expect to_recheck(shop.bo) == if replies[0].status() == 200 { "D6" } else { "" }
  })
}

// ## Through the page

const note_field = "Why are you restating it?"

fn is_told_of(tab: BrowserTab, grounds: [Ref]) -> Bool {
  verb = if grounds.size == 1 { "has" } else { "have" }
  tab.texts(css(".form-error")) == [
    "{entries.labels(grounds)} {verb} been restated since you opened this form. Read what has changed, and send it again.",
  ]
}

test "a ground that's restated while the form is open stops it once, and all that's in it is kept" {
  play(() => {
    shop = team.two_to_recheck()
    team.decide(shop.bo, "Charge at once", [d(2)])
    tab = shop.bo.open_tab("/decisions/2/restate")
    tab.type("The decision", "Reserve at the nearest one")
    tab.type(note_field, "There are two now.")
    toggle(tab, a(3))
    press_despite(tab, "Restate it", () => team.restate(shop.ann, 1, "Count by shelf", [a(1)]))
    expect alerts(tab) == [
      "D1 has been restated since you opened this form. Read what has changed, and send it again.",
    ]
    expect tab.is_visible("Now: wording 3") and ticked(tab) == ["A3", "D1"]
    expect tab.value("The decision") == "Reserve at the nearest one"
    expect tab.value(note_field) == "There are two now."
    expect shop.bo.send(Server.decisions.one(2)).wordings.size == 1

    tab.click("Restate it")
    expect shop.bo.send(Server.decisions.one(2)).statement
      == statement("Reserve at the nearest one", [d(1), a(3)])
    expect to_recheck(shop.bo) == "D3 D5"
  })
}

test "a new decision is stopped once if a ticked ground was restated, but not for any other" {
  play(() => {
    (shop, restated) = (team.two_to_recheck(), each(4, 1))
    tab = shop.bo.open_tab("/decisions/new")
    tab.type("The decision", "Print labels at noon")
    toggle(tab, d(4))
    team.restate(shop.ann, restated, "Ship each item apart", [a(2)])
    wait(2s)
    tab.click("Record the decision")
    if restated == 4 {
      expect is_told_of(tab, [d(4)]) and shop.bo.send(Server.decisions.list()).size == 4
      expect tab.value("The decision") == "Print labels at noon"
      expect tab.texts(css(".ticked .title")) == ["Ship each item apart"]
      tab.click("Record the decision")
    }

    expect tab.address() == "/decisions/5" and to_recheck(shop.bo) == "D2 D3"
  })
}

test "a restatement is stopped once if a newly ticked ground was restated" {
  play(() => {
    shop = team.two_to_recheck()
    tab = shop.bo.open_tab("/decisions/3/restate")
    tab.type(note_field, "It's about parcels too.")
    toggle(tab, d(4))
    team.restate(shop.ann, 4, "Ship each item apart", [a(2)])
    wait(2s)
    tab.click("Restate it")
    expect is_told_of(tab, [d(4)]) and to_recheck(shop.bo) == "D2 D3"
    tab.click("Restate it")
    expect tab.texts(css("#grounds .tag")) == ["D1", "A3", "D4"] and to_recheck(shop.bo) == "D2"
  })
}

// ## Drafts that come back

type WayBack = link | back | reload

fn leave(tab: BrowserTab, way: WayBack) {
  if way is not :reload { tab.click(css("nav a[href='/']")) }
}

fn come_back(tab: BrowserTab, way: WayBack, link: Str) {
  wait(2s)
  match way {
    :link => tab.click(link)
    :back => tab.back()
    :reload => tab.reload()
  }

  wait(2s)
}

test "a draft that comes back was begun when its form was first opened" {
  play(() => {
    (shop, way) = (team.two_to_recheck(), each(WayBack.all))
    tab = shop.bo.open_tab("/decisions/2/restate")
    tab.type("The decision", "Reserve at the nearest one")
    leave(tab, way)
    team.restate(shop.ann, 1, "Count by shelf", [a(1)])
    come_back(tab, way, "Restate D2")
    tab.type(note_field, "There are two now.")
    tab.click("Restate it")
    expect is_told_of(tab, [d(1)])
    expect tab.value("The decision") == "Reserve at the nearest one"
    expect tab.value(note_field) == "There are two now."
    expect shop.bo.send(Server.decisions.one(2)).wordings.size == 1
    expect to_recheck(shop.bo) == "D2 D3"

    tab.click("Restate it")
    expect tab.texts(css("h1")) == ["Reserve at the nearest one"] and to_recheck(shop.bo) == "D3"
  })
}

test "a note alone is a draft, and was begun when its form was first opened" {
  play(() => {
    (shop, way) = (team.two_to_recheck(), each(WayBack.all))
    tab = shop.bo.open_tab("/decisions/2/restate")
    tab.type(note_field, "There are two now.")
    leave(tab, way)
    team.restate(shop.ann, 1, "Count by shelf", [a(1)])
    come_back(tab, way, "Restate D2")
    expect tab.value(note_field) == "There are two now."
    tab.type("The decision", "Reserve at the nearest one")
    tab.click("Restate it")
    expect is_told_of(tab, [d(1)])
  })
}

test "a draft that's continued in another tab was begun in the first" {
  play(() => {
    shop = team.two_to_recheck()
    shop.bo.open_tab("/decisions/2/restate").type("The decision", "Reserve at the nearest one")
    team.restate(shop.ann, 1, "Count by shelf", [a(1)])
    tab = shop.bo.open_tab("/decisions/2/restate")
    tab.click("Continue here")
    tab.type(note_field, "There are two now.")
    tab.click("Restate it")
    expect is_told_of(tab, [d(1)])
  })
}

test "a form begins afresh after Cancel, or if nothing was entered in it" {
  play(() => {
    (shop, is_canceled) = (team.two_to_recheck(), each(true, false))
    tab = shop.bo.open_tab("/decisions/2/restate")
    if is_canceled {
      tab.type("The decision", "Reserve nothing")
      tab.click("Cancel")
    } else {
      leave(tab, :link)
    }

    team.restate(shop.ann, 1, "Count by shelf", [a(1)])
    come_back(tab, each(WayBack.link, WayBack.back), "Restate D2")
    tab.type("The decision", "Reserve at the nearest one")
    tab.type(note_field, "There are two now.")
    tab.click("Restate it")
    expect tab.texts(css("h1")) == ["Reserve at the nearest one"]
  })
}

test "being told of one ground outlasts a reload, and doesn't cover another" {
  play(() => {
    shop = team.two_to_recheck()
    tab = shop.bo.open_tab("/decisions/2/restate")
    tab.type("The decision", "Reserve at the nearest one")
    tab.type(note_field, "There are two now.")
    for number in [1, 4] { team.restate(shop.ann, number, "Second thoughts", [a(1)]) }
    wait(2s)
    tab.click("Restate it")
    expect is_told_of(tab, [d(1)])
    come_back(tab, :reload, "Restate D2")
    toggle(tab, d(4))
    tab.click("Restate it")
    expect is_told_of(tab, [d(4)])
  })
}

test "a form that's been saved or discarded leaves no draft behind" {
  play(() => {
    (shop, ending) = (team.two_to_recheck(), each("Restate it", "Discard"))
    tab = shop.bo.open_tab("/decisions/2/restate")
    tab.type("The decision", "Reserve at the nearest one")
    tab.type(note_field, "There are two now.")
    come_back(tab, :reload, "Restate D2")
    tab.click(ending)
    team.restate(shop.ann, 1, "Count by shelf", [a(1)])
    tab.visit("/decisions/2/restate")
    expect not tab.is_visible("Discard")
    tab.type("The decision", "Reserve by shelf")
    tab.type(note_field, "There are shelves now.")
    tab.click("Restate it")
    expect tab.texts(css("h1")) == ["Reserve by shelf"]
  })
}

// The build of commit ffb9582 kept these, one for each form, in the log of `two_to_recheck`. In
// each, Bo has typed "Reserve nearby" and ticked D4.
const old_drafts: Str = embed "../test/old_drafts.jsonl"

test "a draft that an earlier build kept comes back, and was begun when it was then" {
  play(() => {
    (shop, is_restating) = (team.two_to_recheck(), each(false, true))
    tab = shop.bo.open_tab("/")
    for draft in old_drafts.lines() {
      tab.store(:unsent, "stet-draft/{json.parse(draft).at("id").text()}", draft)
    }

    team.restate(shop.ann, 4, "Ship each item apart", [a(2)])
    tab.visit(if is_restating { "/decisions/2/restate" } else { "/decisions/new" })
    expect tab.value("The decision") == "Reserve nearby"
    expect ticked(tab) == if is_restating { ["D1", "D4"] } else { ["D4"] }
    if is_restating { tab.type(note_field, "It's nearer.") }
    tab.click(if is_restating { "Restate it" } else { "Record the decision" })
    expect is_told_of(tab, [d(4)])
  })
}

// ## Any way of writing one

type AnnsDecision = Int where it == 1 or it == 4
type Step = toggle(AnnsDecision) | ann_restates(AnnsDecision) | look_away(WayBack) | cancel | send
type Steps = List<Step> where it.size <= 10

// Bo's form, what's ticked on it, and what has been restated since he began that he wasn't told of.
type Author {
  tab: BrowserTab,
  is_restating: Bool,
  ticked: Set<Ref> = Set(),
  untold: Set<Ref> = Set(),
}

fn Author.open_form(edit self) {
  @tab.click(css("nav a[href='/']"))
  @tab.click(@link())
  @tab.type("The decision", "Reserve at the nearest one")
  toggle(@tab, a(2))
  @ticked = Set.of(@present())
  @untold = Set()
}

fn Author.link(self) -> Str {
  if @is_restating { "Restate D2" } else { "Record a decision" }
}

fn Author.present(self) -> List<Ref> {
  if @is_restating { [d(1)] } else { [] }
}

// Returns whether it was saved.
fn Author.send(edit self) -> Bool {
  due = [d(1), d(4)].filter(it => @untold.has(it) and (@ticked.has(it) or @present().has(it)))
  if @is_restating { @tab.type(note_field, "There are two now.") }
  @tab.click(if @is_restating { "Restate it" } else { "Record the decision" })
  if due.is_empty() {
    expect @tab.texts(css("h1")) == ["Reserve at the nearest one"]
    expect @tab.count(css("#grounds .tag")) == @ticked.size + 1
    return true
  }

  expect is_told_of(@tab, due) or is_told_of(@tab, due.reversed())
  for ground in due { _ = @untold.swap_remove(ground) }
  false
}

test "however it's written, a form is refused just for the grounds that its author wasn't told of" (
  is_restating: Bool,
  steps: Steps,
) {
  set_time_limit(5m)
  play(() => {
    shop = team.two_to_recheck()
    var bo = Author { tab: shop.bo.open_tab("/"), is_restating }
    bo.open_form()
    for turn, step in steps {
      match step {
        :toggle(number) => {
          toggle(bo.tab, d(number))
          if not bo.ticked.swap_remove(d(number)) { _ = bo.ticked.add(d(number)) }
        }
        :ann_restates(number) => {
          team.restate(shop.ann, number, "Thought {turn}", [a(1)])
          _ = bo.untold.add(d(number))
          wait(2s)
        }
        :look_away(way) => {
          leave(bo.tab, way)
          come_back(bo.tab, way, bo.link())
        }
        :cancel => {
          bo.tab.click("Cancel")
          bo.open_form()
        }
        :send => if bo.send() { return }
      }
    }

    expect bo.send() or bo.send()
  })
}
