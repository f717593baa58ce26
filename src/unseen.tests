// Nobody records or restates a decision without first being told of a ground that was restated
// since they began.
import test_tabs { BrowserTab, css }
import server/scenarios { wait }
import ../share/entries { Ref }
import ./decisions
import ./form_steps { toggle }
import ./main { play }
import ./team { a, d, to_recheck }

with scenarios, test_tabs

const note_field = "Why are you restating it?"

fn is_told_of(tab: BrowserTab, grounds: [Ref]) -> Bool {
  verb = if grounds.size == 1 { "has" } else { "have" }
  tab.texts(css(".form-error")) == [
    "{entries.labels(grounds)} {verb} been restated since you opened this form. Read what has changed, and send it again.",
  ]
}

type WayBack = link | back | reload

fn leave(tab: BrowserTab, way: WayBack) {
  if way is not :reload { tab.click(css("nav a[href='/']")) }
}

fn come_back(tab: BrowserTab, way: WayBack, link: Str) {
  wait(2s)
  match way {
    :link => tab.click(link)
    :back => tab.back()
    :reload => tab.reload()
  }

  wait(2s)
}

test "a draft that comes back was begun when its form was first opened" {
  play(() => {
    (shop, way) = (team.two_to_recheck(), each(WayBack.all))
    tab = shop.bo.open_tab("/decisions/2/restate")
    tab.type("The decision", "Reserve at the nearest one")
    leave(tab, way)
    team.restate(shop.ann, 1, "Count by shelf", [a(1)])
    come_back(tab, way, "Restate D2")
    tab.type(note_field, "There are two now.")
    tab.click("Restate it")
    expect is_told_of(tab, [d(1)])
    expect tab.value("The decision") == "Reserve at the nearest one"
    expect tab.value(note_field) == "There are two now."
    expect shop.bo.send(Server.decisions.one(2)).wordings.size == 1
    expect to_recheck(shop.bo) == "D2 D3"

    tab.click("Restate it")
    expect tab.texts(css("h1")) == ["Reserve at the nearest one"] and to_recheck(shop.bo) == "D3"
  })
}

test "a note alone is a draft, and was begun when its form was first opened" {
  play(() => {
    (shop, way) = (team.two_to_recheck(), each(WayBack.all))
    tab = shop.bo.open_tab("/decisions/2/restate")
    tab.type(note_field, "There are two now.")
    leave(tab, way)
    team.restate(shop.ann, 1, "Count by shelf", [a(1)])
    come_back(tab, way, "Restate D2")
    expect tab.value(note_field) == "There are two now."
    tab.type("The decision", "Reserve at the nearest one")
    tab.click("Restate it")
    expect is_told_of(tab, [d(1)])
  })
}

test "a draft that's continued in another tab was begun in the first" {
  play(() => {
    shop = team.two_to_recheck()
    shop.bo.open_tab("/decisions/2/restate").type("The decision", "Reserve at the nearest one")
    team.restate(shop.ann, 1, "Count by shelf", [a(1)])
    tab = shop.bo.open_tab("/decisions/2/restate")
    tab.click("Continue here")
    tab.type(note_field, "There are two now.")
    tab.click("Restate it")
    expect is_told_of(tab, [d(1)])
  })
}

test "a form begins afresh after Cancel, or if nothing was entered in it" {
  play(() => {
    (shop, is_canceled) = (team.two_to_recheck(), each(true, false))
    tab = shop.bo.open_tab("/decisions/2/restate")
    if is_canceled {
      tab.type("The decision", "Reserve nothing")
      tab.click("Cancel")
    } else {
      leave(tab, :link)
    }

    team.restate(shop.ann, 1, "Count by shelf", [a(1)])
    come_back(tab, each(WayBack.link, WayBack.back), "Restate D2")
    tab.type("The decision", "Reserve at the nearest one")
    tab.type(note_field, "There are two now.")
    tab.click("Restate it")
    expect tab.texts(css("h1")) == ["Reserve at the nearest one"]
  })
}

test "a new decision is stopped once if a ticked ground was restated, but not for any other" {
  play(() => {
    (shop, restated) = (team.two_to_recheck(), each(4, 1))
    tab = shop.bo.open_tab("/decisions/new")
    tab.type("The decision", "Print labels at noon")
    toggle(tab, d(4))
    team.restate(shop.ann, restated, "Ship each item apart", [a(2)])
    wait(2s)
    tab.click("Record the decision")
    if restated == 4 {
      expect is_told_of(tab, [d(4)]) and shop.bo.send(Server.decisions.list()).size == 4
      expect tab.value("The decision") == "Print labels at noon"
      expect tab.texts(css(".ticked .title")) == ["Ship each item apart"]
      tab.click("Record the decision")
    }

    expect tab.address() == "/decisions/5" and to_recheck(shop.bo) == "D2 D3"
  })
}

test "a restatement is stopped once if a newly ticked ground was restated" {
  play(() => {
    shop = team.two_to_recheck()
    tab = shop.bo.open_tab("/decisions/3/restate")
    tab.type(note_field, "It's about parcels too.")
    toggle(tab, d(4))
    team.restate(shop.ann, 4, "Ship each item apart", [a(2)])
    wait(2s)
    tab.click("Restate it")
    expect is_told_of(tab, [d(4)]) and to_recheck(shop.bo) == "D2 D3"
    tab.click("Restate it")
    expect tab.texts(css("#grounds .tag")) == ["D1", "A3", "D4"] and to_recheck(shop.bo) == "D2"
  })
}

test "being told of one ground outlasts a reload, and doesn't cover another" {
  play(() => {
    shop = team.two_to_recheck()
    tab = shop.bo.open_tab("/decisions/2/restate")
    tab.type("The decision", "Reserve at the nearest one")
    tab.type(note_field, "There are two now.")
    for number in [1, 4] { team.restate(shop.ann, number, "Second thoughts", [a(1)]) }
    wait(2s)
    tab.click("Restate it")
    expect is_told_of(tab, [d(1)])
    come_back(tab, :reload, "Restate D2")
    toggle(tab, d(4))
    tab.click("Restate it")
    expect is_told_of(tab, [d(4)])
  })
}

test "a form that's been saved or discarded leaves no draft behind" {
  play(() => {
    (shop, ending) = (team.two_to_recheck(), each("Restate it", "Discard"))
    tab = shop.bo.open_tab("/decisions/2/restate")
    tab.type("The decision", "Reserve at the nearest one")
    tab.type(note_field, "There are two now.")
    come_back(tab, :reload, "Restate D2")
    tab.click(ending)
    team.restate(shop.ann, 1, "Count by shelf", [a(1)])
    tab.visit("/decisions/2/restate")
    expect not tab.is_visible("Discard")
    tab.type("The decision", "Reserve by shelf")
    tab.type(note_field, "There are shelves now.")
    tab.click("Restate it")
    expect tab.texts(css("h1")) == ["Reserve by shelf"]
  })
}

// ## Any way of writing one

type AnnsDecision = Int where it == 1 or it == 4
type Step = toggle(AnnsDecision) | ann_restates(AnnsDecision) | look_away(WayBack) | cancel | send
type Steps = List<Step> where it.size <= 10

// Bo's form, what's ticked on it, and what has been restated since he began that he wasn't told of.
type Author {
  tab: BrowserTab,
  is_restating: Bool,
  ticked: Set<Ref> = Set(),
  untold: Set<Ref> = Set(),
}

fn Author.open_form(edit self) {
  @tab.click(css("nav a[href='/']"))
  @tab.click(@link())
  @tab.type("The decision", "Reserve at the nearest one")
  toggle(@tab, a(2))
  @ticked = Set.of(@present())
  @untold = Set()
}

fn Author.link(self) -> Str {
  if @is_restating { "Restate D2" } else { "Record a decision" }
}

fn Author.present(self) -> List<Ref> {
  if @is_restating { [d(1)] } else { [] }
}

// Returns whether it was saved.
fn Author.send(edit self) -> Bool {
  due = [d(1), d(4)].filter(it => @untold.has(it) and (@ticked.has(it) or @present().has(it)))
  if @is_restating { @tab.type(note_field, "There are two now.") }
  @tab.click(if @is_restating { "Restate it" } else { "Record the decision" })
  if due.is_empty() {
    expect @tab.texts(css("h1")) == ["Reserve at the nearest one"]
    expect @tab.count(css("#grounds .tag")) == @ticked.size + 1
    return true
  }

  expect is_told_of(@tab, due) or is_told_of(@tab, due.reversed())
  for ground in due { _ = @untold.swap_remove(ground) }
  false
}

test "however it's written, a form is refused just for the grounds that its author wasn't told of" (
  is_restating: Bool,
  steps: Steps,
) {
  set_time_limit(5m)
  play(() => {
    shop = team.two_to_recheck()
    var bo = Author { tab: shop.bo.open_tab("/"), is_restating }
    bo.open_form()
    for turn, step in steps {
      match step {
        :toggle(number) => {
          toggle(bo.tab, d(number))
          if not bo.ticked.swap_remove(d(number)) { _ = bo.ticked.add(d(number)) }
        }
        :ann_restates(number) => {
          team.restate(shop.ann, number, "Thought {turn}", [a(1)])
          _ = bo.untold.add(d(number))
          wait(2s)
        }
        :look_away(way) => {
          leave(bo.tab, way)
          come_back(bo.tab, way, bo.link())
        }
        :cancel => {
          bo.tab.click("Cancel")
          bo.open_form()
        }
        :send => if bo.send() { return }
      }
    }

    expect bo.send() or bo.send()
  })
}
