// Only Escape or its own buttons close a dialog.
import test_tabs { BrowserTab, css }
import server/scenarios { TestClient, wait }
import ./decisions
import ./form_steps { alerts, changed_since }
import ./main { play }
import ./people { invited }
import ./rulings
import ./team { Shop, a, d }
import ./account

with scenarios, test_tabs

const reason_field = "Why are you withdrawing it?"

fn is_open_with(tab: BrowserTab, reason: Str) -> Bool {
  wait(2s)
  tab.count(css("dialog")) == 1 and tab.value(reason_field) == reason
}

test "the Withdraw dialog stays open as its decision moves between Review's lists" {
  play(() => {
    shop = team.two_to_recheck()
    tab = shop.bo.open_tab("/")
    tab.click("Withdraw D3")
    tab.type(reason_field, "We reorder daily.")
    team.rule(shop.architect, 3, :is_false)
    expect is_open_with(tab, "We reorder daily.")
    team.rule(shop.architect, 3, :holds)
    expect is_open_with(tab, "We reorder daily.")
    tab.click("Withdraw it")
    expect shop.ann.send(Server.decisions.one(3)).withdrawal?.note == "We reorder daily."
    expect tab.count(css("dialog")) == 0
  })
}

test "the Withdraw dialog stays open if its decision leaves Review, and then works as it does anywhere" {
  play(() => {
    shop = team.two_to_recheck()
    team.decide(shop.bo, "Print one label", [d(4)])
    team.rule(shop.architect, 2, :is_false)
    tab = shop.bo.open_tab("/")
    tab.click("Withdraw D5")
    tab.type(reason_field, "We print two.")
    team.rule(shop.architect, 2, :holds)
    expect is_open_with(tab, "We print two.") and tab.count(css("#mine article")) == 0
    if each(true, false) {
      tab.click("Keep it")
      expect shop.ann.send(Server.decisions.one(5)).entry.standing is :stands
    } else {
      team.decide(shop.ann, "Stick it on top", [d(5)])
      wait(2s)
      tab.click("Withdraw it")
      expect is_open_with(tab, "We print two.") and team.shaken(shop.bo) == ""
      expect tab.is_visible("This will leave 1 decision shaken.")
      tab.click("Withdraw it")
      expect team.shaken(shop.bo) == "D6"
    }

    expect tab.count(css("dialog")) == 0
  })
}

test "the Withdraw dialog follows a restatement and a withdrawal, on Review and on its own screen" {
  play(() => {
    bo = team.two_to_recheck().bo
    tab = bo.open_tab(each("/", "/decisions/3"))
    tab.click("Withdraw D3")
    tab.type(reason_field, "We reorder by hand.")
    team.restate(bo, 3, "Reorder daily", [a(3)])
    expect is_open_with(tab, "We reorder by hand.")
    expect tab.texts(css("dialog .title")) == ["Reorder daily"]
    tab.click("Withdraw it")
    expect alerts(tab) == [changed_since]

    team.withdraw(bo, 3)
    wait(2s)
    tab.click("Withdraw it")
    expect alerts(tab) == ["D3 has already been withdrawn."]
    expect is_open_with(tab, "We reorder by hand.")
  })
}

// ## Every dialog

table Dialog           | address: Str           | button: Str                     | field: Str?       | way_out: Str {
  withdrawal_on_review | "/"                    | "Withdraw D5"                   | reason_field      | "Keep it"
  withdrawal           | "/decisions/5"         | "Withdraw D5"                   | reason_field      | "Keep it"
  assumption           | "/assumptions"         | "Record an assumption"          | "We assume that…" | "Cancel"
  ground_to_record     | "/decisions/new"       | "Add an assumption"             | "We assume that…" | "Cancel"
  ground_to_restate    | "/decisions/5/restate" | "Add an assumption"             | "We assume that…" | "Cancel"
  role                 | "/people"              | "Make bo@example.com architect" | none              | "Cancel"
}

// What can happen elsewhere to Cy, who is an architect, and to Cy's D5.
type Event =
  | ruled_false
  | upheld
  | ground_restated
  | built_on
  | confirmed
  | restated
  | withdrawn
  | demoted

// One that's no longer possible is refused, and changes nothing.
fn happen(event: Event, shop: Shop, cy: TestClient, cy_id: Str, words: Str) {
  _ = match event {
    :ruled_false | :upheld => shop.architect.post_call(
      Server.rulings.rule(
        team.hearing(cy, 3),
        if event is :upheld { :holds } else { :is_false },
        words,
      )
    )
    :ground_restated =>
      shop.ann.post_call(team.restating(shop.ann, 4, team.statement(words, [a(2)])))
    :built_on => shop.ann.post_call(team.recording(shop.ann, team.statement(words, [d(5)])))
    :confirmed => cy.post_call(team.confirming(cy, 5))
    :restated => cy.post_call(team.restating(cy, 5, team.statement(words, [d(4)])))
    :withdrawn => cy.post_call(team.withdrawing(cy, 5))
    :demoted => shop.architect.post_call(Server.people.set_role(cy_id, :engineer))
  }
}

fn check_dialog_outlasts(dialog: Dialog, events: [Event]) {
  play(() => {
    (shop, (cy, cy_id)) = (team.two_to_recheck(), invited("Cy", :architect))
    team.decide(cy, "Print one label", [d(4), a(3)])
    team.restate(shop.ann, 4, "Ship each item apart", [a(2)])
    tab = cy.open_tab(dialog.address)
    tab.click(dialog.button)
    if dialog.field is some(field) { tab.type(field, "An hour's thought") }
    for turn, event in events {
      happen(event, shop, cy, cy_id, "Turn {turn}")
      wait(5s)
      expect tab.count(css("dialog")) == 1
      if dialog.field is some(field) { expect tab.value(field) == "An hour's thought" }
    }

    if events.size % 2 == 0 {
      tab.click(css("dialog button", text: dialog.way_out))
    } else {
      tab.press("escape")
    }

    expect tab.count(css("dialog")) == 0
  })
}

test "each dialog outlasts everything that can happen elsewhere" {
  set_time_limit(3m)
  check_dialog_outlasts(each(Dialog.all), Event.all)
}

type Events = List<Event> where it.size <= 8

test "each dialog outlasts those things in any order" (dialog: Dialog, events: Events) {
  set_time_limit(5m)
  check_dialog_outlasts(dialog, events)
}

test "an architect who is demoted while being asked about a role can't go on to change it" {
  play(() => {
    (shop, (cy, cy_id)) = (team.two_to_recheck(), invited("Cy", :architect))
    tab = cy.open_tab("/people")
    for is_demoted in [false, true] {
      tab.click("Make bo@example.com architect")
      if is_demoted {
        shop.architect.send(Server.people.set_role(cy_id, :engineer))
      }

      wait(5s)
      tab.click(if is_demoted { "Change role" } else { "Cancel" })
      expect tab.count(css("dialog")) == 0 and not shop.bo.send(Server.account.is_architect())
    }
  })
}
