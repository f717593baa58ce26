// Only Escape or its own buttons close a dialog.
import test_tabs { BrowserTab, css }
import server/scenarios { wait }
import ./decisions
import ./main { play }
import ./team { a, d }

with scenarios, test_tabs

const reason_field = "Why are you withdrawing it?"

fn is_open_with(tab: BrowserTab, reason: Str) -> Bool {
  wait(2s)
  tab.count(css("dialog")) == 1 and tab.value(reason_field) == reason
}

test "the Withdraw dialog stays open as its decision moves between Review's lists" {
  play(() => {
    shop = team.two_to_recheck()
    tab = shop.bo.open_tab("/")
    tab.click("Withdraw D3")
    tab.type(reason_field, "We reorder daily.")
    team.rule(shop.architect, 3, :is_false)
    expect is_open_with(tab, "We reorder daily.")
    team.rule(shop.architect, 3, :holds)
    expect is_open_with(tab, "We reorder daily.")
    tab.click("Withdraw it")
    expect shop.ann.send(Server.decisions.one(3)).withdrawal?.note == "We reorder daily."
    expect tab.count(css("dialog")) == 0
  })
}

test "it stays open if its decision leaves Review, and then works as it does anywhere" {
  play(() => {
    shop = team.two_to_recheck()
    team.decide(shop.bo, "Print one label", [d(4)])
    team.rule(shop.architect, 2, :is_false)
    tab = shop.bo.open_tab("/")
    tab.click("Withdraw D5")
    tab.type(reason_field, "We print two.")
    team.rule(shop.architect, 2, :holds)
    expect is_open_with(tab, "We print two.") and tab.count(css("#mine article")) == 0
    if each(true, false) {
      tab.click("Keep it")
      expect shop.ann.send(Server.decisions.one(5)).entry.standing is :stands
    } else {
      team.decide(shop.ann, "Stick it on top", [d(5)])
      wait(2s)
      tab.click("Withdraw it")
      expect is_open_with(tab, "We print two.") and team.shaken(shop.bo) == ""
      expect tab.is_visible("This will leave 1 decision shaken.")
      tab.click("Withdraw it")
      expect team.shaken(shop.bo) == "D6"
    }

    expect tab.count(css("dialog")) == 0
  })
}
