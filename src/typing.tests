// Whatever someone writes for the log stays theirs until they send it or cancel it.
import test_tabs { BrowserTab, css }
import server/scenarios { wait }
import ./main { play }
import ./team { Shop, a, d }
import ./rulings

// Each field that takes more than a line, and the button that shows it.
table Field   | address: Str           | button: Str?           | label: Str {
  background  | "/assumptions"         | "Record an assumption" | "Why we believe it (optional)"
  challenge   | "/assumptions/1"       | "Add a challenge"      | "What makes you doubt it?"
  ruling      | "/assumptions/1"       | none                   | "Your reason"
  reasoning   | "/decisions/new"       | none                   | "Reasoning (optional)"
  restatement | "/decisions/6/restate" | none                   | "Why are you restating it?"
  withdrawal  | "/decisions/6"         | "Withdraw D6"          | "Why are you withdrawing it?"
  confirming  | "/decisions/6"         | "Still right: D6"      | "Why is it still right?"
}

// A reload comes last, since it closes a dialog.
type Mishap = stray_click | change_of_tab | colleagues_write | reload

fn suffer(mishap: Mishap, tab: BrowserTab, shop: Shop) {
  match mishap {
    :stray_click => if tab.count(css("dialog")) > 0 {
      tab.point_at(css("dialog"), -20.0, -20.0)
      tab.pointer_down()
      tab.pointer_up()
    } else {
      tab.click(css("h1"))
    }
    :change_of_tab => for _ in 0..tab.count(css("[role=tab]")) {
      tab.press_in(css("[role=tab][aria-selected=true]"), "right")
    }
    :colleagues_write => {
      shop.ann.send(Server.rulings.challenge(1, "Porto opens in May."))
      team.decide(shop.bo, "Refund by card", [d(6)])
    }
    :reload => tab.reload()
  }
}

test "after any mishap, what was typed is still in its field or is quoted"
    with scenarios, test_tabs {
  set_time_limit(3m)
  play(() => {
    (shop, field) = (team.shop(), each(Field.all))
    team.decide(shop.architect, "Print one picking list", [a(1), d(1)])
    team.restate(shop.ann, 1, "Count stock by site", [a(1)])
    tab = shop.architect.open_tab(field.address)
    if field.button is some(button) { tab.click(button) }
    tab.type(field.label, "An hour's thought")
    for mishap in Mishap.all {
      suffer(mishap, tab, shop)
      wait(2s)
      in_field = if tab.is_visible(field.label) { tab.value(field.label) } else { "" }
      expect in_field == "An hour's thought" or tab.screen().contains("An hour's thought")
    }
  })
}
