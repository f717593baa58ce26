// Steps that scenes take in the page's forms.
import test_tabs { BrowserTab, css }
import server/scenarios { wait }
import ../share/entries { Ref }

// Ticks a ground in the list that's offered, or unticks it.
pub fn toggle(tab: BrowserTab, ground: Ref) {
  tab.click(css("[role=option] .tag", text: ground.label()))
}

pub fn offered(tab: BrowserTab) -> List<Text> { tab.texts(css("[role=option] .tag")) }
pub fn ticked(tab: BrowserTab) -> List<Text> { tab.texts(css(".ticked .tag")) }
pub fn alerts(tab: BrowserTab) -> List<Text> { tab.texts(css("form [role=alert]")) }

// What the page says as it stops a press, when it has drawn someone else's change since.
pub const changed_since =
  "That wasn't saved, because this has changed since you opened it. Please check it and try again."

// Presses a button while something changes elsewhere. The change comes either before the press,
// which gives the page time to hear of it, or just after. The scene is played both ways.
pub fn press_despite(tab: BrowserTab, button: Str, change: fn()) {
  hears_of_it = each(true, false)
  if not hears_of_it {
    tab.set_network(:late_request(5s))
    tab.click(button)
  }

  change()
  wait(20s)
  if hears_of_it { tab.click(button) } else { tab.set_network(:ok) }
}
