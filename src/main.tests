// Scenes run the real main on a simulated network, disk and clock.
import test_tabs { BrowserTab, css, open_tab }
import server/scenarios
import ./account { joined, sign_in_by_form }  // `joined` is so that stet eval has it.
import ./form_steps { ticked, toggle }
import ./team { a, d }

// Starts the server and runs a scene. Put any settings that the server needs here, as in "LIMIT=5".
pub fn play(scene: fn()) {
  settings: [Str] = [
    "ADMIN_EMAIL=admin@example.com",
    "ADMIN_PASSWORD=a-password",
    "SMTP={scenarios.mail_relay_address("smtp")}",
    "MAIL_FROM=app@example.com",
    "SITE_URL=https://app.example",
  ]

  scenarios.run(main, settings: settings, scene)
}

fn go_to(tab: BrowserTab, address: Str) { tab.click(css("nav a[href='{address}']")) }

test "the example in README.md goes as it says" with scenarios, test_tabs {
  play(() => {
    tab = open_tab("/")
    sign_in_by_form(tab, "admin", "a-password")
    go_to(tab, "/assumptions")
    tab.click("Record an assumption")
    tab.type("We assume that…", "We have one warehouse")
    tab.click("Record it")
    for (title, ground) in [("Keep one stock count", a(1)), ("Reserve stock at checkout", d(1))] {
      go_to(tab, "/decisions")
      tab.click("Record a decision")
      tab.type("The decision", title)
      toggle(tab, ground)
      tab.click("Record the decision")
    }

    go_to(tab, "/assumptions")
    tab.click("We have one warehouse")
    tab.type("Your reason", "Lyon opens in May")
    tab.click("It's false")
    expect tab.texts(css(".entry-header .badge")) == ["Fallen"]
    go_to(tab, "/")
    expect tab.texts(css("#mine h3 .tag")) == ["D1", "D2"]
    expect tab.texts(css("#mine .chain .tag")) == ["A1", "D1", "A1"]
    expect tab.texts(css("#mine .cause p")) == ["Lyon opens in May", "Lyon opens in May"]

    tab.click("Restate D1")
    tab.type("The decision", "Keep a count for each warehouse")
    tab.click("Untick A1")
    tab.click("Add an assumption")
    tab.type("We assume that…", "Each site counts its own stock")
    tab.click("Record it")
    expect ticked(tab) == ["A2"]
    tab.type("Why are you restating it?", "One count can't serve two sites")
    tab.click("Restate it")
    both_wordings: List<Text> = ["Keep one stock count", "Keep a count for each warehouse"]
    expect tab.texts(css(".entry-header .badge")) == ["Stands"]
    expect tab.texts(css(".version h3")).reversed() == both_wordings

    go_to(tab, "/")
    expect tab.count(css("#mine article")) == 0
    expect tab.texts(css("#rechecks .change .title")) == both_wordings
    tab.click("Still right: D2")
    tab.type("Why is it still right?", "We reserve at the nearest one")
    tab.click("Confirm it")
    expect tab.address() == "/decisions/2" and tab.count(css("nav .badge")) == 0
  })
}
