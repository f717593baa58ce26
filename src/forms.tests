// Recording, restating and withdrawing decisions through the page.
import test_tabs { css }
import server/scenarios { wait }
import ./account { signed_in }
import ./decisions
import ./form_steps { alerts, changed_since, offered, ticked, toggle }
import ./main { play }
import ./records { Statement }
import ./team { a, d, shaken, to_recheck }
import ./assumptions

with scenarios

const note_field = "Why are you restating it?"

test "an engineer ticks grounds, adds one that's missing, and records once" with test_tabs {
  play(() => {
    shop = team.shop()
    tab = shop.bo.open_tab("/decisions")
    tab.click("Record a decision")
    tab.type("The decision", "Print labels at noon")
    tab.click("Record the decision")
    expect tab.has_text(css("main"), "Tick from 1 to 50 different things that this rests on.")

    toggle(tab, a(3))
    tab.type("Find a ground", "PARCEL")
    expect tab.texts(css("[role=option] .title")) == ["Ship one parcel"]
    toggle(tab, d(4))
    tab.click("Untick A3")
    tab.click("Add an assumption")
    tab.type("We assume that…", "The printer works")
    tab.click("Record it")
    tab.set_network(each(:ok, :lost_reply(1)))
    tab.click("Record the decision")
    wait(45s)
    expect tab.address() == "/decisions/6" and tab.texts(css("#grounds .tag")) == ["D4", "A5"]
    expect shop.bo.send(Server.decisions.list()).size == 6
  })
}

test "a ground that falls while the form is open is refused, and the draft is kept" with test_tabs {
  play(() => {
    shop = team.shop()
    tab = shop.bo.open_tab("/decisions/new")
    tab.type("The decision", "Print labels at noon")
    toggle(tab, a(4))
    team.rule(shop.architect, 4, :is_false)
    wait(2s)
    tab.click("Record the decision")
    expect tab.is_visible("A4 has been ruled false. Untick it to go on.")
    tab.reload()
    expect tab.value("The decision") == "Print labels at noon"
    expect tab.texts(css(".ticked .badge")) == ["Fallen"]
  })
}

test "an author restates a decision, and is offered nothing fallen or circular" with test_tabs {
  play(() => {
    shop = team.shop()
    team.rule(shop.architect, 1, :is_false)
    tab = shop.ann.open_tab("/decisions/1")
    tab.click("Restate D1")
    expect offered(tab) == ["A4", "A3", "A2", "D3"]
    tab.type("The decision", "Count stock by site")
    tab.type(note_field, "Porto has opened.")
    toggle(tab, a(3))
    tab.click("Restate it")
    expect tab.is_visible("A1 has been ruled false. Untick it to go on.")
    tab.click("Untick A1")
    tab.click("Restate it")
    expect tab.texts(css(".entry-header .badge")) == ["Stands"]
      and tab.is_visible("Porto has opened.")
    expect shaken(shop.ann) == "D4"
  })
}

test "an author is told what a withdrawal will shake, and stopped if that grows" with test_tabs {
  play(() => {
    shop = team.shop()
    tab = shop.bo.open_tab("/decisions/3")
    tab.click("Withdraw D3")
    expect tab.is_visible("This will leave 1 decision shaken.")
    tab.type("Why are you withdrawing it?", "We need fractions.")
    team.decide(shop.ann, "Refund by card", [d(5)])
    wait(2s)
    tab.click("Withdraw it")
    expect tab.is_visible("This will leave 2 decisions shaken.") and shaken(shop.bo) == ""
    tab.click("Withdraw it")
    expect shaken(shop.bo) == "D5 D6" and not tab.is_visible("Restate D3")
  })
}

test "nobody is offered the buttons for someone else's decision" with test_tabs {
  play(() => {
    tab = team.shop().architect.open_tab("/decisions/5")
    expect not tab.is_visible("Restate D5") and not tab.is_visible("Withdraw D5")
    tab.visit("/decisions/5/restate")
    expect tab.is_visible("Back to the decision") and not tab.is_visible("Restate it")
  })
}

test "Enter in a search that finds no ground doesn't record the decision" with test_tabs {
  play(() => {
    shop = team.shop()
    tab = shop.bo.open_tab("/decisions/new")
    tab.type("The decision", "Print labels at noon")
    tab.type("Find a ground", "courier")
    tab.press("enter")
    tab.type("Find a ground", "wharehouse")
    tab.press("enter")
    expect shop.bo.send(Server.decisions.list()).size == 5
    expect ticked(tab) == ["A4"]
  })
}

// What's saved can't be taken back, so a slip of the hand mustn't send either form.
test "no key saves anything while an author is looking for a ground" with test_tabs {
  play(() => {
    shop = team.shop()
    (outline, is_restating) = (shop.bo.send(Server.decisions.outline()), each(false, true))
    tab = shop.bo.open_tab(if is_restating { "/decisions/3/restate" } else { "/decisions/new" })
    tab.type("The decision", "Print labels at noon")
    if is_restating { tab.type(note_field, "It's quieter.") }
    toggle(tab, a(4))
    for search in ["", "slowly", "wharehouse"] {
      for key in ["enter", "shift+enter", "down", "space", "escape", "tab"] {
        tab.type("Find a ground", search)
        tab.press_in("Find a ground", key)
        expect shop.bo.send(Server.decisions.outline()) == outline
      }
    }
  })
}

test "the restate form shows why the decision is shaken, and then how its ground has changed"
    with test_tabs {
  play(() => {
    shop = team.lyon_opens()
    ann = shop.ann.open_tab("/decisions/1/restate")
    expect ann.texts(css(".cause p")) == ["Lyon opens in May"] and ann.count(css(".change")) == 0

    bo = shop.bo.open_tab("/decisions/2/restate")
    expect bo.texts(css(".chain .tag")) == ["D1", "A1"]
    team.restate(shop.ann, 1, "Count by site", [a(2)])
    wait(2s)
    expect bo.texts(css(".change h3")) == ["Keep one stock count", "Count by site"]
    expect bo.count(css(".chain")) == 0
    team.withdraw(shop.ann, 1)
    wait(2s)
    expect bo.texts(css(".cause p")) == ["It's no use."] and bo.count(css(".change")) == 1
  })
}

test "an author turns the pages of reasons without losing their restatement" with test_tabs {
  play(() => {
    (admin, grounds) = (signed_in("admin"), List.filled_by(11, i => a(i + 1)))
    for ground in grounds { team.assume(admin, "Assumption {ground.number}") }
    team.decide(admin, "Rest on them all", grounds)
    for ground in grounds { team.rule(admin, ground.number, :is_false) }
    tab = admin.open_tab("/decisions/1/restate")
    tab.type("The decision", "Rest on none")
    tab.type(note_field, "They all fell.")
    tab.click("Next page")
    expect tab.texts(css(".chain .tag")) == ["A11"]
    expect tab.value("The decision") == "Rest on none"
    expect tab.value(note_field) == "They all fell."
  })
}

test "typing a ground's number offers it first, and none whose number merely begins so"
    with test_tabs {
  set_time_limit(2m)
  play(() => {
    shop = team.two_to_recheck()
    for number in 5..=200 { team.decide(shop.bo, "Decision {number}", [a(2)]) }
    team.decide(shop.bo, "Draw charts with D3", [a(2)])
    team.withdraw(shop.ann, 4)
    tab = shop.bo.open_tab("/decisions/new")
    for (search, found) in [("D1", "D1"), ("D3", "D3 D201"), ("D4", "")] {
      tab.type("Find a ground", search)
      expect offered(tab).join(" ") == found
    }

    for search in ["D4", "d2"] {
      tab.type("Find a ground", search)
      tab.press("enter")
    }

    expect ticked(tab) == ["D2"]
  })
}

test "each form has a draft of its own" with test_tabs {
  play(() => {
    tab = team.two_to_recheck().bo.open_tab("/decisions/2/restate")
    tab.type("The decision", "Reserve nearby")
    for (link, title) in [
      ("Restate D3", "Reorder once a week"),
      ("Record a decision", ""),
      ("Restate D2", "Reserve nearby"),
    ] {
      tab.click(css("nav a[href='/']"))
      tab.click(link)
      expect tab.value("The decision") == title
    }
  })
}

test "a restatement is refused for its title, then for unseen changes, and then for a fallen ground"
    with test_tabs {
  play(() => {
    shop = team.two_to_recheck()
    tab = shop.bo.open_tab("/decisions/3/restate")
    tab.type("The decision", "...")
    tab.type(note_field, "Stock runs out.")
    toggle(tab, d(4))
    tab.click("Untick D1")
    team.restate(shop.ann, 4, "Ship each item apart", [a(2)])
    team.restate(shop.ann, 1, "Count by shelf", [a(1)])
    team.rule(shop.architect, 3, :is_false)
    wait(2s)
    errors = css(".field-error, .form-error")
    tab.click("Restate it")
    expect tab.texts(errors)
      == ["A title needs a letter or a digit, and can't have a control character."]

    tab.type("The decision", "Reorder daily")
    tab.click("Restate it")
    expect tab.texts(errors) == [
      "D1 and D4 have been restated since you opened this form. Read what has changed, and send it again.",
    ]

    tab.click("Restate it")
    expect tab.texts(errors) == ["A3 has been ruled false. Untick it to go on."]

    tab.click("Untick A3")
    tab.click("Restate it")
    expect shop.bo.send(Server.decisions.one(3)).statement
      == team.statement("Reorder daily", [d(4)])
    expect shaken(shop.bo) == "" and to_recheck(shop.bo) == "D2"
  })
}

test "a restatement from one tab reaches the form in another, and stops it once" with test_tabs {
  play(() => {
    bo = team.two_to_recheck().bo
    (first, second) = (bo.open_tab("/decisions/2/restate"), bo.open_tab("/decisions/2/restate"))
    first.type("The decision", "Reserve nearby")
    first.type(note_field, "First")
    second.type("Reasoning (optional)", "It is quicker")
    second.type(note_field, "Second")
    first.click("Restate it")
    wait(2s)
    expect second.value("The decision") == "Reserve nearby"

    second.click("Restate it")
    expect alerts(second) == ["This changed while you were editing.", changed_since]
    expect second.value("Reasoning (optional)") == "It is quicker"
    expect second.value(note_field) == "Second"
    expect bo.send(Server.decisions.one(2)).wordings.size == 2

    second.click("Restate it")
    wordings = bo.send(Server.decisions.one(2)).wordings
    expect wordings.map(it => it.note) == ["", "First", "Second"]
    expect wordings[2].statement
      == Statement { title: "Reserve nearby", reasoning: "It is quicker", grounds: [d(1)] }
  })
}

test "an assumption that's added on the restate form is ticked, and outlasts Cancel"
    with test_tabs {
  play(() => {
    bo = team.two_to_recheck().bo
    tab = bo.open_tab("/decisions/2/restate")
    tab.type("The decision", "Reserve nearby")
    tab.click("Add an assumption")
    tab.type("We assume that…", "we have one warehouse.")
    tab.click("Record it")
    expect tab.texts(css("dialog .field-error")) == ["That's already in the log, as A1."]
    tab.type("We assume that…", "Sites are close")
    tab.click("Record it")
    expect ticked(tab) == ["A4", "D1"]

    tab.reload()
    expect tab.value("The decision") == "Reserve nearby" and ticked(tab) == ["A4", "D1"]
    tab.click("Cancel")
    expect tab.address() == "/decisions/2" and tab.texts(css("#grounds .tag")) == ["D1"]
    added = bo.send(Server.assumptions.one(4))
    expect added.entry.title == "Sites are close" and added.built_on_it.is_empty()
  })
}
