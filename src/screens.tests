// These read back what the lists and the entries' screens show. The answers were worked out by hand
// from the log in team.tests.
import calls { Edit }
import test_tabs { css }
import server/scenarios { wait }
import ./account { joined, signed_in }
import ./form_steps { offered }
import ./main { play }
import ./people { invited }
import ./records { Statement }
import ./team { a, d }
import ./rulings

with scenarios

test "the lists show each entry's standing, its grounds and what rests on it" with test_tabs {
  play(() => {
    shop = team.shop()
    team.rule(shop.architect, 2, :is_false)
    team.withdraw(shop.ann, 4)
    tab = shop.bo.open_tab("/decisions")
    expect tab.texts(css("tbody .tag")) == ["D5", "D4", "D3", "D2", "D1"]
    expect tab.texts(css("tbody .badge")) == ["Shaken", "Withdrawn", "Shaken", "Stands", "Stands"]
    expect tab.texts(css("tbody td:nth-child(4)")) == ["D2, D3", "A1, D2", "A2", "A3, D1", "A1"]
    expect tab.texts(css("tbody td:nth-child(5)")) == ["Ann", "Ann", "Bo", "Bo", "Ann"]

    tab.visit("/assumptions")
    expect tab.texts(css("tbody .badge")) == ["Holds", "Holds", "Fallen", "Holds"]
    expect tab.texts(css("tbody td:nth-child(4)")) == ["0", "2", "2", "3"]
  })
}

test "an assumption lists each decision that's built on it once, and follows its fall"
    with test_tabs {
  play(() => {
    shop = team.shop()
    tab = shop.bo.open_tab("/assumptions/1")
    expect tab.texts(css("#built-on-it .tag")) == ["D1", "D2", "D5", "D4"]
    expect tab.texts(css("#built-on-it [aria-level='1'] .tag")) == ["D1", "D4"]
    expect tab.is_visible("4 decisions in force rest on this, directly or through others.")

    team.rule(shop.architect, 1, :is_false)
    team.withdraw(shop.ann, 4)
    wait(2s)
    expect tab.texts(css("#built-on-it .badge")) == ["Shaken", "Shaken", "Shaken", "Withdrawn"]
    expect tab.is_visible("3 decisions in force rest on this, directly or through others.")
    tab.click(css("#built-on-it .title", text: "Charge at once"))
    expect tab.texts(css(".chain .title"))
      == ["Reserve stock at checkout", "Keep one stock count", "We have one warehouse"]
    expect tab.texts(css(".chain .badge")) == ["Shaken", "Shaken", "Fallen"]
    expect tab.texts(css("#grounds .badge")) == ["Shaken", "Stands"]
  })
}

test "anyone can read each earlier wording and its grounds, even after a withdrawal"
    with test_tabs {
  play(() => {
    shop = team.shop()
    team.restate(shop.ann, 1, "Count stock by site", [a(4), d(3)])
    team.withdraw(shop.ann, 1)
    tab = shop.bo.open_tab("/decisions/1")
    expect tab.texts(css("h1")) == ["Count stock by site"]
    expect tab.texts(css(".version .badge")) == ["Version 2", "Version 1"]
    expect tab.texts(css(".version h3")) == ["Count stock by site", "Keep one stock count"]
    expect tab.texts(css(".version .tag")) == ["A4", "D3", "A1"]
    expect tab.texts(css(".withdrawal p")) == ["It's no use."]
    tab.click("Compare with version 1")
    expect tab.texts(css(".version del")).join(" ").contains("Keep one")

    tab.visit("/decisions/9")
    expect tab.is_visible("There's no decision D9.")
  })
}

test "someone who joins later reads each wording's reasoning, though its author has left"
    with test_tabs {
  play(() => {
    (cy, cy_id) = invited("Cy")
    team.assume(cy, "The courier comes at five")
    versions = ["noon", "two", "four"].map(hour => Statement {
      title: "Print at {hour}",
      reasoning: "It's quiet at {hour}.",
      grounds: [a(1)],
    })

    _ = cy.send(team.recording(cy, versions[0]))
    for i in 1..3 {
      _ = cy.send(team.restating(cy, 1, versions[i], note: "Try {i}."))
    }

    signed_in("admin").send(Server.people.set_disabled(cy_id, true))

    tab = joined("Di").open_tab("/decisions/1")
    expect tab.texts(css(".version .reasoning"))
      == ["It's quiet at four.", "It's quiet at two.", "It's quiet at noon."]
    expect tab.texts(css(".version .remark")) == ["Try 2.", "Try 1."]
    expect tab.texts(css(".version .credit b")) == ["Cy", "Cy", "Cy"]
  })
}

test "the map draws every entry and ground, or just those tied to one" with test_tabs {
  play(() => {
    shop = team.shop()
    team.rule(shop.architect, 2, :is_false)
    tab = shop.bo.open_tab("/decisions/3")
    tab.click("See it on the map")
    expect tab.texts(css(".box .label")) == ["A2", "D3", "D5"]
    expect tab.texts(css(".box .standing")) == ["Fallen", "Shaken", "Shaken"]

    tab.type("What to show", "The whole log")
    expect tab.count(css(".box")) == 9 and tab.count(css(".line")) == 8
    expect tab.count(css(".line.unsound")) == 2
    tab.click("D4 Ship one parcel: Stands")
    expect tab.address() == "/decisions/4"
  })
}

test "the map draws up to 200 entries, and a form offers up to 100 grounds" with test_tabs {
  set_time_limit(3m)
  play(() => {
    bo = team.two_to_recheck().bo
    for number in 5..=197 { team.decide(bo, "Decision {number}", [a(2)]) }
    tab = bo.open_tab("/map")
    expect tab.count(css(".box")) == 200
    team.decide(bo, "Decision 198", [a(2)])
    wait(2s)
    expect tab.texts(css(".empty"))
      == ["201 entries are too many to draw. Choose one, to see just what it's tied to."]
    tab.visit("/map?around=D2")
    expect tab.texts(css(".box .label")) == ["A1", "D1", "D2"]

    tab.visit("/decisions/new")
    expect offered(tab)[..3] == ["A3", "A2", "A1"]
    expect offered(tab)[3..] == List.filled_by(97, i => "D{198 - i}")
    expect tab.is_visible("Type to search the other 101.")
  })
}

test "a ground is marked if it's been restated since the decision was worded" with test_tabs {
  play(() => {
    shop = team.shop()
    team.restate(shop.bo, 3, "Store a currency too", [a(2)])
    tab = shop.ann.open_tab("/decisions/5")
    expect tab.texts(css("#grounds li:has(small) .tag")) == ["D3"]
    team.restate(shop.ann, 5, "Charge in any currency", [d(3)])
    wait(2s)
    expect tab.count(css("#grounds small")) == 0
  })
}

test "each of many reasons is on some page, even as they become fewer" with test_tabs {
  play(() => {
    (admin, grounds) = (signed_in("admin"), List.filled_by(11, i => a(i + 1)))
    for ground in grounds { team.assume(admin, "Assumption {ground.number}") }
    team.decide(admin, "Rest on them all", grounds)
    for ground in grounds { team.rule(admin, ground.number, :is_false) }
    tab = admin.open_tab("/")
    tab.click("And 8 more")
    expect tab.texts(css(".chain .tag")) == grounds[..10].map(it => it.label())
    expect tab.is_visible("Reasons 1–10 of 11")
    tab.click("Next page")
    expect tab.texts(css(".chain .tag")) == ["A11"]

    team.rule(admin, 1, :holds)
    wait(2s)
    expect tab.texts(css(".chain .tag")) == grounds[1..].map(it => it.label())
    expect not tab.is_visible("Next page")
  })
}

test "the earliest wordings are on a later page, and each is compared with the one before"
    with test_tabs {
  play(() => {
    shop = team.shop()
    for version in 2..=12 { team.restate(shop.ann, 1, "Count {version}", [a(1)]) }
    tab = shop.bo.open_tab("/decisions/1")
    expect tab.texts(css(".version h3")) == List.filled_by(10, i => "Count {12 - i}")
    tab.click("Compare with version 2")
    expect tab.texts(css(".version del")) == ["2"] and tab.texts(css(".version ins")) == ["3"]
    tab.click("Next page")
    expect tab.texts(css(".version h3")) == ["Count 2", "Keep one stock count"]
    expect tab.texts(css(".version .badge")) == ["Version 2", "Version 1"]
    expect tab.texts(css("h1")) == ["Count 12"]
  })
}

test "an architect is told of challenges on other pages, reads them and rules" with test_tabs {
  play(() => {
    (shop, warning) = (team.shop(), "This also answers open challenges that are on other pages.")
    for number in 1..=22 { shop.bo.send(Server.rulings.challenge(1, "Doubt {number}")) }
    tab = shop.architect.open_tab("/")
    expect tab.texts(css("#doubts .remark p")) == List.filled_by(20, i => "Doubt {i + 3}")
    tab.click("And 2 more")
    expect tab.texts(css(".remark p")) == List.filled_by(10, i => "Doubt {i + 13}")
    expect tab.is_visible(warning)
    tab.type("Your reason", "I've read them all.")
    tab.click("Page 3")
    expect tab.texts(css(".remark p")) == ["Doubt 1", "Doubt 2"]
    tab.click("It still holds")
    expect tab.texts(css(".remark p")).last() == "I've read them all."
      and not tab.is_visible(warning)
  })
}
