// Which decisions are to recheck, and what the screens show of that.
import test_tabs { css }
import server/scenarios { move_clock, wait }
import ./decisions
import ./main { play }
import ./team { a, d, shaken, to_recheck }

with scenarios

test "only what rests directly on a restated decision, and came before, is to recheck" {
  play(() => {
    shop = team.after_lyon()
    team.decide(shop.bo, "Ship from the nearest one", [d(1)])
    team.decide(shop.ann, "Charge at once", [d(2)])
    expect shop.ann.send(Server.decisions.list()).all(row => row.standing is :stands)
    expect to_recheck(shop.ann) == "D2"
  })
}

test "a change climbs one step at each restatement, until a withdrawal shakes the rest" {
  play(() => {
    shop = team.after_lyon()
    team.restate(shop.bo, 2, "Reserve at the nearest one", [d(1), a(3)])
    expect to_recheck(shop.bo) == "D3"
    team.withdraw(shop.bo, 2)
    expect shaken(shop.bo) == "D3" and to_recheck(shop.bo) == ""
  })
}

test "a shaken decision isn't to recheck until it's steadied" {
  play(() => {
    shop = team.after_lyon()
    team.rule(shop.architect, 3, :is_false)
    expect shaken(shop.bo) == "D2 D3" and to_recheck(shop.bo) == ""
    team.rule(shop.architect, 3, :holds)
    expect shaken(shop.bo) == "" and to_recheck(shop.bo) == "D2"
  })
}

// The server's time stands still through a short step back, and follows a long one.
test "the order of saving decides, though the clock stands still or goes back" {
  play(() => {
    (shop, step) = (team.after_lyon(), each(-20s, -1h))
    move_clock(step)
    team.restate(shop.bo, 2, "Reserve at the nearest one", [d(1), a(3)])
    expect to_recheck(shop.bo) == "D3"
    move_clock(step)
    team.restate(shop.ann, 1, "Keep one stock count", [a(2)])
    expect to_recheck(shop.bo) == "D2 D3"
  })
}

test "everyone sees the mark on its screen, on the map and in the list, which filters by it"
    with test_tabs {
  play(() => {
    tab = team.after_lyon().ann.open_tab("/decisions/2")
    expect tab.texts(css(".entry-header .badge")) == ["Stands", "To recheck"]
    tab.click("See it on the map")
    expect tab.texts(css(".box .standing"))
      == ["Holds", "Holds", "Stands", "Stands, to recheck", "Stands"]
    tab.visit("/decisions?filter=standing:stands")
    expect tab.texts(css("tbody .badge")) == ["Stands", "Stands", "To recheck", "Stands"]
    tab.visit("/decisions?filter=is_to_recheck:true")
    expect tab.texts(css("tbody .tag")) == ["D2"]
  })
}

test "its screen compares the wording that was relied on with the current one, even if it's shaken"
    with test_tabs {
  play(() => {
    shop = team.after_lyon()
    tab = shop.architect.open_tab("/decisions/2")
    expect tab.texts(css(".change h3"))
      == ["Keep one stock count", "Keep a count for each warehouse"]
    expect tab.texts(css(".swapped .joint")) == ["dropped", "added"]
    expect tab.texts(css(".swapped .tag")) == ["A1", "A2"]
    expect tab.texts(css(".change .remark p")) == ["One count can't serve two sites"]
    expect tab.texts(css(".change .credit b")) == ["Ann"]
    expect tab.is_visible("1 restatement since it was relied on")

    team.restate(shop.ann, 1, "Count by shelf", [a(2)])
    fourth = Statement { title: "Count by bin", reasoning: "Shelves move.", grounds: [a(2)] }
    _ = shop.ann.send(team.restating(shop.ann, 1, fourth, note: "Bins are finer."))
    team.rule(shop.architect, 3, :is_false)
    wait(2s)
    expect tab.texts(css(".entry-header .badge")) == ["Shaken"]
    expect tab.texts(css(".change small")) == ["Relied on: wording 1", "Now: wording 4"]
    expect tab.texts(css(".change h3")) == ["Keep one stock count", "Count by bin"]
    expect tab.texts(css(".change .written")) == ["Bins are finer.", "Shelves move."]
    expect tab.is_visible("3 restatements since it was relied on")
    tab.click("Mark what changed in D1")
    expect tab.texts(css(".change ins")).join(" ").contains("Shelves move.")
  })
}

test "whichever of a ground's wordings was relied on, that's the one that's compared" {
  play(() => {
    shop = team.after_lyon()
    for version in 3..=9 {
      team.decide(shop.bo, "Rely on {version - 1}", [d(1)])
      team.restate(shop.ann, 1, "Count {version}", [a(2)])
    }

    for relied_on in 2..=8 {
      expect shop.bo.send(Server.decisions.one(relied_on + 2)).changed_grounds.map(it => it.change)
        == [Change { number: 1, relied_on, current: 9 }]
    }
  })
}
