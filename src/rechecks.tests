// Which decisions are to recheck, and what the screens show of that.
import test_tabs { css }
import server/scenarios { move_clock }
import ./decisions
import ./main { play }
import ./team { a, d, shaken, to_recheck }

with scenarios

test "only what rests directly on a restated decision, and came before, is to recheck" {
  play(() => {
    shop = team.after_lyon()
    team.decide(shop.bo, "Ship from the nearest one", [d(1)])
    team.decide(shop.ann, "Charge at once", [d(2)])
    expect shop.ann.send(Server.decisions.list()).all(row => row.standing is :stands)
    expect to_recheck(shop.ann) == "D2"
  })
}

test "a change climbs one step at each restatement, until a withdrawal shakes the rest" {
  play(() => {
    shop = team.after_lyon()
    team.restate(shop.bo, 2, "Reserve at the nearest one", [d(1), a(3)])
    expect to_recheck(shop.bo) == "D3"
    team.withdraw(shop.bo, 2)
    expect shaken(shop.bo) == "D3" and to_recheck(shop.bo) == ""
  })
}

test "a shaken decision isn't to recheck until it's steadied" {
  play(() => {
    shop = team.after_lyon()
    team.rule(shop.architect, 3, :is_false)
    expect shaken(shop.bo) == "D2 D3" and to_recheck(shop.bo) == ""
    team.rule(shop.architect, 3, :holds)
    expect shaken(shop.bo) == "" and to_recheck(shop.bo) == "D2"
  })
}

// The server's time stands still through a short step back, and follows a long one.
test "the order of saving decides, though the clock stands still or goes back" {
  play(() => {
    (shop, step) = (team.after_lyon(), each(-20s, -1h))
    move_clock(step)
    team.restate(shop.bo, 2, "Reserve at the nearest one", [d(1), a(3)])
    expect to_recheck(shop.bo) == "D3"
    move_clock(step)
    team.restate(shop.ann, 1, "Keep one stock count", [a(2)])
    expect to_recheck(shop.bo) == "D2 D3"
  })
}

test "everyone sees the mark on its screen, on the map and in the list, which filters by it"
    with test_tabs {
  play(() => {
    tab = team.after_lyon().ann.open_tab("/decisions/2")
    expect tab.texts(css(".entry-header .badge")) == ["Stands", "To recheck"]
    tab.click("See it on the map")
    expect tab.texts(css(".box .standing"))
      == ["Holds", "Holds", "Stands", "Stands, to recheck", "Stands"]
    tab.visit("/decisions?filter=standing:stands")
    expect tab.texts(css("tbody .badge")) == ["Stands", "Stands", "To recheck", "Stands"]
    tab.visit("/decisions?filter=is_to_recheck:true")
    expect tab.texts(css("tbody .tag")) == ["D2"]
  })
}
