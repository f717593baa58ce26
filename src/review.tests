import test_tabs { css }
import server/scenarios { wait }
import ./account { joined }
import ./main { play }
import ./team { a, d }

with scenarios

test "an empty log explains how to begin" with test_tabs {
  play(() => {
    tab = joined("ann").open_tab("/")
    expect tab.is_visible("Challenge an assumption") and tab.count(css("nav .badge")) == 0
  })
}

test "when an assumption falls, each author sees their own decisions, and why" with test_tabs {
  play(() => {
    shop = team.shop()
    team.decide(shop.bo, "Print one picking list", [a(1)])
    (ann, bo) = (shop.ann.open_tab("/"), shop.bo.open_tab("/"))
    expect bo.is_visible("None of your decisions is shaken.")
    team.rule(shop.architect, 1, :is_false, note: "Porto has opened.")
    wait(2s)
    expect bo.texts(css(".stats dd")) == ["5", "1", "0", "1"]
    expect bo.texts(css("#mine h3 .tag")) == ["D6", "D2"] and bo.texts(css("nav .badge")) == ["2"]
    expect bo.texts(css("#mine .chain .tag")) == ["A1", "D1", "A1"]
    expect bo.texts(css("#mine .cause p")) == ["Porto has opened.", "Porto has opened."]
    expect bo.texts(css("#others .tag")) == ["D1", "D4", "D5"]
    expect ann.texts(css("#mine h3 .tag")) == ["D1", "D4", "D5"]

    ann.click("Withdraw D1")
    ann.type("Why are you withdrawing it?", "We count by site now.")
    ann.click("Withdraw it")
    wait(2s)
    expect ann.texts(css("#mine h3 .tag")) == ["D4", "D5"]
    expect bo.texts(css("#mine .cause p")) == ["We count by site now.", "Porto has opened."]
  })
}

test "only challenges since the last ruling wait, and only for the architect" with test_tabs {
  play(() => {
    shop = team.shop()
    shop.ann.send(Server.rulings.challenge(2, "Answered."))
    shop.ann.send(Server.rulings.challenge(3, "Answered too."))
    for number in [2, 3] { team.rule(shop.architect, number, :holds) }
    shop.ann.send(Server.rulings.challenge(2, "Swiss shops."))
    shop.bo.send(Server.rulings.challenge(2, "Danish shops."))
    tab = shop.architect.open_tab("/")
    expect tab.texts(css("#doubts .remark p")) == ["Swiss shops.", "Danish shops."]
    expect tab.texts(css(".stats dd")) == ["0", "5", "1", "0"]
      and tab.texts(css("nav .badge")) == ["1"]
    expect shop.ann.send(Server.review.waiting_count()) == 0
  })
}

test "a long list says how many more there are, and links to them all" with test_tabs {
  play(() => {
    shop = team.shop()
    team.decide(shop.architect, "Rest on everything", [a(1), d(1), d(2), d(5)])
    for number in 1..=19 { team.decide(shop.ann, "Shelf {number}", [a(1)]) }
    team.rule(shop.architect, 1, :is_false)
    tab = shop.architect.open_tab("/")
    expect tab.count(css("#mine .chain")) == 3 and tab.has_text(css("#mine"), "And 1 more")
    tab.click("And 3 more")
    expect tab.texts(css("tbody .badge")) == List.filled(24, Text("Shaken"))
    expect shop.ann.open_tab("/").texts(css("#mine > a")) == ["And 2 more"]
  })
}
