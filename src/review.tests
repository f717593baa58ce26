import test_tabs { BrowserTab, css }
import server/scenarios { wait }
import ./account { joined }
import ./main { play }
import ./team { Shop, a, d }

with scenarios

test "an empty log explains how to begin" with test_tabs {
  play(() => {
    tab = joined("ann").open_tab("/")
    expect tab.is_visible("Challenge an assumption") and tab.count(css("nav .badge")) == 0
  })
}

test "when an assumption falls, each author sees their own decisions, and why" with test_tabs {
  play(() => {
    shop = team.shop()
    team.decide(shop.bo, "Print one picking list", [a(1)])
    (ann, bo) = (shop.ann.open_tab("/"), shop.bo.open_tab("/"))
    expect bo.is_visible("None of your decisions is shaken.")
    team.rule(shop.architect, 1, :is_false, note: "Porto has opened.")
    wait(2s)
    expect bo.texts(css(".stats dd")) == ["5", "0", "1", "0", "1"]
    expect bo.texts(css("#mine h3 .tag")) == ["D6", "D2"] and bo.texts(css("nav .badge")) == ["2"]
    expect bo.texts(css("#mine .chain .tag")) == ["A1", "D1", "A1"]
    expect bo.texts(css("#mine .cause p")) == ["Porto has opened.", "Porto has opened."]
    expect bo.texts(css("#others .tag")) == ["D1", "D4", "D5"]
    expect ann.texts(css("#mine h3 .tag")) == ["D1", "D4", "D5"]

    ann.click("Withdraw D1")
    ann.type("Why are you withdrawing it?", "We count by site now.")
    ann.click("Withdraw it")
    wait(2s)
    expect ann.texts(css("#mine h3 .tag")) == ["D4", "D5"]
    expect bo.texts(css("#mine .cause p")) == ["We count by site now.", "Porto has opened."]
  })
}

test "only challenges since the last ruling wait, and only for the architect" with test_tabs {
  play(() => {
    shop = team.shop()
    shop.ann.send(Server.rulings.challenge(2, "Answered."))
    shop.ann.send(Server.rulings.challenge(3, "Answered too."))
    for number in [2, 3] { team.rule(shop.architect, number, :holds) }
    shop.ann.send(Server.rulings.challenge(2, "Swiss shops."))
    shop.bo.send(Server.rulings.challenge(2, "Danish shops."))
    tab = shop.architect.open_tab("/")
    expect tab.texts(css("#doubts .remark p")) == ["Swiss shops.", "Danish shops."]
    expect tab.texts(css(".stats dd")) == ["0", "0", "5", "1", "0"]
      and tab.texts(css("nav .badge")) == ["1"]
    expect shop.ann.send(Server.review.waiting_count()) == 0
  })
}

test "a long list says how many more there are, and links to them all" with test_tabs {
  play(() => {
    shop = team.shop()
    team.decide(shop.architect, "Rest on everything", [a(1), d(1), d(2), d(5)])
    for number in 1..=19 { team.decide(shop.ann, "Shelf {number}", [a(1)]) }
    team.rule(shop.architect, 1, :is_false)
    tab = shop.architect.open_tab("/")
    expect tab.count(css("#mine .chain")) == 3 and tab.has_text(css("#mine"), "And 1 more")
    tab.click("And 3 more")
    expect tab.texts(css("tbody .badge")) == List.filled(24, Text("Shaken"))
    expect shop.ann.open_tab("/").texts(css("#mine > a")) == ["And 2 more"]
  })
}

test "a decision to recheck waits for its author alone, and is counted once if it's shaken"
    with test_tabs {
  play(() => {
    shop = team.after_lyon()
    (ann, bo) = (shop.ann.open_tab("/"), shop.bo.open_tab("/"))
    expect ann.texts(css(".stats dd")) == ["0", "1", "3", "0", "1"]
    expect ann.is_visible("None of your decisions is to recheck.")
      and ann.count(css("nav .badge")) == 0
    expect bo.texts(css("#rechecks h3 .tag")) == ["D2"] and bo.texts(css("nav .badge")) == ["1"]
    expect bo.texts(css(".change .title"))
      == ["Keep one stock count", "Keep a count for each warehouse"]
    expect bo.texts(css(".change .written")) == ["One count can't serve two sites"]

    team.rule(shop.architect, 3, :is_false)
    wait(2s)
    expect bo.texts(css(".stats dd")) == ["2", "0", "1", "0", "2"]
    expect bo.count(css("#rechecks article")) == 0 and bo.texts(css("nav .badge")) == ["1"]

    team.rule(shop.architect, 3, :holds)
    team.restate(shop.bo, 2, "Reserve at the nearest one", [d(1), a(3)])
    wait(2s)
    expect bo.count(css("nav .badge")) == 0 and ann.texts(css("nav .badge")) == ["1"]
    expect ann.texts(css("#rechecks h3 .tag")) == ["D3"]

    team.withdraw(shop.bo, 2)
    wait(2s)
    expect ann.count(css("#rechecks article")) == 0 and ann.texts(css("nav .badge")) == ["1"]
  })
}

test "Review has the first 20 decisions to recheck and three grounds of each, and links to the rest"
    with test_tabs {
  play(() => {
    shop = team.shop()
    _ = shop.architect.send(account.renaming(shop.architect, "Ines, R&D"))
    team.decide(shop.architect, "Rest on everything", [d(5), d(4), d(3), d(2), d(1)])
    for number in 7..=27 { team.decide(shop.architect, "Shelf {number}", [d(1)]) }
    team.restate(shop.bo, 3, "Store a currency too", [a(2)])
    for number in [1, 4, 5] { team.restate(shop.ann, number, "Second thoughts", [a(1)]) }
    tab = shop.architect.open_tab("/")
    expect tab.texts(css("nav .badge")) == ["22"] and tab.texts(css(".stats dd"))[1] == "23"
    expect tab.texts(css("#rechecks h3 .tag")) == List.filled_by(20, i => "D{i + 6}")
    expect tab.texts(css("#rechecks article:first-of-type .change .tag")) == ["D5", "D4", "D3"]
    tab.click("And 1 more")
    expect tab.count(css(".change")) == 4
    tab.back()
    tab.click("And 2 more")
    expect tab.texts(css("tbody .tag")) == List.filled_by(22, i => "D{i + 6}")
  })
}

// D1 rests on A1, A2 and A3, which have all fallen, and each other decision on the one before. The
// last two are Bo's, and the rest are Ann's.
fn long_chain(length: Int) -> Shop {
  shop = team.staff()
  for number in 1..=3 { team.assume(shop.ann, "Assumption {number}") }
  team.decide(shop.ann, "Decision 1", [a(1), a(2), a(3)])
  for number in 2..=length {
    author = if number > length - 2 { shop.bo } else { shop.ann }
    team.decide(author, "Decision {number}", [d(number - 1)])
  }

  for number in 1..=3 {
    team.rule(shop.architect, number, :is_false, note: "No to {number}.")
  }

  shop
}

// A chain on the card that's at that place in the list, as in "D2, D1, A1".
fn chain_on(tab: BrowserTab, card: Int, chain: Int) -> Text {
  reason = "#mine article:nth-of-type({card}) .reason:nth-of-type({chain})"
  tab.texts(css("{reason} :is(.tag, .left-out)")).join(", ")
}

test "Review leaves out the middle of a chain of more than 10, and links to the whole of it"
    with test_tabs {
  play(() => {
    shop = long_chain(30)
    (ann, bo) = (shop.ann.open_tab("/"), shop.bo.open_tab("/"))
    for i in 1..=3 {
      expect chain_on(ann, 10, i) == "D9, D8, D7, D6, D5, D4, D3, D2, D1, A{i}"
      expect chain_on(ann, 11, i) == "D10, D9, D8, D7, D6, 1 entry left out, D4, D3, D2, D1, A{i}"
      expect chain_on(bo, 2, i)
        == "D29, D28, D27, D26, D25, 20 entries left out, D4, D3, D2, D1, A{i}"
    }

    card = "#mine article:nth-of-type(2)"
    expect bo.texts(css("{card} .cause p")) == ["No to 1.", "No to 2.", "No to 3."]
    bo.click(css("{card} .reason:first-of-type .left-out"))
    expect bo.address() == "/decisions/30" and bo.count(css(".left-out")) == 0
    expect bo.texts(css(".reason:first-of-type .tag"))
      == List.filled_by(29, i => "D{29 - i}") + [Text("A1")]
  })
}

test "a long chain to a withdrawal is cut short on Review, and whole on the restate form"
    with test_tabs {
  play(() => {
    shop = team.two_to_recheck()
    for number in 5..=16 {
      author = if number == 16 { shop.bo } else { shop.ann }
      team.decide(author, "Decision {number}", [d(number - 1)])
    }

    team.withdraw(shop.ann, 4)
    tab = shop.bo.open_tab("/")
    expect chain_on(tab, 1, 1) == "D15, D14, D13, D12, D11, 2 entries left out, D8, D7, D6, D5, D4"
    expect tab.texts(css("#mine .cause :is(b, p)")) == ["Ann", "It's no use."]
    tab.click("Restate D16")
    expect tab.texts(css(".chain .tag")) == List.filled_by(12, i => "D{15 - i}")
  })
}
