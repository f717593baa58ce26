import test_tabs { css }
import server/scenarios { TestClient, wait }
import ../share/entries { Standing }
import ./account { joined, signed_in }
import ./assumptions
import ./main { play }
import ./people { invited }
import ./team { assume, hearing }

with scenarios

fn standing_of_first(who: TestClient) -> Standing {
  who.send(Server.assumptions.one(1)).entry.standing
}

test "an assumption is challenged, upheld, ruled false and brought back" {
  play(() => {
    (ann, architect) = (joined("ann"), signed_in("admin"))
    assume(ann, "We have one warehouse")
    expect standing_of_first(ann) is :holds
    joined("bo").send(Server.rulings.challenge(1, "Porto opens in May."))
    expect standing_of_first(ann) is :challenged
    team.rule(architect, 1, :holds)
    expect standing_of_first(ann) is :holds

    team.rule(architect, 1, :is_false)
    expect ann.send(Server.rulings.challenge(1, "Too late.")) fails e
      and e.message == "The architect has already ruled that this is false."
    again = Server.rulings.rule(hearing(ann, 1), :is_false, "Again.")
    expect architect.send(again) fails e and e.message == "This has already been ruled false."
    expect standing_of_first(ann) is :fallen

    team.rule(architect, 1, :holds)
    expect standing_of_first(ann) is :holds
    expect ann.send(Server.assumptions.one(1)).remarks.map(remark => remark.kind)
      == [:challenge, :upheld, :ruled_false, :upheld]
  })
}

test "neither an assumption's author nor a former architect can rule on it" {
  play(() => {
    (ann, (bo, bo_id)) = (joined("ann"), invited("bo", :architect))
    assume(ann, "We have one warehouse")
    signed_in("admin").send(Server.people.set_role(bo_id, :engineer))
    for verdict in Verdict.all {
      ruling = Server.rulings.rule(hearing(ann, 1), verdict, "I say so.")
      expect ann.send(ruling) fails e
        and e.message == "Only the architect can rule on an assumption."
      expect bo.send(ruling) fails e and e.kind is :forbidden
    }
  })
}

test "a ruling doesn't dismiss a challenge that the architect hasn't read" {
  play(() => {
    (ann, architect) = (joined("ann"), signed_in("admin"))
    assume(ann, "We have one warehouse")
    ruling = Server.rulings.rule(hearing(architect, 1), :holds, "Nothing new.")
    ann.send(Server.rulings.challenge(1, "Porto opens in May."))
    expect architect.send(ruling) fails e and e.message.starts_with("Something new has been said")
    expect standing_of_first(ann) is :challenged
  })
}

test "of two architects who rule at once, only one is heard" {
  play(() => {
    (admin, (bo, _)) = (signed_in("admin"), invited("bo", :architect))
    assume(admin, "We have one warehouse")
    upholding = Server.rulings.rule(hearing(admin, 1), :holds, "Sure.")
    felling = Server.rulings.rule(hearing(bo, 1), :is_false, "Sure.")
    replies = team.race(admin, upholding, bo, felling)
    expect replies.count(reply => reply.status() == 200) == 1
    expect (standing_of_first(admin) is :fallen) == (replies[1].status() == 200)
  })
}

test "nothing can be said about an assumption that isn't there" {
  play(() => {
    architect = signed_in("admin")
    expect architect.send(Server.rulings.challenge(1, "Why?")) fails e
      and e.message == "There's no assumption A1."
    ruling = Server.rulings.rule(Seen.of(Hearing { number: 1, remark_count: 0 }), :is_false, "No.")
    expect architect.send(ruling) fails e and e.kind is :not_found
  })
}

// ## Through the page

test "an engineer's challenge reaches the architect, and the ruling comes back" with test_tabs {
  play(() => {
    ann = joined("ann")
    assume(ann, "We have one warehouse")
    (desk, office) = (ann.open_tab("/assumptions/1"), signed_in("admin").open_tab("/assumptions"))
    expect not desk.is_visible("It's false")
    desk.type("What makes you doubt it?", "Porto opens in May.")
    desk.set_network(each(:ok, :lost_reply(1)))
    desk.click("Challenge it")
    wait(45s)
    expect office.texts(css("tbody .badge")) == ["Challenged"]

    office.click("We have one warehouse")
    office.type("Your reason", "The lease is signed.")
    office.click("It's false")
    wait(5s)
    expect desk.texts(css(".entry-header .badge")) == ["Fallen"]
    expect desk.texts(css(".remark b")) == ["ann", "The architect"]
    expect desk.texts(css(".remark p")) == ["Porto opens in May.", "The lease is signed."]
    expect not desk.is_visible("Challenge it")
  })
}

test "a challenge that comes while the architect is typing stops the ruling once" with test_tabs {
  play(() => {
    ann = joined("ann")
    assume(ann, "We have one warehouse")
    office = signed_in("admin").open_tab("/assumptions/1")
    office.type("Your reason", "Nothing has changed.")
    ann.send(Server.rulings.challenge(1, "Porto opens in May."))
    wait(2s)
    office.click("It still holds")
    expect standing_of_first(ann) is :challenged
      and office.has_text(css("body"), "has changed since")
    office.click("It still holds")
    expect standing_of_first(ann) is :holds
  })
}

test "the architect can look at the other tab, and then send the reason they'd typed"
    with test_tabs {
  play(() => {
    office = team.shop().architect.open_tab("/assumptions/1")
    office.type("Your reason", "The lease is signed.")
    office.click("Add a challenge")
    expect not office.is_visible("It's false")
    office.click("Rule on it")
    expect not office.is_visible("Challenge it")
    office.click("It's false")
    expect office.texts(css(".remark p")) == ["The lease is signed."]
  })
}
