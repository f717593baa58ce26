// Scenes get their users from `joined` and `signed_in`, and from people.tests.
import test_tabs { BrowserTab, css, open_tab }
import server/scenarios {
  Checkpoint, TestClient, anonymous, as_user, becomes_true, checkpoint, last_as_reply, start, wait,
}
import ./assumptions
import ./main { play }
import ./people { invited }
import ./rulings
import ./team

// `Server.FILE.NAME(…)` makes the call that the page would. A client's `send` sends it and returns
// the result, or fails as it would on the page. `post_call` returns the whole reply.
pub fn joined(name: Str) -> TestClient { invited(name).0 }

// Returns the code in the newest mail to them, whose first line is a link that ends in it.
pub fn mailed_code(name: Str, since: Checkpoint) -> Text {
  to_them: Text = "MAIL {name.lower_ascii()}@example.com"
  expect becomes_true(20s, () => not since.outgoing_calls(to_them).is_empty())
  line = copy last_as_reply(since.outgoing_calls(to_them)).body.lines()[0]
  Text(line.cut('#').1 else panic("the link has no code"))
}

// The settings in `play` add an architect, who is `signed_in("admin")`.
pub fn signed_in(name: Str) -> TestClient {
  signing_in = Server.account.sign_in("{name}@example.com", "a-password")
  as_user(name).with_login(anonymous().post_call(signing_in))
}

pub fn sign_in_by_form(tab: BrowserTab, name: Str, password: Str) {
  tab.type("Email", "{name}@example.com")
  tab.type("Password", password)
  tab.click("Sign in")
}

test "signing in takes the right password, which its owner can change" with scenarios, test_tabs {
  play(() => {
    (_, tab) = (joined("ann"), open_tab("/"))
    expect tab.is_visible("What We Assumed")
    sign_in_by_form(tab, "ann", "a-wrong-one")
    expect tab.is_visible("Those details don't match an account.")
    sign_in_by_form(tab, "ann", "a-password")
    tab.visit("/account")
    tab.type("Current password", "a-password")
    tab.type("New password", "another-password")
    tab.click("Change password")
    expect tab.is_visible("Your password has been changed.")
  })
}

test "a visitor is offered no way to join, and a request to is refused with no mail sent"
    with scenarios, test_tabs {
  play(() => {
    (tab, since) = (open_tab("/"), checkpoint())
    expect tab.is_visible("New here? Ask your architect for an invitation.")
    expect tab.texts(css("button")) == ["Sign in"]
    for code in [none, some(Text("")), some(Text("123456"))] {
      reply = anonymous().post_call(Server.account.join("Bo", "bo@example.com", "a-password", code))
      expect reply.status() == 403 and reply.text_at("message") == "You need an invitation to join."
    }

    wait(1m)
    expect since.outgoing_calls("MAIL").is_empty()
    expect anonymous().send(Server.account.sign_in("bo@example.com", "a-password")) fails _
  })
}

test "the first architect gives their own name" with scenarios, test_tabs {
  play(() => {
    tab = signed_in("admin").open_tab("/account")
    tab.type("Name", "Ines Duarte")
    tab.click("Save name")
    expect tab.has_text("Your account", "Ines Duarte")
  })
}

// ## Passing for someone else

pub fn renaming(who: TestClient, name: UserName) -> calls.ExportCall<UserName> {
  Server.account.rename(Edit.of(who.send(Server.account.my_name()), name))
}

const name_is_taken = "That looks like someone else's name. Add a surname or an initial."

test "Bo can't have his challenge shown as Ann's" with scenarios, test_tabs {
  play(() => {
    shop = team.shop()
    tab = shop.bo.open_tab("/account")
    tab.type("Name", "Ann")
    tab.click("Save name")
    expect tab.is_visible(name_is_taken)
    for disguise in ["ANN ", "A\u{200B}nn", "\u{410}nn", "\u{202E}nnA", "the architect"] {
      expect shop.bo.send(renaming(shop.bo, disguise)) fails e and e.kind is :invalid
    }

    shop.bo.send(Server.rulings.challenge(1, "I was wrong."))
    expect shop.ann.send(Server.assumptions.one(1)).remarks.map(it => it.by.name) == ["Bo"]
    for name in ["BO", "Bo Lind"] {
      expect shop.bo.send(renaming(shop.bo, name)) == name
      expect shop.ann.send(Server.assumptions.one(1)).remarks.map(it => it.by.name) == [name]
    }
  })
}

test "a name is held by someone who has left, and by an invitation until that's withdrawn"
    with scenarios {
  play(() => {
    (admin, (_, ann_id)) = (signed_in("admin"), invited("Ann"))
    admin.send(Server.people.set_disabled(ann_id, true))
    expect admin.send(Server.people.withdraw(ann_id)) fails e and e.code == "in_use"
    expect admin.send(Server.people.invite("Ann", "amy@example.com", :engineer)) fails e
      and e.message == name_is_taken
    expect admin.send(Server.people.list()).size == 2

    for _ in 0..2 {
      admin.send(Server.people.invite("Amy", "amy@example.com", :engineer))
    }

    expect admin.send(renaming(admin, "Amy")) fails e and e.message == name_is_taken
    for person in admin.send(Server.people.list()) {
      if person.is_invited { admin.send(Server.people.withdraw(person.id)) }
    }

    expect admin.send(renaming(admin, "Amy")) == "Amy"
  })
}

test "of two people who ask for a name at once, only one gets it" with scenarios {
  play(() => {
    (admin, bo) = (signed_in("admin"), joined("Bo"))
    replies = team.race(admin, renaming(admin, "Ann"), bo, renaming(bo, "Ann"))
    expect replies.count(reply => reply.contains(name_is_taken)) == 1
    expect [admin, bo].count(who => who.send(Server.account.my_name()) == "Ann") == 1
  })
}

test "an architect that the settings add later gets a name of their own" with scenarios {
  play(() => {
    start(["ADMIN_EMAIL=ines@example.com"])
    expect signed_in("ines").send(Server.account.my_name()) == "The architect 2"
  })
}

test "the name with the longest look fits in the index" with scenarios {
  play(() => {
    (admin, name) = (signed_in("admin"), "\u{FDFA}".repeat(100))
    expect admin.send(renaming(admin, name)) == name
  })
}

test "Bo can't pass for Ann by a letter from an alphabet that has no capitals" with scenarios {
  play(() => {
    (_, bo) = (joined("Ann"), joined("Bo"))
    expect bo.send(renaming(bo, "\u{A4EE}nn")) fails e and e.kind is :invalid
  })
}
