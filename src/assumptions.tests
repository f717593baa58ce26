import test_tabs { css }
import server/scenarios { anonymous, kill, start }
import ./account { joined }
import ./main { play }

test "an engineer records assumptions, and is told of a blank or a repeat"
    with scenarios, test_tabs {
  play(() => {
    tab = joined("ann").open_tab("/assumptions")
    tab.click("Record an assumption")
    tab.type("We assume that…", "We have one warehouse")
    tab.click("Record it")

    tab.click("Record an assumption")
    tab.type("We assume that…", " ")
    tab.click("Record it")
    expect tab.is_visible("Say it in a line of up to 200 characters.")
    tab.type("We assume that…", " we have ONE warehouse")
    tab.click("Record it")
    expect tab.is_visible("That's already in the log, as A1.")
    tab.type("We assume that…", "Everyone pays in euros")
    tab.click("Record it")
    expect tab.texts(css("tbody .title")) == ["Everyone pays in euros", "We have one warehouse"]
  })
}

test "an assumption is recorded once, even if it's sent again after a crash" with scenarios {
  play(() => {
    ann = joined("ann")
    same_call = ann.with_header("idempotency-key", "k1")
    recording = Server.assumptions.record("We have one warehouse", "")
    expect same_call.send(recording).label() == "A1"
    kill()
    start([])
    expect same_call.send(recording).label() == "A1"
    expect ann.send(Server.assumptions.list()).size == 1
    expect anonymous().send(Server.assumptions.list()) fails e and e.kind is :signed_out
  })
}
