// Short ways for a scene to write in the log, and to read it back.
import calls { Seen }
import server/scenarios { TestClient }
import ./assumptions
import ./rulings { Hearing, Verdict }

pub fn assume(who: TestClient, title: Str) { _ = who.send(Server.assumptions.record(title, "")) }

pub fn hearing(who: TestClient, number: Int) -> Seen<Hearing> {
  Seen.of(Hearing { number, remark_count: who.send(Server.assumptions.one(number)).remarks.size })
}

pub fn rule(who: TestClient, number: Int, verdict: Verdict, note: Str = "I checked.") {
  who.send(Server.rulings.rule(hearing(who, number), verdict, note))
}
