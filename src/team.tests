// Short ways for a scene to write in the log, and to read it back.
//
// A helper such as `restate` does the deed. Its partner, `restating`, only returns the call that a
// form would make if it was opened just now, for a scene to send late or in a race.
import calls { Edit, ExportCall, Seen }
import tasks
import server/scenarios { Reply, TestClient }
import ../share/entries { Ref }
import ./account { joined, signed_in }
import ./assumptions
import ./deciding { Proposal }
import ./decisions
import ./records { Note, Statement }
import ./rulings { Hearing, Verdict }
import ./state { Known }

pub data Shop { architect: TestClient, ann: TestClient, bo: TestClient }

// ## Logs to start from

// The three of them, with nothing in their log.
pub fn staff() -> Shop {
  Shop { architect: signed_in("admin"), ann: joined("Ann"), bo: joined("Bo") }
}

// For tracing: nothing has been restated or has given way. D4 rests on A1 in two ways, D5 joins two
// lines of decisions, and nothing rests on A4.
pub fn shop() -> Shop {
  Shop { architect, ann, bo } = staff()
  assume(ann, "We have one warehouse")
  assume(bo, "Everyone pays in euros")
  assume(bo, "Orders come slowly")
  assume(ann, "The courier comes at five")
  decide(ann, "Keep one stock count", [a(1)])
  decide(bo, "Reserve stock at checkout", [a(3), d(1)])
  decide(bo, "Store prices as cents", [a(2)])
  decide(ann, "Ship one parcel", [a(1), d(2)])
  decide(ann, "Charge at once", [d(2), d(3)])
  Shop { architect, ann, bo }
}

// For a fall that's been dealt with. A1 has fallen, so Ann has restated her D1 to rest on A2. Bo's
// D2 rests on D1 and A3, and is to recheck. Ann's D3 rests on D2.
pub fn after_lyon() -> Shop {
  people = lyon_opens()
  by_site = statement("Keep a count for each warehouse", [a(2)])
  _ = people.ann.send(restating(people.ann, 1, by_site, note: "One count can't serve two sites"))
  people
}

// The same log just before her restatement, when all three are shaken.
pub fn lyon_opens() -> Shop {
  Shop { architect, ann, bo } = staff()
  assume(ann, "We have one warehouse")
  assume(ann, "Each site counts its own stock")
  assume(bo, "Orders come slowly")
  decide(ann, "Keep one stock count", [a(1)])
  decide(bo, "Reserve stock at checkout", [d(1), a(3)])
  decide(ann, "Ship one parcel", [d(2)])
  rule(architect, 1, :is_false, note: "Lyon opens in May")
  Shop { architect, ann, bo }
}

// For forms and dialogs. Ann has restated her D1. Bo's D2 rests on it, and his D3 on it and A3. Her
// D4 rests on A2.
pub fn two_to_recheck() -> Shop {
  with_d1_restated(shop => decide(shop.ann, "Ship one parcel", [a(2)]))
}

// That log, with the caller's own decisions in place of D4. They're recorded before Ann restates.
pub fn with_d1_restated(decide_more: fn(Shop)) -> Shop {
  people = staff()
  assume(people.ann, "We have one warehouse")
  assume(people.ann, "The courier comes at five")
  assume(people.bo, "Orders come slowly")
  decide(people.ann, "Keep one stock count", [a(1)])
  decide(people.bo, "Reserve stock at checkout", [d(1)])
  decide(people.bo, "Reorder once a week", [d(1), a(3)])
  decide_more(people)
  restate(people.ann, 1, "Keep a count for each warehouse", [a(1)])
  people
}

// ## Writing and reading

pub fn a(number: Int) -> Ref { Ref.assumption(number) }
pub fn d(number: Int) -> Ref { Ref.decision(number) }

pub fn statement(title: Str, grounds: List<Ref>) -> Statement {
  Statement { title, reasoning: "", grounds }
}

fn proposal(statement: Statement, begun: Int? = none) -> Proposal {
  Proposal {
    title: statement.title,
    reasoning: statement.reasoning,
    grounds: statement.grounds,
    known: Known { begun },
  }
}

pub fn recording(who: TestClient, first: Statement) -> ExportCall<Ref> {
  Server.deciding.record(proposal(first, begun: who.send(Server.decisions.next_serial())))
}

pub fn decide(who: TestClient, title: Str, grounds: List<Ref>) {
  _ = who.send(recording(who, statement(title, grounds)))
}

pub fn restating(
  who: TestClient,
  number: Int,
  now: Statement,
  note: Str = "Things changed.",
  begun: Int? = none,
) -> ExportCall<Proposal> {
  was = proposal(who.send(Server.decisions.one(number)).statement)
  sent = proposal(now, begun: begun else who.send(Server.decisions.next_serial()))
  Server.deciding.restate(number, Edit.of(was, Proposal { ..sent, note: Note(note) }))
}

pub fn restate(who: TestClient, number: Int, title: Str, grounds: List<Ref>) {
  _ = who.send(restating(who, number, statement(title, grounds)))
}

pub fn withdrawing(who: TestClient, number: Int) -> ExportCall<()> {
  Server.deciding.withdraw(Seen.of(who.send(Server.decisions.one(number)).stakes), "It's no use.")
}

pub fn withdraw(who: TestClient, number: Int) { who.send(withdrawing(who, number)) }

pub fn confirming(
  who: TestClient,
  number: Int,
  note: Str = "It still fits.",
  also: List<Int> = [],
) -> ExportCall<()> {
  seen = Seen.of(who.send(Server.decisions.one(number)).recheck)
  ticked = also.map(it => who.send(Server.decisions.one(it)).recheck)
  Server.deciding.confirm(seen, note, also: ticked)
}

pub fn confirm(who: TestClient, number: Int, note: Str = "It still fits.", also: List<Int> = []) {
  who.send(confirming(who, number, note: note, also: also))
}

// Each confirmation of a decision, as in "Bo accepted D1.2: It still fits."
pub fn confirmations(who: TestClient, number: Int) -> List<Text> {
  who.send(Server.decisions.one(number)).confirmations.map(shown => {
    accepted = shown.accepted.map(it => "D{it.wording.number}.{it.wording.version}").join(" ")
    "{shown.by.name} accepted {accepted}: {shown.note}"
  })
}

// The shaken decisions, as in "D1 D4".
pub fn shaken(who: TestClient) -> Text {
  rows = who.send(Server.decisions.list())
  rows.filter(row => row.standing is :shaken).map(row => row.label).join(" ")
}

pub fn to_recheck(who: TestClient) -> Text {
  who.send(Server.decisions.list()).filter(row => row.is_to_recheck).map(row => row.label).join(" ")
}

pub fn assume(who: TestClient, title: Str) { _ = who.send(Server.assumptions.record(title, "")) }

pub fn hearing(who: TestClient, number: Int) -> Seen<Hearing> {
  Seen.of(Hearing {
    number,
    remark_count: who.send(Server.assumptions.one(number)).remarks_span.total,
  })
}

pub fn rule(who: TestClient, number: Int, verdict: Verdict, note: Str = "I checked.") {
  who.send(Server.rulings.rule(hearing(who, number), verdict, note))
}

// Two people make a call each at the same time, and the scene is tried in many orders. The replies
// are in the order of the arguments.
pub fn race<A: Owned, B: Owned>(
  one: TestClient,
  ones_call: ExportCall<A>,
  other: TestClient,
  others_call: ExportCall<B>,
) -> List<Reply> {
  simulate(only: [], () => tasks.map_index(2, i => if i == 0 {
    one.post_call(ones_call)
  } else {
    other.post_call(others_call)
  }))
}
