// What an author does with a decision.
import calls
import server/backend { Tx, User }
import ../share/entries { Ref }
import ./log { Snapshot }
import ./records { Statement, Wording }
import ./state { State }

export mutation record(user: User, edit db: State, edit tx: Tx, statement: Statement) -> Ref {
  check_grounds(log.snapshot(db, user), statement.grounds)
  db.add_decision(Wording { statement, note: "", signed: state.sign(tx) })
}

// A shaken decision is still in force, and may well be restated, so it can be built on.
fn check_grounds(snapshot: Snapshot, grounds: [Ref]) {
  for ground in grounds {
    match snapshot.entry(ground).standing {
      :fallen => fail untick(ground, "has been ruled false")
      :withdrawn => fail untick(ground, "has been withdrawn")
      else => {}
    }
  }
}

fn untick(ground: Ref, problem: Str) -> calls.CallError {
  calls.invalid("{ground.label()} {problem}. Untick it to go on.")
}
