// What an author does with a decision.
import calls { Edit, Seen }
import unicode
import server/backend { Tx, User }
import ../share/entries { Ref }
import ./decisions { Stakes }
import ./log { Snapshot }
import ./rechecks { Recheck }
import ./records {
  Confirmation, Grounds, Note, Prose, Statement, Title, Withdrawal, Wording, WordingRef,
}
import ./state { Known, State }
import ./titles

// All that a form's draft holds, so `known` comes back whenever the rest does. Only a restatement
// has a note.
pub data Proposal {
  title: Title,
  reasoning: Prose,
  grounds: Grounds,
  note: Note? = none,
  known: Known = Known {},
}

fn Proposal.of(statement: Statement) -> Proposal {
  Proposal { title: statement.title, reasoning: statement.reasoning, grounds: statement.grounds }
}

fn Proposal.statement(self) -> Statement {
  Statement { title: @title, reasoning: @reasoning, grounds: @grounds }
}

export mutation record(user: User, edit db: State, edit tx: Tx, statement: Proposal) -> Ref {
  // The rules would all hold if every decision were refused, so this says exactly which aren't.
  claim if (old db).is_in_order() {
    succeeds
      == (titles.is_readable(statement.title)
        and can_be_built_on(old db, statement.grounds)
        and are_all_known(old db, statement.grounds, statement.known))
  }

  claim if succeeds and (old db).is_in_order() {
    db.saved_wording(result.number, 1)?.statement == Statement {
      title: statement.title,
      reasoning: statement.reasoning,
      grounds: statement.grounds,
    }
  }

  claim if succeeds and (old db).is_next_serial_highest() { not db.has_changed_ground(result) }

  titles.check_readable(statement.title)
  check_none_unseen(db.unseen_among(user, statement.grounds, statement.known))
  check_grounds(log.snapshot(db, user), statement.grounds)
  db.add_decision(Wording {
    statement: statement.statement(),
    note: "",
    signed: state.sign(tx),
    serial: db.next_serial(),
  })
}

export mutation restate(
  user: User,
  edit db: State,
  edit tx: Tx,
  decision: Int,
  change: Edit<Proposal>,
) -> Proposal {
  claim if succeeds { sent_in(change, old db, decision) == result }
  claim if succeeds { db.latest_grounds(Ref.decision(decision)) == result.grounds }
  claim if succeeds {
    db.latest_wording(decision) is some(saved)
      and saved.statement == result.statement()
      and saved.note == result.note
  }

  claim if succeeds and (old db).is_in_order() { can_be_built_on(old db, result.grounds) }

  // Its author knows how all its grounds are worded, both those that it had and those that it has.
  claim if succeeds and (old db).is_in_order() {
    are_all_known(old db, (old db).latest_grounds(Ref.decision(decision)), result.known)
      and are_all_known(old db, result.grounds, result.known)
  }

  // Whatever the clock says, this ends its own recheck, and is a change to all that rest on it.
  claim if succeeds and (old db).is_in_order() and (old db).is_next_serial_highest() {
    db.is_last_word(decision)
  }

  db.check_may_revise(tx.user_id, decision)
  current = db.current_wording(user, decision).statement
  proposal = change.over(Proposal.of(current))
  statement = proposal.statement()
  note = proposal.note else fail calls.invalid("Say why you're restating it.", field: "note")
  if statement.title != current.title { titles.check_readable(statement.title) }
  to_check = entries.grounds_to_check(current.grounds, statement.grounds)
  check_none_unseen(db.unseen_among(user, to_check, proposal.known))
  if say_the_same(statement, current) {
    fail calls.invalid("Nothing has changed. Reword the decision, or change what it rests on.")
  }

  snapshot = log.snapshot(db, user)
  check_grounds(snapshot, statement.grounds)
  above = snapshot.at_or_above(Ref.decision(decision))
  check_no_circle(above, statement.grounds)
  prove if db.is_in_order() { db.is_all_built_on(above, Ref.decision(decision)) }
  proof state.nothing_else_reaches(db, above, Ref.decision(decision))
  wording = Wording { statement, note, signed: state.sign(tx), serial: db.next_serial() }
  db.add_wording(decision, wording)
  proposal
}

export mutation withdraw(user: User, edit db: State, edit tx: Tx, seen: Seen<Stakes>, note: Note) {
  claim if succeeds { db.is_withdrawn(Ref.decision(seen.value.number)) }

  number = seen.value.number
  db.check_may_revise(tx.user_id, number)
  seen.check_unchanged(
    decisions.stakes(db, user, log.snapshot(db, user), number),
    message: "This decision, or what rests on it, has changed. Look again before you withdraw it.",
  )
  db.add_withdrawal(number, Withdrawal { note, signed: state.sign(tx) })
}

// Confirms the decision that was seen, and each of `also`. They're all saved at once, so they share
// a serial.
export mutation confirm(
  user: User,
  edit db: State,
  edit tx: Tx,
  seen: Seen<Recheck>,
  note: Note,
  also: List<Recheck> = [],
) {
  spec chosen = [seen.value] + also

  // Either each that was chosen gains one confirmation, or none does. Nothing else is touched.
  claim db.differs_only_in_confirmations(old db)
  claim every number: Int {
    gained = if succeeds and (any shown in chosen { shown.number == number }) { 1 } else { 0 }
    db.times_confirmed(number) == (old db).times_confirmed(number) + gained
  }

  // Each was to recheck, and neither it nor a changed ground has a wording that wasn't shown.
  claim if succeeds and (old db).is_in_order() {
    every shown in chosen { was_fairly_shown(old db, shown) }
  }

  claim if succeeds {
    every shown in chosen {
      db.latest_confirmation(shown.number) is some(saved)
        and saved.note == note
        and saved.accepted
          == shown.changes.map(it => WordingRef { number: it.number, version: it.current })
    }
  }

  claim if succeeds and (old db).is_next_serial_highest() {
    every shown in chosen { not db.is_to_recheck(Ref.decision(shown.number)) }
  }

  // It shakes nothing, steadies nothing, and leaves every other recheck as it was.
  claim every ref: Ref { db.is_shaken(ref) == (old db).is_shaken(ref) }
  claim every ref: Ref {
    (any shown in chosen { ref == Ref.decision(shown.number) })
      or db.is_to_recheck(ref) == (old db).is_to_recheck(ref)
  }

  all = [seen.value] + also
  check_confirmable(db, user, tx.user_id, all)
  (signed, serial) = (state.sign(tx), db.next_serial())
  db.add_confirmations(Map.of(all, shown => {
    accepted = shown.changes.map(it => WordingRef { number: it.number, version: it.current })
    (shown.number, Confirmation { accepted, note, signed, serial })
  }))
}

fn check_confirmable(db: State, user: User, user_id: Str, chosen: [Recheck]) {
  claim if succeeds {
    every shown in chosen { is_current_and_own(db, user, user_id, shown) }
  }

  claim if succeeds and db.is_in_order() {
    every shown in chosen { was_fairly_shown(db, shown) }
  }

  snapshot = log.snapshot(db, user)
  for at, shown in chosen {
    invariant every i in 0..at { is_current_and_own(db, user, user_id, chosen[i]) }
    invariant every i in 0..at {
      if db.is_in_order() { was_fairly_shown(db, chosen[i]) }
    }

    db.check_may_confirm(user_id, snapshot.entry(Ref.decision(shown.number)))
    name = if at == 0 { "This decision" } else { "D{shown.number}" }
    Seen.of(shown).check_unchanged(
      rechecks.recheck(db, user, shown.number),
      message: "{name}, or one of its grounds, has a newer wording. Read it, and confirm again.",
    )
  }
}

spec fn is_current_and_own(db: State, user: User, user_id: Str, shown: Recheck) -> Bool {
  current = rechecks.recheck(db, user, shown.number) catch _ { return false }
  shown == current and db.author_of(shown.number) == user_id
}

spec fn was_fairly_shown(db: State, shown: Recheck) -> Bool {
  db.is_to_recheck(Ref.decision(shown.number))
    and db.is_latest_version(shown.number, shown.version)
    and db.are_changes_under(shown.changes, shown.number)
}

export mutation take_over(edit db: State, edit tx: Tx, number: Int) {
  if not db.may_take_over(number) {
    fail calls.forbidden(
      "A decision can only be taken over while it's in force and its author has left."
    )
  }

  db.set_author(number, tx.user_id)
}

fn say_the_same(one: Statement, other: Statement) -> Bool {
  titles.as_read(one.title) == titles.as_read(other.title)
    and unicode.trim(one.reasoning) == unicode.trim(other.reasoning)
    and Set.of(one.grounds) == Set.of(other.grounds)
}

spec fn can_be_built_on(db: State, grounds: [Ref]) -> Bool {
  every ground in grounds { db.is_saved(ground) and not db.has_given_way(ground) }
}

// A shaken decision is still in force, and may well be restated, so it can be built on.
fn check_grounds(snapshot: Snapshot, grounds: [Ref]) {
  claim succeeds == every ground in grounds {
    snapshot.entries.get(ground) is some(entry) and entry.standing is not :fallen | :withdrawn
  }

  for ground in grounds {
    match snapshot.entry(ground).standing {
      :fallen => fail untick(ground, "has been ruled false")
      :withdrawn => fail untick(ground, "has been withdrawn")
      else => {}
    }
  }
}

spec fn are_all_known(db: State, grounds: [Ref], known: Known) -> Bool {
  every ground in grounds { not db.is_news(ground, known) }
}

spec fn sent_in(change: Edit<Proposal>, db: State, decision: Int) -> Proposal? {
  current = try db.latest_wording(decision)
  change.over(Proposal.of(current.statement)) catch _ { return none }
}

fn check_none_unseen(unseen: [WordingRef]) {
  if unseen.is_empty() { return }
  fail calls.invalid(entries.tell_of_restated(unseen.map(it => Ref.decision(it.number))))
    .with_code(entries.ground_restated)
}

fn check_no_circle(above: [Ref], grounds: [Ref]) {
  claim succeeds == every ground in grounds { not above.has(ground) }

  if grounds.first_where(ground => above.has(ground)) is some(ground) {
    fail untick(ground, "would make this decision rest on itself")
  }
}

fn untick(ground: Ref, problem: Str) -> calls.CallError {
  calls.invalid("{ground.label()} {problem}. Untick it to go on.")
}
