// What the forms ask for as they're filled in.
part of decisions

// ## Recording and restating

// A form that's opened now was begun before any wording that has this serial, or a later one.
export query next_serial(_user: User, db: State) -> Int { db.next_serial() }

// What a draft's author has yet to be told about these grounds.
export query unseen(user: User, db: State, grounds: List<Ref>, known: Known) -> List<WordingRef> {
  db.unseen_among(user, grounds, known)
}

// ## "Also confirm"

// Those of these decisions that the caller may confirm, as they are now.
export query candidates(user: User, db: State, numbers: List<Int>) -> List<Candidate> {
  wanted = Set.of(numbers)
  log.snapshot(db, user)
    .all(:decision)
    .filter(it => wanted.has(it.ref.number) and db.may_confirm(user.id, it))
    .map(it => rechecks.candidate(db, user, it))
}

pub type Changes = List<Change> where it.size <= most_compared

pub data Comparisons { grounds: List<ChangedGround>, beneath: List<Entry> }

// The changed grounds of 20 decisions may be too long for one reply, so they're asked for as
// needed.
export query compare(user: User, db: State, changes: Changes) -> Comparisons {
  if changes.any(it => it.current > db.count_wordings(user, it.number)) {
    fail calls.not_found("There's no such wording.")
  }

  grounds = changes.map(it => rechecks.spell_out(db, user, it))
  Comparisons { beneath: rechecks.entries_under(log.snapshot(db, user), grounds), grounds }
}
