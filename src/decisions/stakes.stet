// What the Withdraw dialog shows.
part of decisions

// What an author knows when they withdraw a decision: how it's worded, and how much rests on it.
pub data Stakes { number: Int, version: Int, resting_on_it: Int }

pub fn stakes(db: State, user: User, snapshot: Snapshot, number: Int) -> Stakes {
  Stakes {
    number,
    version: db.count_wordings(user, number),
    resting_on_it: snapshot.count_resting_on(Ref.decision(number)),
  }
}

// The dialog shows the title too, but sends back only the stakes, since `version` stands for it.
pub data TitledStakes { title: Text, stakes: Stakes }

export query at_stake(user: User, db: State, number: Int) -> TitledStakes {
  snapshot = log.snapshot(db, user)
  TitledStakes {
    title: snapshot.entry(Ref.decision(number)).title,
    stakes: stakes(db, user, snapshot, number),
  }
}
