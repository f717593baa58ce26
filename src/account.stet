// Signing in, and a user's own account.
import calls { Edit }
import server/backend { Password, Session, Tx, User }
import ./records
import ./state { database, State }

pub type UserName = records.UserName

fn own_name(db: State, user: User) -> UserName {
  db.saved_name(user.id) else fail calls.not_found()
}

export query my_name(user: User, db: State) -> UserName { own_name(db, user) }

export query is_architect(user: User) -> Bool { state.is_architect(user) }

export mutation rename(user: User, edit db: State, edit tx: Tx, name: Edit<UserName>) -> UserName {
  new_name = name.over(own_name(db, user))
  db.set_name(tx.user_id, new_name)
  new_name
}

// A design log is confidential, so people only join by an architect's invitation (people.stet). The
// page never calls this. It's here to tell that to anyone who asks directly.
export mutation join(
  edit _session: Session,
  name: UserName,
  email: Text,
  password: Password,
  code: Text?,
) by anyone {
  safe to repeat

  _ = (name, email, password, code)  // A request with other names would be refused as malformed.
  fail calls.forbidden("You need an invitation to join.")
}

export mutation sign_in(edit session: Session, email: Text, password: Password) by anyone {
  safe to repeat

  backend.sign_in(edit session, email, password, database)
}

export mutation change_password(
  edit session: Session,
  user: User,
  old_password: Password,
  new_password: Password,
) {
  backend.change_password(edit session, user, old_password, new_password, database, (_, _) => {})
}
