// Who may see and do what. The whole team may read the whole log, and nobody else may. So each
// function that reads it takes a User, which only a signed-in caller has.
part of state

pub fn State.all_assumptions(self, _user: User) -> List<(Int, Assumption)> {
  @assumptions.all().to_list()
}

pub fn State.assumption(self, _user: User, number: Int) -> Assumption {
  @assumptions.get(number) else fail calls.not_found("There's no assumption A{number}.")
}

pub fn is_architect(user: User) -> Bool { user.role >= Role.architect.rank() }
