// Who may see and do what. The whole team may read the whole log, and nobody else may. So each
// function that reads it takes a User, which only a signed-in caller has.
part of state

pub fn State.all_assumptions(self, _user: User) -> List<(Int, Assumption)> {
  claim every number: Int {
    @is_saved(Ref.assumption(number)) == any row in result { row.0 == number }
  }

  @assumptions.all().to_list()
}

pub fn State.assumption(self, _user: User, number: Int) -> Assumption {
  @assumptions.get(number) else fail calls.not_found("There's no assumption A{number}.")
}

// Oldest first. It fails if there's no such assumption.
pub fn State.remarks_on(self, user: User, number: Int) -> List<Remark> {
  claim succeeds == @is_saved(Ref.assumption(number))
  claim if succeeds and @is_in_order() {
    every place: Int { result.get(place - 1) == @saved_remark(number, place) }
  }

  _ = @assumption(user, number)
  rows_under(@remarks, number)
}

pub fn State.all_decisions(self, _user: User) -> List<(Int, Decision)> {
  claim every number: Int {
    @is_saved(Ref.decision(number)) == any row in result { row.0 == number }
  }

  @decisions.all().to_list()
}

// Oldest first.
pub fn State.wordings_of(self, _user: User, number: Int) -> List<Wording> {
  claim if @is_in_order() {
    every version: Int { result.get(version - 1) == @saved_wording(number, version) }
  }

  rows_under(@wordings, number)
}

pub fn State.current_wording(self, _user: User, number: Int) -> Wording {
  @wordings.get((number, @wordings.count_under(number))) else fail no_such_decision(number)
}

pub fn State.withdrawal_of(self, _user: User, number: Int) -> Withdrawal? {
  @withdrawals.get(number)
}

fn no_such_decision(number: Int) -> calls.CallError {
  calls.not_found("There's no decision D{number}.")
}

// ## Who may write what

pub fn is_architect(user: User) -> Bool { user.role >= Role.architect.rank() }

pub fn State.is_author(self, user: User, number: Int) -> Bool {
  @decisions.get(number)?.author_id == user.id
}

// This goes by the role that the caller has as the change is made.
pub fn check_may_rule(tx: Tx) {
  if tx.role < Role.architect.rank() {
    fail calls.forbidden("Only the architect can rule on an assumption.")
  }
}

// Whether someone may restate or withdraw a decision. The page offers just what this allows.
pub fn State.may_revise(self, user_id: Str, number: Int) -> Bool {
  @check_may_revise(user_id, number) catch _ { return false }
  true
}

pub fn State.check_may_revise(self, user_id: Str, number: Int) {
  // The rules would all hold if everyone were refused, so this says exactly who isn't.
  claim succeeds
    == (@decisions.row(number) is some(saved)
      and saved.author_id == user_id
      and @withdrawals.row(number) is none)

  decision = @decisions.get(number) else fail no_such_decision(number)
  if decision.author_id != user_id {
    fail calls.forbidden("Only its author can restate or withdraw a decision.")
  }

  if @withdrawals.has(number) { fail calls.invalid("D{number} has already been withdrawn.") }
}

// Without this, a decision whose author has left would stay shaken for good.
pub fn State.may_take_over(self, number: Int) -> Bool {
  decision = @decisions.get(number) else return false
  @departed.has(decision.author_id) and not @withdrawals.has(number)
}
