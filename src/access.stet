// Who may see and do what. The whole team may read the whole log, and nobody else may. So each
// function that reads it takes a User, which only a signed-in caller has.
//
// What's been written can outgrow a request's memory, so none of them copies a whole history.
part of state

// All that every screen needs of an assumption.
pub data Heading { title: Text, author_id: Text }

pub fn State.all_assumptions(self, _user: User) -> List<(Int, Heading)> {
  claim every number: Int {
    @is_saved(Ref.assumption(number)) == any row in result { row.0 == number }
  }

  @assumptions.all().map(
    row => (row.key(), row.read(it => Heading { title: it.title, author_id: it.signed.user_id }))
  )
}

pub fn State.assumption(self, _user: User, number: Int) -> Assumption {
  @assumptions.get(number) else fail no_such_assumption(number)
}

// The earliest assumption whose title counts as the same as this one.
pub fn State.first_titled(self, _user: User, title: Str) -> Int? {
  @assumptions.all_with_key(it => it.gist, titles.gist_of(title)).keys().min()
}

// Where the talk about an assumption has got to. Its last remarks are the open challenges.
pub data Debate { remark_count: Size, open_challenges: Size, latest_ruling: Remark? }
  where open_challenges <= remark_count

// It fails if there's no such assumption.
pub fn State.debate_on(self, _user: User, number: Int) -> Debate {
  claim succeeds == @is_saved(Ref.assumption(number))
  claim if succeeds and @is_in_order() {
    (result.standing() is :fallen) == @has_fallen(Ref.assumption(number))
  }

  if not @assumptions.has(number) { fail no_such_assumption(number) }
  remark_count = @remarks.count_under(number)
  var place = remark_count
  while place > 0 and @remarks.read((number, place), it => it.kind) == :challenge {
    invariant 0 <= place <= remark_count
    invariant every later in place + 1..=remark_count {
      @saved_remark(number, later)?.kind == :challenge
    }

    place -= 1
  }

  Debate {
    remark_count,
    open_challenges: remark_count - place,
    latest_ruling: @remarks.get((number, place)),
  }
}

pub fn Debate.standing(self) -> Standing {
  if @latest_ruling?.kind == :ruled_false { return :fallen }
  if @open_challenges > 0 { :challenged } else { :holds }
}

// Oldest first, counting from 0.
pub fn State.remarks_on(self, _user: User, number: Int, start: Size, end: Size) -> List<Remark> {
  rows_under(@remarks, number, start, end)
}

pub fn State.all_decisions(self, _user: User) -> List<(Int, Decision)> {
  claim every number: Int {
    @is_saved(Ref.decision(number)) == any row in result { row.0 == number }
  }

  @decisions.all().to_list()
}

pub fn State.count_wordings(self, _user: User, number: Int) -> Size {
  @wordings.count_under(number)
}

// Oldest first, counting from 0.
pub fn State.wordings_of(self, _user: User, number: Int, start: Size, end: Size) -> List<Wording> {
  rows_under(@wordings, number, start, end)
}

pub fn State.wording(self, _user: User, number: Int, version: Int) -> Wording? {
  @wordings.get((number, version))
}

pub fn State.current_wording(self, _user: User, number: Int) -> Wording {
  @wordings.get((number, @wordings.count_under(number))) else fail no_such_decision(number)
}

pub fn State.withdrawal_of(self, _user: User, number: Int) -> Withdrawal? {
  @withdrawals.get(number)
}

pub fn State.count_confirmations(self, _user: User, number: Int) -> Size {
  @confirmations.count_under(number)
}

// Oldest first, counting from 0.
pub fn State.confirmations_of(
  self,
  _user: User,
  number: Int,
  start: Size,
  end: Size,
) -> List<Confirmation> {
  rows_under(@confirmations, number, start, end)
}

fn no_such_assumption(number: Int) -> calls.CallError {
  calls.not_found("There's no assumption A{number}.")
}

fn no_such_decision(number: Int) -> calls.CallError {
  calls.not_found("There's no decision D{number}.")
}

// ## Who may write what

pub fn is_architect(user: User) -> Bool { user.role >= Role.architect.rank() }

pub fn State.is_author(self, user: User, number: Int) -> Bool {
  @decisions.get(number)?.author_id == user.id
}

// This goes by the role that the caller has as the change is made.
pub fn check_may_rule(tx: Tx) {
  if tx.role < Role.architect.rank() {
    fail calls.forbidden("Only the architect can rule on an assumption.")
  }
}

// Whether someone may restate or withdraw a decision. The page offers just what this allows.
pub fn State.may_revise(self, user_id: Str, number: Int) -> Bool {
  @check_may_revise(user_id, number) catch _ { return false }
  true
}

pub fn State.check_may_revise(self, user_id: Str, number: Int) {
  // The rules would all hold if everyone were refused, so this says exactly who isn't.
  claim succeeds
    == (@decisions.row(number) is some(saved)
      and saved.author_id == user_id
      and @withdrawals.row(number) is none)

  decision = @decisions.get(number) else fail no_such_decision(number)
  if decision.author_id != user_id {
    fail calls.forbidden("Only its author can restate or withdraw a decision.")
  }

  if @withdrawals.has(number) { fail calls.invalid("D{number} has already been withdrawn.") }
}

// Whether someone may confirm a decision. The page offers just what this allows.
pub fn State.may_confirm(self, user_id: Str, decision: Entry) -> Bool {
  @check_may_confirm(user_id, decision) catch _ { return false }
  true
}

pub fn State.check_may_confirm(self, user_id: Str, decision: Entry) {
  if @decisions.get(decision.ref.number)?.author_id != user_id {
    fail calls.forbidden("Only its author can confirm a decision.")
  }

  if not decision.is_to_recheck() {
    fail calls.invalid("{decision.ref.label()} isn't to recheck, so it can't be confirmed.")
  }
}

// Without this, a decision whose author has left would stay shaken for good.
pub fn State.may_take_over(self, number: Int) -> Bool {
  decision = @decisions.get(number) else return false
  @departed.has(decision.author_id) and not @withdrawals.has(number)
}
