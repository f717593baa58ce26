// Compares the whole server with the model in model.tests, on generated histories.
import calls { Seen }
import server/scenarios { TestClient, move_clock }
import ./account { signed_in }
import ./assumptions { AssumptionPage }
import ./deciding
import ./decisions { DecisionPage, Reason }
import ./main { play }
import ./model { Deed, Model, Move, Person, statement_of }
import ./people { invited }
import ./rechecks { AlsoConfirm }
import ./review
import ./rulings
import ./team

// The server's clients and their accounts' ids, by Person, and what the model makes of their moves.
type Trial { clients: List<TestClient>, ids: List<Text>, expected: Model = Model {}, turn: Int = 0 }

// Starts with three authors' entries, of which D4 and D5 each rest on two lines of others.
fn Trial.new() -> Trial {
  colleagues = ["ann", "bo", "cy"].map(name => invited(name))
  var trial = Trial {
    clients: colleagues.map(it => it.0) + [signed_in("admin")],
    ids: colleagues.map(it => it.1),
  }

  opening: List<Move> = [
    :by(:ann, :assume),
    :by(:bo, :assume),
    :by(:cy, :assume),
    :by(:ann, :decide(:one(:assumption(1)))),
    :by(:bo, :decide(:one(:decision(1)))),
    :by(:cy, :decide(:one(:assumption(2)))),
    :by(:ann, :decide(:three(:decision(2), :decision(3), :assumption(1)))),
    :by(:bo, :decide(:two(:decision(4), :assumption(3)))),
  ]

  for move in opening { trial.make(move) }
  trial
}

fn Trial.client(self, who: Person) -> TestClient { @clients[Int(who)] }

// Returns whether they're now in the set.
fn toggle(edit set: Set<Person>, who: Person) -> Bool { not set.swap_remove(who) and set.add(who) }

fn Trial.make(edit self, move: Move) {
  @turn += 1
  match move {
    :by(who, deed) => @attempt(who, deed)
    :by_the_right_person(deed) => @attempt(@expected.right_person(deed), deed)
    :set_clock_back => move_clock(-45s)  // One step stops the server's time, and two reverse it.
    :switch_role(who) => {
      is_promoted = toggle(edit @expected.architects, who)
      @client(:admin).send(
        Server.people.set_role(@ids[Int(who)], if is_promoted { :architect } else { :engineer })
      )
    }
    :leave_or_return(who) => {
      has_left = toggle(edit @expected.departed, who)
      @client(:admin).send(Server.people.set_disabled(@ids[Int(who)], has_left))
      if not has_left { @clients[Int(who)] = signed_in(who.name) }
    }
  }
}

fn Trial.attempt(edit self, who: Person, deed: Deed) {
  words = "move {@turn}"
  if @expected.refusal(who, deed) is some(kind) {
    expect send(@client(who), deed, words) fails e and e.kind == kind
  } else {
    send(@client(who), deed, words)
    @expected.apply(who, deed, words)
  }
}

fn send(who: TestClient, deed: Deed, words: Str) {
  match deed {
    :assume => team.assume(who, words)
    :challenge(number) => who.send(Server.rulings.challenge(number, words))
    :uphold(number) => team.rule(who, number, :holds, note: words)
    :fell(number) => team.rule(who, number, :is_false, note: words)
    :decide(ticks) => _ = who.send(team.recording(who, statement_of(words, ticks)))
    :restate(number, ticks) =>
      _ = who.send(team.restating(who, number, statement_of(words, ticks), note: words))
    :withdraw(number) => {
      seen = Seen.of(who.send(Server.decisions.one(number)).stakes)
      who.send(Server.deciding.withdraw(seen, words))
    }
    :confirm(number) => team.confirm(who, number, note: words)
    :confirm_both(first, second) => team.confirm(who, first, note: words, also: [second])
    :take_over(number) => who.send(Server.deciding.take_over(number))
    :rename(name) => _ = who.send(account.renaming(who, name.name))
  }
}

// ## Reading everything back

// Everyone reads their own Review screen, and they take turns to read the rest.
fn Trial.compare(self) {
  present = Person.all.filter(who => not @expected.departed.has(who))
  reader = present[@turn % present.size]
  @compare_lists(reader)
  for ref in @expected.assumptions() { @compare_assumption(reader, ref) }
  reasons = Map.of(@expected.decisions(), ref => (ref, @compare_decision(reader, ref)))
  for who in present { @compare_review(who, reasons) }
}

fn Trial.compare_lists(self, who: Person) {
  all = @expected.assumptions() + @expected.decisions()
  expect @client(who).send(Server.decisions.outline()) == all.map(it => @expected.entry(it))
  expect @client(who)
      .send(Server.decisions.list())
      .map(row => (row.number, row.standing, row.is_to_recheck))
    == @expected.decisions()
      .map(it => (it.number, @expected.standing(it), @expected.is_to_recheck(it)))
  expect @client(who).send(Server.assumptions.list()).map(row => (row.standing, row.resting_on_it))
    == @expected.assumptions().map(it => (@expected.standing(it), @in_force_on(it)))

  center = all[@turn % all.size]
  expect @client(who).send(Server.decisions.related_to(center.label())).map(it => it.ref)
    == all.filter(it => @expected.reaches(it, center) or @expected.reaches(center, it))
}

fn Trial.in_force_on(self, base: Ref) -> Int {
  @expected.built_on(base).count(it => not @expected.is_gone(it))
}

// Its first page, with the remarks from all the others.
fn whole_assumption(who: TestClient, number: Int) -> AssumptionPage {
  var whole = who.send(Server.assumptions.one(number))
  for page in 2..=whole.remarks_span.page_count {
    whole.remarks =
      who.send(Server.assumptions.one(number, remarks_page: page)).remarks + whole.remarks
  }

  whole
}

// Its first page, with the reasons, wordings and confirmations from all the others.
fn whole_decision(who: TestClient, number: Int) -> DecisionPage {
  var whole = who.send(Server.decisions.one(number, with_also: true))
  for page in 2..=whole.reasons_span.page_count {
    whole.reasons += who.send(Server.decisions.one(number, reasons_page: page)).reasons
  }

  for page in 2..=whole.wordings_span.page_count {
    whole.wordings =
      who.send(Server.decisions.one(number, wordings_page: page)).wordings + whole.wordings
  }

  for page in 2..=whole.confirmations_span.page_count {
    earlier = who.send(Server.decisions.one(number, confirmations_page: page)).confirmations
    whole.confirmations = earlier + whole.confirmations
  }

  whole
}

fn Trial.compare_assumption(self, who: Person, ref: Ref) {
  page = whole_assumption(@client(who), ref.number)
  expect page.open_challenges == @expected.items[ref].open_challenges.size
  expect page.entry == @expected.entry(ref) and page.may_rule == @expected.architects.has(who)
  expect page.remarks.map(it => (it.kind, it.note, it.by.name))
    == @expected.items[ref].remarks.map(it => (it.kind, it.note, @expected.name(it.by)))
  @compare_dependents(ref, page.built_on_it)
}

// Returns the reasons that it's shaken.
fn Trial.compare_decision(self, who: Person, ref: Ref) -> List<Reason> {
  (page, item) = (whole_decision(@client(who), ref.number), @expected.items[ref])
  expect page.entry == @expected.entry(ref) and item.versions.last()?.statement == page.statement
  expect page.grounds == item.grounds.map(it => @expected.entry(it))
  expect page.wordings.map(it => (it.statement, it.note, it.by.name))
    == item.versions.map(it => (it.statement, it.note, @expected.name(it.by)))
  expect page.withdrawal.map(it => (it.by.name, it.note)) == @downfall(ref)
  expect page.may_revise == (item.downfall is none and item.author == who)
  expect page.may_confirm == (@expected.is_to_recheck(ref) and item.author == who)
  expect page.confirmations.map(it => (it.note, it.by.name))
    == item.confirmations.map(it => (it.note, @expected.name(it.by)))
  for i, shown in page.confirmations {
    expect shown.accepted.map(it => (team.d(it.wording.number), it.wording.version))
      == item.confirmations[i].accepted
  }

  expect page.may_take_over == (item.downfall is none and @expected.departed.has(item.author))
  expect page.stakes.resting_on_it == @in_force_on(ref)
  @compare_dependents(ref, page.built_on_it)
  @compare_reasons(ref, page.reasons)
  @compare_changes(ref, page)
  @compare_also(who, ref, page.also)
  page.reasons
}

fn Trial.compare_changes(self, ref: Ref, page: DecisionPage) {
  changed = @expected.changed_grounds(ref)
  expect page.changed_grounds.map(it => team.d(it.change.number)) == changed
  for i, shown in page.changed_grounds {
    versions = @expected.items[changed[i]].versions
    relied_on = @expected.items[ref].relied_on[changed[i]]
    expect shown.change.relied_on == relied_on and shown.change.current == versions.size
    expect shown.was == versions[relied_on - 1].statement
    expect versions.last().map(it => (it.statement, it.note, @expected.name(it.by)))
      == (shown.now, shown.note, shown.by.name)
    for ground in shown.was.grounds + shown.now.grounds {
      expect page.under_changed_grounds.has(@expected.entry(ground))
    }
  }
}

fn Trial.compare_also(self, who: Person, ref: Ref, shown: AlsoConfirm) {
  all = @expected.also_confirm(who, ref)
  expect shown.more == max(0, all.size - 20)
  expect shown.listed.map(it => (team.d(it.recheck.number), it.title))
    == up_to(20, all).map(it => (it, @expected.items[it].title))
  for other in shown.listed {
    expect other.recheck == @client(who).send(Server.decisions.one(other.recheck.number)).recheck
  }
}

fn Trial.downfall(self, ref: Ref) -> (Text, Text)? {
  @expected.items[ref].downfall.map(((who, note)) => (@expected.name(who), note))
}

fn Trial.compare_dependents(self, base: Ref, shown: [Dependent]) {
  expect shown.map(it => it.entry).sorted_by(it => it.ref.number)
    == @expected.built_on(base).map(it => @expected.entry(it))
  expect shown.all(it => it.entry.grounds.has(it.through) and @expected.reaches(it.through, base))
}

// Of all the chains from one ground to one cause, exactly one is shown, and none is shorter.
fn Trial.compare_reasons(self, ref: Ref, reasons: [Reason]) {
  grounds: List<Ref> = if @expected.is_gone(ref) { [] } else { @expected.items[ref].grounds }
  chains = grounds
    .flat_map(it => @expected.chains_from(it))
    .map(chain => chain.map(it => @expected.entry(it)))
  for chain in chains {
    alike =
      reasons.filter(it => it.chain.first() == chain.first() and it.chain.last() == chain.last())
    expect alike.size == 1 and alike[0].chain.size <= chain.size
  }

  for reason in reasons {
    expect chains.has(reason.chain)
    expect @downfall(reason.chain[reason.chain.size - 1].ref)
      == (reason.cause.by.name, reason.cause.note)
  }
}

fn Trial.all_that(self, standing: Standing) -> List<Ref> {
  @expected.items.keys().filter(it => @expected.standing(it) == standing)
}

fn up_to<T: Copy + Owned>(most: Size, items: [T]) -> List<T> { items[..min(most, items.size)] }

// A chain of more than 10 shows its first 5 and its last 5, and how many are left out.
fn as_on_review(whole: Reason) -> review.BriefReason {
  var brief = review.BriefReason { chain: [], gap: none, cause: whole.cause }
  for i, link in whole.chain {
    if i < 5 or i >= whole.chain.size - 5 {
      brief.chain.push(link)
    } else {
      brief.gap = review.Gap { at: 5, size: (brief.gap?.size else 0) + 1 }
    }
  }

  brief
}

fn Trial.compare_review(self, who: Person, reasons: Map<Ref, List<Reason>>) {
  (shaken, challenged) = (@all_that(:shaken), @all_that(:challenged))
  mine = shaken.filter(it => @expected.items[it].author == who)
  to_recheck = @expected.decisions().filter(it => @expected.is_to_recheck(it))
  mine_to_recheck = to_recheck.filter(it => @expected.items[it].author == who)
  rulings_due = if @expected.architects.has(who) { challenged.size } else { 0 }
  expect @client(who).send(Server.review.waiting_count())
    == mine.size + mine_to_recheck.size + rulings_due

  shown = @client(who).send(Server.review.summary())
  expect shown.totals == review.Totals {
    standing: @all_that(:stands).size,
    shaken: shaken.size,
    challenged: challenged.size,
    fallen: @all_that(:fallen).size,
    shaken_and_mine: mine.size,
    to_recheck: to_recheck.size,
    to_recheck_and_mine: mine_to_recheck.size,
  }

  expect shown.mine_to_recheck.map(it => it.entry.ref) == up_to(20, mine_to_recheck)
  for card in shown.mine_to_recheck {
    page = @client(who).send(Server.decisions.one(card.entry.ref.number, with_also: true))
    all = page.changed_grounds
    @compare_also(who, card.entry.ref, page.also)
    expect card.changes.size + card.more_changes == all.size
    expect card.changes.map(it => (it.ground.number, it.was, it.now, it.note, it.by))
      == up_to(3, all)
        .map(it => (it.change.number, Text(it.was.title), Text(it.now.title), it.note, it.by))
  }

  direct = mine.filter(it => @expected.items[it].grounds.any(ground => @expected.is_gone(ground)))
  expect shown.mine.map(it => it.entry.ref)
    == up_to(20, direct + mine.filter(it => not direct.has(it)))
  for card in shown.mine {
    expect card.reasons == up_to(3, reasons[card.entry.ref]).map(as_on_review)
    expect card.reasons.size + card.more_reasons == reasons[card.entry.ref].size
  }

  expect shown.others.map(it => it.ref) == up_to(20, shaken.filter(it => not mine.has(it)))
  expect shown.doubts.map(it => it.entry.ref) == up_to(20, challenged)
  for doubt in shown.doubts {
    open = @expected.items[doubt.entry.ref].open_challenges
    expect doubt.more_challenges == max(0, open.size - 20)
    expect doubt.open_challenges.map(it => it.note) == open[doubt.more_challenges..]
  }
}

fn run_trial(moves: [Move]) {
  play(() => {
    var trial = Trial()
    for move in moves {
      trial.make(move)
      trial.compare()
    }
  })
}

test "the server refuses, shakes and explains just as the model does" (moves: List<Move>)
    with scenarios {
  set_time_limit(5m)
  run_trial(moves)
}

// A generated history seldom has so many moves that each need the one before.
test "it agrees with the model as a shaken decision changes hands" with scenarios {
  run_trial([
    :by(:cy, :challenge(1)),
    :switch_role(:bo),
    :by(:bo, :fell(1)),
    :by(:bo, :fell(2)),
    :switch_role(:bo),
    :by(:bo, :uphold(1)),
    :by(:cy, :decide(:three(:decision(5), :decision(4), :decision(1)))),
    :leave_or_return(:ann),
    :by(:ann, :withdraw(1)),
    :by(:cy, :take_over(1)),
    :by(:bo, :take_over(1)),
    :by(:cy, :rename(:ann)),
    :leave_or_return(:ann),
    :by(:bo, :take_over(4)),
    :by(:ann, :restate(1, :one(:assumption(3)))),
    :by(:cy, :restate(1, :one(:decision(6)))),
    :by(:bo, :withdraw(2)),
    :by(:cy, :restate(1, :one(:decision(5)))),
    :by(:cy, :restate(1, :one(:decision(3)))),
    :by(:cy, :restate(1, :one(:assumption(3)))),
    :by(:ann, :rename(:di)),
  ])
}

test "it agrees with the model as rechecks come and go, and the clock goes back" with scenarios {
  run_trial([
    :set_clock_back,
    :by(:bo, :restate(2, :one(:decision(1)))),
    :by(:cy, :restate(3, :one(:assumption(2)))),
    :by(:admin, :fell(2)),
    :by(:ann, :confirm(4)),
    :set_clock_back,
    :by(:cy, :restate(3, :one(:assumption(3)))),
    :by(:bo, :confirm(4)),
    :by(:ann, :confirm(4)),
    :by(:ann, :confirm(4)),
    :by(:cy, :restate(3, :one(:assumption(1)))),
    :leave_or_return(:ann),
    :by(:cy, :take_over(4)),
    :by(:cy, :confirm(4)),
    :by(:bo, :restate(2, :one(:decision(3)))),
    :by(:cy, :restate(4, :one(:decision(2)))),
    :by(:bo, :withdraw(5)),
    :by(:bo, :confirm(5)),
  ])
}

test "it agrees with the model as decisions are confirmed together" with scenarios {
  run_trial([
    :by(:bo, :decide(:two(:decision(3), :decision(1)))),
    :by(:ann, :restate(1, :one(:assumption(1)))),
    :by(:cy, :restate(3, :one(:assumption(2)))),
    :by(:bo, :confirm_both(2, 4)),
    :by(:bo, :confirm_both(2, 5)),
    :by(:bo, :confirm_both(2, 7)),
    :set_clock_back,
    :by(:bo, :confirm_both(2, 6)),
    :by(:ann, :restate(1, :one(:assumption(3)))),
    :by(:bo, :confirm_both(6, 6)),
    :by(:bo, :confirm_both(2, 6)),
    :by(:cy, :restate(3, :one(:assumption(2)))),
    :by(:ann, :restate(1, :one(:assumption(1)))),
    :by(:admin, :fell(2)),
    :by(:bo, :confirm_both(2, 6)),
  ])
}

test "it agrees with the model when histories run to several pages" with scenarios {
  play(() => {
    var trial = Trial()
    for _ in 0..11 {
      trial.make(:by(:admin, :uphold(1)))
      for number in [1, 2, 2] { trial.make(:by(:cy, :challenge(number))) }
      trial.make(:by(:ann, :restate(1, :one(:assumption(1)))))
      trial.make(:by(:bo, :confirm(2)))
    }

    trial.compare()
  })
}
