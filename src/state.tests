// These tests break each rule in rules.stet on purpose. The mutations never do, so nothing else
// would notice if a rule were weakened or removed.
import ./records { RemarkKind }
import ./team { a, d, statement }

fn by(user_id: Str) -> Signature { Signature { user_id, at: Moment.epoch() } }

fn assumption_by(user_id: Str, title: Title = "We have one warehouse") -> Assumption {
  Assumption { title, background: "", signed: by(user_id) }
}

fn remark_by(user_id: Str, kind: RemarkKind) -> Remark {
  Remark { kind, note: "Porto", signed: by(user_id) }
}

// By default, its serial is the one that follows the sample's.
fn wording_by(user_id: Str, ground: Ref = a(1), serial: Int = 6) -> Wording {
  Wording {
    statement: statement("Keep one count", [ground]),
    note: "",
    signed: by(user_id),
    serial,
  }
}

fn withdrawal_by(user_id: Str) -> Withdrawal { Withdrawal { note: "No use", signed: by(user_id) } }

fn confirmation_by(user_id: Str, serial: Int = 6) -> Confirmation {
  Confirmation { accepted: [], note: "It fits", signed: by(user_id), serial }
}

fn State.add_confirmation(edit self, number: Int, confirmation: Confirmation) {
  @add_confirmations(Map.of([number], it => (it, confirmation)))
}

// Ann has recorded A1, and Bo has challenged it. Ann's D1 rests on it, and Bo's D2 on D1. Ann has
// withdrawn her D3. Cy recorded D4, and has left. Bo has confirmed D2.
fn sample_state() -> State {
  var sample = State {}
  sample.assumptions.insert(1, assumption_by("ann"))
  sample.add_remark(1, remark_by("bo", :challenge))
  _ = sample.add_decision(wording_by("ann", serial: 1))
  _ = sample.add_decision(wording_by("bo", ground: d(1), serial: 2))
  _ = sample.add_decision(wording_by("ann", serial: 3))
  sample.add_withdrawal(3, withdrawal_by("ann"))
  _ = sample.add_decision(wording_by("cy", serial: 4))
  sample.add_confirmation(2, confirmation_by("bo", serial: 5))
  sample.names.put("cy", "Cy")
  sample.set_departed("cy", Moment.epoch())
  sample
}

fn is_allowed(user_id: Str, role: Role = :engineer, make_edit: fn(edit State)) -> Bool {
  before = sample_state()
  var after = copy before, tx = saved_state.fake_tx(user_id, Moment.epoch(), role.rank())
  make_edit(edit after)
  saved_state.run_rules(before, after, edit tx)
  tx.broken_rule is none
}

test "only an architect rules on an assumption" {
  ruling = remark_by("ann", each(:upheld, :ruled_false))
  expect is_allowed("ann", :architect, db => db.add_remark(1, ruling))
  expect not is_allowed("ann", db => db.add_remark(1, ruling))
}

test "nothing that's been written is edited or removed" {
  reworded = Assumption { ..assumption_by("ann"), title: "We have two" }
  expect not is_allowed("ann", db => db.assumptions.put(1, reworded))
  expect not is_allowed("ann", db => db.assumptions.remove(1))
  expect not is_allowed("ann", db => db.withdrawals.remove(3))
  expect not is_allowed("ann", db => db.decisions.remove(1))
  expect not is_allowed("bo", db => db.wordings.put((2, 1), wording_by("bo")))
  expect not is_allowed("bo", :architect, db => db.remarks.remove((1, 1)))
  expect not is_allowed("bo", db => db.confirmations.remove((2, 1)))
  amended = Confirmation { ..confirmation_by("bo", serial: 5), note: "It never did" }
  expect not is_allowed("bo", db => db.confirmations.put((2, 1), amended))
  expect not is_allowed("bo", :architect, db => db.remarks.put((1, 1), remark_by("bo", :upheld)))
}

test "nobody writes in someone else's name" {
  writer = each("ann", "bo")
  is_ann = writer == "ann"
  expect is_allowed(writer, db => db.assumptions.put(2, assumption_by("ann", title: "We have two")))
    == is_ann
  expect is_allowed("ann", db => db.add_withdrawal(1, withdrawal_by(writer))) == is_ann
  expect is_allowed("ann", db => db.add_wording(1, wording_by(writer))) == is_ann
  expect is_allowed("ann", db => db.add_confirmation(1, confirmation_by(writer))) == is_ann
  expect is_allowed(writer, db => db.set_author(4, "ann")) == is_ann
  expect is_allowed(writer, db => db.add_remark(1, remark_by("ann", :challenge))) == is_ann
}

test "nobody takes a name that looks like another's" {
  expect is_allowed("cy", db => db.names.put("cy", "CY"))
  expect not is_allowed("bo", db => db.names.put("bo", "cy"))
  expect not is_allowed("bo", :architect, db => db.names.put("ann", "Cy"))
}

test "people who already share a name are told apart, until one of them changes it" {
  var db = sample_state()
  db.names.put("di", "Cy")
  expect db.name_of("cy") == "Cy (1 of 2 with this name)"
  expect db.name_of("di") == "Cy (2 of 2 with this name)"
  for namesake in ["cy", "di"] { expect db.set_name("bo", db.name_of(namesake)) fails _ }
  db.set_name("di", "Di")
  expect db.name_of("cy") == "Cy"
}

test "only an architect can set someone else's name" {
  expect is_allowed("ann", db => db.names.put("ann", "Ann"))
  expect not is_allowed("bo", db => db.names.put("ann", "Ann"))
  expect is_allowed("bo", :architect, db => db.names.put("ann", "Ann"))
}

test "only its author restates or withdraws a decision" {
  expect not is_allowed("bo", :architect, db => db.add_wording(1, wording_by("bo")))
  expect not is_allowed("bo", :architect, db => db.add_withdrawal(1, withdrawal_by("bo")))
}

test "only its author confirms a decision" {
  expect is_allowed("bo", db => db.add_confirmation(2, confirmation_by("bo")))
  expect not is_allowed("ann", :architect, db => db.add_confirmation(2, confirmation_by("ann")))
}

test "a change can't confirm a decision as it takes it over, though it can restate one" {
  is_confirmation = each(true, false)
  is_accepted = is_allowed("bo", db => {
    db.set_author(4, "bo")
    if is_confirmation {
      db.add_confirmation(4, confirmation_by("bo"))
    } else {
      db.add_wording(4, wording_by("bo"))
    }
  })

  expect is_accepted != is_confirmation
}

test "a decision stays its author's until an architect says they've left" {
  expect is_allowed("bo", db => db.set_author(4, "bo"))
  expect not is_allowed("bo", db => db.decisions.remove(4))
  expect not is_allowed("bo", :architect, db => db.set_author(1, "bo"))
  expect is_allowed("bo", :architect, db => db.set_departed("ann", Moment.epoch()))
  expect not is_allowed("bo", db => db.set_departed("ann", Moment.epoch()))
}

test "a withdrawn decision isn't restated" {
  expect not is_allowed("ann", db => db.add_wording(3, wording_by("ann")))
}

test "a decision rests on what's in the log, and never on itself" {
  expect is_allowed("bo", db => db.add_wording(2, wording_by("bo")))
  unfounded = wording_by("ann", ground: each(a(2), d(9), d(1), d(2)))
  expect not is_allowed("ann", db => db.add_wording(1, unfounded))
}

test "wordings and remarks are numbered from 1, with no gap" {
  place = each(0, 2, 3)
  expect is_allowed("ann", db => db.wordings.put((1, place), wording_by("ann"))) == (place == 2)
  expect is_allowed("bo", db => db.remarks.put((1, place), remark_by("bo", :challenge)))
    == (place == 2)
}

test "confirmations are numbered from 1, with no gap" {
  place = each(0, 2, 3)
  expect is_allowed("bo", db => db.confirmations.put((2, place), confirmation_by("bo")))
    == (place == 2)
}

test "each decision has a wording" {
  expect is_allowed("ann", db => { _ = db.add_decision(wording_by("ann")) })
  expect not is_allowed("ann", db => db.decisions.put(5, Decision { author_id: "ann" }))
}

test "serials follow the order of saving" {
  serial = each(0, 5, 6, 7)
  expect is_allowed("ann", db => db.add_wording(1, wording_by("ann", serial: serial)))
    == (serial == 6)
  expect is_allowed("bo", db => db.add_confirmation(2, confirmation_by("bo", serial: serial)))
    == (serial == 6)
}

test "no new assumption counts as the same as another" {
  for (title, is_new) in [("We have two", true), ("we have onewarehouse.", false)] {
    expect is_allowed("ann", db => db.assumptions.put(2, assumption_by("ann", title: title)))
      == is_new
  }
}

test "a new title can be read" {
  for (title, is_readable) in [("..1", true), ("...", false)] {
    wording = Wording { ..wording_by("ann"), statement: statement(title, [a(1)]) }
    expect is_allowed("ann", db => db.assumptions.put(2, assumption_by("ann", title: title)))
      == is_readable
    expect is_allowed("ann", db => db.add_wording(1, wording)) == is_readable
    expect is_allowed("ann", db => { _ = db.add_decision(wording) }) == is_readable
  }
}

// ## Wordings from before there were serials

fn hour(count: Int) -> Moment { Moment.epoch() + 1h * count }

fn turn_at(serial: Int, at: Int) -> Turn { Turn { serial, at: hour(at) } }

// A log in which D1's wordings have these serials, and were saved at these hours.
fn log_with(turns: [(Int, Int)]) -> State {
  var db = State {}
  for (serial, at) in turns {
    db.add_wording(1, Wording {
      ..wording_by("ann"),
      signed: Signature { user_id: "ann", at: hour(at) },
      serial,
    })
  }

  db
}

test "the clock orders old wordings, and a tie or a first wording isn't a change" {
  db = log_with([(0, 1), (0, 3), (0, 5)])
  for (at, relied_on) in [(0, 1), (2, 1), (3, 2), (4, 2)] {
    expect db.change_since(d(1), turn_at(0, at)) == Change { number: 1, relied_on, current: 3 }
  }

  expect db.change_since(d(1), turn_at(0, 5)) is none
  expect log_with([(0, 1)]).change_since(d(1), turn_at(0, 0)) is none
}

test "an old wording comes before every new one, whatever the clock said" {
  expect log_with([(0, 1), (0, 9_000)]).change_since(d(1), turn_at(4, 2)) is none
  expect log_with([(0, 1), (0, 3), (4, 2)]).change_since(d(1), turn_at(0, 9_000))
    == Change { number: 1, relied_on: 2, current: 3 }
}
