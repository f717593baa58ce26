// Compares the whole server with a plain model of the brief, on generated histories.
import server/scenarios { TestClient }
import ./account { joined, signed_in }
import ./decisions
import ./main { play }
import ./rulings
import ./team { a, d }

// There are three assumptions and four decisions, so that steps often meet.
type AssumptionNumber = Int where 1 <= it <= 3
type DecisionNumber = Int where 1 <= it <= 4
type Ground = assumption(AssumptionNumber) | decision(DecisionNumber)

type Move =
  | challenge(AssumptionNumber)
  | uphold(AssumptionNumber)
  | fell(AssumptionNumber)
  | restate(DecisionNumber, Ground, Ground)
  | withdraw(DecisionNumber)

fn refs_of(one: Ground, other: Ground) -> List<Ref> {
  grounds: List<Ground> = if one == other { [one] } else { [one, other] }
  grounds.map(ground => match ground {
    :assumption(number) => a(number)
    :decision(number) => d(number)
  })
}

type Model { grounds: Map<Ref, List<Ref>> = Map(), gone: Set<Ref> = Set() }

fn Model.reaches(self, from: Ref, to: Ref) -> Bool {
  from == to or (@grounds.get(from) else []).any(ground => @reaches(ground, to))
}

fn Model.is_shaken(self, ref: Ref) -> Bool {
  not @gone.has(ref) and (any cause in @gone { @reaches(ref, cause) })
}

// Returns whether the move is allowed.
fn Model.apply(edit self, move: Move) -> Bool {
  match move {
    :challenge(number) => return not @gone.has(a(number))
    :uphold(number) => _ = @gone.swap_remove(a(number))
    :fell(number) => return @gone.add(a(number))
    :withdraw(number) => return @gone.add(d(number))
    :restate(number, one, other) => {
      grounds = refs_of(one, other)
      if @gone.has(d(number)) or grounds.any(it => @gone.has(it) or @reaches(it, d(number))) {
        return false
      }

      @grounds[d(number)] = grounds
    }
  }

  true
}

fn send(move: Move, title: Str, author: TestClient, architect: TestClient) {
  match move {
    :challenge(number) => author.send(Server.rulings.challenge(number, "Is that so?"))
    :uphold(number) => team.rule(architect, number, :holds)
    :fell(number) => team.rule(architect, number, :is_false)
    :withdraw(number) => team.withdraw(author, number)
    :restate(number, one, other) => team.restate(author, number, title, refs_of(one, other))
  }
}

fn check_decision(model: Model, reader: TestClient, number: Int) {
  page = reader.send(Server.decisions.one(number))
  expect (page.entry.standing is :shaken) == model.is_shaken(d(number))
  expect page.reasons.is_empty() != model.is_shaken(d(number))
  expect page.built_on_it.size
    == model.grounds.count((other, _) => other != d(number) and model.reaches(other, d(number)))
  for reason in page.reasons {
    var at = d(number)
    for link in reason.chain {
      expect model.grounds.get(at)?.has(link.ref) == true
      at = link.ref
    }

    expect model.gone.has(at)
  }
}

test "the server refuses, shakes and explains just as the model does" (moves: List<Move>)
    with scenarios {
  set_time_limit(5m)
  play(() => {
    (ann, architect) = (joined("ann"), signed_in("admin"))
    var model = Model {}
    for number in 1..=3 { team.assume(ann, "Assumption {number}") }
    for i, ground in [a(1), d(1), a(2), d(2)] {
      team.decide(ann, "At first", [ground])
      model.grounds[d(i + 1)] = [ground]
    }

    for i, move in moves {
      is_refused = send(move, "After move {i}", ann, architect) fails e and e.kind is :invalid
      expect is_refused != model.apply(move)
      for number in 1..=4 { check_decision(model, architect, number) }
    }
  })
}
