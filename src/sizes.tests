// Nothing is ever removed from the log, so a screen that grew too large to send would stay so.
import server/scenarios { TestClient }
import ./account { joined, signed_in }
import ./assumptions
import ./decisions
import ./main { play }
import ./team { a, d }
import ./rulings
import ./review

with scenarios

type Depth = Int where 20 <= it <= 30
type Width = Int where 1 <= it <= 20

test "however its grounds tangle, an entry's screen is no larger than 12 outlines of the log" (
  depth: Depth,
  width: Width,
  spared: List<Width>,
) {
  set_time_limit(3m)
  play(() => {
    admin = signed_in("admin")
    for number in 1..=depth {
      team.assume(admin, "Assumption {number}")
      team.decide(
        admin,
        "Step {number}",
        if number == 1 { [a(1)] } else { [a(number), d(number - 1)] },
      )
    }

    team.decide(admin, "The top", List.filled_by(width, back => d(depth - back)))
    for number in 1..=depth {
      if not spared.any(it => it == number) { team.rule(admin, number, :is_false) }
    }

    outline = admin.post_call(Server.decisions.outline())
    replies = [
      admin.post_call(Server.assumptions.one(1)),
      admin.post_call(Server.decisions.one(1)),
      admin.post_call(Server.decisions.one(depth + 1)),
    ]
    for reply in replies {
      expect reply.status() == 200 and reply.body.size <= 12 * outline.body.size
    }
  })
}

type Few = Int where 1 <= it <= 4

test "however deep the log grows beneath someone's shaken decisions, their Review stops growing" (
  causes: Few,
  stride: Few,
  is_withdrawal: Bool,
) {
  set_time_limit(3m)
  play(() => {
    (admin, bo) = (signed_in("admin"), joined("Bo"))
    for number in 1..=causes { team.assume(admin, "Assumption {number}") }
    team.decide(bo, "The top", [a(1)])
    team.decide(admin, "The bottom", List.filled_by(causes, i => a(i + 1)))
    var sizes = List<Int>(), last = 2
    for _ in 0..2 {
      // Each step rests on the last few, so a chain can skip some.
      for _ in 0..20 * stride {
        team.decide(admin, "A step", List.filled_by(min(stride, last - 1), back => d(last - back)))
        last += 1
      }

      team.restate(bo, 1, "The top", [d(last)])
      if sizes.is_empty() {
        for number in 1..=causes { team.rule(admin, number, :is_false) }
        if is_withdrawal { team.withdraw(admin, 2) }
      }

      reply = bo.post_call(Server.review.summary())
      expect reply.status() == 200
      sizes.push(reply.body.size)
    }

    // Only some numbers may have gained a digit.
    expect sizes[1] <= sizes[0] + 200
  })
}

type Writing = challenge | ruling | restatement | confirmation

fn write(who: TestClient, writing: Writing, words: Str) {
  match writing {
    :challenge => who.send(Server.rulings.challenge(1, words))
    :ruling => team.rule(who, 1, :holds, note: words)
    :restatement => team.restate(who, 1, words, [a(1)])
    :confirmation => {
      team.restate(who, 1, words, [a(1)])
      team.confirm(who, 2, note: words)
    }
  }
}

fn screen_sizes(who: TestClient) -> List<Int> {
  replies = [
    who.post_call(Server.review.summary()),
    who.post_call(Server.assumptions.list()),
    who.post_call(Server.assumptions.one(1)),
    who.post_call(Server.decisions.list()),
    who.post_call(Server.decisions.one(1)),
    who.post_call(Server.decisions.one(2)),
    who.post_call(Server.decisions.outline()),
  ]
  expect replies.all(reply => reply.status() == 200)
  replies.map(reply => Int(reply.body.size))
}

test "whatever people go on writing, every screen stops growing" (habit: (Writing, Writing)) {
  set_time_limit(3m)
  play(() => {
    admin = signed_in("admin")
    team.assume(admin, "We have one warehouse")
    team.decide(admin, "Keep one stock count", [a(1)])
    team.decide(admin, "Reserve stock at checkout", [d(1)])
    var sizes = List<List<Int>>()
    for _ in 0..2 {
      for turn in 10..30 {
        write(admin, habit.0, "Yes {turn}")
        write(admin, habit.1, "No {turn}")
      }

      sizes.push(screen_sizes(admin))
    }

    // Only a count or a time may have gained some digits.
    for i, size in sizes[1] { expect size <= sizes[0][i] + 80 }
  })
}
