// Nothing is ever removed from the log, so a screen that grew too large to send would stay so.
import calls { ExportCall }
import server/scenarios { TestClient }
import ./account { signed_in }
import ./assumptions
import ./decisions
import ./main { play }
import ./team { a, d }

with scenarios

type Depth = Int where 20 <= it <= 30
type Width = Int where 1 <= it <= 20

test "however its grounds tangle, an entry's screen is no larger than 12 outlines of the log" (
  depth: Depth,
  width: Width,
  spared: List<Width>,
) {
  set_time_limit(3m)
  play(() => {
    admin = signed_in("admin")
    for number in 1..=depth {
      team.assume(admin, "Assumption {number}")
      team.decide(
        admin,
        "Step {number}",
        if number == 1 { [a(1)] } else { [a(number), d(number - 1)] },
      )
    }

    team.decide(admin, "The top", List.filled_by(width, back => d(depth - back)))
    for number in 1..=depth {
      if not spared.any(it => it == number) { team.rule(admin, number, :is_false) }
    }

    outline = admin.post_call(Server.decisions.outline())
    replies = [
      admin.post_call(Server.assumptions.one(1)),
      admin.post_call(Server.decisions.one(1)),
      admin.post_call(Server.decisions.one(depth + 1)),
    ]
    for reply in replies {
      expect reply.status() == 200 and reply.body.size <= 12 * outline.body.size
    }
  })
}
