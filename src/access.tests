import server/access_test { Customer }
import server/scenarios { anonymous }
import server/two_worlds
import ./account { joined, signed_in }
import ./main { play }
import ./people { invited }
import ./team
import ./assumptions
import ./deciding

// This fails if a user can see or change what's another's, or use what's for architects. It finds
// each export by itself. The log belongs to the whole team, so its routes are listed as shared.
test "each route keeps users apart" with scenarios {
  set_time_limit(5m)
  access_test.run(play, set_up_users, [
    :shared("/_calls/account/join"),
    :shared("/_calls/reset/*"),
    :shared("/_calls/assumptions/*"),
    :shared("/_calls/decisions/*"),
    :shared("/_calls/deciding/record"),
    :shared("/_calls/deciding/take_over"),
    :shared_input("POST /_calls/deciding/restate", "number"),  // A ground may be anyone's.
    :shared("/_calls/review/*"),
    :shared("/_calls/rulings/challenge"),
  ])
}

// The test above lets a `:shared` route send anything. This one plays a scene twice, changing only
// a secret, and fails if any route then sends an outsider something different.
test "only an architect can tell what a member's email address is" with scenarios {
  set_time_limit(5m)
  two_worlds.run(play, worlds => {
    (admin, (bo, _)) = (signed_in("admin"), invited("bo"))
    _ = worlds.secretly_either(
      owner: admin,
      outsiders: [bo, anonymous()],
      () => admin.post_call(Server.people.invite("Ann", "ann@example.com", :engineer)),
      () => admin.post_call(Server.people.invite("Ann", "amy@example.com", :engineer)),
    )

    // The test can't make up a restatement or a confirmation by itself.
    team.assume(bo, "We have one warehouse")
    team.decide(bo, "Keep one stock count", [team.a(1)])
    team.decide(bo, "Reserve stock at checkout", [team.d(1)])
    team.restate(bo, 1, "Count stock by site", [team.a(1)])
    team.confirm(bo, 2)
  })
}

test "a visitor can't tell what's in the log" with scenarios {
  set_time_limit(5m)
  two_worlds.run(play, worlds => {
    ann = joined("ann")
    _ = worlds.secretly(owner: ann, outsiders: [anonymous()], () => {
      team.assume(ann, "We have one warehouse")
      ann.post_call(team.recording(ann, team.statement("Keep one stock count", [team.a(1)])))
    })
  })
}

// What a visitor may use comes after `except`, so that a route that's added later is refused too.
const only_for_the_team = """
  /_calls/* except /_calls/account/join /_calls/account/sign_in /_calls/reset/* /_calls/session
  /_calls/sign_out
  """

// This is called for each of two users, on one server. If the test can't make an export work, it
// prints a line to add here, and a release waits for that.
fn set_up_users(name: Str) -> Customer {
  (user, signed_out, admin) = (joined(name), joined("old-{name}"), signed_in("admin"))
  expect signed_out.post("/_calls/sign_out", "").status() == 204
  (leaver, leaver_id) = invited("left-{name}", :architect)
  ground = user.send(Server.assumptions.record("{name} has one warehouse", ""))
  orphan = leaver.send(team.recording(leaver, team.statement("{name} left this", [ground])))
  admin.send(Server.people.set_disabled(leaver_id, true))
  kept = user.send(team.recording(user, team.statement("{name} keeps one count", [ground])))
  dropped =
    user.send(team.recording(user, team.statement("{name} ships one parcel", [ground, kept])))
  team.restate(user, dropped.number, "{name} ships two parcels", [ground, kept])
  team.restate(user, kept.number, "{name} keeps two counts", [ground])
  team.confirm(user, dropped.number)
  team.withdraw(user, dropped.number)
  user.send(Server.deciding.take_over(orphan.number))

  // The test rests a decision of its own on the latest, which mustn't have been restated.
  team.decide(user, "{name} prints labels", [ground])
  Customer {
    people: [user],
    staff: [admin],  // They may see every user's data.
    staff_only: ["/_calls/people/*", "/_calls/rulings/rule"],
    refused: [(signed_out, "/_calls/account/my_name"), (leaver, only_for_the_team)],
  }
}
