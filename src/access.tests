import calls { Edit, Seen }
import server/access_test { Customer }
import server/request_search
import server/scenarios { Reply, TestClient, anonymous }
import server/two_worlds
import ../share/steps { Seconds }
import ./account { signed_in }
import ./main { play }
import ./people { id_of, invited }
import ./plan_steps { set_after }
import ./station {
  Station, add_crash_plan, changing_day, handing_over, rename, signing_off, starting,
  with_standards,
}
import ./reports
import ./plans { PlanDetails }
import ./drills

// This fails if a user can see or change what's another's, or use what's only for staff. It finds
// each export by itself. What the whole station is meant to see is listed as shared.
test "each route keeps users apart" with scenarios {
  set_time_limit(5m)
  access_test.run(play, set_up_users, [
    :shared("/_calls/account/join"),
    :shared("/_calls/reset/*"),
    :shared("/_calls/debrief/one"),
    :shared("/_calls/overview/*"),
    :shared("/_calls/plans/list"),
    :shared("/_calls/plans/one"),
    :shared("/_calls/trends/of_plan"),
  ])
}

// The test above lets a `:shared` route send anything. This one plays a scene twice, changing only
// a secret, and fails if any route then sends an outsider something different.
test "only staff can tell what a member's email address is" with scenarios {
  set_time_limit(5m)
  two_worlds.run(play, worlds => {
    (admin, (bo, _)) = (signed_in("admin"), invited("bo"))
    _ = worlds.secretly_either(
      owner: admin,
      outsiders: [bo, anonymous()],
      () => admin.post_call(Server.people.invite("Ann", "ann@example.com", :crew)),
      () => admin.post_call(Server.people.invite("Ann", "amy@example.com", :crew)),
    )
  })
}

// Invites someone, and returns their id. The generated calls can't find one to withdraw.
fn invitee(officer: TestClient, name: Str) -> Text {
  officer.send(Server.people.invite(name, "{name}@example.com", :crew))
  id_of(officer, name)
}

test "while a step is unreported, nobody can tell what anyone else's time is" with scenarios {
  set_time_limit(5m)
  two_worlds.run(play, worlds => {
    station = Station()
    drill = station.run([5])
    _ = worlds.secretly_either(
      owner: station.bo,
      outsiders: [copy station.olga, copy station.ann, anonymous()],
      () => station.bo.post_call(Server.reports.report(drill, 1, 30)),
      () => station.bo.post_call(Server.reports.report(drill, 1, 47)),
    )
    station.olga.send(Server.people.withdraw(invitee(station.olga, "dee")))
  })
}

// One of Bo's times is over his standard and makes Drive miss its deadline, and the other isn't.
test "while a step is unreported, nobody can tell how the others would be judged" with scenarios {
  set_time_limit(5m)
  two_worlds.run(play, worlds => {
    station = Station(with_standards)
    station.set("Drive", none, 85)
    finished = station.run([5, 33, 15, 33, 50, 10])
    drill = station.run([5, 20, 22, 20, 60])
    _ = worlds.secretly_either(
      owner: station.bo,
      outsiders: [copy station.olga, copy station.ann, anonymous()],
      () => correcting(station, drill, 20, 19),
      () => correcting(station, drill, 20, 37),
    )

    station.olga.send(Server.people.withdraw(invitee(station.olga, "dee")))
    put_a_day_earlier(station.olga, drill)
    station.hand_over(drill, [5], "bo")
    station.olga.send(signing_off(station.olga, finished))
    rename(station.ann, "Ann")
  })
}

fn put_a_day_earlier(officer: TestClient, drill: Str) {
  _ = officer.send(changing_day(officer, drill, "2027-02-28"))
}

fn correcting(station: Station, drill: Str, was: Seconds, now: Seconds) -> Reply {
  reply = station.bo.post_call(Server.reports.correct(drill, 1, Edit.of(was, now)))
  expect reply.status() == 200
  reply
}

// A correction to the same time changes nothing, so this also finds a sign that one was made. The
// finished drill is there so that the trends and the latest results aren't empty.
test "while a step is unreported, nobody can tell that a time was corrected, or to what"
    with scenarios {
  set_time_limit(5m)
  two_worlds.run(play, worlds => {
    station = Station()
    finished = station.run([6, 28, 21, 28, 57])
    drill = station.run([5, 30, 12, 20])
    _ = worlds.secretly_either(
      owner: station.bo,
      outsiders: [copy station.olga, copy station.ann, copy station.cy, anonymous()],
      () => correcting(station, drill, 30, 30),
      () => correcting(station, drill, 30, 47),
    )

    // These are refused whatever Bo's time is, though each would fit only one of the two.
    for guess in [30, 47] {
      _ = station.olga.post_call(Server.reports.report(drill, 1, guess))
      _ = station.olga.post_call(Server.reports.correct(drill, 1, Edit.of(guess, 9)))
    }

    station.olga.send(Server.people.withdraw(invitee(station.olga, "dee")))
    put_a_day_earlier(station.olga, drill)

    // The last step goes to Bo, since an outsider who reported it would rightly be shown every
    // time.
    station.hand_over(drill, [4], "bo")
    _ = station.olga.post_call(signing_off(station.olga, drill))
    station.olga.send(signing_off(station.olga, finished))
    rename(station.ann, "Ann")
  })
}

// This sends generated requests, and fails if one panics, or gets a 500 in place of a refusal. Each
// seed takes half a minute, so it tries four and not all that a thorough run would draw.
test "no request breaks a rule" with scenarios {
  set_time_limit(10m)
  request_search.run(play, each(1, 2, 3, 4), set_up_search)
}

const only_for_officers: List<Text> = [
  "/_calls/drill_file/*",
  "/_calls/drills/*",
  "/_calls/people/*",
  "/_calls/plan_steps/*",
  "/_calls/plans/add",
  "/_calls/plans/add_example",
  "/_calls/plans/delete",
  "/_calls/plans/update",
]

// List what a lower role may use after `except`, so that a route that's added later is refused too.
const only_for_admins = """
  /_calls/people/* except /_calls/people/list /_calls/people/invite /_calls/people/withdraw
  /_calls/people/set_disabled
  """

// This is called for each of two users, on one server. If the test can't make an export work, it
// prints a line to add here, and a release waits for that.
fn set_up_users(name: Str) -> Customer {
  ((user, user_id), (signed_out, _)) = (invited(name), invited("old-{name}"))
  admin = signed_in("admin")
  expect signed_out.post("/_calls/sign_out", "").status() == 204
  ((clerk, _), (leaver, leaver_id)) =
    (invited("clerk-{name}", :officer), invited("left-{name}", :officer))
  plan = add_crash_plan(clerk, "Plan of {name}")
  _ = clerk.send(set_after(clerk, plan, 4, [2]))
  drill = clerk.send(starting(clerk, plan, [user_id, user_id, leaver_id]))
  user.send(Server.reports.report(drill, 0, 5))
  _ = user.send(Server.reports.correct(drill, 0, Edit.of(5, 6)))
  clerk.send(Server.plan_steps.remove(plan, Seen.of(clerk.send(Server.plans.one(plan)).steps[2])))
  finish_a_drill(clerk, plan, user, user_id)
  Customer {
    people: [user],
    staff: [copy admin, copy clerk],  // They may see every user's data.
    staff_only: only_for_officers,
    refused: [(signed_out, "/_calls/account/me"), (clerk, only_for_admins)],
    leavers: [(leaver, admin.new_call(Server.people.set_disabled(leaver_id, true)))],
  }
}

// The search only varies requests that it has seen succeed, or has hit on by chance.
fn set_up_search(name: Str) -> Customer {
  customer = set_up_users(name)
  (admin, details) = (signed_in("admin"), PlanDetails { name: "Spare of {name}", target: 90 })
  plan = add_crash_plan(admin, details.name)
  _ = admin.send(Server.plans.update(plan, Edit.of(details, PlanDetails { ..details, target: 60 })))

  guest_id = invitee(admin, "guest-{name}")
  drill = admin.send(starting(admin, plan, List.filled(3, guest_id)))
  admin.send(Server.drills.discard(drill, Seen.of(0)))
  admin.send(Server.plans.delete(Seen.of(admin.send(Server.plans.one(plan)))))
  admin.send(Server.people.set_role(guest_id, :officer))
  admin.send(Server.people.set_disabled(guest_id, true))
  admin.send(Server.people.withdraw(guest_id))
  customer
}

// Takes a drill through every stage, which generated requests would seldom do by chance.
fn finish_a_drill(officer: TestClient, plan: Str, user: TestClient, user_id: Text) {
  drill = officer.send(starting(officer, plan, List.filled(3, user_id)))
  officer.send(handing_over(officer, drill, [1], user_id))
  for place in 0..4 { user.send(Server.reports.report(drill, place, 10)) }
  put_a_day_earlier(officer, drill)
  officer.send(signing_off(officer, drill, "Well done."))
}
