import calls { Edit }
import server/access_test { Customer }
import server/scenarios { anonymous }
import server/two_worlds
import ./account { joined, signed_in }
import ./main { play }
import ./people { invited }
import ./workshop { mend_new, pass_as, return_as, seen_by }
import ./repairs
import ./returns
import ./inspections

// This fails if a user can see or change what's another's, or use what's only for coordinators. It
// finds each export by itself, so what the whole workshop shares has to be listed.
test "each route keeps users apart" with scenarios {
  set_time_limit(5m)
  access_test.run(play, set_up_users, [
    :shared("/_calls/account/join"),
    :shared("/_calls/reset/*"),
    :shared("/_calls/equipment/*"),
    :shared("/_calls/logbook/*"),
    :shared("/_calls/repairs/log"),
    :shared("/_calls/standings/*"),
  ])
}

// The test above lets a `:shared` route send anything. This one plays a scene twice, changing only
// a secret, and fails if any route then sends an outsider something different.
test "only a coordinator can tell what a member's email address is" with scenarios {
  set_time_limit(5m)
  two_worlds.run(play, worlds => {
    (admin, (bo, _)) = (signed_in("admin"), invited("bo"))
    _ = worlds.secretly_either(
      owner: admin,
      outsiders: [bo, anonymous()],
      () => admin.post_call(Server.people.invite("Ann", "ann@example.com", :volunteer)),
      () => admin.post_call(Server.people.invite("Ann", "amy@example.com", :volunteer)),
    )
  })
}

// This is called for each of two users, on one server. If the test can't make an export work, it
// prints a line to add here, and a release waits for that.
fn set_up_users(name: Str) -> Customer {
  (user, signed_out, admin) = (joined(name), joined("old-{name}"), signed_in("admin"))
  expect signed_out.post("/_calls/sign_out", "").status() == 204
  ((checker, _), (leaver, leaver_id)) =
    (invited("checker-{name}", :checker), invited("left-{name}", :checker))
  id = mend_new(user, "{name}-1")
  _ = user.send(Server.repairs.reword(id, Edit.of("New tube", "New tyre")))
  ids = [2, 3, 4, 5].map(number => mend_new(leaver, "{name}-{number}"))
  for passed_id in ids { pass_as(checker, passed_id, :routine) }
  return_as(checker, ids[0], 0)
  seen = ids.map(it => seen_by(checker, it))
  checker.send(Server.returns.undo(seen[0]))
  checker.send(Server.inspections.regrade(seen[1], :tricky))
  checker.send(Server.inspections.undo(seen[2]))
  Customer {
    people: [user],
    staff: [copy admin, copy checker],  // They may see every user's data.
    staff_only: [
      "/_calls/people/*", "/_calls/inspections/*", "/_calls/returns/*", "/_calls/time_zone/choices",
      "/_calls/time_zone/change",
    ],
    refused: [
      (signed_out, "/_calls/account/me"),
      (checker, "/_calls/people/* /_calls/time_zone/change"),
    ],
    leavers: [(leaver, admin.new_call(Server.people.set_disabled(leaver_id, true)))],
  }
}
