import calls { Edit }
import server/access_test { Customer }
import server/scenarios { Reply, TestClient, anonymous, checkpoint }
import server/two_worlds
import ./account
import ./cards { Card }
import ./equipment
import ./inspections
import ./main { play }
import ./model/item { Details }
import ./model/season { Season, days }
import ./moves
import ./people
import ./repairs
import ./reset
import ./results
import ./returns
import ./season_standings
import ./seasons { SeasonVersion }
import ./shown { ShownItem }
import ./time_zone
import ./workshop {
  account_of, checker, joined, look_at, mailed_code, mend_new, pass_as, return_as, seen_by,
  signed_in,
}

// This fails if a user can see or change what's another's, or use what's above their role. It finds
// each export by itself, so what the whole workshop shares has to be listed.
test "each route keeps users apart" with scenarios {
  set_time_limit(5m)
  access_test.run(play, set_up_users, [
    :shared("/_calls/account/join"),
    :shared("/_calls/reset/*"),
    :shared("/_calls/equipment/*"),
    :shared("/_calls/logbook/*"),
    :shared("/_calls/repairs/log"),
    :shared("/_calls/season_logbook/of_removed"),
    :shared("/_calls/season_standings/one"),
    :shared("/_calls/season_standings/opening"),
    :shared("/_calls/seasons/list"),
    :shared("/_calls/standings/*"),
  ])
}

// The test above lets a `:shared` route send anything. This one plays a scene twice, changing only
// a secret, and fails if any route then sends an outsider something different.
test "only a coordinator can tell what a member's email address is" with scenarios {
  set_time_limit(5m)
  two_worlds.run(play, worlds => {
    (admin, bo) = (signed_in("admin"), joined("bo"))
    _ = admin.send(Server.people.list())  // so that the outsiders have ids to try
    expect bo.send(Server.time_zone.change(Edit.of("UTC", "Asia/Tokyo"))) fails _
    _ = worlds.secretly_either(
      owner: admin,
      outsiders: [bo, anonymous()],
      () => admin.post_call(Server.people.invite("Ann", "ann@example.com", :volunteer)),
      () => admin.post_call(Server.people.invite("Ann", "amy@example.com", :volunteer)),
    )
  })
}

// The member above has done nothing, so they're in no item, logbook or standings.
test "a member's work doesn't give away their email address, even to a checker" with scenarios {
  set_time_limit(5m)

  // Outsiders would repeat Ann's own sign-in, password and all, so the scene has Bo guess at it.
  two_worlds.run(play, except: ["POST /_calls/account/sign_in"], worlds => {
    (admin, bo, cy) = (signed_in("admin"), joined("bo"), checker("cy"))
    _ = admin.send(Server.people.list())  // so that the outsiders have ids to try
    id = mend_new(bo, "WC-1")
    _ = admin.send(Server.time_zone.change(Edit.of("UTC", "Europe/London")))
    _ = worlds.secretly_either(
      owner: admin,
      outsiders: [bo, cy, anonymous()],
      () => join_and_work(admin, "ann", id),
      () => join_and_work(admin, "zoe", id),
    )
    _ = bo.post_call(Server.account.sign_in("ann@example.com", "a-wrong-one"))
    _ = bo.post_call(Server.repairs.withdraw(seen_by(bo, id)))
    pass_as(cy, id, :routine)
  })
}

// Ann is invited at this mailbox. She passes the item, records its return, and mends it herself.
fn join_and_work(admin: TestClient, mailbox: Str, id: Str) -> Reply {
  since = checkpoint()
  admin.send(Server.people.invite("Ann", "{mailbox}@example.com", :checker))
  anonymous().send(Server.reset.set_password(mailed_code(mailbox, since), "a-password"))
  ann = signed_in(mailbox)
  pass_as(ann, id, :tricky)
  return_as(ann, id, 0)
  ann.post_call(Server.repairs.log(id, "New tyre"))
}

const only_for_members = """
  /_calls/* except /_calls/account/join /_calls/account/sign_in /_calls/reset/* /_calls/session
  /_calls/sign_out
  """

// This is called for each of two users, on one server. If the test can't make an export work, it
// prints a line to add here, and a release waits for that.
fn set_up_users(name: Str) -> Customer {
  joined(name).send(Server.account.change_password("a-password", "a-password"))
  (user, signed_out, admin) = (signed_in(name), joined("old-{name}"), signed_in("admin"))
  expect signed_out.post("/_calls/sign_out", "").status() == 204
  (checker, leaver) = (joined("checker-{name}", :checker), joined("left-{name}", :checker))
  leaver_id = account_of("left-{name}")
  id = mend_new(user, "{name}-1")
  _ = user.send(Server.repairs.reword(id, Edit.of("New tube", "New tyre")))
  ids = [2, 3, 4, 5].map(number => mend_new(leaver, "{name}-{number}"))
  for passed_id in ids { pass_as(checker, passed_id, :routine) }
  return_as(checker, ids[0], 0)
  return_as(checker, ids[3], 0)
  checker.send(Server.equipment.retire(seen_by(checker, ids[3])))
  seen = ids.map(it => seen_by(checker, it))
  checker.send(Server.returns.undo(seen[0]))
  checker.send(Server.inspections.regrade(seen[1], :tricky))
  checker.send(Server.inspections.undo(seen[2]))
  checker.send(Server.equipment.bring_back(seen[3]))
  checker.send(Server.moves.move(seen_by(checker, ids[2]), user.send(Server.account.me()).id))
  set_up_seasons(admin, name)
  Customer {
    people: [user],
    staff: [copy admin, copy checker],  // They may see every user's data.
    staff_only: [
      "/_calls/people/*", "/_calls/inspections/*", "/_calls/returns/*", "/_calls/time_zone/choices",
      "/_calls/time_zone/change", "/_calls/equipment/retire", "/_calls/equipment/bring_back",
      "/_calls/seasons/add", "/_calls/seasons/change", "/_calls/seasons/remove",
      "/_calls/results/*", "/_calls/moves/*",
    ],
    refused: [
      (signed_out, only_for_members),
      (checker, "/_calls/people/* /_calls/time_zone/change /_calls/results/*"),
      (checker, "/_calls/seasons/* except /_calls/seasons/list"),
    ],
    leavers: [(leaver, admin.new_call(Server.people.set_disabled(leaver_id, true)))],
  }
}

// Each user has days of their own, since seasons can't share any.
fn set_up_seasons(admin: TestClient, name: Str) {
  start = -100 * (1 + (access_test.names.find(name) else never))
  (first, second) = (days("{name} 1", start, start), days("{name} 2", start + 1, start + 1))
  renaming = Edit.of(first, Season { ..first, name: "{name} 0" })
  _ = admin.send(Server.seasons.change(admin.send(Server.seasons.add(first)), renaming))
  removed = SeasonVersion { id: admin.send(Server.seasons.add(second)), details: second }
  admin.send(Server.seasons.remove(Seen.of(removed)))
  board = admin.send(Server.season_standings.one(admin.send(Server.seasons.add(second))))
  :proposed(proposal, _) = board.conclusion else panic("it's ready")
  admin.send(Server.results.declare(Seen.of(proposal)))
}

test "at each stage, the server refuses whatever the page doesn't offer" with scenarios {
  play(() => {
    // Ann did the repair and is a checker too, Bo is a volunteer, and Cy is another checker.
    (ann, bo, cy) = (checker("ann"), joined("bo"), checker("cy"))
    id = mend_new(ann, "WC-1")
    expect_only(ann, id, [:amend_repair, :move_repair, :edit_details, :retag])
    expect_only(bo, id, [])
    expect_only(cy, id, [:move_repair, :inspect, :edit_details, :retag])

    pass_as(cy, id, :routine)
    expect_only(ann, id, [:move_repair, :edit_details])
    expect_only(bo, id, [])
    expect_only(cy, id, [
      :move_repair, :regrade, :undo_inspection, :record_return, :edit_details, :retag,
    ])

    return_as(cy, id, 0)
    expect_only(ann, id, [:log_repair, :edit_details, :retire])
    expect_only(bo, id, [:log_repair])
    expect_only(cy, id, [:log_repair, :undo_return, :edit_details, :retag, :retire])

    cy.send(Server.equipment.retire(seen_by(cy, id)))
    expect_only(bo, id, [])
    expect_only(cy, id, [:edit_details, :retag, :bring_back])
  })
}

fn expect_only(person: TestClient, id: Str, offered: [Action]) {
  item = look_at(person, id)
  expect item.allowed == offered
  for action in Action.all.filter(it => not offered.has(it)) {
    expect attempt(person, item, action) fails e and e.kind is :forbidden
  }
}

fn attempt(person: TestClient, item: ShownItem<Card>, action: Action) {
  (id, seen) = (item.id, Seen.of(item.version))
  match action {
    :log_repair => person.send(Server.repairs.log(id, "New tyre"))
    :amend_repair => person.send(Server.repairs.withdraw(seen))
    :move_repair => person.send(Server.moves.move(seen, account_of("bo")))
    :inspect => person.send(Server.inspections.pass(seen, :routine, ""))
    :regrade => person.send(Server.inspections.regrade(seen, :rebuild))
    :undo_inspection => person.send(Server.inspections.undo(seen))
    :record_return => person.send(Server.returns.record(seen, item.today, "Flat again"))
    :undo_return => person.send(Server.returns.undo(seen))
    :edit_details => {
      _ = person.send(Server.equipment.edit_details(id, Edit.of(item.details, item.details)))
    }
    :retag => {
      retagged = Details { ..item.details, tag: "WC-9" }
      _ = person.send(Server.equipment.edit_details(id, Edit.of(item.details, retagged)))
    }
    :retire => person.send(Server.equipment.retire(seen))
    :bring_back => person.send(Server.equipment.bring_back(seen))
  }
}
