// Each person may make 500 counted changes in a workshop day.
import calls { Edit }
import tasks
import test_tabs
import server/scenarios { TestClient, kill, start, wait }
import ./equipment
import ./main { play }
import ./model/season { days }
import ./repairs
import ./time_zone
import ./workshop {
  add_season, book_in_new, change_season, checker, declare_season, invite_everyone, joined, mend,
  mend_new, move_to, pass_as, regrade_as, remove_season, return_as, seen_by, send_back_as,
  set_details, signed_in, undo_inspection, undo_return, wheelchair, withdraw_repair,
}

const over_limit = "That would take you over the limit of 500 changes a day. Try again tomorrow."

// Returns the items' ids.
fn book_in_many(person: TestClient, count: Int, prefix: Str = "STOCK") -> List<Text> {
  List.filled_by(count, i => book_in_new(person, "{prefix}-{i}"))
}

test "nobody makes more than 500 changes before the workshop's midnight" with scenarios, test_tabs {
  set_time_limit(2m)
  play(() => {
    // It's 18:00 in Tokyo.
    _ = signed_in("admin").send(Server.time_zone.change(Edit.of("UTC", "Asia/Tokyo")))
    (ann, bo) = (joined("ann"), joined("bo"))
    id = copy book_in_many(ann, 499)[0]
    expect mend_new(ann, "WC-1") fails e and e.message == over_limit
    expect ann.send(Server.equipment.list()).size == 499
    mend(ann, id)

    rewording = Server.repairs.reword(id, Edit.of("New tyre", "New wheel"))
    expect ann.send(rewording) fails e and e.message == over_limit
    kill()
    start([])
    expect ann.send(rewording) fails e and e.message == over_limit
    _ = book_in_new(bo, "WC-1")

    tab = ann.open_tab("/equipment/{id}")
    tab.click("Reword")
    tab.type("What did you do?", "New wheel")
    tab.click("Save")
    expect tab.is_visible(over_limit)
    tab.close()

    wait(5h + 50m)
    expect ann.send(rewording) fails e and e.message == over_limit
    wait(10m)
    expect ann.send(rewording) == "New wheel"
  })
}

test "a checker who has reached the limit can still do a checker's work" with scenarios {
  set_time_limit(2m)
  play(() => {
    (ann, cy) = (joined("ann"), checker("cy"))
    (id, _) = (mend_new(ann, "WC-1"), book_in_many(cy, 500))
    expect book_in_new(cy, "WC-2") fails e and e.message == over_limit

    send_back_as(cy, id)
    undo_inspection(cy, id)
    pass_as(cy, id, :routine)
    regrade_as(cy, id, :tricky)
    return_as(cy, id, 0)
    undo_return(cy, id)
    return_as(cy, id, 0)
    cy.send(Server.equipment.retire(seen_by(cy, id)))
    cy.send(Server.equipment.bring_back(seen_by(cy, id)))
  })
}

test "a move counts toward nobody's limit, and gives nothing back" with scenarios {
  set_time_limit(3m)
  play(() => {
    invite_everyone()
    (ann, bo, cy) = (signed_in("ann"), signed_in("bo"), signed_in("cy"))
    (id, spare) = (mend_new(ann, "WC-1"), copy book_in_many(ann, 498, "ANN")[0])
    _ = (book_in_many(bo, 500, "BO"), book_in_many(cy, 499, "CY"))

    // Cy still has his last change after a move, and can move the repair again without one.
    move_to("di", id)
    _ = book_in_new(cy, "WC-2")
    move_to("bo", id)
    for person in [ann, bo, cy] {
      expect mend(person, spare) fails e and e.message == over_limit
    }
  })
}

test "setting and declaring seasons is neither counted nor limited" with scenarios {
  set_time_limit(2m)
  play(() => {
    (admin, winter, longer) =
      (signed_in("admin"), days("Winter", -90, -60), days("Winter", -90, -50))
    remove_season(add_season(winter), winter)
    _ = book_in_many(admin, 500)
    expect book_in_new(admin, "WC-1") fails e and e.message == over_limit

    remove_season(add_season(winter), winter)
    id = add_season(winter)
    _ = change_season(id, winter, longer)
    declare_season(id)
  })
}

test "each kind of change counts, unless it's refused or changes nothing" with scenarios {
  set_time_limit(2m)
  play(() => {
    admin = signed_in("admin")
    [mended, withdrawn, retired, ..] = book_in_many(admin, 490) else panic("too few items")

    // These seven count.
    mend(admin, mended)
    _ = admin.send(Server.repairs.reword(mended, Edit.of("New tyre", "New wheel")))
    mend(admin, withdrawn)
    withdraw_repair(admin, withdrawn)
    id = mend_new(admin, "WC-1")
    _ = set_details(admin, id, wheelchair("WC-2"))

    // These don't.
    expect book_in_new(admin, "WC-2") fails e and e.field == "tag"
    _ = admin.send(Server.repairs.reword(mended, Edit.of("New wheel", "New wheel")))
    _ = set_details(admin, id, wheelchair("WC-2"))
    admin.send(Server.equipment.retire(seen_by(admin, retired)))

    // That leaves three, however many are sent at once.
    replies = tasks.map_index(8, i => {
      admin.post_call(Server.equipment.book_in(wheelchair("RUSH-{i}"), "Flat tyre"))
    })

    expect replies.count(reply => reply.status() == 200) == 3
    expect replies.count(reply => reply.contains(over_limit)) == 5
    expect mend(admin, withdrawn) fails e and e.message == over_limit
    expect set_details(admin, id, wheelchair("WC-3")) fails e and e.message == over_limit
    expect withdraw_repair(admin, id) fails e and e.message == over_limit
    expect set_details(admin, id, wheelchair("WC-2")) == wheelchair("WC-2")
  })
}
