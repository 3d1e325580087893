// Days are numbered from 1 March, so 1 April is day 31.
import calls { Edit }
import tasks
import test_tabs
import server/scenarios { anonymous, checkpoint, wait }
import ./inspections
import ./logbook
import ./main { play }
import ./model/repair { day }
import ./people
import ./repairs
import ./reset
import ./screens { logbook_lines }
import ./standings
import ./workshop {
  account_of, all_time_rows, invite_everyone, look_at, mailed_code, mend, mend_new, move_to,
  pass_as, passed, regrade_as, repairs_seen, return_as, seen_by, send_back_as, signed_in,
  undo_inspection, wait_days, withdraw_repair,
}

test "a repair that's moved before its inspection is the new person's" with scenarios, test_tabs {
  play(() => {
    invite_everyone()
    (ann, bo, cy) = (signed_in("ann"), signed_in("bo"), signed_in("cy"))
    id = mend_new(ann, "WC-1")
    move_to("bo", id)
    queue = cy.open_tab("/inspections")
    expect queue.is_visible("Mended by bo on Mar 1")
    queue.close()

    rewording = Server.repairs.reword(id, Edit.of("New tube", "New wheel"))
    expect ann.send(rewording) fails e and e.message == "That isn't your repair."
    expect withdraw_repair(ann, id) fails e and e.message == "That isn't your repair."
    expect bo.send(rewording) == "New wheel"

    wait_days(1)
    pass_as(cy, id, :tricky)
    expect all_time_rows() == ["bo 0+20, 0 of 0"]
    record = cy.send(Server.standings.volunteer(account_of("bo")))
    expect record.standing.score.next_safe_on == day(32) and record.repairs.size == 1
    expect cy.send(Server.standings.volunteer(account_of("ann"))).repairs.is_empty()
    expect logbook_lines(id) == [
      "cy passed the repair as Tricky",
      "bo reworded their repair",
      "cy moved the repair from ann to bo",
      "ann logged a repair",
      "ann booked it in",
    ]
  })
}

test "a repair can be moved through its thirtieth day, and not once it's secure" with scenarios {
  play(() => {
    invite_everyone()
    id = passed("ann", "WC-1", :tricky)
    wait_days(30)
    move_to("bo", id)
    wait_days(1)
    expect move_to("ann", id) fails e
      and e.message == "That repair's points are secure, so it can't be moved."
    expect all_time_rows() == ["bo 20+0, 1 of 1"]
  })
}

test "a repair that was sent back or cancelled can't be moved" with scenarios {
  play(() => {
    invite_everyone()
    (cy, sent_back) = (signed_in("cy"), mend_new(signed_in("ann"), "WC-1"))
    send_back_as(cy, sent_back)
    expect move_to("bo", sent_back) fails e
      and e.message == "That repair was sent back, so it can't be moved."

    cancelled = passed("ann", "WC-2", :tricky)
    return_as(cy, cancelled, 0)
    expect move_to("bo", cancelled) fails e
      and e.message == "That repair's points were cancelled, so it can't be moved."
  })
}

test "a moved repair is worth what it would have been had they logged it" with scenarios {
  play(() => {
    invite_everyone()
    (cy, id) = (signed_in("cy"), passed("ann", "WC-1", :tricky))
    wait_days(4)
    return_as(cy, id, 4)
    wait_days(1)
    mend(signed_in("bo"), id)
    pass_as(cy, id, :routine)
    expect all_time_rows() == ["bo 0+30, 0 of 0", "ann 0+0, 0 of 1"]
    move_to("ann", id)
    expect all_time_rows() == ["ann 0+20, 0 of 1"]
    move_to("di", id)
    expect all_time_rows() == ["di 0+30, 0 of 0", "ann 0+0, 0 of 1"]
  })
}

test "a moved repair that comes back counts against the new person" with scenarios {
  play(() => {
    invite_everyone()
    (cy, id) = (signed_in("cy"), passed("ann", "WC-1", :tricky))
    move_to("bo", id)
    wait_days(9)
    return_as(cy, id, 9)
    expect all_time_rows() == ["bo 0+0, 0 of 1"]
    expect cy.send(Server.standings.league()).on_offer == 20
    mend(signed_in("ann"), id)
    pass_as(cy, id, :routine)
    expect all_time_rows() == ["ann 0+30, 0 of 0", "bo 0+0, 0 of 1"]
  })
}

test "a refused move says why, and changes nothing" with scenarios {
  play(() => {
    invite_everyone()
    (ann, cy) = (signed_in("ann"), signed_in("cy"))
    id = mend_new(ann, "WC-1")
    stale = Server.moves.move(seen_by(cy, id), account_of("bo"))
    _ = ann.send(Server.repairs.reword(id, Edit.of("New tube", "New wheel")))
    (item, entries) = (look_at(cy, id), cy.send(Server.logbook.of_item(id)))

    for name in ["ann", "bo"] {
      expect move_to("bo", id, mover: name) fails e and e.message == "Only a checker can do that."
    }

    expect anonymous().send(Server.moves.move(seen_by(cy, id), account_of("bo"))) fails e
      and e.kind is :signed_out
    expect move_to("ann", id) fails e and e.message == "It's already their repair."
    expect cy.send(Server.moves.move(seen_by(cy, id), "nobody")) fails e
      and e.message.starts_with("There's no such person.")
    expect cy.send(stale) fails e and e.code == "changed_elsewhere"
    expect look_at(cy, id) == item and cy.send(Server.logbook.of_item(id)) == entries
  })
}

const own_grade = "They passed or regraded this repair, and nobody inspects their own."

test "a repair isn't moved to a checker who passed or regraded it" with scenarios {
  play(() => {
    invite_everyone()
    (cy, di, id) = (signed_in("cy"), signed_in("di"), passed("ann", "WC-1", :routine))
    regrade_as(di, id, :rebuild)
    regrade_as(cy, id, :tricky)
    for mover in ["cy", "di", "admin"] {
      expect move_to("cy", id, mover) fails e and e.message == own_grade
      expect move_to("di", id, mover) fails e and e.message == own_grade
    }

    // Once the inspection is undone, either may have it, and then it takes the other to pass it.
    undo_inspection(cy, id)
    move_to("di", id)
    move_to("cy", id)
    expect pass_as(cy, id, :tricky) fails e and e.message.contains("your own repair")
    move_to("bo", id)
    pass_as(cy, id, :tricky)
    move_to("di", id, mover: "di")
    expect all_time_rows() == ["di 0+20, 0 of 0"]
  })
}

test "of a move to a checker and that checker's pass, just one is saved" with scenarios {
  play(() => {
    invite_everyone()
    (cy, di, id) = (signed_in("cy"), signed_in("di"), mend_new(signed_in("ann"), "WC-1"))
    (seen, di_id) = (seen_by(cy, id), account_of("di"))
    simulate(only: [], () => {
      replies = tasks.map_index(2, i => if i == 0 {
        cy.post_call(Server.moves.move(seen, di_id))
      } else {
        di.post_call(Server.inspections.pass(seen, :rebuild, ""))
      })

      is_moved = replies[0].status() == 200
      expect (replies[1].status() == 200) == not is_moved
      expect repairs_seen(cy, id).map(it => (it.repairer.name, it.points))
        == if is_moved { [("di", 0)] } else { [("ann", 40)] }
    })
  })
}

test "someone who has only been invited finds the repair when they accept" with scenarios {
  play(() => {
    invite_everyone()
    (id, since) = (mend_new(signed_in("ann"), "WC-1"), checkpoint())
    signed_in("admin").send(Server.people.invite("ed", "ed@example.com", :volunteer))
    move_to("ed", id)
    signed_in("admin").send(Server.people.invite("Ed", "ed@example.com", :volunteer))
    wait(1m)
    anonymous().send(Server.reset.set_password(mailed_code("ed", since), "a-password"))
    expect look_at(signed_in("ed"), id).allowed == [:amend_repair]
  })
}

test "an invitation isn't withdrawn once a repair has been moved to them"
    with scenarios, test_tabs {
  play(() => {
    invite_everyone()
    (admin, id, since) = (signed_in("admin"), passed("ann", "WC-1", :tricky), checkpoint())
    admin.send(Server.people.invite("ed", "ed@example.com", :volunteer))
    code = mailed_code("ed", since)
    move_to("ed", id)
    move_to("bo", id)

    tab = admin.open_tab("/people")
    tab.click("Manage ed@example.com")
    tab.click("Withdraw invitation")
    expect tab.screen().contains("the logbook needs their name. Disable their account instead.")
    expect logbook_lines(id)[..2]
      == ["cy moved the repair from ed to bo", "cy moved the repair from ann to ed"]

    // That ends their link, as withdrawing would have.
    admin.send(Server.people.set_disabled(account_of("ed"), true))
    expect anonymous().send(Server.reset.set_password(code, "a-password")) fails _
  })
}

test "of a move to someone and the end of their invitation, just one is saved" with scenarios {
  play(() => {
    invite_everyone()
    (admin, cy, id) = (signed_in("admin"), signed_in("cy"), passed("ann", "WC-1", :tricky))
    admin.send(Server.people.invite("ed", "ed@example.com", :volunteer))
    (seen, ed_id) = (seen_by(cy, id), account_of("ed"))
    simulate(only: [], () => {
      replies = tasks.map_index(2, i => if i == 0 {
        cy.post_call(Server.moves.move(seen, ed_id))
      } else {
        admin.post_call(Server.people.withdraw(ed_id))
      })

      is_moved = replies[0].status() == 200
      expect replies[1].status() == if is_moved { 403 } else { 200 }
      expect repairs_seen(cy, id)[0].repairer.name == if is_moved { "ed" } else { "ann" }
    })
  })
}
