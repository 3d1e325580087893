import tasks
import server/scenarios
import ./main { play }
import ./model/repair { day }
import ./people
import ./repairs
import ./workshop {
  account_of, checker, joined, mend, mend_new, pass_as, regrade_as, repairs_seen, seen_by,
  send_back_as, signed_in, undo_inspection, wait_days, withdraw_repair,
}

test "points are provisional through the thirtieth day after the inspection" with scenarios {
  play(() => {
    (ann, cy) = (joined("ann"), checker("cy"))
    id = mend_new(ann, "WC-1")
    wait_days(2)
    pass_as(cy, id, :tricky)
    wait_days(30)
    repair = copy repairs_seen(signed_in("ann"), id)[0]
    expect repair.status is :provisional and repair.points == 20 and repair.safe_on == day(33)
    wait_days(1)
    expect repairs_seen(signed_in("ann"), id)[0].status is :secure
  })
}

test "nobody inspects their own repair, not even a coordinator" with scenarios {
  play(() => {
    ann = joined("ann", each(:checker, :coordinator))
    id = mend_new(ann, "WC-1")
    for call in [
      Server.inspections.pass(seen_by(ann, id), :rebuild, ""),
      Server.inspections.send_back(seen_by(ann, id), "No good"),
    ] {
      expect ann.send(call) fails e
        and e.message == "That's your own repair, so another checker has to do this."
    }

    pass_as(checker("cy"), id, :routine)
    for call in [
      Server.inspections.regrade(seen_by(ann, id), :rebuild),
      Server.inspections.undo(seen_by(ann, id)),
    ] {
      expect ann.send(call) fails e and e.message.contains("your own repair")
    }
  })
}

test "someone who is no longer a checker can't inspect" with scenarios {
  play(() => {
    (id, cy) = (mend_new(joined("ann"), "WC-1"), checker("cy"))
    signed_in("admin").send(Server.people.set_role(account_of("cy"), :volunteer))
    expect pass_as(cy, id, :routine) fails e and e.message == "Only a checker can do that."
  })
}

test "of two checkers who inspect a repair at once, the second is told" with scenarios {
  play(() => {
    (id, checkers) = (mend_new(joined("ann"), "WC-1"), [checker("cy"), checker("di")])
    passing = Server.inspections.pass(seen_by(checkers[0], id), :routine, "")
    simulate(only: [], () => {
      replies = tasks.map_index(2, i => checkers[i].post_call(passing))
      expect replies.count(reply => reply.status() == 200) == 1
      expect replies.count(reply => reply.contains("has already been inspected")) == 1
    })
  })
}

test "a repair isn't passed if it has been reworded since the checker read it" with scenarios {
  play(() => {
    (ann, cy) = (joined("ann"), checker("cy"))
    id = mend_new(ann, "WC-1")
    passing = Server.inspections.pass(seen_by(cy, id), :routine, "")
    _ = ann.send(Server.repairs.reword(id, calls.Edit.of("New tube", "New wheel")))
    expect cy.send(passing) fails e and e.code == "changed_elsewhere"
  })
}

test "a repair that's sent back needs a reason, earns nothing, and stays on record" with scenarios {
  play(() => {
    (ann, cy) = (joined("ann"), checker("cy"))
    id = mend_new(ann, "WC-1")
    expect cy.send(Server.inspections.send_back(seen_by(cy, id), " ")) fails e
      and e.message == "Say what still needs doing."
    send_back_as(cy, id)
    expect withdraw_repair(ann, id) fails e and e.message.contains("has been inspected")
    mend(ann, id)
    expect repairs_seen(ann, id).map(it => (it.status, it.points))
      == [(:sent_back, 0), (:waiting, 0)]
  })
}

test "an inspection is undone only that day, and regraded only until it's safe" with scenarios {
  play(() => {
    (id, cy) = (mend_new(joined("ann"), "WC-1"), checker("cy"))
    pass_as(cy, id, :rebuild)
    undo_inspection(cy, id)
    pass_as(cy, id, :routine)
    wait_days(1)
    expect undo_inspection(cy, id) fails e and e.message.contains("on the day")
    regrade_as(cy, id, :tricky)
    expect repairs_seen(cy, id).map(it => (it.points, it.safe_on)) == [(20, some(day(31)))]

    wait_days(30)
    later = signed_in("cy")
    expect regrade_as(later, id, :quick_fix) fails e
      and e.message.contains("while its points are provisional")
  })
}
