import tasks
import server/scenarios { TestClient, kill, start }
import ./logbook
import ./main { play }
import ./model/repair { Status, day }
import ./repairs
import ./standings
import ./workshop {
  all_time_rows, checker, invite_everyone, joined, look_at, mend, mend_new, pass_as, passed,
  return_as, seen_by, send_back_as, signed_in, undo_inspection, undo_return, wait_days,
  withdraw_repair,
}

// Each repair's status and points, and then what's on offer.
fn points_of(person: TestClient, id: Str) -> (List<(Status, Int)>, Int) {
  item = look_at(person, id)
  (item.repairs.map(card => (card.repair.status, card.repair.points)), item.offer)
}

test "a return cancels points if it's dated by day 30, however late it's recorded" with scenarios {
  play(() => {
    invite_everyone()
    id = passed("ann", "WC-1", :tricky)
    wait_days(40)
    (cy, dated) = (signed_in("cy"), each(0, 30, 31, 40))
    expect points_of(cy, id) == ([(:secure, 20)], 0)
    return_as(cy, id, dated)
    if dated <= 30 {
      expect points_of(cy, id) == ([(:cancelled, 20)], 20)
    } else {
      expect points_of(cy, id) == ([(:secure, 20)], 0)
    }

    expect look_at(cy, id).stage is :needs_repair
  })
}

test "cancelled points go to the next repair that passes, even after a restart" with scenarios {
  play(() => {
    invite_everyone()
    (bo, cy, id) = (signed_in("bo"), signed_in("cy"), passed("ann", "WC-1", :tricky))
    return_as(cy, id, 0)
    mend(bo, id)
    kill()
    start([])
    expect points_of(cy, id) == ([(:cancelled, 20), (:waiting, 0)], 20)
    expect cy.send(Server.standings.league()).on_offer == 20
    pass_as(cy, id, :quick_fix)
    expect points_of(cy, id) == ([(:cancelled, 20), (:provisional, 25)], 0)
  })
}

test "an item that holds provisional points takes no second repair" with scenarios {
  play(() => {
    invite_everyone()
    id = passed("ann", "WC-1", :tricky)
    expect mend(signed_in("bo"), id) fails e
      and e.message.contains("Ask a checker to record its return")
  })
}

test "a return isn't dated in the future or before the inspection, or recorded twice"
    with scenarios {
  play(() => {
    invite_everyone()
    (cy, id) = (signed_in("cy"), passed("ann", "WC-1", :tricky))
    expect return_as(cy, id, each(1, 1_000_000)) fails e and e.message.contains("in the future")
    expect return_as(cy, id, -1) fails e and e.message.contains("before the repair passed")
    return_as(cy, id, 0)
    expect return_as(cy, id, 0) fails e
      and e.message == "This item is already back in the workshop."
    expect undo_inspection(cy, id) fails e and e.message.contains("has come back")
  })
}

test "a return is recorded or undone only by a checker who didn't do the repair" with scenarios {
  play(() => {
    (bo, cy, di) = (joined("bo"), checker("cy"), checker("di"))
    id = mend_new(di, "WC-1")
    pass_as(cy, id, :tricky)
    expect return_as(bo, id, 0) fails e and e.message == "Only a checker can do that."
    expect return_as(di, id, 0) fails e and e.message.contains("your own repair")
    return_as(cy, id, 0)
    expect undo_return(bo, id) fails e and e.message == "Only a checker can do that."
    expect undo_return(di, id) fails e and e.message.contains("your own repair")
  })
}

test "a return can be undone once every later step has been" with scenarios {
  play(() => {
    invite_everyone()
    (bo, cy, id) = (signed_in("bo"), signed_in("cy"), passed("ann", "WC-1", :rebuild))
    return_as(cy, id, 0)
    mend(bo, id)
    send_back_as(cy, id)
    expect undo_return(cy, id) fails e and e.message.contains("another repair has been logged")

    undo_inspection(cy, id)
    withdraw_repair(bo, id)
    undo_return(cy, id)
    expect all_time_rows() == ["ann 0+40, 0 of 0"]
    expect cy.send(Server.standings.league()).on_offer == 0
    expect cy.send(Server.logbook.of_item(id)).size == 9
  })
}

test "if a return is undone just as the next repair is logged, only one of them happens"
    with scenarios {
  play(() => {
    invite_everyone()
    (bo, cy, id) = (signed_in("bo"), signed_in("cy"), passed("ann", "WC-1", :tricky))
    return_as(cy, id, 0)
    undoing = Server.returns.undo(seen_by(cy, id))
    simulate(only: [], () => {
      worked = tasks.map_index(2, i => {
        reply = if i == 0 {
          cy.post_call(undoing)
        } else {
          bo.post_call(Server.repairs.log(id, "New tyre"))
        }

        reply.status() == 200
      })

      expect worked[0] != worked[1]
      if worked[0] {
        expect points_of(cy, id) == ([(:provisional, 20)], 0)
      } else {
        expect points_of(cy, id) == ([(:cancelled, 20), (:waiting, 0)], 20)
      }
    })
  })
}

test "a return is saved once, even if the server crashes or its disk fails" with scenarios {
  play(() => {
    invite_everyone()
    (cy, id) = (signed_in("cy"), passed("ann", "WC-1", :tricky))
    same_call = cy.with_header("idempotency-key", "the-return")
    recording = Server.returns.record(seen_by(cy, id), day(0), "Flat again")
    _ = simulate(() => same_call.post_call(recording))
    same_call.send(recording)
    expect points_of(cy, id) == ([(:cancelled, 20)], 20)
  })
}
