// A checker isn't given a repair that they've judged, even if it was someone else's at the time.
import calls { Edit }
import tasks
import server/scenarios { kill, start }
import ../share/grades { Grade }
import ./equipment
import ./logbook
import ./main { play }
import ./model/item { Details }
import ./model/repair { day }
import ./moves
import ./standings
import ./workshop {
  account_of, all_time_rows, invite_everyone, look_at, mend, mend_new, move_to, pass_as, passed,
  regrade_as, repairs_seen, return_as, seen_by, send_back_as, set_details, signed_in,
  undo_inspection, undo_return, wait_days, wheelchair, withdraw_repair,
}

const undid_return = "They undid a return of this repair, so it can't be moved to them."

const undid_inspection =
  "They undid another checker's inspection of this repair, so it can't be moved to them."

const changed_tag =
  "They changed the item's tag while this was its latest repair, so it can't be moved to them."

// Di passes Cy's Rebuild, he moves it to Ann, and four days later Di records its return.
fn returned_as_anns() -> Text {
  (di, id) = (signed_in("di"), mend_new(signed_in("cy"), "WC-1"))
  pass_as(di, id, :rebuild)
  move_to("ann", id)
  wait_days(4)
  return_as(di, id, 4)
  id
}

test "a repair isn't moved to a checker who undid its return" with scenarios {
  play(() => {
    invite_everyone()
    (cy, id) = (signed_in("cy"), returned_as_anns())
    undo_return(cy, id)
    (item, entries) = (look_at(cy, id), cy.send(Server.logbook.of_item(id)))
    for mover in ["cy", "di"] {
      expect move_to("cy", id, mover) fails e and e.message == undid_return
    }

    kill()
    start([])
    expect move_to("cy", id) fails e and e.message == undid_return
    expect look_at(cy, id) == item and cy.send(Server.logbook.of_item(id)) == entries
    score = cy.send(Server.standings.volunteer(account_of("ann"))).standing.score
    expect score.provisional == 40 and score.next_safe_on == day(31)

    move_to("bo", id)
    expect move_to("cy", id) fails e and e.message == undid_return
  })
}

test "a checker can take their repair back if someone else undid its return" with scenarios {
  play(() => {
    invite_everyone()
    id = returned_as_anns()
    undo_return(signed_in("di"), id)
    move_to("cy", id)
    expect all_time_rows() == ["cy 0+40, 0 of 0"]
  })
}

test "a repair isn't moved to a checker who undid another's inspection of it" with scenarios {
  play(() => {
    invite_everyone()
    (di, id) = (signed_in("di"), mend_new(signed_in("cy"), "WC-1"))
    pass_as(di, id, :quick_fix)
    move_to("bo", id)
    undo_inspection(signed_in("cy"), id)
    expect move_to("cy", id) fails e and e.message == undid_inspection
    pass_as(di, id, :tricky)
    expect move_to("cy", id) fails e and e.message == undid_inspection
    expect all_time_rows() == ["bo 0+20, 0 of 0"]
  })
}

test "a repair isn't moved to a checker who changed its item's tag after a pass" with scenarios {
  play(() => {
    invite_everyone()
    id = mend_new(signed_in("cy"), "WC-1")
    pass_as(signed_in("di"), id, :rebuild)
    move_to("bo", id)
    _ = set_details(signed_in("cy"), id, wheelchair("WC-2"))
    expect move_to("cy", id) fails e and e.message == changed_tag
  })
}

test "a checker can take their repair back after changing the model, or the tag before a pass"
    with scenarios {
  play(() => {
    invite_everyone()
    id = mend_new(signed_in("cy"), "WC-1")
    move_to("bo", id)
    _ = set_details(signed_in("cy"), id, wheelchair("WC-2"))
    move_to("cy", id)

    pass_as(signed_in("di"), id, :rebuild)
    move_to("bo", id)
    _ = set_details(signed_in("cy"), id, Details { ..wheelchair("WC-2"), model: "Action 3" })
    move_to("cy", id)
    expect all_time_rows() == ["cy 0+40, 0 of 0"]
  })
}

test "a checker can take a repair after undoing their own inspection, or an earlier repair's return"
    with scenarios {
  play(() => {
    invite_everyone()
    (ann, cy, di) = (signed_in("ann"), signed_in("cy"), signed_in("di"))
    (first, second) = (mend_new(ann, "WC-1"), mend_new(ann, "WC-2"))
    pass_as(cy, first, :tricky)
    undo_inspection(cy, first)
    move_to("cy", first)

    pass_as(di, second, :tricky)
    return_as(di, second, 0)
    undo_return(cy, second)
    return_as(di, second, 0)
    mend(signed_in("bo"), second)
    move_to("cy", second)
    expect repairs_seen(cy, first).map(it => it.repairer.name) == ["cy"]
    expect repairs_seen(cy, second).map(it => it.repairer.name) == ["ann", "cy"]
  })
}

test "a pass that was undone doesn't hold a change of tag against a checker" with scenarios {
  play(() => {
    invite_everyone()
    (cy, di, id) = (signed_in("cy"), signed_in("di"), mend_new(signed_in("ann"), "WC-1"))
    pass_as(di, id, :tricky)
    undo_inspection(di, id)
    _ = set_details(cy, id, wheelchair("WC-2"))
    move_to("cy", id)
    expect repairs_seen(cy, id).map(it => it.repairer.name) == ["cy"]
  })
}

test "a change of tag only counts against the repair that was the latest then" with scenarios {
  play(() => {
    invite_everyone()
    (bo, cy, di) = (signed_in("bo"), signed_in("cy"), signed_in("di"))
    id = mend_new(signed_in("ann"), "WC-1")
    pass_as(di, id, :tricky)
    return_as(di, id, 0)
    mend(bo, id)
    _ = set_details(cy, id, wheelchair("WC-2"))
    expect move_to("cy", id) fails e and e.message == changed_tag

    withdraw_repair(bo, id)
    mend(bo, id)
    move_to("cy", id)
    pass_as(di, id, :routine)
    expect all_time_rows() == ["cy 0+30, 0 of 0", "ann 0+0, 0 of 1"]
  })
}

type Checker = cy | di

// A detour is sending a repair back or regrading it.
type Step = onward | detour | undo | change_tag | change_model

// Most steps go onward or back, so that an item has several repairs and loses some again.
table step_for(luck: Int) -> Step {
  0..=4 => :onward
  5..=7 => :undo
  8     => :detour
  9     => :change_model
  else  => :change_tag
}

type Progress = waiting | sent_back(Checker) | passed(Checker) | returned(Checker)

// What a witness has noted about one repair. The server works it out afterwards, from the logbook.
data Sheet {
  progress: Progress = :waiting,
  graders: List<Checker> = [],
  barred: List<Checker> = [],
}

// Takes a step on an item whose repairs are all Ann's, and notes it.
fn take_step(edit sheets: List<Sheet>, id: Str, who: Checker, step: Step) {
  person = signed_in(who.name)
  item = look_at(person, id)
  last = sheets.size - 1
  match (step, sheets.last()?.progress) {
    (:change_model, _) =>
      _ = set_details(person, id, Details { ..item.details, model: "Mark {item.version.revision}" })
    (:change_tag, _) => {
      _ = set_details(person, id, wheelchair("WC-{item.version.revision}a"))
      if sheets.any(it => it.progress is :passed(_) | :returned(_)) {
        sheets[last].barred.push(who)
      }
    }
    (:undo, some(:waiting)) => {
      withdraw_repair(signed_in("ann"), id)
      _ = sheets.pop()
    }
    (:undo, some(:sent_back(inspector) | :passed(inspector))) => {
      undo_inspection(person, id)
      sheets[last] = Sheet { barred: sheets[last].barred }
      if who != inspector { sheets[last].barred.push(who) }
    }
    (:undo, some(:returned(inspector))) => {
      undo_return(person, id)
      sheets[last].progress = :passed(inspector)
      sheets[last].barred.push(who)
    }
    (:detour, some(:waiting)) => {
      send_back_as(person, id)
      sheets[last].progress = :sent_back(who)
    }
    (:detour, some(:passed(_))) => {
      grade: Grade = if item.repairs[last].repair.grade == :tricky { :rebuild } else { :tricky }
      regrade_as(person, id, grade)
      sheets[last].graders.push(who)
    }
    (_, some(:waiting)) => {
      pass_as(person, id, :tricky)
      sheets[last].progress = :passed(who)
      sheets[last].graders.push(who)
    }
    (_, some(:passed(inspector))) => {
      return_as(person, id, 0)
      sheets[last].progress = :returned(inspector)
    }
    else => {
      mend(signed_in("ann"), id)
      sheets.push(Sheet {})
    }
  }
}

test "after any steps, a repair can go to just the checkers who haven't judged it" (
  turns: [(Checker, u8); 20],
) with scenarios {
  set_time_limit(5m)
  play(() => {
    invite_everyone()
    (cy, id, ann_id) = (signed_in("cy"), mend_new(signed_in("ann"), "WC-1"), account_of("ann"))
    checker_ids = Checker.all.map(it => account_of(it.name))
    var sheets: List<Sheet> = [Sheet {}]
    for (who, luck) in turns {
      take_step(edit sheets, id, who, step_for(luck % 12))
      sheet = sheets.last() else continue
      if sheet.progress is :sent_back(_) | :returned(_) { continue }
      for to in Checker.all {
        moving = Server.moves.move(seen_by(cy, id), checker_ids[Int(to)])
        if sheet.graders.has(to) or sheet.barred.has(to) {
          expect cy.send(moving) fails e and e.field == "to_id"
        } else {
          cy.send(moving)
          cy.send(Server.moves.move(seen_by(cy, id), ann_id))
        }
      }
    }
  })
}

test "of a move to a checker and their change of its tag, just one is saved" with scenarios {
  play(() => {
    invite_everyone()
    (cy, di, id) = (signed_in("cy"), signed_in("di"), mend_new(signed_in("ann"), "WC-1"))
    pass_as(di, id, :rebuild)
    (seen, cy_id) = (seen_by(di, id), account_of("cy"))
    retagging = Server.equipment.edit_details(id, Edit.of(wheelchair("WC-1"), wheelchair("WC-2")))
    simulate(only: [], () => {
      replies = tasks.map_index(2, i => if i == 0 {
        di.post_call(Server.moves.move(seen, cy_id))
      } else {
        cy.post_call(retagging)
      })

      (is_moved, item) = (replies[0].status() == 200, look_at(di, id))
      expect (replies[1].status() == 200) == not is_moved
      expect "{item.repairs[0].repair.repairer.name} {item.details.tag}"
        == if is_moved { "cy WC-1" } else { "ann WC-2" }
    })
  })
}
