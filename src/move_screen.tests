// Moving a repair from its card, and what the card then says.
import calls { Edit }
import test_tabs { css }
import server/scenarios { kill, start, wait }
import ./main { play }
import ./moves
import ./people
import ./repairs
import ./screens { logbook_lines, pick_person, rows_on, texts_on }
import ./workshop {
  account_of, add_rounds, board, declare_season, invite_everyone, mend, mend_new, move_to, pass_as,
  passed, regrade_as, rename, repairs_seen, return_as, send_back_as, signed_in, undo_inspection,
  undo_return, wait_days, withdraw_repair,
}

fn findings_on(id: Str) -> List<Text> { texts_on(id, ".findings p") }

fn moves_on(id: Str) -> List<Text> { findings_on(id).filter(line => line.starts_with("Moved")) }

test "a moved repair keeps its pass and its season, which the new person wins"
    with scenarios, test_tabs {
  play(() => {
    invite_everyone()
    (first, second) = add_rounds()
    wait_days(19)
    id = passed("ann", "WC-1", :rebuild)
    wait_days(16)
    move_to("bo", id)
    expect findings_on(id) == [
      "Moved from ann to bo by cy on Apr 5, 2027.",
      "Passed by cy on Mar 20, 2027. Rebuild: 40 points.",
      "It belongs to Round 1.",
      "Day 16 of 30. Safe on Apr 20, 2027.",
    ]

    tab = signed_in("ann").open_tab("/all-time")
    expect rows_on(tab) == ["– bo 0+40, –"]
    tab.visit("/seasons/{first}")
    expect rows_on(tab) == ["– bo 0+40, –"] and tab.screen().contains("Apr 20")
    tab.visit("/seasons/{second}")
    expect rows_on(tab).is_empty()
    tab.close()

    wait_days(26)
    declare_season(first)
    expect move_to("ann", id) fails e and e.kind is :forbidden
    winners = board(first).season?.winners else never
    expect winners.map(it => "{it.person.name} {it.score.secure}") == ["bo 40"]
  })
}

test "the card has the latest move, and the logbook has them all" with scenarios, test_tabs {
  play(() => {
    invite_everyone()
    (cy, id) = (signed_in("cy"), passed("ann", "WC-1", :tricky))
    return_as(cy, id, 0)
    mend(signed_in("bo"), id)
    pass_as(cy, id, :routine)
    move_to("ann", id)
    move_to("di", id)
    expect findings_on(id) == [
      "Moved from ann to di by cy on Mar 1, 2027.",
      "Passed by cy on Mar 1, 2027. Routine: 10 points, plus 20 from the offer.",
      "Day 0 of 30. Safe on Apr 1, 2027.",
      "Passed by cy on Mar 1, 2027. Tricky: 20 points.",
      "Came back on Mar 1, 2027, day 0, so its points went on offer.",
    ]
    expect logbook_lines(id)[..2]
      == ["cy moved the repair from ann to di", "cy moved the repair from bo to ann"]
  })
}

test "a move to a disabled person is shown under current names, after a restart"
    with scenarios, test_tabs {
  play(() => {
    invite_everyone()
    id = mend_new(signed_in("ann"), "WC-1")
    signed_in("admin").send(Server.people.set_disabled(account_of("bo"), true))
    move_to("bo", id)
    rename(signed_in("ann"), "Ann B")
    rename(signed_in("cy"), "Cyril")
    kill()
    start([])
    expect findings_on(id) == ["Moved from Ann B to bo by Cyril on Mar 1, 2027."]
    expect logbook_lines(id)[0] == "Cyril moved the repair from Ann B to bo"
  })
}

test "a move stays with its own repair as later steps are undone" with scenarios, test_tabs {
  play(() => {
    invite_everyone()
    (ann, bo, cy, di) = (signed_in("ann"), signed_in("bo"), signed_in("cy"), signed_in("di"))
    id = passed("ann", "WC-1", :tricky)
    regrade_as(di, id, :rebuild)
    move_to("bo", id)
    return_as(cy, id, 0)

    // Di regraded only the first repair, so she may have the second.
    mend(ann, id)
    pass_as(cy, id, :routine)
    move_to("di", id)
    undo_inspection(cy, id)
    first = "Moved from ann to bo by cy on Mar 1, 2027."
    expect moves_on(id) == ["Moved from ann to di by cy on Mar 1, 2027.", first]

    withdraw_repair(di, id)
    mend(bo, id)
    expect moves_on(id) == [first]

    withdraw_repair(bo, id)
    undo_return(cy, id)
    expect moves_on(id) == [first]
    expect move_to("di", id) fails e and e.message.contains("passed or regraded")
  })
}

test "a checker picks the right person by name, and confirms" with scenarios, test_tabs {
  play(() => {
    invite_everyone()
    (admin, id) = (signed_in("admin"), passed("ann", "WC-1", :tricky))
    admin.send(Server.people.invite("Ed", "ed@example.com", :volunteer))
    admin.send(Server.people.set_disabled(account_of("bo"), true))
    expect signed_in("ann").send(Server.moves.people()) fails e and e.kind is :forbidden

    tab = signed_in("cy").open_tab("/equipment/{id}")
    tab.click("Change repairer")
    tab.click("Who did it?")
    expect tab.texts(css("[role=option]")) == ["ann", "bo", "Coordinator", "cy", "di", "Ed"]
    pick_person(tab, "b", "bo")
    tab.click("Cancel")
    expect tab.texts(css(".repair h3")) == ["ann"]

    tab.click("Change repairer")
    pick_person(tab, "an", "ann")
    tab.click("Move it")
    expect tab.is_visible("It's already their repair.")
    expect tab.attribute("Who did it?", "aria-invalid") == "true"
    pick_person(tab, "cy", "cy")
    tab.click("Move it")
    expect tab.is_visible("They passed or regraded this repair, and nobody inspects their own.")
    pick_person(tab, "e", "Ed")
    tab.click("Move it")
    expect tab.texts(css(".repair h3")) == ["Ed"] and not tab.is_visible("Move it")

    // Their own move doesn't put their screen out of date.
    tab.click("Change repairer")
    pick_person(tab, "b", "bo")
    tab.click("Move it")
    expect tab.texts(css(".repair h3")) == ["bo"]
    expect tab.is_visible("Moved from Ed to bo by cy on Mar 1, 2027.")
  })
}

test "only a checker has the button, and only while the repair can be moved"
    with scenarios, test_tabs {
  play(() => {
    invite_everyone()
    secure = passed("ann", "WC-1", :tricky)
    wait_days(31)
    (ann, cy) = (signed_in("ann"), signed_in("cy"))
    (waiting, sent_back) = (mend_new(ann, "WC-2"), mend_new(ann, "WC-3"))
    (provisional, cancelled) = (passed("ann", "WC-4", :tricky), passed("ann", "WC-5", :tricky))
    send_back_as(cy, sent_back)
    return_as(cy, cancelled, 31)
    for id in [waiting, provisional, secure, sent_back, cancelled] {
      expect not ann.open_tab("/equipment/{id}").is_visible("Change repairer")
      expect cy.open_tab("/equipment/{id}").is_visible("Change repairer")
        == (id == waiting or id == provisional)
    }
  })
}

test "a move is stopped if the repair was reworded since its card was opened"
    with scenarios, test_tabs {
  play(() => {
    invite_everyone()
    ann = signed_in("ann")
    id = mend_new(ann, "WC-1")
    (tab, is_form_open) = (signed_in("cy").open_tab("/equipment/{id}"), each(false, true))
    if is_form_open { tab.click("Change repairer") }
    _ = ann.send(Server.repairs.reword(id, Edit.of("New tube", "New wheel")))
    wait(5s)
    if not is_form_open { tab.click("Change repairer") }
    pick_person(tab, "b", "bo")
    tab.click("Move it")
    expect tab.has_text(css("dialog"), "this has changed since you opened it")
    expect logbook_lines(id).size == 3

    tab.click("Move it")
    expect repairs_seen(ann, id).map(it => (it.repairer.name, it.work)) == [("bo", "New wheel")]
  })
}

test "moving fits a phone, even with the longest names" with scenarios, test_tabs {
  set_time_limit(3m)
  play(() => {
    invite_everyone()
    id = passed("ann", "WC-1", :tricky)
    for name in ["ann", "bo", "cy"] { rename(signed_in(name), name.pad_end(100, 'W')) }
    tab = signed_in("cy").open_tab("/equipment/{id}")
    tab.resize(each(390, 900), 800)
    tab.click("Change repairer")
    tab.click("Who did it?")
    expect not tab.overflows_horizontally(css("html, dialog, [role=listbox], [role=option]"))
    pick_person(tab, "bo", "bo".pad_end(100, 'W'))
    tab.click("Move it")
    expect tab.has_text(css(".findings"), "Moved from annW")
    expect not tab.overflows_horizontally(css("html, .repair"))
  })
}

test "How it works explains moving" with scenarios, test_tabs {
  play(() => {
    expect signed_in("admin").open_tab("/rules").screen().contains("a checker can move it")
  })
}
