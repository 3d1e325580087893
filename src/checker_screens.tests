import test_tabs { css }
import server/scenarios { wait }
import ./main { play }
import ./workshop {
  checker, joined, look_at, mend, mend_new, pass_as, repairs_seen, signed_in, wait_days,
  wait_until_late_on,
}

test "a checker works through the queue, apart from their own repair" with scenarios, test_tabs {
  play(() => {
    (ann, cy) = (joined("ann"), checker("cy"))
    (first, _, third) = (mend_new(ann, "WC-1"), mend_new(cy, "WC-2"), mend_new(ann, "WC-3"))
    tab = cy.open_tab("/inspections")
    expect tab.texts(css("main h3")) == ["WC-1", "WC-2", "WC-3"]
      and tab.texts(css("nav .badge")) == ["2"]
    expect not tab.is_visible("Pass WC-2")

    tab.click("Pass WC-1")
    expect look_at(cy, first).stage is :awaiting_inspection  // No grade has been chosen.
    tab.click("Tricky: WC-1")
    tab.click("Pass WC-1")
    expect repairs_seen(cy, first)[0].points == 20

    tab.click("Not ready: WC-3")
    tab.click("Send WC-3 back")
    expect tab.is_visible("Say what still needs doing.")
    tab.type("What still needs doing?", "The valve leaks")
    tab.click("Send WC-3 back")
    expect look_at(cy, third).stage is :needs_repair
    expect tab.texts(css("main h3")) == ["WC-2"] and tab.count(css("nav .badge")) == 0
    tab.click("Workbench")
    expect tab.is_visible("ann's repair was sent back: The valve leaks")
  })
}

test "a checker is shown what a return's date will do" with scenarios, test_tabs {
  play(() => {
    id = mend_new(joined("ann"), "WC-1")
    pass_as(checker("cy"), id, :tricky)
    wait_days(31)
    tab = signed_in("cy").open_tab("/inspections")
    tab.click("Record a return")
    tab.type("Tag", "wc-1")
    expect tab.is_visible("That's day 31, so ann's 20 points stay secure.")

    tab.type("What's wrong with it?", "Flat again")
    tab.type("Came back on", "2027-04-02")
    tab.click("Record the return")
    expect tab.is_visible("A return can't be dated in the future.")

    tab.type("Came back on", "2027-03-31")
    expect tab.has_text(css(".alert"), "That's day 30, so ann's 20 points will be cancelled")
    expect tab.has_text(css(".alert"), "already showing as secure")
    tab.click("Record the return")
    expect tab.address() == "/equipment/{id}" and tab.is_visible("20 points on offer")
  })
}

test "a return form that's left open overnight moves on to the new day" with scenarios, test_tabs {
  play(() => {
    pass_as(checker("cy"), mend_new(joined("ann"), "WC-1"), :tricky)
    wait_until_late_on(30)
    tab = signed_in("cy").open_tab("/return?tag=WC-1")
    expect tab.value("Came back on") == "2027-03-31"
    wait(15m)
    expect tab.value("Came back on") == "2027-04-01"
    expect tab.is_visible("That's day 31, so ann's 20 points stay secure.")
  })
}

test "a return that's begun on the thirtieth day and saved after midnight cancels the points"
    with scenarios, test_tabs {
  play(() => {
    pass_as(checker("cy"), mend_new(joined("ann"), "WC-1"), :tricky)
    wait_until_late_on(30)
    tab = signed_in("cy").open_tab("/return?tag=WC-1")
    tab.type("What's wrong with it?", "Flat again")
    wait(15m)
    tab.click("Record the return")
    expect tab.texts(css(".repair .badge")) == ["Cancelled"]
  })
}

test "once a return is begun, it's saved with the date and the outcome that were shown"
    with scenarios, test_tabs {
  set_time_limit(2m)
  play(() => {
    id = mend_new(joined("ann"), "WC-1")
    pass_as(checker("cy"), id, :tricky)
    wait_until_late_on(30, to_midnight: 5m)
    cy = signed_in("cy")
    tab = cy.open_tab("/return?tag=WC-1")

    // Midnight comes before, between or after the checker's steps.
    (midnight, typed_date) = (each(0..=3), each("", "2027-03-20"))
    if midnight == 0 { wait(7m) }
    if not typed_date.is_empty() { tab.type("Came back on", typed_date) }
    tab.type("What's wrong with it?", "Flat")
    (shown_date, will_cancel) =
      (tab.value("Came back on"), tab.has_text(css(".alert"), "will be cancelled"))
    if midnight == 1 { wait(7m) }
    tab.type("What's wrong with it?", "Flat again")
    if midnight == 2 { wait(7m) }
    expect tab.has_text(css(".alert"), "will be cancelled") == will_cancel
    tab.click("Record the return")

    repair = copy repairs_seen(cy, id)[0]
    expect repair.comeback.map(it => "{it.date}") == shown_date
    expect (repair.status is :cancelled) == will_cancel
  })
}

test "a volunteer isn't offered the checkers' screens, and can't open them"
    with scenarios, test_tabs {
  play(() => {
    tab = joined("ann").open_tab("/")
    expect not tab.is_visible("Inspections")
    tab.visit(each("/inspections", "/return"))
    expect tab.is_visible("Only a checker can do that.")
  })
}

test "the queue goes by when a repair was logged, and shows the latest fault"
    with scenarios, test_tabs {
  play(() => {
    (ann, cy) = (joined("ann"), checker("cy"))
    (id, _) = (mend_new(ann, "WC-1"), mend_new(ann, "WC-2"))
    wait_days(1)
    tab = cy.open_tab("/")
    for fault in ["Flat again", "The rim has split"] {
      pass_as(cy, id, :routine)
      tab.visit("/return?tag=WC-1")
      expect tab.has_text(css(".alert"), "That's day 0, so")
      tab.type("What's wrong with it?", fault)
      tab.click("Record the return")
      mend(ann, id)
    }

    tab.visit("/inspections")
    expect tab.texts(css("main h3")) == ["WC-2", "WC-1"]
    expect tab.texts(css(".report p")) == ["Flat tyre", "New tube", "The rim has split", "New tyre"]
    expect tab.texts(css(".offer")) == ["10 points on offer"]
  })
}
