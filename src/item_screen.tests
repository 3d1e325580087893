import calls { Edit }
import test_tabs { css }
import server/scenarios
import ./logbook
import ./main { play }
import ./model/item { Details }
import ./repairs
import ./workshop {
  checker, joined, mend, mend_new, pass_as, return_as, send_back_as, set_details, wait_days,
  wheelchair,
}

test "an item's screen follows its points from one repair to the next" with scenarios, test_tabs {
  play(() => {
    (ann, bo, cy) = (joined("ann"), joined("bo"), checker("cy"))
    id = mend_new(ann, "WC-1")
    pass_as(cy, id, :tricky)
    wait_days(5)
    return_as(cy, id, 4)
    mend(ann, id)
    send_back_as(cy, id)
    mend(bo, id)
    pass_as(cy, id, :quick_fix)
    wait_days(6)

    tab = ann.open_tab("/equipment/{id}")
    expect tab.is_visible("In use since Mar 6, 2027")
    expect tab.texts(css(".repair h3")) == ["bo", "ann", "ann"]
    expect tab.texts(css(".repair .badge")) == ["Provisional", "Sent back", "Cancelled"]
    expect tab.texts(css(".repair .points")) == ["25 points", "20 points"]
    expect tab.texts(css(".findings p")) == [
      "Passed by cy on Mar 6, 2027. Quick fix: 5 points, plus 20 from the offer.",
      "Day 6 of 30. Safe on Apr 6, 2027.",
      "Sent back by cy on Mar 6, 2027.",
      "Passed by cy on Mar 1, 2027. Tricky: 20 points.",
      "Came back on Mar 5, 2027, day 4, so its points went on offer.",
    ]
    expect tab.texts(css(".booking")) == ["Booked in by ann on Mar 1, 2027: Flat tyre"]
    expect tab.texts(css(".findings q")) == ["The valve leaks", "Flat again"]
    expect tab.attribute(css(".ripening-bar span"), "style")?.contains("width: 20") == true
  })
}

test "an address with no item says so" with scenarios, test_tabs {
  play(() => {
    expect joined("ann").open_tab("/equipment/gone").is_visible("There's no such item.")
  })
}

test "a volunteer rewords their repair, and then withdraws it" with scenarios, test_tabs {
  play(() => {
    ann = joined("ann")
    address = "/equipment/{mend_new(ann, "WC-1")}"
    expect joined("bo").open_tab(address).count(css(".repair button")) == 0

    tab = ann.open_tab(address)
    tab.click("Reword")
    tab.type("What did you do?", "New tube and rim tape")
    tab.click("Save")
    expect tab.texts(css(".repair .written")) == ["New tube and rim tape"]
    tab.click("Withdraw")
    tab.click("Withdraw it")
    expect tab.is_visible("Nobody has repaired this item yet.")
    tab.click("Log a repair")
    expect tab.value("Tag") == "WC-1"
  })
}

test "a checker puts their mistakes right, and the logbook keeps them all"
    with scenarios, test_tabs {
  play(() => {
    (ann, cy) = (joined("ann"), checker("cy"))
    (id, _) = (mend_new(ann, "WC-1"), mend_new(ann, "WC-2"))
    pass_as(cy, id, :rebuild)
    tab = cy.open_tab("/equipment/{id}")
    tab.click("Undo inspection")
    tab.click("Undo it")
    tab.click("Routine: WC-1")
    tab.click("Pass WC-1")
    tab.click("Change grade")
    tab.click("Tricky, 20 points")
    tab.click("Record a return")
    tab.type("What's wrong with it?", "Flat again")
    tab.click("Record the return")
    tab.click("Undo return")
    tab.click("Undo it")

    expect tab.texts(css(".repair :is(.points, .badge)")) == ["20 points", "Provisional"]
    expect tab.texts(css(".logbook span")) == [
      "cy undid the return",
      "cy recorded a return dated Mar 1, 2027",
      "cy changed the grade to Tricky",
      "cy passed the repair as Routine",
      "cy undid the inspection",
      "cy passed the repair as Rebuild",
      "ann logged a repair",
      "ann booked it in",
    ]
  })
}

test "the logbook has a rewording and a change of details" with scenarios, test_tabs {
  play(() => {
    (ann, cy) = (joined("ann"), checker("cy"))
    id = mend_new(ann, "WC-1")
    _ = ann.send(Server.repairs.reword(id, Edit.of("New tube", "New tyre")))
    frame = Details { ..wheelchair("WC-9"), kind: :walking_frame }
    _ = set_details(cy, id, wheelchair("WC-9"))
    _ = set_details(cy, id, frame)
    expect ann.send(Server.logbook.of_item(id)).map(it => (it.author, it.event)) == [
      ("cy", :details_changed),
      ("cy", :retagged),
      ("ann", :reworded),
      ("ann", :logged),
      ("ann", :booked_in),
    ]
    expect ann.open_tab("/equipment/{id}").texts(css(".logbook span"))[..2]
      == ["cy corrected its details", "cy corrected its details"]
  })
}
