import test_tabs { css }
import server/scenarios
import ./account { joined }
import ./inspections
import ./main { play }
import ./workshop { checker, mend, mend_new, pass_as, return_as, seen_by, wait_days }

test "an item's screen follows its points from one repair to the next" with scenarios, test_tabs {
  play(() => {
    (ann, bo, cy) = (joined("ann"), joined("bo"), checker("cy"))
    id = mend_new(ann, "WC-1")
    pass_as(cy, id, :tricky)
    wait_days(5)
    return_as(cy, id, 4)
    mend(ann, id)
    cy.send(Server.inspections.send_back(seen_by(cy, id), "The valve leaks"))
    mend(bo, id)
    pass_as(cy, id, :quick_fix)
    wait_days(6)

    tab = ann.open_tab("/equipment/{id}")
    expect tab.is_visible("In use since Mar 6, 2027")
    expect tab.texts(css(".repair h3")) == ["bo", "ann", "ann"]
    expect tab.texts(css(".repair .badge")) == ["Provisional", "Sent back", "Cancelled"]
    expect tab.texts(css(".repair .points")) == ["25 points", "20 points"]
    expect tab.texts(css(".findings p")) == [
      "Passed by cy on Mar 6, 2027. Quick fix: 5 points, plus 20 from the offer.",
      "Day 6 of 30. Safe on Apr 6, 2027.",
      "Sent back by cy on Mar 6, 2027.",
      "Passed by cy on Mar 1, 2027. Tricky: 20 points.",
      "Came back on Mar 5, 2027, day 4, so its points went on offer.",
    ]
    expect tab.texts(css(".findings q")) == ["The valve leaks", "Flat again"]
    expect tab.attribute(css(".ripening-bar span"), "style")?.contains("width: 20") == true
  })
}

test "an address with no item says so" with scenarios, test_tabs {
  play(() => {
    expect joined("ann").open_tab("/equipment/gone").is_visible("There's no such item.")
  })
}
