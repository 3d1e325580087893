// A repair's card puts each grade under the checker who gave it.
import test_tabs { css }
import server/scenarios
import ./account { joined }
import ./inspections
import ./main { play }
import ./workshop { checker, mend_new, pass_as, seen_by, wait_days }

test "a card has the pass as it was given, and then the latest regrade" with scenarios, test_tabs {
  play(() => {
    (ann, cy, di) = (joined("ann"), checker("cy"), checker("di"))
    id = mend_new(ann, "WC-1")
    pass_as(cy, id, :quick_fix)
    wait_days(2)
    di.send(Server.inspections.regrade(seen_by(di, id), :tricky))
    wait_days(1)
    di.send(Server.inspections.regrade(seen_by(di, id), :rebuild))

    tab = ann.open_tab("/equipment/{id}")
    expect tab.texts(css(".findings p")) == [
      "Passed as Quick fix by cy on Mar 1, 2027.",
      "Regraded by di on Mar 4, 2027. Rebuild: 40 points.",
      "Day 3 of 30. Safe on Apr 1, 2027.",
    ]
    expect tab.texts(css(".repair .points")) == ["40 points"]
  })
}
