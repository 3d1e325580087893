import test_tabs { css }
import server/scenarios
import ./account { joined }
import ./main { play }
import ./workshop { wheelchair }

test "a volunteer books an item in, and everyone sees it" with scenarios, test_tabs {
  play(() => {
    (ann, bo) = (joined("ann").open_tab("/equipment"), joined("bo").open_tab("/equipment"))
    expect bo.is_visible("Nothing has been booked in yet.")
    ann.click("Book in an item")
    ann.type("Tag", " WK-7 ")
    ann.type("Kind", "Wheeled walker")
    ann.type("Make and model", "Topro Troja")
    ann.type("What's wrong with it?", "The brakes slip.")
    ann.click("Book it in")
    scenarios.wait(2s)
    expect bo.texts(css("tbody :is(th, td)"))
      == ["WK-7", "Wheeled walker", "Topro Troja", "Needs repair", "0", "–"]
  })
}

test "no two items have the same tag, however it's typed" with scenarios {
  play(() => {
    ann = joined("ann")
    _ = ann.send(Server.equipment.book_in(wheelchair("WC-1"), "Flat tyre"))
    for tag in ["WC-1", "wc-1", " WC-1\u{a0}"] {
      expect ann.send(Server.equipment.book_in(wheelchair(tag), "Flat tyre")) fails e
        and e.message == "Another item already has that tag."
    }
  })
}
