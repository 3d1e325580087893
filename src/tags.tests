// One chair has one record, however its tag is spelled.
import test_tabs { css }
import server/scenarios
import ./account { joined }
import ./equipment
import ./main { play }
import ./workshop { checker, look_at, mend_new, pass_as, wheelchair }

const taken = "Another item already has that tag."
const unreadable = "Enter a tag with a letter or a digit in it."

test "WC1 is WC-1, and WC-01 isn't" with scenarios, test_tabs {
  play(() => {
    (ann, bo, cy) = (joined("ann"), joined("bo"), checker("cy"))
    id = mend_new(ann, "WC-1")
    pass_as(cy, id, :tricky)
    for tag in ["WC1", "wc 1", "WC–1", "ＷＣ-1"] {
      expect bo.send(Server.equipment.book_in(wheelchair(tag), "Flat tyre")) fails e
        and e.message == taken
    }

    expect bo.send(Server.equipment.book_in(wheelchair("---"), "Flat tyre")) fails e
      and e.message == unreadable
    for tag in ["WC-01", "WC-11"] {
      _ = bo.send(Server.equipment.book_in(wheelchair(tag), "Flat tyre"))
    }

    desk = cy.open_tab("/return")
    desk.type("Tag", "wc1")
    expect desk.texts(css(".item-heading h3")) == ["WC-1"]
    desk.type("What's wrong with it?", "Flat again")
    desk.click("Record the return")

    bench = bo.open_tab("/log")
    bench.type("Tag", "WC 1")
    bench.type("What did you do?", "New tyre")
    bench.click("Send for inspection")
    expect bench.address() == "/equipment/{id}" and bench.texts(css("h1")) == ["WC-1"]
    expect look_at(bo, id).repairs.map(it => it.repairer.name) == ["ann", "bo"]
  })
}
