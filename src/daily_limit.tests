// Each person may make 500 counted changes in a workshop day.
import calls { Edit }
import test_tabs
import server/scenarios { TestClient, kill, start, wait }
import ./account { joined, signed_in }
import ./equipment
import ./inspections
import ./main { play }
import ./repairs
import ./time_zone
import ./workshop { checker, mend, mend_new, pass_as, return_as, seen_by, wheelchair }
import ./returns

const over_limit = "That would take you over the limit of 500 changes a day. Try again tomorrow."

fn book_in(person: TestClient, tag: Str) -> Text {
  person.send(Server.equipment.book_in(wheelchair(tag), "Flat tyre"))
}

// Returns the items' ids.
fn book_in_many(person: TestClient, count: Int) -> List<Text> {
  List.filled_by(count, i => book_in(person, "STOCK-{i}"))
}

test "nobody makes more than 500 changes before the workshop's midnight" with scenarios, test_tabs {
  set_time_limit(2m)
  play(() => {
    // It's 18:00 in Tokyo.
    _ = signed_in("admin").send(Server.time_zone.change(Edit.of("UTC", "Asia/Tokyo")))
    (ann, bo) = (joined("ann"), joined("bo"))
    id = copy book_in_many(ann, 499)[0]
    expect mend_new(ann, "WC-1") fails e and e.message == over_limit
    expect ann.send(Server.equipment.list()).size == 499
    mend(ann, id)

    rewording = Server.repairs.reword(id, Edit.of("New tyre", "New wheel"))
    expect ann.send(rewording) fails e and e.message == over_limit
    kill()
    start([])
    expect ann.send(rewording) fails e and e.message == over_limit
    _ = book_in(bo, "WC-1")

    tab = ann.open_tab("/equipment/{id}")
    tab.click("Reword")
    tab.type("What did you do?", "New wheel")
    tab.click("Save")
    expect tab.is_visible(over_limit)
    tab.close()

    wait(5h + 50m)
    expect ann.send(rewording) fails e and e.message == over_limit
    wait(10m)
    expect ann.send(rewording) == "New wheel"
  })
}

test "a checker who has reached the limit can still do a checker's work" with scenarios {
  set_time_limit(2m)
  play(() => {
    (ann, cy) = (joined("ann"), checker("cy"))
    (id, _) = (mend_new(ann, "WC-1"), book_in_many(cy, 500))
    expect book_in(cy, "WC-2") fails e and e.message == over_limit

    cy.send(Server.inspections.send_back(seen_by(cy, id), "The valve leaks"))
    cy.send(Server.inspections.undo(seen_by(cy, id)))
    pass_as(cy, id, :routine)
    cy.send(Server.inspections.regrade(seen_by(cy, id), :tricky))
    return_as(cy, id, 0)
    cy.send(Server.returns.undo(seen_by(cy, id)))
    return_as(cy, id, 0)
    cy.send(Server.equipment.retire(seen_by(cy, id)))
    cy.send(Server.equipment.bring_back(seen_by(cy, id)))
  })
}
