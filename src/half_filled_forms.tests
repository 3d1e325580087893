// What a form holds when someone comes back to it, and the workshop has moved on.
import test_tabs { css }
import server/scenarios
import ./account { signed_in }
import ./inspections
import ./main { play }
import ./moves { invite_all_four }
import ./repairs
import ./workshop { look_at, mend_new, seen_by }

fn send_back(id: Str) {
  di = signed_in("di")
  di.send(Server.inspections.send_back(seen_by(di, id), "The valve leaks"))
}

fn withdraw(name: Str, id: Str) {
  person = signed_in(name)
  person.send(Server.repairs.withdraw(seen_by(person, id)))
}

test "Back doesn't put one repair's grade or note on the next" with scenarios, test_tabs {
  play(() => {
    invite_all_four()
    (cy, id, is_queue) = (signed_in("cy"), mend_new(signed_in("ann"), "WC-1"), each(true, false))
    tab = if is_queue { cy.open_tab("/inspections") } else { cy.open_tab("/equipment/{id}") }
    tab.click("Rebuild: WC-1")
    tab.type("Note (optional)", "Fine welding")
    tab.click("Workbench")
    if is_queue { send_back(id) } else { withdraw("ann", id) }
    signed_in("bo").send(Server.repairs.log(id, "Tightened a bolt"))

    tab.back()
    expect tab.is_visible("Tightened a bolt")
    expect tab.count(css("input:checked")) == 0 and tab.value("Note (optional)") == ""
    tab.click("Pass WC-1")
    expect look_at(cy, id).stage is :awaiting_inspection
    tab.click("Quick fix: WC-1")
    tab.click("Pass WC-1")
    expect look_at(cy, id).repairs.last().map(it => (it.points, it.inspection?.note))
      == (5, some(""))
  })
}
