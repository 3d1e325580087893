// What a form holds when someone comes back to it, and the workshop has moved on.
import test_tabs { BrowserTab, css }
import server/scenarios { wait }
import ./main { play }
import ./repairs
import ./screens { pick_person }
import ./workshop {
  book_in_new, checker, invite_everyone, joined, look_at, mend, mend_new, move_to, pass_as,
  repairs_seen, return_as, send_back_as, signed_in, undo_inspection, undo_return,
  wait_until_late_on, withdraw_repair,
}

test "Back doesn't put one repair's grade or note on the next" with scenarios, test_tabs {
  play(() => {
    invite_everyone()
    (cy, id, is_queue) = (signed_in("cy"), mend_new(signed_in("ann"), "WC-1"), each(true, false))
    tab = if is_queue { cy.open_tab("/inspections") } else { cy.open_tab("/equipment/{id}") }
    tab.click("Rebuild: WC-1")
    tab.type("Note (optional)", "Fine welding")
    tab.click("Workbench")
    if is_queue { send_back_as(signed_in("di"), id) } else { withdraw_repair(signed_in("ann"), id) }
    signed_in("bo").send(Server.repairs.log(id, "Tightened a bolt"))

    tab.back()
    expect tab.is_visible("Tightened a bolt")
    expect tab.count(css("input:checked")) == 0 and tab.value("Note (optional)") == ""
    tab.click("Pass WC-1")
    expect look_at(cy, id).stage is :awaiting_inspection
    tab.click("Quick fix: WC-1")
    tab.click("Pass WC-1")

    // The item's screen has two queries. If Back brings the logbook first, the new repair comes as
    // a change to a screen that's already open, which stops one press.
    if not is_queue and tab.screen().contains("this has changed since you opened it") {
      tab.click("Pass WC-1")
    }

    expect repairs_seen(cy, id).last().map(it => (it.points, it.inspection?.note)) == (5, some(""))
  })
}

// Every form that's about one repair.
type Form =
  | pass_in_queue
  | reason_in_queue
  | pass_on_card
  | reason_on_card
  | its_return
  | move
  | reword

// Opens it for Cy, in a tab that can go Forward to another screen even while a dialog is open.
fn Form.open(self, id: Str) -> BrowserTab {
  tab = signed_in("cy").open_tab(match self {
    :pass_in_queue | :reason_in_queue => "/inspections"
    :its_return => "/return?tag=WC-1"
    else => "/equipment/{id}"
  })

  tab.click("Workbench")
  tab.back()
  @unfold(tab)
  tab
}

// Presses whatever shows the form's fields, unless they're there already.
fn Form.unfold(self, tab: BrowserTab) {
  match self {
    :reason_in_queue | :reason_on_card if tab.is_visible("Not ready: WC-1") =>
      tab.click("Not ready: WC-1")
    :move if tab.count(css("dialog")) == 0 => tab.click("Change repairer")
    :reword if tab.count(css("dialog")) == 0 => tab.click("Reword")
    else => {}
  }
}

fn Form.fill(self, tab: BrowserTab) {
  match self {
    :pass_in_queue | :pass_on_card => {
      tab.click("Rebuild: WC-1")
      tab.type("Note (optional)", "Fine welding")
    }
    :reason_in_queue | :reason_on_card => tab.type("What still needs doing?", "The brake rubs")
    :its_return => {
      tab.type("Came back on", "2027-02-20")
      tab.type("What's wrong with it?", "Brake slips")
    }
    :move => pick_person(tab, "b", "bo")
    :reword => tab.type("What did you do?", "New wheel")
  }
}

fn Form.entries(self, tab: BrowserTab) -> List<Text> {
  match self {
    :pass_in_queue | :pass_on_card => [
      "{tab.count(css("input:checked"))}",
      tab.value("Note (optional)"),
    ]
    :reason_in_queue | :reason_on_card => [tab.value("What still needs doing?")]
    :its_return => [tab.value("Came back on"), tab.value("What's wrong with it?")]
    :move => [tab.value("Who did it?")]
    :reword => [tab.value("What did you do?")]
  }
}

// Back follows a link or Forward. A tab that's offline gets all of the changes at once.
type Absence = link | forward | reload | closed | offline

// Leaves the screen while `meanwhile` happens, and returns to it.
fn Absence.spend(self, edit tab: BrowserTab, meanwhile: fn()) {
  address = tab.address()
  match self {
    :link if tab.count(css("dialog")) == 0 => tab.click("Workbench")
    :link | :forward => tab.forward()
    :closed => tab.close()
    :reload | :offline => tab.set_network(:offline)
  }

  meanwhile()
  if self is :reload | :offline { tab.set_network(:ok) }
  match self {
    :link | :forward => tab.back()
    :closed => tab = signed_in("cy").open_tab(address)
    :reload => tab.reload()
    :offline => wait(2m)
  }
}

// Adds a repair that the form can be opened for. They all have one repairer, date and description,
// so nothing that's shown tells them apart.
fn Form.add_repair(self, id: Str) {
  di = signed_in("di")
  match look_at(di, id).stage {
    :in_use => return_as(di, id, 0)
    :awaiting_inspection => send_back_as(di, id)
    else => {}
  }

  mend(signed_in(@repairer()), id)
  if self is :its_return { pass_as(di, id, :tricky) }
}

fn Form.repairer(self) -> Str {
  if self is :reword { "cy" } else { "ann" }
}

// The repair that takes its place is the next one, one with the same number, or the one before.
type Swap = followed | withdrawn | reinstated

fn Form.swap_repair(self, id: Str, swap: Swap) {
  di = signed_in("di")
  if swap is not :followed {
    if self is :its_return { undo_inspection(di, id) }
    withdraw_repair(signed_in(@repairer()), id)
  }

  match (swap, self) {
    (:reinstated, :its_return) => undo_return(di, id)
    (:reinstated, _) => undo_inspection(di, id)
    else => @add_repair(id)
  }
}

test "nothing that was entered for one repair is filled in for another" with scenarios, test_tabs {
  set_time_limit(5m)
  play(() => {
    invite_everyone()
    form = each(Form.all)
    id = book_in_new(signed_in("cy"), "WC-1")
    for _ in 0..2 { form.add_repair(id) }
    var tab = form.open(id)
    untouched = form.entries(tab)
    form.fill(tab)

    swap = each(Swap.all)
    each(Absence.all).spend(edit tab, () => form.swap_repair(id, swap))
    form.unfold(tab)
    expect form.entries(tab) == untouched
  })
}

test "a grade or a return's date stays with its repair if that's only moved"
    with scenarios, test_tabs {
  set_time_limit(2m)
  play(() => {
    invite_everyone()
    form = each(Form.pass_in_queue, Form.pass_on_card, Form.its_return)
    id = book_in_new(signed_in("cy"), "WC-1")
    form.add_repair(id)
    var tab = form.open(id)
    form.fill(tab)
    entered = form.entries(tab)[0]
    each(Absence.all).spend(edit tab, () => move_to("bo", id, mover: "di"))
    expect form.entries(tab)[0] == entered
  })
}

test "a question about one repair is dropped when another takes its place"
    with scenarios, test_tabs {
  play(() => {
    invite_everyone()
    (cy, form) = (signed_in("cy"), Form.its_return)
    id = book_in_new(cy, "WC-1")
    form.add_repair(id)
    var tab = cy.open_tab("/equipment/{id}")
    tab.click("Undo inspection")
    Absence.offline.spend(edit tab, () => form.swap_repair(id, :withdrawn))
    expect not tab.is_visible("Undo it") and look_at(cy, id).stage is :in_use
  })
}

// Ann's Tricky repair passes on 1 March, and Cy opens its return at 23:50 on 31 March.
fn open_return_before_midnight() -> BrowserTab {
  pass_as(checker("cy"), mend_new(joined("ann"), "WC-1"), :tricky)
  wait_until_late_on(30)
  signed_in("cy").open_tab("/return?tag=WC-1")
}

test "Back after midnight leaves a return on its thirtieth day" with scenarios, test_tabs {
  play(() => {
    tab = open_return_before_midnight()
    if each(false, true) {
      tab.type("Tag", "wc")
      tab.click(css("[role=option]"))
    }

    tab.type("What's wrong with it?", "Brake slips")
    tab.click(css(".item-heading a"))
    wait(15m)
    tab.back()
    expect tab.value("What's wrong with it?") == "Brake slips"
    expect tab.value("Came back on") == "2027-03-31"
    expect tab.has_text(css(".alert"), "That's day 30, so ann's 20 points will be cancelled")
    tab.click("Record the return")
    expect tab.is_visible("20 points on offer")
  })
}

// A checker's steps on a return's form. Midnight comes between the first and the second.
type Entering = nothing | fault | date(Text) | both

fn Entering.make(self, tab: BrowserTab) {
  match self {
    :nothing => {}
    :fault => tab.type("What's wrong with it?", "Brake slips")
    :date(text) => tab.type("Came back on", text)
    :both => {
      Entering.date("2027-03-20").make(tab)
      Entering.fault.make(tab)
    }
  }
}

test "a checker who comes back to a return finds it as if they had stayed"
    with scenarios, test_tabs {
  set_time_limit(3m)
  play(() => {
    var tab = open_return_before_midnight()
    tab.click("Workbench")
    tab.back()
    (before, after, date) = each(
      (Entering.nothing, Entering.nothing, "2027-04-01"),
      (Entering.nothing, Entering.fault, "2027-04-01"),
      (Entering.fault, Entering.nothing, "2027-03-31"),
      (Entering.fault, Entering.date("2027-04-01"), "2027-04-01"),
      (Entering.date("2027-03-20"), Entering.nothing, "2027-03-20"),
      (Entering.date("2027-03-20"), Entering.date("2027-03-31"), "2027-03-31"),
      (Entering.both, Entering.nothing, "2027-03-20"),
    )
    before.make(tab)
    if after is not :nothing { wait(15m) }
    after.make(tab)
    fault = tab.value("What's wrong with it?")

    // They go away twice, and the first time may be over midnight.
    absence = each(Absence.all)
    for _ in 0..2 {
      absence.spend(edit tab, () => wait(15m))
      expect Form.its_return.entries(tab) == [date, fault]
      expect tab.has_text(css(".alert"), "will be cancelled") == (date != "2027-04-01")
    }

    tab.type("What's wrong with it?", "Brake slips badly")
    tab.click("Record the return")
    expect tab.texts(css(".repair .badge"))
      == [if date == "2027-04-01" { "Secure" } else { "Cancelled" }]
  })
}

test "a return that was cancelled leaves no date behind" with scenarios, test_tabs {
  play(() => {
    tab = open_return_before_midnight()
    tab.type("What's wrong with it?", "Brake slips")
    tab.click("Cancel")
    wait(15m)
    tab.back()
    expect Form.its_return.entries(tab) == ["2027-04-01", ""]
  })
}
