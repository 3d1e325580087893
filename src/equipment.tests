import tasks
import test_tabs { css }
import server/backend
import server/scenarios
import ./account
import ./main { play }
import ./model/repair { Repair, day, inspected, logged_by }
import ./spellings { Gap, Unseen }
import ./standings
import ./workshop {
  book_in_new, checker, joined, look_at, mend, mend_new, pass_as, return_as, seen_by, set_details,
  signed_in, undo_return, wheelchair,
}

test "a volunteer books an item in, and everyone sees it" with scenarios, test_tabs {
  play(() => {
    (ann, bo) = (joined("ann").open_tab("/equipment"), joined("bo").open_tab("/equipment"))
    expect bo.is_visible("Nothing has been booked in yet.")
    ann.click("Book in an item")
    ann.type("Tag", " WK-7 ")
    ann.type("Kind", "Wheeled walker")
    ann.type("Make and model", "Topro Troja")
    ann.type("What's wrong with it?", "The brakes slip.")
    ann.click("Book it in")
    scenarios.wait(2s)
    expect bo.texts(css("tbody :is(th, td)"))
      == ["WK-7", "Wheeled walker", "Topro Troja", "Needs repair", "0", "–"]
  })
}

test "no two items have the same tag, however it's typed" with scenarios {
  play(() => {
    ann = joined("ann")
    _ = book_in_new(ann, "WC-1")
    for tag in ["WC-1", "wc-1", " WC-1\u{a0}"] {
      expect book_in_new(ann, tag) fails e and e.message == "Another item already has that tag."
    }
  })
}

test "a tag is saved and compared as it reads" (marks: [Unseen; 4], gaps: [Gap; 3]) with scenarios {
  set_time_limit(2m)
  (mark, gap) = (marks.map(it => it.text), gaps.map(it => it.text))
  typed = "{mark[0]}{gap[0]}W{mark[1]}C{gap[1]}{mark[2]}1{gap[2]}{mark[3]}"
  play(() => {
    admin = signed_in("admin")
    expect look_at(admin, mend_new(admin, typed)).details.tag == "WC 1"
    expect mend_new(admin, "wc 1") fails e and e.message == "Another item already has that tag."
    expect mend_new(admin, typed) fails e and e.message == "Another item already has that tag."
    expect mend_new(admin, "\u{200e}{mark.join(gap[0])}") fails e
      and e.message == "Enter the item's tag."
    _ = mend_new(admin, "WC 11")
  })
}

test "a tag that's pasted with an invisible space finds the item that's in use"
    with scenarios, test_tabs {
  play(() => {
    ann = joined("ann")
    pass_as(checker("cy"), mend_new(ann, "WC-1"), :rebuild)
    expect mend_new(ann, "WC-1\u{200b}") fails e
      and e.message == "Another item already has that tag."

    tab = ann.open_tab("/log")
    tab.type("Tag", "WC-1\u{200b}")
    expect tab.has_text(css(".alert"), "This item is marked as in use.")
  })
}

test "details are corrected by a checker or by whoever booked the item in"
    with scenarios, test_tabs {
  play(() => {
    ann = joined("ann")
    (id, _) = (mend_new(ann, "WC-1"), mend_new(ann, "WC-2"))
    renaming = Server.equipment.edit_details(id, Edit.of(wheelchair("WC-1"), wheelchair("WC-9")))
    expect joined("bo").send(renaming) fails e and e.kind is :forbidden
    _ = checker("cy").send(renaming)

    tab = ann.open_tab("/equipment/{id}")
    tab.click("Edit details")
    tab.type("Tag", "wc-2")
    tab.click("Save")
    expect tab.is_visible("Another item already has that tag.")
    tab.type("Tag", "wc-9")
    tab.type("Kind", "Walking frame")
    tab.click("Save")
    expect tab.texts(css(".item-heading :is(h1, p)")) == ["wc-9", "Walking frame"]
  })
}

test "a volunteer can't dodge a return by changing the tag of an item that they mended"
    with scenarios {
  play(() => {
    ann = joined("ann")
    id = mend_new(ann, "WC-1")
    pass_as(checker("cy"), id, :rebuild)
    retagging = Server.equipment.edit_details(id, Edit.of(wheelchair("WC-1"), wheelchair("OLD")))
    expect ann.send(retagging) fails e and e.kind is :forbidden
    expect mend_new(ann, "WC-1") fails e and e.message == "Another item already has that tag."
  })
}

test "an item that has earned points can still have its details corrected"
    with scenarios, test_tabs {
  play(() => {
    (ann, cy) = (joined("ann"), checker("cy"))
    id = mend_new(ann, "WC-1")
    pass_as(cy, id, :rebuild)
    _ = set_details(cy, id, wheelchair("WC-9"))

    tab = ann.open_tab("/equipment/{id}")
    tab.click("Edit details")
    expect tab.attribute("Tag", "readonly") is not none
    tab.type("Kind", "Walking frame")
    tab.click("Save")
    expect tab.texts(css(".item-heading :is(h1, p)")) == ["WC-9", "Walking frame"]
  })
}

test "a retired item leaves the workbench, and brings its offer back with it"
    with scenarios, test_tabs {
  play(() => {
    (ann, cy) = (joined("ann"), checker("cy"))
    id = mend_new(ann, "WC-1")
    pass_as(cy, id, :tricky)
    expect cy.send(Server.equipment.retire(seen_by(cy, id))) fails e
      and e.message.contains("needs repair")
    return_as(cy, id, 0)
    expect ann.send(Server.equipment.retire(seen_by(ann, id))) fails e and e.kind is :forbidden

    tab = cy.open_tab("/equipment/{id}")
    tab.click("Retire it")
    expect ann.send(Server.equipment.needing_repair()).is_empty()
    expect ann.send(Server.standings.league()).on_offer == 0
    expect mend(ann, id) fails e and e.message.contains("has been retired")
    expect undo_return(cy, id) fails e and e.message.contains("has been retired")
    expect ann.send(Server.equipment.bring_back(seen_by(ann, id))) fails e and e.kind is :forbidden

    tab.click("Bring it back")
    tab.click("Equipment")
    expect tab.texts(css("tbody :is(th, td)"))[3..] == ["Needs repair", "1", "+20"]
  })
}

// If these failed, no screen would open, and a coordinator couldn't disable whoever was to blame.
test "the frame's queries take little memory, however many items are at any stage" {
  logged = Repair { ..logged_by("ann"), work: "🔧".repeat(1_000) }
  repair = each(logged, inspected(logged, :sent_back), inspected(logged, :passed(:routine)))
  var db = State {}
  for i in 0..1_000 {
    item = Item {
      details: wheelchair("WC-{i}"),
      booked_in_by: "ann",
      booked_in_on: day(0),
      first_fault: "🔧".repeat(500),
      repairs: [repair],
    }

    db.items.insert("{i}", item)
  }

  (user, now) = (backend.fake_user("ann"), day(0).start_of_day())
  count = tasks.isolated(limits: tasks.Limits { memory: 1 << 20 }, () => {
    _ = account.me(user, db)
    count_to_inspect(user, db, now)
  })

  expect count == 0
}
