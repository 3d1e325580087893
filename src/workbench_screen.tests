import test_tabs { css }
import server/scenarios { wait }
import ./equipment
import ./main { play }
import ./workshop {
  book_in_new, checker, joined, look_at, mend, mend_new, pass_as, repairs_seen, return_as,
  wait_days, wheelchair,
}

test "the workbench has offers first, and then what has waited longest" with scenarios, test_tabs {
  play(() => {
    (ann, cy) = (joined("ann"), checker("cy"))
    _ = ann.send(Server.equipment.book_in(wheelchair("OLD"), "Torn seat"))
    (failed, in_use, _) =
      (mend_new(ann, "FAILED"), mend_new(ann, "IN-USE"), mend_new(ann, "LOGGED"))
    pass_as(cy, failed, :tricky)
    pass_as(cy, in_use, :routine)
    wait_days(2)
    _ = ann.send(Server.equipment.book_in(wheelchair("NEW"), "Bent axle"))
    return_as(cy, failed, 1)

    tab = ann.open_tab("/workbench")
    expect tab.texts(css(".tiles h3")) == ["FAILED", "OLD", "NEW"]
    expect tab.texts(css(".tiles .written")) == ["Flat again", "Torn seat", "Bent axle"]
    expect tab.texts(css(".tiles .offer")) == ["20 points on offer"]
    expect tab.texts(css(".tiles footer small"))
      == ["Waiting since Mar 2", "Waiting since Mar 1", "Waiting since Mar 3"]

    tab.click("I mended this: FAILED")
    expect tab.value("Tag") == "FAILED" and tab.is_visible("20 points on offer")
    tab.type("What did you do?", "Found the thorn")
    tab.click("Send for inspection")
    expect tab.address() == "/equipment/{failed}" and tab.is_visible("Found the thorn")
  })
}

test "a repair of a new item is logged once, whatever the network does" with scenarios, test_tabs {
  play(() => {
    ann = joined("ann")
    tab = ann.open_tab("/workbench")
    expect tab.is_visible("Nothing needs repair. Put the kettle on.")
    tab.click("Log a repair")
    tab.type("Tag", "WK-7")
    tab.type("Kind", "Wheeled walker")
    tab.type("What's wrong with it?", "The brakes slip")
    tab.type("What did you do?", " ")
    tab.click("Send for inspection")
    expect tab.is_visible("Say what you did, in up to 1,000 characters.")

    tab.type("What did you do?", "New cables")
    tab.set_network(each(:ok, :lost_request(1), :lost_reply(1)))
    tab.click("Send for inspection")
    wait(45s)
    expect ann.send(Server.equipment.list()).map(item => item.repair_count) == [1]
    expect tab.texts(css("h1")) == ["WK-7"] and tab.is_visible("Wheeled walker")
  })
}

test "correcting a new item's tag keeps what was typed about it" with scenarios, test_tabs {
  play(() => {
    ann = joined("ann")
    _ = mend_new(ann, "WK-1")
    tab = ann.open_tab("/log")
    tab.type("Tag", "WK-18")
    tab.type("What's wrong with it?", "The brakes slip")
    tab.type("Tag", "WK-1")
    tab.type("Tag", "WK-19")
    expect tab.value("What's wrong with it?") == "The brakes slip"
  })
}

test "a repair is saved as it was typed, whatever its tag was on the way"
    with scenarios, test_tabs {
  set_time_limit(2m)
  play(() => {
    ann = joined("ann")
    _ = mend_new(ann, "WAITING")
    _ = book_in_new(ann, "BROKEN")
    tab = ann.open_tab("/log?tag=NEW")
    tab.type("Kind", "Wheeled walker")
    tab.type("Make and model", "Topro Troja")
    tab.type("What's wrong with it?", "The brakes slip")
    tab.type("What did you do?", "New cables")
    tab.type("Tag", each("", "WAITING", "BROKEN", "OTHER"))
    tag = each("NEW", "BROKEN")
    tab.type("Tag", tag)
    tab.click("Send for inspection")

    item = look_at(ann, tab.address().cut_last('/').1 else never)
    expect item.details.tag == tag and item.repairs.map(it => it.repair.work) == ["New cables"]
    if tag == "NEW" {
      expect item.details.kind is :wheeled_walker and item.details.model == "Topro Troja"
      expect item.fault == "The brakes slip"
    } else {
      expect item.details == wheelchair("BROKEN") and item.fault == "Flat tyre"
    }
  })
}

test "someone who is beaten to a repair is told, and keeps what they typed"
    with scenarios, test_tabs {
  play(() => {
    (ann, bo) = (joined("ann"), joined("bo"))
    id = book_in_new(ann, "WC-1")
    tab = ann.open_tab("/log")
    tab.type("Tag", "wc")
    tab.click(css("[role=option]"))
    tab.type("What did you do?", "Patched it")
    tab.set_network(:late_request(2s))
    tab.click("Send for inspection")
    mend(bo, id)
    wait(10s)
    expect tab.is_visible("A repair of this item is already waiting for inspection.")
    expect tab.value("What did you do?") == "Patched it" and tab.is_disabled("Send for inspection")
    expect repairs_seen(ann, id).map(repair => repair.repairer.name) == ["bo"]
  })
}
