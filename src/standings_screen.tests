import calls { Edit }
import test_tabs { css }
import server/scenarios { wait }
import ./account
import ./main { play }
import ./screens { column_of }
import ./workshop {
  checker, joined, mend, mend_new, pass_as, return_as, send_back_as, signed_in, wait_days,
  wait_until_late_on,
}

// Plays 35 days, which ends on 5 April.
fn play_a_month() {
  (ann, bo, di, ed, cy) = (joined("ann"), joined("bo"), joined("di"), joined("ed"), checker("cy"))
  (failed, late, unclaimed) =
    (mend_new(ann, "FAILED"), mend_new(bo, "LATE"), mend_new(ann, "UNCLAIMED"))
  pass_as(cy, failed, :rebuild)
  pass_as(cy, late, :tricky)
  pass_as(cy, unclaimed, :routine)
  pass_as(cy, mend_new(ann, "LASTED"), :tricky)
  pass_as(cy, mend_new(ed, "SMALL"), :quick_fix)
  wait_days(10)
  pass_as(cy, mend_new(bo, "SOONER"), :routine)
  return_as(cy, failed, 10)
  return_as(cy, unclaimed, 10)
  wait_days(10)
  mend(di, failed)
  pass_as(cy, failed, :routine)
  wait_days(3)
  pass_as(cy, mend_new(bo, "LATER"), :quick_fix)
  _ = mend_new(cy, "WAITING")
  wait_days(12)
  return_as(signed_in("cy"), late, 31)
}

test "the standings keep secure and provisional points apart" with scenarios, test_tabs {
  play(() => {
    play_a_month()
    tab = signed_in("ann").open_tab("/")
    expect tab.texts(css(".stats dd")) == ["45", "65", "10", "3 of 5"]
    expect tab.texts(css(".league .place")) == ["1", "1", "3", "–"]
    expect tab.texts(css(".league .name")) == ["bo", "ann", "ed", "di"]
    expect tab.texts(css(".league .me .name")) == ["ann"]
    expect column_of(tab, "league", 3) == ["20", "20", "5", "0"]
    expect column_of(tab, "league", 4) == ["15", "0", "0", "50"]
    expect column_of(tab, "league", 5) == ["Apr 11", "–", "–", "Apr 21"]
    expect column_of(tab, "league", 6) == ["1 of 1", "1 of 3", "1 of 1", "–"]

    // Bo's 20 and 15 points are drawn against Di's 50, which make the longest bar.
    bar = ".league tbody tr:first-child .points-bar"
    expect tab.attribute(css("{bar} .secure"), "style")?.contains("width: 40") == true
    expect tab.attribute(css("{bar} .provisional"), "style")?.contains("width: 30") == true

    expect tab.texts(css(".ripening a[href^='/equipment']")) == ["SOONER", "FAILED", "LATER"]
    expect tab.texts(css(".ripening .name")) == ["bo", "di", "bo"]
    expect column_of(tab, "ripening", 3) == ["10", "50", "5"]
    expect column_of(tab, "ripening", 4) == ["Day 25", "Day 15", "Day 12"]
    expect column_of(tab, "ripening", 5) == ["Apr 11, 2027", "Apr 21, 2027", "Apr 24, 2027"]
  })
}

test "points ripen at midnight on a screen that's left open" with scenarios, test_tabs {
  play(() => {
    pass_as(checker("cy"), mend_new(joined("ann"), "WC-1"), :tricky)
    wait_until_late_on(30)
    tab = signed_in("ann").open_tab("/")
    expect tab.texts(css(".stats dd")) == ["0", "20", "0", "–"]
    wait(15m)
    expect tab.texts(css(".stats dd")) == ["20", "0", "0", "1 of 1"]
    expect tab.is_visible("No points are ripening just now.")
  })
}

test "the menu leads back to the standings" with scenarios, test_tabs {
  play(() => {
    tab = joined("ann").open_tab("/workbench")
    tab.click("Standings")
    expect tab.texts(css("h1")) == ["Standings"]
  })
}

test "each link in the menu opens its screen, where every link has an address"
    with scenarios, test_tabs {
  set_time_limit(2m)
  play(() => {
    play_a_month()
    tab = signed_in("admin").open_tab("/account")
    expect tab.count(css("a:not([href])")) == 0
    headings = [
      "Standings", "Workbench", "Inspections", "Equipment", "Coordinator", "People", "How it works",
    ]

    expect tab.count(css("header nav a")) == headings.size
    for i, heading in headings {
      link = css("header nav a:nth-of-type({i + 1})")
      tab.click(link)
      expect tab.texts(css("h1")) == [heading] and tab.attribute(link, "aria-current") == "page"
      expect tab.count(css("a:not([href])")) == 0
    }
  })
}

test "a new league says how it begins" with scenarios, test_tabs {
  play(() => {
    expect joined("ann")
      .open_tab("/")
      .is_visible("The league begins when the first repair passes inspection.")
  })
}

test "no bar is drawn if the league's only repair has failed" with scenarios, test_tabs {
  play(() => {
    (id, cy) = (mend_new(joined("ann"), "WC-1"), checker("cy"))
    pass_as(cy, id, :tricky)
    return_as(cy, id, 0)
    tab = cy.open_tab("/")
    for kind in ["secure", "provisional"] {
      expect tab.attribute(css(".points-bar .{kind}"), "style")?.contains("width: 0") == true
    }
  })
}

test "one volunteer's long name doesn't push everyone's points off a phone"
    with scenarios, test_tabs {
  play(() => {
    (ann, cy) = (joined("ann"), checker("cy"))
    _ = ann.send(Server.account.rename(Edit.of("ann", "annabel.featherstonehaugh.cholmondeley")))
    pass_as(cy, mend_new(ann, "WC-1"), :tricky)
    tab = cy.open_tab("/")
    tab.resize(390, 800)
    points = tab.bounding_box(css(".league .provisional-points"))
    expect points.x + points.width <= 390.0
  })
}

test "each screen that shows a name fits its window, with the longest name"
    with scenarios, test_tabs {
  set_time_limit(3m)
  play(() => {
    (ann, admin) = (joined("ann"), signed_in("admin"))
    _ = ann.send(Server.account.rename(Edit.of("ann", "W".repeat(100))))
    (id, sent_back, _) = (mend_new(ann, "WC-1"), mend_new(ann, "WC-2"), mend_new(ann, "WC-3"))
    pass_as(admin, id, :tricky)
    send_back_as(admin, sent_back)
    screens: List<Text> = [
      "/",
      "/workbench",
      "/inspections",
      "/people",
      "/equipment/{id}",
      "/return?tag=WC-1",
      "/volunteers/{ann.send(Server.account.me()).id}",
    ]

    tab = admin.open_tab("/")
    tab.resize(each(390, 900, 1280), 800)
    for screen in screens {
      tab.visit(screen)
      expect not tab.overflows_horizontally(css("html, main :has(> table)"))
    }
  })
}

test "a volunteer's screen has the repairs behind their points" with scenarios, test_tabs {
  play(() => {
    play_a_month()
    tab = signed_in("ann").open_tab("/")
    tab.click(css(".league .name", text: "bo"))
    expect tab.texts(css(".stats dd")) == ["20", "15", "1", "1 of 1"]
    expect column_of(tab, "repairs", 1) == ["LATER", "SOONER", "LATE"]
    expect column_of(tab, "repairs", 3) == ["Mar 24, 2027", "Mar 11, 2027", "Mar 1, 2027"]
    expect column_of(tab, "repairs", 4) == ["Provisional", "Provisional", "Secure"]
    expect column_of(tab, "repairs", 5) == ["5", "10", "20"]
    expect column_of(tab, "repairs", 6) == ["Apr 24, 2027", "Apr 11, 2027", "Apr 1, 2027"]

    tab.click("My repairs")
    expect column_of(tab, "repairs", 4) == ["Secure", "Cancelled", "Cancelled"]
    expect column_of(tab, "repairs", 6) == ["Apr 1, 2027", "–", "–"]
  })
}

test "a volunteer's newest repair comes first, even if it's of their oldest item"
    with scenarios, test_tabs {
  play(() => {
    (ann, cy) = (joined("ann"), checker("cy"))
    id = mend_new(ann, "OLD")
    pass_as(cy, id, :routine)
    wait_days(1)
    _ = mend_new(ann, "NEW")
    wait_days(1)
    return_as(cy, id, 2)
    mend(ann, id)
    tab = ann.open_tab("/")
    tab.click("My repairs")
    expect column_of(tab, "repairs", 3) == ["Mar 3, 2027", "Mar 2, 2027", "Mar 1, 2027"]
  })
}

test "someone who hasn't logged a repair has an empty record" with scenarios, test_tabs {
  play(() => {
    tab = joined("ann").open_tab("/")
    tab.click("My repairs")
    expect tab.texts(css(".stats dd")) == ["0", "0", "–", "–"]
    expect tab.is_visible("No repairs have been logged yet.")
  })
}
