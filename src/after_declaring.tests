// Days are numbered from 1 March, so 19 April is day 49 and 1 May is day 61.
import test_tabs { BrowserTab, css }
import server/scenarios
import ./main { play }
import ./model/season { days }
import ./screens { column_of, pick, rows_on, winners_on }
import ./workshop {
  add_season, declare_season, invite_everyone, mend, mend_new, pass_as, return_as, send_back_as,
  signed_in, two_repairs_pass, undo_return, wait_days,
}

// Each row's tag, repairer, points and what has become of it.
fn changes_on(tab: BrowserTab) -> List<Text> {
  (tags, names) =
    (tab.texts(css(".changed a[href^='/equipment']")), tab.texts(css(".changed .name")))
  (points, now) = (column_of(tab, "changed", 3), tab.texts(css(".changed .badge")))
  List.filled_by(tags.size, i => "{tags[i]} {names[i]} {points[i]} {now[i]}")
}

fn is_warned(tab: BrowserTab, date: Str) -> Bool {
  tab.type("Came back on", date)
  tab.screen().contains("results will stand")
}

test "a late return leaves the results standing, and its points can be won again"
    with scenarios, test_tabs {
  play(() => {
    (id, item_id) = two_repairs_pass()
    wait_days(42)
    early = signed_in("cy").open_tab("/return?tag=WC-1")
    expect not is_warned(early, "2027-04-19")
    early.close()
    declare_season(id)
    wait_days(2)

    tab = signed_in("cy").open_tab("/return?tag=WC-1")
    expect not is_warned(tab, "2027-04-20") and is_warned(tab, "2027-04-19")
    expect tab.is_visible("Round 1 has been declared, and its results will stand.")
    tab.type("What's wrong with it?", "Flat again")
    tab.click("Record the return")
    tab.click("Round 1")
    expect winners_on(tab) == ["ann"]
      and rows_on(tab) == ["1 ann 40+0, 1 of 1", "2 bo 20+0, 1 of 1"]
    expect tab.texts(css(".stats dd")) == ["60", "0", "40", "2 of 2"]
    expect changes_on(tab) == ["WC-1 ann 40 Cancelled since"]
    pick(tab, "All time")
    expect rows_on(tab) == ["1 bo 20+0, 1 of 1", "– ann 0+0, 0 of 1"]
    expect tab.texts(css(".stats dd")) == ["20", "0", "40", "1 of 2"]
    tab.close()

    wait_days(1)
    mend(signed_in("bo"), item_id)
    pass_as(signed_in("cy"), item_id, :routine)
    later = signed_in("cy").open_tab("/")
    expect rows_on(later) == ["– bo 0+50, –"]
    pick(later, "Round 1")
    expect winners_on(later) == ["ann"] and changes_on(later) == ["WC-1 ann 40 Cancelled since"]

    // Bo's repair is in Round 2, though the item's first is in the results.
    later.visit("/return?tag=WC-1")
    expect not is_warned(later, "2027-05-04")
  })
}

test "undoing a return leaves the results standing too" with scenarios, test_tabs {
  play(() => {
    (id, item_id) = two_repairs_pass()
    wait_days(30)
    return_as(signed_in("cy"), item_id, 49)
    wait_days(12)
    declare_season(id)
    wait_days(1)

    cy = signed_in("cy")
    undo_return(cy, item_id)
    tab = cy.open_tab("/all-time")
    expect rows_on(tab) == ["1 ann 40+0, 1 of 1", "2 bo 20+0, 1 of 1"]
    pick(tab, "Round 1")
    expect winners_on(tab) == ["bo"] and rows_on(tab) == ["1 bo 20+0, 1 of 1", "– ann 0+0, 0 of 1"]
    expect changes_on(tab) == ["WC-1 ann 40 Secure again"]

    // The results never had these points.
    tab.visit("/return?tag=WC-1")
    expect not is_warned(tab, "2027-04-19")
    return_as(cy, item_id, 49)
    tab.visit("/seasons/{id}")
    expect changes_on(tab).is_empty() and tab.is_visible("Every repair stands as it was declared.")
  })
}

test "a passed repair's card names its season, if it has one" with scenarios, test_tabs {
  play(() => {
    invite_everyone()
    _ = (add_season(days("First", 0, 0)), add_season(days("Third", 2, 9)))
    (ann, cy) = (signed_in("ann"), signed_in("cy"))
    id = mend_new(ann, "WC-1")
    for today in 0..3 {
      pass_as(cy, id, :routine)
      return_as(cy, id, today)
      mend(ann, id)
      wait_days(1)
    }

    send_back_as(cy, id)
    tab = ann.open_tab("/equipment/{id}")
    named = [1, 2, 3, 4].map(i => tab.texts(css(".repair:nth-child({i}) .findings a")).join(""))
    expect named == ["", "Third", "", "First"]
  })
}
