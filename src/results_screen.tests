// Days are numbered from 1 March, so 19 April is day 49 and 1 May is day 61.
import test_tabs { BrowserTab, css }
import server/scenarios { wait }
import ./account
import ./main { play }
import ./model/season { days, round_1 }
import ./screens { column_of, picked_on, rows_on, stage_on, winners_on }
import ./workshop {
  add_rounds, add_season, change_season, declare_season, invite_everyone, mend, mend_new, pass_as,
  passed, remove_season, rename, return_as, signed_in, two_repairs_pass, wait_days,
  wait_until_late_on,
}

fn declare_on(tab: BrowserTab) {
  tab.click("Declare the results")
  tab.click("Declare it")
}

fn is_forecast(tab: BrowserTab, forecast: Str) -> Bool {
  tab.is_visible("All its repairs have had their thirty days. If it's declared now, {forecast}.")
}

test "a season can be declared from the day it's Ready, and then celebrates its winner"
    with scenarios, test_tabs {
  play(() => {
    invite_everyone()
    (id, _) = add_rounds()
    wait_days(30)
    _ = passed("ann", "WC-1", :tricky)
    wait_until_late_on(60)
    tab = signed_in("admin").open_tab("/seasons/{id}")
    expect stage_on(tab) == "Ripening" and not tab.is_visible("Declare the results")
    wait(15m)
    expect stage_on(tab) == "Ready" and is_forecast(tab, "ann wins with 20 points")
    expect not signed_in("cy").open_tab("/seasons/{id}").is_visible("Declare the results")

    tab.click("Declare the results")
    expect tab.is_visible(
      "As it stands, ann wins with 20 points. Declaring makes these results final, for good."
    )
    tab.click("Cancel")
    expect stage_on(tab) == "Ready" and winners_on(tab).is_empty()

    declare_on(tab)
    expect stage_on(tab) == "Final" and winners_on(tab) == ["ann"]
    expect tab.is_visible("Congratulations on 20 points that lasted!")
    expect tab.is_visible("Declared by Coordinator on May 1, 2027.")
    expect tab.count(css(".season button")) == 0
    tab.click("Standings")
    expect picked_on(tab) == "Round 2"
  })
}

test "everyone in first place wins" with scenarios, test_tabs {
  play(() => {
    invite_everyone()
    (id, _) = add_rounds()
    wait_days(9)
    _ = (passed("ann", "WC-1", :tricky), passed("bo", "WC-2", :routine))
    _ = (passed("bo", "WC-3", :routine), passed("admin", "WC-4", :quick_fix))
    wait_days(52)
    tab = signed_in("admin").open_tab("/seasons/{id}")
    expect is_forecast(tab, "ann and bo win with 20 points")
    declare_on(tab)
    expect winners_on(tab) == ["ann", "bo"]
      and tab.texts(css(".stats dd")) == ["45", "0", "0", "4 of 4"]
    expect rows_on(tab) == ["1 ann 20+0, 1 of 1", "1 bo 20+0, 2 of 2", "3 Coordinator 5+0, 1 of 1"]

    tab.click("List of seasons")
    expect column_of(tab, "seasons", 3) == ["Running", "Final"]
    expect column_of(tab, "seasons", 4) == ["–", "ann and bo"]
  })
}

test "there's no winner if nobody has secure points" with scenarios, test_tabs {
  play(() => {
    invite_everyone()
    (id, _) = add_rounds()
    wait_days(24)
    item_id = passed("ann", "WC-1", :tricky)
    wait_days(9)
    return_as(signed_in("cy"), item_id, 33)
    wait_days(2)
    mend(signed_in("bo"), item_id)
    pass_as(signed_in("cy"), item_id, :routine)
    wait_days(31)
    tab = signed_in("admin").open_tab("/seasons/{id}")
    expect is_forecast(tab, "there's no winner")
    declare_on(tab)
    expect tab.is_visible("Nobody had secure points, so there's no winner.")
    expect rows_on(tab) == ["– ann 0+0, 0 of 1"]

    // Bo leads Round 2, but hasn't won it.
    tab.click("List of seasons")
    expect column_of(tab, "seasons", 4) == ["–", "No winner"]
  })
}

test "a coordinator whose results change before they confirm is shown the new ones"
    with scenarios, test_tabs {
  play(() => {
    (id, item_id) = two_repairs_pass()
    wait_days(42)
    (tab, cy) = (signed_in("admin").open_tab("/seasons/{id}"), signed_in("cy"))
    expect is_forecast(tab, "ann wins with 40 points")
    tab.click("Declare the results")

    // The return reaches either their screen first, or the server while their call is on its way.
    if each(true, false) {
      return_as(cy, item_id, 49)
      wait(5s)
      tab.click("Declare it")
      expect tab.screen().contains("this has changed since you opened it")
    } else {
      tab.set_network(:late_request(5s))
      tab.click("Declare it")
      return_as(cy, item_id, 49)
      tab.set_network(:ok)
      wait(6s)
      expect tab.screen().contains("This season or its results have changed.")
    }

    expect stage_on(tab) == "Ready" and is_forecast(tab, "bo wins with 20 points")

    _ = passed("ann", "WC-3", :rebuild)
    wait(5s)
    declare_on(tab)
    expect winners_on(tab) == ["bo"] and rows_on(tab) == ["1 bo 20+0, 1 of 1", "– ann 0+0, 0 of 1"]
  })
}

test "a season that's moved while its coordinator is confirming isn't declared"
    with scenarios, test_tabs {
  play(() => {
    (id, _) = two_repairs_pass()
    wait_days(42)
    tab = signed_in("admin").open_tab("/seasons/{id}")
    tab.click("Declare the results")
    _ = change_season(id, round_1(), days("Round 1", 0, 18))
    wait(5s)
    tab.click("Declare it")
    expect stage_on(tab) == "Ready" and is_forecast(tab, "there's no winner")
  })
}

test "a season that stops being Ready while its coordinator is confirming isn't declared"
    with scenarios, test_tabs {
  play(() => {
    (id, _) = two_repairs_pass()
    wait_days(42)
    tab = signed_in("admin").open_tab("/seasons/{id}")
    tab.click("Declare the results")
    _ = change_season(id, round_1(), days("Round 1", 122, 130))
    wait(5s)
    expect stage_on(tab) == "Upcoming" and not tab.is_visible("Declare it")
    expect tab.screen().contains("This page changed before you could answer")
  })
}

// Each season's name, stage, place, secure points and provisional points.
fn places_on(tab: BrowserTab) -> List<Text> {
  names = tab.texts(css(".season-places .name"))
  columns = [2, 3, 4, 5].map(number => column_of(tab, "season-places", number))
  List.filled_by(names.size, i => "{names[i]}: {columns.map(it => it[i]).join(" ")}")
}

test "a volunteer's screen has each season where they have a row, and marks their wins"
    with scenarios, test_tabs {
  play(() => {
    (id, item_id) = two_repairs_pass()
    _ = add_season(days("Winter", -60, -1))
    wait_days(12)
    _ = passed("bo", "WC-3", :routine)
    wait_days(31)
    _ = passed("bo", "WC-4", :quick_fix)
    _ = mend_new(signed_in("ann"), "WC-5")

    (ann, bo) = (signed_in("ann").open_tab("/"), signed_in("bo").open_tab("/"))
    ann.click("My repairs")
    expect places_on(ann) == ["Round 1: Ready 1 40 0"] and ann.count(css(".won")) == 0

    declare_season(id)
    return_as(signed_in("cy"), item_id, 49)
    ann.reload()
    expect places_on(ann) == ["Round 1: Final 1 40 0"] and ann.texts(css(".won")) == ["Winner"]
    expect ann.texts(css("h2")) == ["All time", "Seasons", "Repairs"]
    expect ann.texts(css(".stats dd")) == ["0", "0", "–", "0 of 1"]

    bo.click("My repairs")
    expect places_on(bo) == ["Round 2: Running 1 10 5", "Round 1: Final 2 20 0"]
    expect bo.count(css(".won")) == 0 and bo.texts(css(".stats dd")) == ["30", "5", "1", "2 of 2"]
  })
}

test "How it works explains seasons" with scenarios, test_tabs {
  play(() => {
    tab = signed_in("admin").open_tab("/rules")
    expect tab.texts(css(".season-stages .badge"))
      == ["Upcoming", "Running", "Ripening", "Ready", "Final"]
    tab.click("seasons")
    expect tab.texts(css("h1")) == ["Seasons"]
  })
}

test "each screen that shows a season fits its window, with the longest names"
    with scenarios, test_tabs {
  set_time_limit(3m)
  play(() => {
    (id, item_id) = two_repairs_pass()
    _ = passed("bo", "WC-3", :tricky)
    _ = change_season(id, round_1(), days("W".repeat(40), 0, 30))
    removed = days("M".repeat(40), -9, -1)
    remove_season(add_season(removed), removed)
    rename(signed_in("ann"), "W".repeat(100))
    rename(signed_in("admin"), "M".repeat(100))
    wait_days(42)
    tab = signed_in("admin").open_tab("/seasons/{id}")
    tab.resize(each(390, 900, 1280), 800)
    tab.click(css(".season-picker > button"))
    expect not tab.overflows_horizontally(css("html, .season-menu"))
    tab.press("escape")
    tab.click("Declare the results")
    expect not tab.overflows_horizontally(css("html, dialog[open]"))
    tab.click("Declare it")

    return_as(signed_in("cy"), item_id, 49)
    ann_id = signed_in("ann").send(Server.account.me()).id
    screens: List<Text> = [
      "/seasons/{id}",
      "/seasons",
      "/volunteers/{ann_id}",
      "/equipment/{item_id}",
      "/return?tag=WC-2",
      "/rules",
    ]
    for screen in screens {
      tab.visit(screen)
      if screen.starts_with("/return") { tab.type("Came back on", "2027-04-19") }
      expect not tab.overflows_horizontally(css("html, main :has(> table)"))
    }
  })
}
