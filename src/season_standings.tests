// Days are numbered from 1 March, so 1 April is day 31 and 1 May is day 61.
import test_tabs { css }
import server/scenarios { anonymous, wait }
import ../share/grades { Grade }
import ./main { play }
import ./model/season { days }
import ./screens { column_of, pick, picked_on, rows_on, stage_on }
import ./workshop {
  add_rounds, add_season, change_season, invite_everyone, joined, mend, mend_new, pass_as, passed,
  remove_season, return_as, signed_in, wait_days, wait_until_late_on,
}

test "a repair belongs to the season in which it passed" with scenarios, test_tabs {
  play(() => {
    invite_everyone()
    (first, second) = add_rounds()
    wait_days(30)
    _ = passed("ann", "WC-1", :tricky)
    id = mend_new(signed_in("bo"), "WC-2")
    wait_days(1)
    pass_as(signed_in("cy"), id, :rebuild)
    wait_days(29)

    tab = signed_in("ann").open_tab("/")
    expect picked_on(tab) == "Round 2" and stage_on(tab) == "Running"
    expect rows_on(tab) == ["– bo 0+40, –"] and column_of(tab, "ripening", 5) == ["May 2, 2027"]
    expect tab.is_visible("It will be ready to declare on Jul 31, 2027.")

    pick(tab, "Round 1")
    expect tab.address() == "/seasons/{first}" and stage_on(tab) == "Ripening"
    expect tab.is_visible("Mar 1, 2027 to Mar 31, 2027")
    expect tab.is_visible("It will be ready to declare on May 1, 2027.")
    expect rows_on(tab) == ["– ann 0+20, –"] and column_of(tab, "ripening", 5) == ["May 1, 2027"]
    expect tab.texts(css(".stats dd")) == ["0", "20", "0", "–"]

    pick(tab, "All time")
    expect tab.address() == "/all-time" and rows_on(tab) == ["– bo 0+40, –", "– ann 0+20, –"]
    expect tab.texts(css("header nav [aria-current]")) == ["Standings"]
    expect anonymous().send(Server.season_standings.one(second)) fails e and e.kind is :signed_out
  })
}

test "offers and runs carry on into the next season" with scenarios, test_tabs {
  play(() => {
    invite_everyone()
    (first, _) = add_rounds()
    wait_days(24)
    id = passed("ann", "WC-1", :tricky)
    wait_days(9)
    return_as(signed_in("cy"), id, 33)
    expect signed_in("cy").send(Server.season_standings.opening()).league.on_offer == 20

    wait_days(2)
    (name, grade, row) =
      each(("bo", Grade.routine, "1 bo 30+0, 1 of 1"), ("ann", Grade.tricky, "1 ann 20+0, 1 of 1"))
    mend(signed_in(name), id)
    pass_as(signed_in("cy"), id, grade)
    wait_days(31)
    tab = signed_in("bo").open_tab("/seasons/{first}")
    expect rows_on(tab) == ["– ann 0+0, 0 of 1"]
    pick(tab, "Round 2")
    expect rows_on(tab) == [row]
  })
}

test "a season that's added later takes the repairs that passed in it" with scenarios, test_tabs {
  play(() => {
    invite_everyone()
    wait_days(4)
    _ = passed("ann", "WC-1", :tricky)
    wait_days(15)
    _ = passed("bo", "WC-2", :routine)
    wait_days(42)
    both: List<Text> = ["1 ann 20+0, 1 of 1", "2 bo 10+0, 1 of 1"]
    tab = signed_in("ann").open_tab("/")
    expect picked_on(tab) == "All time" and rows_on(tab) == both

    (trial, longer) = (days("Trial", 0, 9), days("Trial", 0, 19))
    id = add_season(trial)
    tab.reload()
    expect picked_on(tab) == "Trial" and stage_on(tab) == "Ready" and rows_on(tab) == [both[0]]
    _ = change_season(id, trial, longer)
    tab.reload()
    expect picked_on(tab) == "Trial" and rows_on(tab) == both
    remove_season(id, longer)
    tab.reload()
    expect picked_on(tab) == "All time" and rows_on(tab) == both
  })
}

test "Standings opens on the latest season that has begun, whenever it was added"
    with scenarios, test_tabs {
  play(() => {
    id = add_season(days("Tomorrow", 1, 1))
    wait_until_late_on(0)
    tab = joined("ann").open_tab("/")
    expect picked_on(tab) == "All time"
    pick(tab, "Tomorrow")
    expect stage_on(tab) == "Upcoming" and tab.is_visible("Mar 2, 2027")
    expect tab.is_visible("No repair has passed inspection in this season.")

    _ = (add_season(days("Winter", -60, -10)), add_season(days("Autumn", -120, -61)))
    tab.click("Standings")
    expect picked_on(tab) == "Winter"
    wait(15m)
    expect picked_on(tab) == "Tomorrow"

    remove_season(id, days("Tomorrow", 1, 1))
    tab.visit("/seasons/{id}")
    expect tab.is_visible("There's no such season. It may have been removed.")
  })
}
