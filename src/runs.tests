// What an item's repairs are worth when the same people mend it again.
import test_tabs { css }
import server/scenarios { TestClient }
import ./main { play }
import ./model/score { Score }
import ./standings
import ./workshop {
  checker, joined, look_at, mend, mend_new, pass_as, regrade_as, repairs_seen, return_as,
  send_back_as, signed_in, wait_days,
}

fn latest_points(person: TestClient, id: Str) -> Int? { repairs_seen(person, id).last()?.points }

fn total_score() -> Score { signed_in("ann").send(Server.standings.league()).total }

test "a repair that fails twice before it lasts earns no more than one good repair"
    with scenarios, test_tabs {
  play(() => {
    (ann, cy) = (joined("ann"), checker("cy"))
    id = mend_new(ann, "WC-1")
    for back_on_day in [10, 20] {
      pass_as(cy, id, :tricky)
      expect latest_points(cy, id) == 20
      wait_days(10)
      return_as(cy, id, back_on_day)
      expect look_at(cy, id).offer == 20
      mend(ann, id)
    }

    pass_as(cy, id, :tricky)
    wait_days(31)
    expect total_score() == Score { secure: 20, lasted_count: 1, failed_count: 2 }
    expect signed_in("ann")
        .open_tab("/equipment/{id}")
        .texts(css(".repair:first-child .findings p"))
      == [
        "Passed by cy on Mar 21, 2027. Tricky: 0 of its 20 points, plus 20 from the offer.",
        "The grade added nothing, since ann's own 20 was already in the offer.",
        "Safe since Apr 21, 2027.",
      ]
  })
}

test "a grade adds only its excess over its repairer's best in the run" with scenarios, test_tabs {
  play(() => {
    (ann, bo, cy) = (joined("ann"), joined("bo"), checker("cy"))
    id = mend_new(ann, "WC-1")
    pass_as(cy, id, :tricky)
    wait_days(5)
    return_as(cy, id, 5)
    mend(bo, id)
    pass_as(cy, id, :routine)
    expect latest_points(cy, id) == 30
    wait_days(5)
    return_as(cy, id, 10)
    mend(ann, id)
    send_back_as(cy, id)
    expect look_at(cy, id).offer == 30

    mend(ann, id)
    pass_as(cy, id, :quick_fix)
    expect latest_points(cy, id) == 30
    regrade_as(cy, id, :rebuild)
    expect latest_points(cy, id) == 50
    tab = ann.open_tab("/equipment/{id}")
    expect tab.screen().contains("Rebuild: 20 of its 40 points, plus 30 from the offer.")
    expect tab.is_visible("The grade added only 20, since ann's own 20 was already in the offer.")
    regrade_as(cy, id, :routine)
    expect latest_points(cy, id) == 30
  })
}

test "How it works gives the rule" with scenarios, test_tabs {
  play(() => {
    expect joined("ann")
      .open_tab("/rules")
      .screen()
      .contains("In a run, each repairer counts once, at their highest grade.")
  })
}

test "a repair that keeps its points ends the run" with scenarios {
  play(() => {
    id = mend_new(joined("ann"), "WC-1")
    pass_as(checker("cy"), id, :tricky)
    wait_days(31)
    cy = signed_in("cy")
    return_as(cy, id, 31)
    mend(signed_in("ann"), id)
    pass_as(cy, id, :tricky)
    score = total_score()
    expect score.secure == 20 and score.provisional == 20
  })
}
