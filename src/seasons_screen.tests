import test_tabs { BrowserTab, css }
import server/scenarios
import ./main { play }
import ./model/season { days, round_1 }
import ./screens { column_of, picked_on, stage_on }
import ./workshop { add_rounds, add_season, checker, joined, signed_in, wait_days }

fn submit_season(tab: BrowserTab, name: Str, first_day: Str, last_day: Str) {
  tab.type("Name", name)
  tab.type("First day", first_day)
  tab.type("Last day", last_day)
  tab.click(css("dialog button.primary"))
}

test "a coordinator is told why a season is refused" with scenarios, test_tabs {
  play(() => {
    _ = add_rounds()
    tab = signed_in("admin").open_tab("/")
    tab.click("List of seasons")
    tab.click("Add a season")
    refusals: [(Str, Str, Str, Str)] = [
      ("July", "2027-06-30", "2027-07-31", "That overlaps Round 2, and seasons can't share a day."),
      ("July", "2027-07-02", "2027-07-01", "The last day can't be before the first."),
      ("July", "2027-07-01", "2100-01-01", "Choose a day in the years 2000 to 2099."),
      (" ROUND  1", "2027-07-01", "2027-07-31", "Another season already has that name."),
      (" ", "2027-07-01", "2027-07-31", "Enter a name of up to 40 characters."),
    ]
    for (name, first_day, last_day, reason) in refusals {
      submit_season(tab, name, first_day, last_day)
      expect tab.is_visible(reason)
    }

    submit_season(tab, "One day", "2027-07-01", "2027-07-01")
    expect picked_on(tab) == "One day" and stage_on(tab) == "Upcoming"

    tab.click("List of seasons")
    expect column_of(tab, "seasons", 1) == ["One day", "Round 2", "Round 1"]
    expect column_of(tab, "seasons", 2)
      == ["Jul 1, 2027", "Apr 1, 2027 to Jun 30, 2027", "Mar 1, 2027 to Mar 31, 2027"]
    expect column_of(tab, "seasons", 3) == ["Upcoming", "Upcoming", "Running"]

    tab.click("Round 1")
    tab.click("Change")
    submit_season(tab, "Round 1", "2027-03-01", "2027-04-01")
    expect tab.is_visible("That overlaps Round 2, and seasons can't share a day.")
    submit_season(tab, "round 2", "2027-03-01", "2027-03-31")
    expect tab.is_visible("Another season already has that name.")
    submit_season(tab, "Round 1", "2027-03-02", "2027-03-01")
    expect tab.is_visible("The last day can't be before the first.")
  })
}

test "a checker is offered no way to set a season" with scenarios, test_tabs {
  play(() => {
    tab = checker("cy").open_tab("/seasons")
    expect tab.is_visible("There are no seasons yet.") and not tab.is_visible("Add a season")
    tab.visit("/seasons/{add_season(round_1())}")
    expect stage_on(tab) == "Running" and tab.count(css(".season button")) == 0
  })
}

test "members see who added, changed and removed a season" with scenarios, test_tabs {
  play(() => {
    (id, ann) = (add_season(days("Trial", 0, 9)), joined("ann"))
    _ = add_season(days("Other", 40, 50))
    wait_days(2)
    office = joined("di", :coordinator).open_tab("/")
    for _ in 0..2 {
      office.click("Change")
      submit_season(office, "Trial", "2027-03-01", "2027-03-20")
    }

    tab = ann.open_tab("/seasons/{id}")
    history: List<Text> = [
      "di changed it to Trial, Mar 1, 2027 to Mar 20, 2027",
      "Coordinator added Trial, Mar 1, 2027 to Mar 10, 2027",
    ]
    expect tab.texts(css(".logbook span")) == history
    expect tab.texts(css(".logbook small")) == ["Mar 3, 2027", "Mar 1, 2027"]

    office.visit(if each(true, false) { "/" } else { "/seasons/{id}" })
    office.click("Remove")
    office.click("Remove it")
    expect office.address() == "/seasons" and column_of(office, "seasons", 1) == ["Other"]
    tab.visit("/seasons")
    expect tab.texts(css(".logbook span"))[0] == "di removed Trial, Mar 1, 2027 to Mar 20, 2027"
    expect tab.texts(css(".logbook span"))[1..] == history
  })
}
