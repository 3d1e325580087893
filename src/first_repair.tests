// The example in README.md. If a step changes here, change it there too.
import test_tabs { open_tab }
import server/scenarios { checkpoint }
import ./main { play }
import ./screens { column_of, rows_on, sign_in_by_form }
import ./workshop { mailed_code }

test "a new coordinator takes a repair from an invitation to the standings, in one browser"
    with scenarios, test_tabs {
  play(() => {
    (tab, since) = (open_tab("/"), checkpoint())
    sign_in_by_form(tab, "admin", "a-password")
    tab.click("People")
    tab.type("Their name", "Ann")
    tab.type("Their email", "ann@example.com")
    tab.click("Invite")

    tab.visit("/reset#{mailed_code("ann", since)}")
    tab.type("Password", "anns-long-password")
    tab.click("Set password")
    tab.click("Sign in with it")
    sign_in_by_form(tab, "ann", "anns-long-password")

    tab.click("Log a repair")
    tab.type("Tag", "WC-1")
    tab.type("What's wrong with it?", "Flat tyre")
    tab.type("What did you do?", "New tube")
    tab.click("Send for inspection")

    tab.click("Sign out")
    sign_in_by_form(tab, "admin", "a-password")
    tab.click("Inspections 1")
    tab.click("Tricky: WC-1")
    tab.click("Pass WC-1")

    tab.click("Standings")
    expect rows_on(tab) == ["– Ann 0+20, –"] and column_of(tab, "ripening", 5) == ["Apr 1, 2027"]
  })
}
