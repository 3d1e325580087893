// What's typed finds a name as it reads, however either was spelled.
import test_tabs { BrowserTab, css }
import server/scenarios
import ./account { signed_in }
import ./main { play }
import ./moves { invite_all_four }
import ./people
import ./workshop { mend_new }

fn offered(tab: BrowserTab, field: Str, typed: Str) -> List<Text> {
  tab.type(field, typed)
  tab.texts(css("[role=option]"))
}

test "Change repairer finds people despite extra spaces" with scenarios, test_tabs {
  play(() => {
    invite_all_four()
    admin = signed_in("admin")
    admin.send(Server.people.invite("Ann B", "annb@example.com", :volunteer))
    admin.send(Server.people.invite("Mary  Lee", "mary@example.com", :volunteer))
    tab = signed_in("cy").open_tab("/equipment/{mend_new(signed_in("di"), "WC-1")}")
    tab.click("Change repairer")
    for typed in ["bo ", " BO"] { expect offered(tab, "Who did it?", typed) == ["bo"] }
    expect offered(tab, "Who did it?", "Ann ") == ["ann", "Ann B"]
    expect offered(tab, "Who did it?", "Mary Lee") == ["Mary Lee"]
    expect offered(tab, "Who did it?", "Zed").is_empty() and tab.is_visible("Nobody has that name.")
  })
}
