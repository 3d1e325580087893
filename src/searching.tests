// What's typed finds a name as it reads, however either was spelled.
import test_tabs { BrowserTab, css }
import server/scenarios
import ./equipment
import ./main { play }
import ./model/item { Details }
import ./people
import ./spellings { Gap, Unseen }
import ./workshop {
  account_of, invite_everyone, mend_new, rename, repairs_seen, signed_in, wheelchair,
}

fn offered(tab: BrowserTab, field: Str, typed: Str) -> List<Text> {
  tab.type(field, typed)
  tab.texts(css("[role=option]"))
}

test "Change repairer finds people despite extra spaces" with scenarios, test_tabs {
  play(() => {
    invite_everyone()
    admin = signed_in("admin")
    admin.send(Server.people.invite("Ann B", "annb@example.com", :volunteer))
    admin.send(Server.people.invite("Mary  Lee", "mary@example.com", :volunteer))
    tab = signed_in("cy").open_tab("/equipment/{mend_new(signed_in("di"), "WC-1")}")
    tab.click("Change repairer")
    for typed in ["bo ", " BO"] { expect offered(tab, "Who did it?", typed) == ["bo"] }
    expect offered(tab, "Who did it?", "Ann ") == ["ann", "Ann B"]
    expect offered(tab, "Who did it?", "Mary Lee") == ["Mary Lee"]
    expect offered(tab, "Who did it?", "Zed").is_empty() and tab.is_visible("Nobody has that name.")
  })
}

test "names that differ in an accent are two people's, and one search offers both"
    with scenarios, test_tabs {
  play(() => {
    invite_everyone()
    rename(signed_in("bo"), "Zoë")
    rename(signed_in("di"), "Zoe")
    (cy, id) = (signed_in("cy"), mend_new(signed_in("ann"), "WC-1"))
    tab = cy.open_tab("/equipment/{id}")
    tab.click("Change repairer")
    expect offered(tab, "Who did it?", "zoe") == ["Zoe", "Zoë"]
    tab.click(css("[role=option]", text: "Zoë"))
    tab.click("Move it")
    expect repairs_seen(cy, id).map(it => (it.repairer.id, it.repairer.name))
      == [(account_of("bo"), "Zoë")]
  })
}

data Spelling { marks: [Unseen; 3], gaps: [Gap; 3], is_upper: Bool }

// Two words, the second with a capital that few searches know.
fn Spelling.text(self) -> Text {
  (mark, gap) = (@marks.map(it => it.text), @gaps.map(it => it.text))
  (first, last) = if @is_upper { ("ZOE\u{308}", "ⱢEE") } else { ("zoë", "ɫee") }
  "{mark[0]}{gap[0]}{first}{mark[1]}{gap[1]}{last}{gap[2]}{mark[2]}"
}

// A search's field can't hold a line break.
fn Spelling.on_one_line(self) -> Text { @text().replace("\n", " ") }

test "any spelling of a name offers just that person, who can then be given the repair" (
  saved: Spelling,
  typed: Spelling,
) with scenarios, test_tabs {
  set_time_limit(2m)
  play(() => {
    admin = signed_in("admin")
    admin.send(Server.people.invite(saved.text(), "zoe@example.com", :volunteer))
    admin.send(Server.people.invite("Zoë Long", "long@example.com", :volunteer))
    id = mend_new(admin, "WC-1")
    tab = admin.open_tab("/equipment/{id}")
    tab.click("Change repairer")
    expect offered(tab, "Who did it?", typed.on_one_line()).size == 1
    tab.click(css("[role=option]"))
    tab.click("Move it")
    expect repairs_seen(admin, id)[0].repairer.id == account_of("zoe")
  })
}

test "any spelling of a model suggests just that item" (saved: Spelling, typed: Spelling)
    with scenarios, test_tabs {
  set_time_limit(2m)
  play(() => {
    admin = signed_in("admin")
    for (tag, model) in [("WC-1", saved.text()), ("WC-2", Text("Zoë Long"))] {
      _ = admin.send(Server.equipment.book_in(Details { ..wheelchair(tag), model }, "Flat tyre"))
    }

    tab = admin.open_tab("/log")
    tab.type("Tag", typed.on_one_line())
    expect tab.texts(css("[role=option] strong")) == ["WC-1"]
  })
}
