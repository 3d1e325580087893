// No two people have one name.
import calls { Edit }
import tasks
import test_tabs
import server/scenarios { start }
import ./account
import ./main { play }
import ./people
import ./spellings { Gap, Unseen }
import ./workshop { account_of, all_names, checker, joined, rename, signed_in }

const taken = "Someone else already has that name."

test "a name can't be taken until its owner gives it up" with scenarios, test_tabs {
  play(() => {
    (ann, bo, cy, _) = (joined("Ann"), joined("Bo"), checker("Cy"), checker("Di"))
    admin = signed_in("admin")
    office = admin.open_tab("/people")
    office.type("Their name", " ANN ")
    office.type("Their email", "another@example.com")
    office.click("Invite")
    expect office.is_visible(taken)
    expect all_names(admin) == ["Ann", "Bo", "Coordinator", "Cy", "Di"]

    expect rename(cy, "di") fails e and e.message == taken
    admin.send(Server.people.set_disabled(account_of("di"), true))
    tab = cy.open_tab("/account")
    tab.type("Your name in the standings", "di")
    tab.click("Save name")
    expect tab.is_visible(taken)

    rename(ann, "ANN")
    rename(ann, "Ann B")
    rename(bo, "Ann")
    expect all_names(admin) == ["Ann", "Ann B", "Coordinator", "Cy", "Di"]
  })
}

test "no spelling of a name is given to a second account" (
  marks: [Unseen; 3],
  gaps: [Gap; 3],
  is_upper: Bool,
) with scenarios {
  set_time_limit(2m)
  (mark, gap) = (marks.map(it => it.text), gaps.map(it => it.text))
  (first, last) = if is_upper { ("ZOE\u{308}", "LEE") } else { ("zoë", "lee") }
  typed = "{mark[0]}{gap[0]}{first}{mark[1]}{gap[1]}{last}{gap[2]}{mark[2]}"
  play(() => {
    admin = signed_in("admin")
    admin.send(Server.people.invite("Zoë Lee", "zoe@example.com", :volunteer))
    expect admin.send(Server.people.invite(typed, "bo@example.com", :volunteer)) fails e
      and e.message == taken
    expect rename(admin, typed) fails e and e.message == taken

    // Inviting someone again may respell their own name, but not give them another's.
    admin.send(Server.people.invite("ZoëLee", "bo@example.com", :volunteer))
    expect admin.send(Server.people.invite(typed, "bo@example.com", :volunteer)) fails e
      and e.message == taken
    admin.send(Server.people.invite(typed, "zoe@example.com", :volunteer))
    expect rename(admin, "Zoë Lee") fails e and e.message == taken
  })
}

test "of two people who take one name at once, just one gets it" with scenarios {
  play(() => {
    names: List<Text> = ["ann", "bo"]
    crew = names.map(name => joined(name))
    simulate(only: [], () => {
      replies = tasks.map_index(2, i => {
        crew[i].post_call(Server.account.rename(Edit.of(names[i], "Sam")))
      })

      expect replies.count(reply => reply.status() == 200) == 1
      expect replies.count(reply => reply.contains(taken)) == 1
    })
  })
}

test "each coordinator who is added at start-up gets a name of their own" with scenarios {
  play(() => {
    for mailbox in ["second", "third"] { start(["ADMIN_EMAIL={mailbox}@example.com"]) }
    expect all_names(signed_in("third")) == ["Coordinator", "Coordinator 2", "Coordinator 3"]
  })
}
