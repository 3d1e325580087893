import calls { Edit }
import test_tabs { css, open_tab }
import server/scenarios { anonymous, checkpoint }
import ./account
import ./main { play }
import ./people
import ./reset
import ./screens { sign_in_by_form }
import ./standings
import ./workshop {
  account_of, checker, invite_everyone, joined, mailed_code, mend_new, pass_as, passed, signed_in,
  wait_days,
}

test "a coordinator invites another, demotes them, and disables them" with scenarios, test_tabs {
  play(() => {
    (office, since) = (signed_in("admin").open_tab("/account"), checkpoint())
    office.click("People")
    office.type("Their name", "ann")
    office.type("Their email", "ann@example.com")
    office.type("Their role", "coordinator")
    office.click("Invite")
    anonymous().send(Server.reset.set_password(mailed_code("ann", since), "a-password"))

    ann = signed_in("ann")
    expect ann.send(Server.people.list()).size == 2
    office.click("Manage ann@example.com")
    office.click("Make volunteer")
    expect ann.send(Server.people.list()) fails e and e.kind is :forbidden
    office.click("Manage ann@example.com")
    office.click("Disable account")
    expect ann.send(Server.people.list()) fails e and e.kind is :signed_out
  })
}

test "a checker can't invite, promote or disable anyone" with scenarios {
  play(() => {
    (ann, _) = (checker("ann"), checker("bo"))
    inviting = Server.people.invite("cy", "cy@example.com", :checker)
    expect ann.send(inviting) fails e and e.kind is :forbidden
    for person in signed_in("admin").send(Server.people.list()) {
      expect ann.send(Server.people.set_role(person.id, :coordinator)) fails e
        and e.kind is :forbidden
      expect ann.send(Server.people.set_disabled(person.id, true)) fails e and e.kind is :forbidden
    }
  })
}

test "a coordinator can disable another, even the first, but not themselves" with scenarios {
  play(() => {
    (ann, first, ann_id) = (joined("ann", :coordinator), signed_in("admin"), account_of("ann"))
    ann.send(Server.people.set_disabled(account_of("admin"), true))
    expect first.send(Server.people.list()) fails e and e.kind is :signed_out
    expect ann.send(Server.people.set_disabled(ann_id, true)) fails e and e.kind is :forbidden
  })
}

test "someone who has left keeps their name, their points and their place" with scenarios {
  play(() => {
    (ann, admin, ann_id) = (joined("ann"), signed_in("admin"), account_of("ann"))
    pass_as(admin, mend_new(ann, "WC-1"), :tricky)
    pass_as(admin, mend_new(joined("bo"), "WC-2"), :routine)
    admin.send(Server.people.set_disabled(ann_id, true))
    expect admin.send(Server.people.withdraw(ann_id)) fails _
    expect ripened_standings() == [("ann", 20, some(1)), ("bo", 10, some(2))]
  })
}

test "someone who is disabled and then enabled has their password and their points"
    with scenarios, test_tabs {
  play(() => {
    invite_everyone()
    _ = passed("ann", "WC-1", :tricky)
    (office, tab) = (signed_in("admin").open_tab("/people"), open_tab("/"))
    office.click("Manage ann@example.com")
    office.click("Disable account")
    sign_in_by_form(tab, "ann", "a-password")
    expect tab.is_visible("That account has been disabled.")

    office.click("Manage ann@example.com")
    office.click("Enable account")
    sign_in_by_form(tab, "ann", "a-password")
    tab.click("My repairs")
    expect tab.texts(css(".stats dd"))[..2] == ["0", "20"]
  })
}

test "taking someone's name doesn't take their points" with scenarios {
  play(() => {
    (ann, bo, admin) = (joined("ann"), joined("bo"), signed_in("admin"))
    pass_as(admin, mend_new(ann, "WC-1"), :tricky)
    pass_as(admin, mend_new(bo, "WC-2"), :routine)
    _ = ann.send(Server.account.rename(Edit.of("ann", "annie")))
    _ = bo.send(Server.account.rename(Edit.of("bo", "ann")))
    expect ripened_standings() == [("annie", 20, some(1)), ("ann", 10, some(2))]
  })
}

// Waits until every repair is safe, and returns each row's name, secure points and place.
fn ripened_standings() -> List<(Text, Int, Int?)> {
  wait_days(31)
  league = signed_in("admin").send(Server.standings.league())
  league.standings.map(row => (row.person.name, row.score.secure, row.place))
}

test "a withdrawn invitation lets nobody in" with scenarios {
  play(() => {
    (admin, since) = (signed_in("admin"), checkpoint())
    admin.send(Server.people.invite("ann", "ann@example.com", :checker))
    code = mailed_code("ann", since)
    admin.send(Server.people.withdraw(account_of("ann")))
    expect anonymous().send(Server.reset.set_password(code, "a-password")) fails _
    expect anonymous().send(Server.account.sign_in("ann@example.com", "a-password")) fails _
  })
}
