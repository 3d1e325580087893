// An invitation to an address that already has an account.
import test_tabs
import server/scenarios { anonymous, checkpoint, wait }
import ./account
import ./main { play }
import ./people
import ./reset
import ./roles { Role }
import ./screens { logbook_lines, pick_person }
import ./workshop {
  account_of, add_rounds, declare_season, invite_everyone, mailed_code, move_to, passed,
  repairs_seen, signed_in, wait_days, winners,
}

fn invite(name: Str, email: Str, role: Role = :volunteer) {
  signed_in("admin").send(Server.people.invite(name, email, role))
}

const belongs_to_ed = "That address is Ed's, and a repair has been moved to them. Invite anyone else at another address."

test "a second invitation doesn't hand one person's win to another" with scenarios, test_tabs {
  play(() => {
    invite_everyone()
    (round, _) = add_rounds()
    invite("Ed", "home@example.com")
    id = passed("ann", "WC-1", :rebuild)
    move_to("home", id)
    wait_days(61)
    declare_season(round)

    (tab, since) = (signed_in("admin").open_tab("/people"), checkpoint())
    tab.type("Their name", "Fay")
    tab.type("Their email", "home@example.com")
    tab.type("Their role", "checker")
    tab.click("Invite")
    expect tab.is_visible(belongs_to_ed)
    wait(1m)
    expect since.outgoing_calls("MAIL").is_empty()
    expect signed_in("admin")
        .send(Server.people.list())
        .filter(it => it.is_invited)
        .map(it => (it.name, it.role))
      == [("Ed", :volunteer)]
    expect winners(round) == ["Ed 40"]
    expect logbook_lines(id)[0] == "cy moved the repair from ann to Ed"

    invite("Ed", "home@example.com")
    anonymous().send(Server.reset.set_password(mailed_code("home", since), "a-password"))
    expect signed_in("home").send(Server.account.me()).name == "Ed"
  })
}

test "someone who has had no repair moved to them is renamed by a second invitation"
    with scenarios {
  play(() => {
    invite("Gus", "gus@example.com")
    id = account_of("gus")
    invite("Angus", "gus@example.com")
    expect signed_in("admin")
      .send(Server.people.list())
      .any(it => it.id == id and it.name == "Angus")
  })
}

type Standing = waiting | expired | disabled | accepted

test "whatever has become of someone and their repair, only their own name is invited at their address"
    with scenarios {
  set_time_limit(2m)
  play(() => {
    invite_everyone()
    (id, since) = (passed("ann", "WC-1", :rebuild), checkpoint())
    invite("Ed", "home@example.com")
    (code, standing) = (mailed_code("home", since), each(Standing.all))
    move_to("home", id)
    if each(false, true) { move_to("bo", id) }
    match standing {
      :waiting => {}
      :expired => wait_days(8)
      :disabled => signed_in("admin").send(Server.people.set_disabled(account_of("home"), true))
      :accepted => anonymous().send(Server.reset.set_password(code, "a-password"))
    }

    admin = signed_in("admin")
    (everyone, refusing) = (admin.send(Server.people.list()), checkpoint())
    for email in ["home@example.com", "HOME@Example.com"] {
      for name in ["Fay", "Edna", "E d", "Éd", "bo"] {
        expect invite(name, email, :coordinator) fails e and e.message == belongs_to_ed
      }
    }

    wait(1m)
    expect admin.send(Server.people.list()) == everyone
    expect refusing.outgoing_calls("MAIL").is_empty()
    match standing {
      :waiting => expect anonymous().send(Server.reset.set_password(code, "a-password")) succeeds
      :expired => expect invite(" ED\u{200b}", "home@example.com") succeeds
      :disabled | :accepted => expect invite("Ed", "home@example.com") fails e and e.code == "taken"
    }
  })
}

test "a checker who has picked someone doesn't move a repair to whoever is invited in their place"
    with scenarios, test_tabs {
  play(() => {
    invite_everyone()
    (cy, id) = (signed_in("cy"), passed("ann", "WC-1", :rebuild))
    invite("Ed", "home@example.com")
    tab = cy.open_tab("/equipment/{id}")
    tab.click("Change repairer")
    pick_person(tab, "e", "Ed")
    invite("Fay", "home@example.com")
    wait(5s)
    tab.click("Move it")
    expect repairs_seen(cy, id)[0].repairer.name == "ann"
    expect tab.is_visible("Their name has changed. Choose again.")

    pick_person(tab, "f", "Fay")
    tab.click("Move it")
    expect repairs_seen(cy, id)[0].repairer.name == "Fay"
  })
}
