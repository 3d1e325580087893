// No two people have one name.
import calls { Edit }
import test_tabs
import server/scenarios { TestClient }
import ./account { signed_in }
import ./main { play }
import ./people { invited }

const taken = "Someone else already has that name."

pub fn rename(person: TestClient, name: Str) {
  _ = person.send(Server.account.rename(Edit.of(person.send(Server.account.me()).name, name)))
}

pub fn all_names(admin: TestClient) -> List<Text> {
  admin.send(Server.people.list()).map(it => it.name).sorted()
}

test "a name can't be taken until its owner gives it up" with scenarios, test_tabs {
  play(() => {
    ((ann, _), (bo, _), (cy, _), (_, di_id)) =
      (invited("Ann"), invited("Bo"), invited("Cy", :checker), invited("Di", :checker))
    admin = signed_in("admin")
    office = admin.open_tab("/people")
    office.type("Their name", " ANN ")
    office.type("Their email", "another@example.com")
    office.click("Invite")
    expect office.is_visible(taken)
    expect all_names(admin) == ["Ann", "Bo", "Coordinator", "Cy", "Di"]

    expect rename(cy, "di") fails e and e.message == taken
    admin.send(Server.people.set_disabled(di_id, true))
    tab = cy.open_tab("/account")
    tab.type("Your name in the standings", "di")
    tab.click("Save name")
    expect tab.is_visible(taken)

    rename(ann, "ANN")
    rename(ann, "Ann B")
    rename(bo, "Ann")
    expect all_names(admin) == ["Ann", "Ann B", "Coordinator", "Cy", "Di"]
  })
}
