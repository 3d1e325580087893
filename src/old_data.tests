// Scenes on the data in test/old_data, which the release with saved/0001 wrote on 8 January 2027.
// Today's rules wouldn't let it be saved, so keep those files as they are.
// - Ann and Amy are volunteers, Ada is invited, and all three are named Ann. Cy and Di are
//   checkers.
// - Ann mended WC-1, which Cy passed as Quick fix and Di regraded as Rebuild. It's in use.
// - Ann mended WC-2 three times as Tricky, and the first two came back that day. It's in use.
// - Ann booked in WC1, "---" and "#?", which need repair.
import calls { Edit }
import test_tabs { css }
import server/scenarios { TestClient, anonymous, checkpoint }
import ./equipment
import ./main { play_with_files }
import ./model/item { Details }
import ./model/score { Score }
import ./model/season { days }
import ./moves
import ./people
import ./reset
import ./screens { pick_person }
import ./season_standings
import ./seasons
import ./standings
import ./workshop {
  add_season, all_names, declare_season, mailed_code, mend_new, rename, repairs_seen, signed_in,
  wheelchair,
}

const log_start: [u8] = embed "../test/old_data/state.0"
const log_rest: [u8] = embed "../test/old_data/state.1"
const log_end: [u8] = embed "../test/old_data/state.end"

fn play_on_old_data(scene: fn()) {
  files: [(Str, [u8])] = [
    ("data/state.0", log_start),
    ("data/state.1", log_rest),
    ("data/state.end", log_end),
  ]
  play_with_files(files, scene)
}

// A scene can't check a real password's hash, so they choose their password again.
fn old_member(name: Str) -> TestClient {
  since = checkpoint()
  anonymous().send(Server.reset.send_link("{name}@example.com"))
  anonymous().send(Server.reset.set_password(mailed_code(name, since), "a-password"))
  signed_in(name)
}

test "saved repairs are scored by their runs, secure ones included" with scenarios {
  play_on_old_data(() => {
    expect old_member("ann").send(Server.standings.league()).total
      == Score { secure: 40 + 20, lasted_count: 2, failed_count: 2 }
  })
}

test "saved data opens with no seasons, and its repairs can win one" with scenarios {
  play_on_old_data(() => {
    admin = old_member("admin")
    all_time = admin.send(Server.standings.league())
    expect admin.send(Server.seasons.list()).is_empty()
    expect admin.send(Server.season_standings.opening()).league == all_time

    declare_season(add_season(days("January", -59, -31)))
    winners = admin.send(Server.seasons.list())[0].winners
    expect winners.map(it => "{it.person.name} {it.score.secure}") == ["Ann 60"]
    expect admin.send(Server.standings.league()) == all_time
  })
}

fn id_of_tag(person: TestClient, tag: Str) -> Text {
  items = person.send(Server.equipment.list())
  copy (items.first_where(it => it.details.tag == tag) else panic("not listed")).id
}

test "a saved item whose tag matches another's, or has no letter or digit, is found by its exact tag"
    with scenarios, test_tabs {
  set_time_limit(2m)
  play_on_old_data(() => {
    (cy, tag) = (old_member("cy"), each("WC1", "---", "#?"))
    tab = cy.open_tab("/equipment/{id_of_tag(cy, tag)}")
    tab.click("Log a repair")
    tab.type("What did you do?", "New tyre")
    tab.click("Send for inspection")
    expect tab.texts(css("h1")) == [tag]
  })
}

test "no other spelling chooses between two saved items" with scenarios, test_tabs {
  play_on_old_data(() => {
    question = "More than one item has that tag. Enter one of these exactly: WC-1, WC1"
    tab = old_member("cy").open_tab("/log?tag=wc1")
    expect tab.is_visible(question) and tab.is_disabled("Send for inspection")
    tab.type("Tag", "--")
    expect tab.count(css(".item-heading")) == 0

    // WC1 is in the workshop, so its tag mustn't find WC-1, which is in use.
    tab.visit("/return?tag=wc1")
    expect tab.is_visible(question)
    tab.type("Tag", "WC1")
    expect tab.count(css(".item-heading")) == 0
    tab.type("Tag", "WC-1")
    expect tab.texts(css(".item-heading h3")) == ["WC-1"] and tab.is_visible("Record the return")
  })
}

test "such an item's details can be corrected, but its tag only changes to a free one"
    with scenarios {
  play_on_old_data(() => {
    (cy, tag) = (old_member("cy"), each("WC1", "---"))
    (id, frame) = (id_of_tag(cy, tag), Details { ..wheelchair(tag), kind: :walking_frame })
    expect cy.send(Server.equipment.edit_details(id, Edit.of(wheelchair(tag), frame))) == frame

    for refused in ["wc1", "WC-1", "--"] {
      retagging = Server.equipment.edit_details(id, Edit.of(frame, wheelchair(refused)))
      expect cy.send(retagging) fails e and e.field == "tag"
    }

    expect mend_new(cy, "wc 1") fails e and e.field == "tag"
    retagging = Server.equipment.edit_details(id, Edit.of(frame, wheelchair("WC-3")))
    expect cy.send(retagging) == wheelchair("WC-3")
  })
}

test "a saved regrade is shown under the checker who made it" with scenarios, test_tabs {
  play_on_old_data(() => {
    ann = old_member("ann")
    expect ann.open_tab("/equipment/{id_of_tag(ann, "WC-1")}").texts(css(".findings p")) == [
      "Passed as Quick fix by Cy on Jan 8, 2027.",
      "Regraded by Di on Jan 8, 2027. Rebuild: 40 points.",
      "Safe since Feb 8, 2027.",
    ]
  })
}

test "saved accounts share a name until it's changed" with scenarios {
  play_on_old_data(() => {
    (admin, amy) = (old_member("admin"), old_member("amy"))
    rename(amy, "Ann")
    admin.send(Server.people.invite("Ann", "ada@example.com", :volunteer))
    expect all_names(admin) == ["Ann", "Ann", "Ann", "Coordinator", "Cy", "Di"]

    expect rename(amy, "ANN") fails e and e.message.contains("has that name")
    rename(amy, "Amy")
    expect rename(amy, "Ann") fails e and e.message.contains("has that name")
  })
}

test "a repair can be moved to any of the saved accounts that share a name"
    with scenarios, test_tabs {
  play_on_old_data(() => {
    (cy, id) = (old_member("cy"), mend_new(old_member("di"), "WC-3"))
    everyone = cy.send(Server.moves.people())
    expect everyone.map(it => it.name)
      == ["Ann (1 of 3)", "Ann (2 of 3)", "Ann (3 of 3)", "Coordinator", "Cy", "Di"]

    tab = cy.open_tab("/equipment/{id}")
    tab.click("Change repairer")
    tab.type("Who did it?", "Ann")
    tab.press("enter")
    expect tab.is_visible("Choose someone from the list.")
    pick_person(tab, "An", "Ann (2 of 3)")
    tab.click("Move it")
    expect repairs_seen(cy, id)[0].repairer.id == everyone[1].id
  })
}
