import tasks
import server/scenarios { Reply, anonymous }
import ./main { play }
import ./model/season { days, round_1, round_2 }
import ./workshop {
  add_rounds, add_season, change_season, checker, joined, remove_season, signed_in,
}

fn listed() -> List<Season> {
  signed_in("admin").send(Server.seasons.list()).map(it => it.details)
}

// Sends what the page's types wouldn't let it.
fn post_season(name: Str, first_day: Str, last_day: Str) -> Reply {
  details = "\{\"name\":\"{name}\",\"first_day\":\"{first_day}\",\"last_day\":\"{last_day}\"}"
  signed_in("admin").post("/_calls/seasons/add", "\{\"details\":{details}}")
}

test "a checker can't set a season, and a visitor sees none" with scenarios {
  play(() => {
    ((id, _), cy) = (add_rounds(), checker("cy"))
    (july, seen) = (days("July", 122, 152), Seen.of(SeasonVersion { id, details: round_1() }))
    expect cy.send(Server.seasons.add(july)) fails e and e.kind is :forbidden
    expect cy.send(Server.seasons.change(id, Edit.of(round_1(), july))) fails e
      and e.kind is :forbidden
    expect cy.send(Server.seasons.remove(seen)) fails e and e.kind is :forbidden
    expect cy.send(Server.seasons.list()).map(it => it.details) == [round_2(), round_1()]
    expect anonymous().send(Server.seasons.list()) fails e and e.kind is :signed_out
  })
}

test "seasons can't share a day, but may touch or leave a gap" with scenarios {
  play(() => {
    (id, _) = add_rounds()
    overlap = "That overlaps Round 2, and seasons can't share a day."
    expect add_season(days("July", 121, 152)) fails e and e.message == overlap
    expect add_season(days("Inside", 40, 40)) fails e and e.message == overlap
    expect add_season(days("Around", -5, 200)) fails e and e.message.contains("overlaps")
    expect change_season(id, round_1(), days("Round 1", 0, 31)) fails e and e.message == overlap

    (one_day, past) = (days("One day", 122, 122), days("Past", -90, -60))
    _ = (add_season(one_day), add_season(past))
    expect listed() == [one_day, round_2(), round_1(), past]
    expect joined("ann").send(Server.seasons.list()).map(it => it.stage)
      == [:upcoming, :upcoming, :running, :ready]
  })
}

test "a season's name matches no other's, as people's names match" with scenarios {
  play(() => {
    (first, second) = add_rounds()
    (name, taken) = (each(" ROUND  1", "round\u{200b} 1"), "Another season already has that name.")
    expect add_season(days(name, 122, 152)) fails e and e.message == taken
    expect change_season(second, round_2(), Season { ..round_2(), name }) fails e
      and e.message == taken
    expect change_season(first, round_1(), Season { ..round_1(), name: " ROUND  1" }).name
      == "ROUND 1"
    expect add_season(days("\u{7}", 122, 152)) fails e and e.field == "name"
  })
}

test "a season has a name of 1 to 40 characters, and days in order from 2000 to 2099"
    with scenarios {
  play(() => {
    refusals: [(Str, Str, Str, Str)] = [
      ("", "2027-07-01", "2027-07-31", "up to 40 characters"),
      (
        "12345678901234567890123456789012345678901",
        "2027-07-01",
        "2027-07-31",
        "up to 40 characters",
      ),
      ("July", "2027-07-02", "2027-07-01", "can't be before the first"),
      ("July", "2027-07-01", "2100-01-01", "2000 to 2099"),
      ("July", "1999-12-31", "2000-01-01", "2000 to 2099"),
    ]
    for (name, first_day, last_day, reason) in refusals {
      reply = post_season(name, first_day, last_day)
      expect reply.status() == 400 and reply.contains(reason)
    }

    expect post_season("🔧".repeat(40), "2000-01-01", "2099-12-31").status() == 200
    expect listed().size == 1
  })
}

test "a season isn't changed or removed from a screen that's out of date" with scenarios {
  play(() => {
    (id, shorter) = (add_season(round_1()), days("Round 1", 0, 9))
    _ = change_season(id, round_1(), shorter)
    expect change_season(id, round_1(), days("Spring", 0, 30)) fails e
      and e.code == "changed_elsewhere"
    expect remove_season(id, round_1()) fails e and e.code == "changed_elsewhere"
    expect listed() == [shorter]

    remove_season(id, shorter)
    expect change_season(id, shorter, round_1()) fails e and e.kind is :not_found
    _ = add_season(round_1())
    expect listed() == [round_1()]
  })
}

test "if two coordinators claim a day or a name at once, only one gets it" with scenarios {
  play(() => {
    coordinators = [signed_in("admin"), joined("di", :coordinator)]
    wanted = [round_1(), each(days("Spring", 30, 60), days("round 1", 40, 60))]
    simulate(only: [], () => {
      statuses =
        tasks.map_index(2, i => coordinators[i].post_call(Server.seasons.add(wanted[i])).status())
      expect statuses.count(it => it == 200) == 1
      expect listed() == [wanted[if statuses[0] == 200 { 0 } else { 1 }]]
    })
  })
}
