// Days are numbered from 1 March, so 19 April is day 49 and 1 May is day 61.
import tasks
import test_tabs { css }
import server/scenarios { kill, start }
import ./account
import ./main { play }
import ./model/repair { day }
import ./model/season { days, round_1 }
import ./people
import ./returns
import ./workshop {
  add_rounds, add_season, board, change_season, declare_as_seen, declare_season, invite_everyone,
  joined, passed, remove_season, rename, return_as, seen_by, seen_now, signed_in, two_repairs_pass,
  wait_days, winners,
}

test "only a coordinator declares a season, once its last repair could be safe" with scenarios {
  play(() => {
    invite_everyone()
    (id, _) = add_rounds()
    wait_days(30)
    _ = passed("ann", "WC-1", :tricky)
    for pause in [0, 1, 29] {
      wait_days(pause)
      expect declare_season(id) fails e and e.message.contains("thirty days")
    }

    wait_days(1)
    expect board(id).season?.stage == :ready and winners(id).is_empty()
    expect signed_in("cy").send(Server.results.declare(seen_now(id))) fails e
      and e.kind is :forbidden
    declare_season(id)
    expect board(id).season?.stage == :final and winners(id) == ["ann 20"]
  })
}

test "seasons can be declared in any order" with scenarios {
  play(() => {
    invite_everyone()
    (first, second) = add_rounds()
    _ = passed("ann", "WC-1", :tricky)
    wait_days(31)
    _ = passed("bo", "WC-2", :routine)
    wait_days(121)
    expect "{board(second).league.today}" == "2027-07-31"

    declare_season(second)
    expect winners(second) == ["bo 10"] and board(first).season?.stage == :ready
    declare_season(first)
    expect winners(first) == ["ann 20"]
  })
}

test "a final season stays as it was, under people's current names" with scenarios, test_tabs {
  play(() => {
    invite_everyone()
    (id, _) = add_rounds()
    wait_days(9)
    _ = (passed("ann", "WC-1", :tricky), passed("bo", "WC-2", :routine))
    _ = (passed("bo", "WC-3", :routine), passed("admin", "WC-4", :quick_fix))
    wait_days(52)
    (seen, proposed) = (seen_now(id), board(id).league)
    declare_as_seen(seen)
    expect winners(id) == ["ann 20", "bo 20"] and board(id).league == proposed

    final = "This season has been declared, so it's final."
    expect change_season(id, round_1(), days("Round 1", 0, 29)) fails e and e.message == final
    expect remove_season(id, round_1()) fails e and e.message == final
    expect declare_as_seen(seen) fails e and e.message == final
    expect add_season(days("Over it", -5, 0)) fails e and e.message.contains("overlaps Round 1")

    rename(signed_in("bo"), "Bo B")
    bo_id = signed_in("bo").send(Server.account.me()).id
    signed_in("admin").send(Server.people.set_disabled(bo_id, true))
    kill()
    start([])
    expect winners(id) == ["ann 20", "Bo B 20"] and board(id).league.total == proposed.total
    expect board(id).league.standings
        .map(it => "{it.place else 0} {it.person.name} {it.score.secure}")
      == ["1 ann 20", "1 Bo B 20", "3 Coordinator 5"]
    tab = signed_in("ann").open_tab("/volunteers/{bo_id}")
    expect tab.texts(css("h1")) == ["Bo B"] and tab.texts(css(".won")) == ["Winner"]
  })
}

test "declaring is refused if the season or its results have changed since they were shown"
    with scenarios {
  play(() => {
    (id, item_id) = two_repairs_pass()
    wait_days(42)
    seen = seen_now(id)
    match each("returned", "renamed", "moved") {
      "returned" => return_as(signed_in("cy"), item_id, 49)
      "renamed" => _ = change_season(id, round_1(), days("Spring", 0, 30))
      else => _ = change_season(id, round_1(), days("Round 1", 1, 30))
    }

    expect declare_as_seen(seen) fails e and e.message.contains("its results have changed")
    expect board(id).season?.stage == :ready
  })
}

test "nothing else that happens meanwhile stops a declaration" with scenarios {
  play(() => {
    (id, item_id) = two_repairs_pass()
    _ = passed("bo", "WC-3", :tricky)
    wait_days(42)
    seen = seen_now(id)

    // Ann now sorts after Bo. Her repair keeps its points, and one of Round 2's goes on offer.
    rename(signed_in("ann"), "zoe")
    return_as(signed_in("cy"), item_id, 50)
    return_as(signed_in("cy"), passed("bo", "WC-4", :routine), 61)
    declare_as_seen(seen)
    expect winners(id) == ["bo 40", "zoe 40"]
  })
}

test "if two declarations race a late return, only what was shown is declared, and only once"
    with scenarios {
  play(() => {
    (id, item_id) = two_repairs_pass()
    wait_days(42)
    (admin, ed, cy) = (signed_in("admin"), joined("ed", :coordinator), signed_in("cy"))
    declaring = Server.results.declare(seen_now(id))
    recording = Server.returns.record(seen_by(cy, item_id), day(49), "Flat again")
    simulate(only: [], () => {
      worked = tasks.map_index(3, i => {
        reply = match i {
          0 => admin.post_call(declaring)
          1 => ed.post_call(declaring)
          else => cy.post_call(recording)
        }

        reply.status() == 200
      })

      expect worked[2] and not (worked[0] and worked[1])
      if worked[0] or worked[1] {
        expect winners(id) == ["ann 40"]
      } else {
        expect board(id).conclusion is :proposed(_, [leader]) and leader.person.name == "bo"
      }
    })
  })
}

test "a season is declared once, even if the server crashes or its disk fails" with scenarios {
  play(() => {
    (id, _) = two_repairs_pass()
    wait_days(42)
    same_call = signed_in("admin").with_header("idempotency-key", "the-declaration")
    declaring = Server.results.declare(seen_now(id))
    _ = simulate(() => same_call.post_call(declaring))
    same_call.send(declaring)
    expect winners(id) == ["ann 40"]
      and board(id).entries.map(it => it.event) == [:declared, :added]
  })
}
