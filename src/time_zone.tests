import test_tabs
import server/scenarios { wait }
import ./main { play }
import ./model/repair { day }
import ./model/season { days }
import ./standings
import ./workshop {
  add_season, board, checker, declare_season, invite_everyone, joined, mend_new, pass_as, passed,
  regrade_as, repairs_seen, return_as, signed_in, undo_inspection, wait_days, wait_until_late_on,
}

fn set_zone(name: Str) {
  admin = signed_in("admin")
  _ = admin.send(Server.time_zone.change(Edit.of(admin.send(Server.time_zone.current()), name)))
}

test "the thirtieth day ends at the workshop's midnight" with scenarios, test_tabs {
  play(() => {
    tab = signed_in("admin").open_tab("/rules")
    tab.click("Change time zone")
    tab.type("Time zone", "Europe/London")
    tab.click("Save")
    expect tab.is_visible("Each day ends at midnight, Europe/London time.")
    tab.close()

    // The clocks go forward meanwhile, so 31 March ends at 23:00 UTC.
    id = mend_new(joined("ann"), "WC-1")
    pass_as(checker("cy"), id, :routine)
    wait_until_late_on(30, to_midnight: 1h + 5m)
    expect repairs_seen(signed_in("ann"), id)[0].status is :provisional
    wait(10m)
    expect repairs_seen(signed_in("ann"), id)[0].status is :secure
  })
}

test "only a coordinator sets the time zone, and only to a real one" with scenarios {
  play(() => {
    expect checker("cy").send(Server.time_zone.change(Edit.of("UTC", "Asia/Tokyo"))) fails e
      and e.kind is :forbidden
    expect signed_in("admin").send(Server.time_zone.change(Edit.of("UTC", "Narnia"))) fails e
      and e.message == "That isn't a time zone."
  })
}

test "a change of time zone doesn't make secure points provisional again" with scenarios {
  play(() => {
    id = mend_new(joined("ann"), "WC-1")
    pass_as(checker("cy"), id, :rebuild)
    wait_days(31)

    // It's 09:00 UTC on the safe date, and still 23:00 on the thirtieth day in Honolulu.
    (admin, moving) =
      (signed_in("admin"), Server.time_zone.change(Edit.of("UTC", "Pacific/Honolulu")))
    expect admin.send(moving) fails e and e.message.contains("thirty days")

    wait(1h)
    expect admin.send(moving) == "Pacific/Honolulu"
    expect regrade_as(admin, id, :quick_fix) fails e
      and e.message.contains("while its points are provisional")
    expect repairs_seen(admin, id).map(it => (it.status, it.points)) == [(:secure, 40)]
  })
}

test "a return, which could be undone afterwards, doesn't let the thirty days be reopened"
    with scenarios {
  play(() => {
    id = mend_new(joined("ann"), "WC-1")
    pass_as(checker("cy"), id, :rebuild)
    wait_days(31)
    admin = signed_in("admin")
    return_as(admin, id, each(30, 31))
    expect admin.send(Server.time_zone.change(Edit.of("UTC", "Pacific/Honolulu"))) fails e
      and e.message.contains("thirty days")
  })
}

test "a change of time zone doesn't let yesterday's inspection be undone" with scenarios {
  play(() => {
    id = mend_new(joined("ann"), "WC-1")
    pass_as(checker("cy"), id, :rebuild)
    wait_days(1)
    admin = signed_in("admin")
    _ = admin.post_call(Server.time_zone.change(Edit.of("UTC", "Pacific/Honolulu")))
    expect undo_inspection(admin, id) fails e and e.message.contains("on the day")
  })
}

test "a change of time zone doesn't stop a return from being recorded" with scenarios {
  play(() => {
    (id, cy) = (mend_new(joined("ann"), "WC-1"), checker("cy"))
    pass_as(cy, id, :rebuild)
    _ = signed_in("admin").post_call(Server.time_zone.change(Edit.of("UTC", "Pacific/Honolulu")))
    expect repairs_seen(cy, id)[0].day == 0
    return_as(cy, id, 0)
  })
}

test "a change of time zone may only turn the date back until an item is booked in" with scenarios {
  play(() => {
    (admin, has_item) = (signed_in("admin"), each(false, true))
    if has_item { _ = mend_new(admin, "WC-1") }
    _ = admin.post_call(Server.time_zone.change(Edit.of("UTC", "Pacific/Honolulu")))
    expect admin.send(Server.standings.league()).today == day(if has_item { 0 } else { -1 })
  })
}

test "a zone that's a whole day behind takes two changes" with scenarios {
  play(() => {
    invite_everyone()
    set_zone("Pacific/Kiritimati")
    _ = passed("ann", "WC-1", :tricky)
    expect set_zone("Pacific/Honolulu") fails e and e.message.contains("date is earlier there")
    set_zone("UTC")
    wait(1h)
    set_zone("Pacific/Honolulu")
    expect signed_in("ann").send(Server.standings.league()).today == day(0)
  })
}

test "a change of time zone may move the date on" with scenarios {
  play(() => {
    pass_as(checker("cy"), mend_new(joined("ann"), "WC-1"), :rebuild)
    wait(3h)
    admin = signed_in("admin")
    _ = admin.send(Server.time_zone.change(Edit.of("UTC", "Pacific/Auckland")))
    expect admin.send(Server.standings.league()).today == day(1)
  })
}

test "a season is ready at the workshop's midnight, and stays final if the date turns back"
    with scenarios {
  play(() => {
    // It's 22:00 in Auckland.
    (admin, id) = (signed_in("admin"), add_season(days("January", -59, -30)))
    _ = admin.send(Server.time_zone.change(Edit.of("UTC", "Pacific/Auckland")))
    expect declare_season(id) fails e and e.message.contains("thirty days")
    wait(2h)
    declare_season(id)
    _ = admin.send(Server.time_zone.change(Edit.of("Pacific/Auckland", "UTC")))
    expect board(id).season?.stage == :final
  })
}
