import test_tabs
import server/scenarios { wait }
import ./account { joined, signed_in }
import ./main { play }
import ./workshop { checker, look_at, mend_new, pass_as }

test "the thirtieth day ends at the workshop's midnight" with scenarios, test_tabs {
  play(() => {
    tab = signed_in("admin").open_tab("/rules")
    tab.click("Change time zone")
    tab.type("Time zone", "Europe/London")
    tab.click("Save")
    expect tab.is_visible("Each day ends at midnight, Europe/London time.")
    tab.close()

    // The clocks go forward meanwhile, so 31 March ends at 23:00 UTC.
    id = mend_new(joined("ann"), "WC-1")
    pass_as(checker("cy"), id, :routine)
    wait(24h * 30 + 13h + 55m)
    expect look_at(signed_in("ann"), id).repairs[0].status is :provisional
    wait(10m)
    expect look_at(signed_in("ann"), id).repairs[0].status is :secure
  })
}

test "only a coordinator sets the time zone, and only to a real one" with scenarios {
  play(() => {
    expect checker("cy").send(Server.time_zone.change(Edit.of("UTC", "Asia/Tokyo"))) fails e
      and e.kind is :forbidden
    expect signed_in("admin").send(Server.time_zone.change(Edit.of("UTC", "Narnia"))) fails e
      and e.message == "That isn't a time zone."
  })
}
