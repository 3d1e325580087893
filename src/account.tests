import test_tabs { open_tab }
import server/scenarios { anonymous, checkpoint, wait }
import ./main { play }
import ./screens { sign_in_by_form }
import ./workshop { book_in_new, joined, repairs_seen, signed_in }

test "signing in takes the right password, which its owner can change" with scenarios, test_tabs {
  play(() => {
    (_, tab) = (joined("ann"), open_tab("/"))
    sign_in_by_form(tab, "ann", "a-wrong-one")
    expect tab.is_visible("Those details don't match an account.")
    sign_in_by_form(tab, "ann", "a-password")
    tab.visit("/account")
    tab.type("Current password", "a-password")
    tab.type("New password", "another-password")
    tab.click("Change password")
    expect tab.is_visible("Your password has been changed.")
  })
}

test "someone whose session ends signs in again, and finds what they typed"
    with scenarios, test_tabs {
  play(() => {
    ann = joined("ann")
    id = book_in_new(ann, "WC-1")
    wait(24h * 30 - 10m)
    tab = ann.open_tab("/log?tag=WC-1")
    tab.type("What did you do?", "New tyre")
    wait(20m)
    expect tab.is_visible("Your session has ended.")

    sign_in_by_form(tab, "ann", "a-password")
    expect tab.value("What did you do?") == "New tyre"
    tab.click("Send for inspection")
    expect repairs_seen(signed_in("admin"), id).map(it => (it.repairer.name, it.work))
      == [("ann", "New tyre")]
  })
}

test "a request to join is refused, with or without a code" with scenarios {
  play(() => {
    (since, who) = (checkpoint(), `"name":"bo","email":"bo@example.com","password":"a-password"`)
    reply = anonymous().post("/_calls/account/join", "\{{who}{each("", `,"code":"k7qm"`)}}")
    expect reply.status() == 403 and reply.text_at("message") == "You need an invitation to join."
    wait(1m)
    expect since.outgoing_calls("MAIL").is_empty()
    expect anonymous().send(Server.account.sign_in("bo@example.com", "a-password")) fails _
  })
}

test "someone changes the name that others see" with scenarios, test_tabs {
  play(() => {
    admin = signed_in("admin")
    tab = admin.open_tab("/account")
    tab.type("Your name in the standings", " ")
    tab.click("Save name")
    expect tab.is_visible("Enter a name of up to 100 characters.")
    tab.type("Your name in the standings", "Ruth")
    tab.click("Save name")
    expect admin.send(Server.account.me()).name == "Ruth"
  })
}
