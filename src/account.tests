import test_tabs { open_tab }
import server/scenarios { Reply, anonymous, checkpoint, wait }
import ./main { play }
import ./screens { sign_in_by_form }
import ./workshop { book_in_new, joined, mailed_code, repairs_seen, signed_in }

fn post_join(name: Str, code: Text?) -> Reply {
  anonymous().post_call(Server.account.join(name, "{name}@example.com", "a-password", code))
}

test "signing in takes the right password, which its owner can change" with scenarios, test_tabs {
  play(() => {
    (_, tab) = (joined("ann"), open_tab("/"))
    sign_in_by_form(tab, "ann", "a-wrong-one")
    expect tab.is_visible("Those details don't match an account.")
    sign_in_by_form(tab, "ann", "a-password")
    tab.visit("/account")
    tab.type("Current password", "a-password")
    tab.type("New password", "another-password")
    tab.click("Change password")
    expect tab.is_visible("Your password has been changed.")
  })
}

test "someone whose session ends signs in again, and finds what they typed"
    with scenarios, test_tabs {
  play(() => {
    ann = joined("ann")
    id = book_in_new(ann, "WC-1")
    wait(24h * 30 - 10m)
    tab = ann.open_tab("/log?tag=WC-1")
    tab.type("What did you do?", "New tyre")
    wait(20m)
    expect tab.is_visible("Your session has ended.")

    sign_in_by_form(tab, "ann", "a-password")
    expect tab.value("What did you do?") == "New tyre"
    tab.click("Send for inspection")
    expect repairs_seen(signed_in("admin"), id).map(it => (it.repairer.name, it.work))
      == [("ann", "New tyre")]
  })
}

test "nobody joins without the code that was mailed to their address" with scenarios {
  play(() => {
    since = checkpoint()
    _ = post_join("ann", none)
    code = if anyone_may_join { mailed_code("ann", since) } else { "" }
    refusal = if anyone_may_join { "That code is wrong" } else { "You need an invitation" }
    expect post_join("bo", code).contains(refusal)
    expect anonymous().send(Server.account.sign_in("bo@example.com", "a-password")) fails _
  })
}

test "someone changes the name that others see" with scenarios, test_tabs {
  play(() => {
    admin = signed_in("admin")
    tab = admin.open_tab("/account")
    tab.type("Your name in the standings", " ")
    tab.click("Save name")
    expect tab.is_visible("Enter a name of up to 100 characters.")
    tab.type("Your name in the standings", "Ruth")
    tab.click("Save name")
    expect admin.send(Server.account.me()).name == "Ruth"
  })
}
