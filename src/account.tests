import test_tabs { open_tab }
import server/scenarios { anonymous, checkpoint }
import ./helpers/accounts { invited, signed_in }
import ./helpers/forms { sign_in_by_form }
import ./helpers/inbox { mailed }
import ./main { play }

test "signing in takes the right password, which its owner can change" with scenarios, test_tabs {
  play(() => {
    (_, tab) = (invited("ann"), open_tab("/"))
    sign_in_by_form(tab, "ann", "a-wrong-one")
    expect tab.is_visible("Those details don't match an account.")
    sign_in_by_form(tab, "ann", "a-password")
    tab.visit("/account")
    tab.type("Current password", "a-password")
    tab.type("New password", "another-password")
    tab.click("Change password")
    expect tab.is_visible("Your password has been changed.")
  })
}

test "a call to join is refused, with a code or without, and mails nothing" with scenarios {
  code: Text? = each(none, some(""), some("123456"))
  play(() => {
    since = checkpoint()
    reply = anonymous().post_call(Server.account.join("Zed", "zed@example.com", "a-password", code))
    expect reply.status() == 403 and reply.contains("You need an invitation to join.")
    expect mailed(since).is_empty()
    expect anonymous().send(Server.account.sign_in("zed@example.com", "a-password")) fails _
  })
}

test "a password isn't changed without the current one" with scenarios, test_tabs {
  play(() => {
    tab = invited("Ann").0.open_tab("/account")
    tab.type("Current password", "a-wrong-one")
    tab.type("New password", "another-password")
    tab.click("Change password")
    expect tab.is_visible("That isn't your current password.")
    expect signed_in("Ann").send(Server.account.my_name()) == "Ann"
  })
}
