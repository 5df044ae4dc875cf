import test_tabs { open_tab }
import server/scenarios { anonymous, checkpoint, wait }
import ./helpers/accounts { invited }
import ./helpers/screens { sign_in_by_form }
import ./main { play }

test "signing in takes the right password, which its owner can change" with scenarios, test_tabs {
  play(() => {
    (_, tab) = (invited("ann"), open_tab("/"))
    sign_in_by_form(tab, "ann", "a-wrong-one")
    expect tab.is_visible("Those details don't match an account.")
    sign_in_by_form(tab, "ann", "a-password")
    tab.visit("/account")
    tab.type("Current password", "a-password")
    tab.type("New password", "another-password")
    tab.click("Change password")
    expect tab.is_visible("Your password has been changed.")
  })
}

test "a direct call to join is refused, makes no account and sends no mail" with scenarios {
  play(() => {
    (since, code) = (checkpoint(), each(none, some(Text("")), some(Text("k7qm-2x9d-ht4b"))))
    joining = Server.account.join("Ann", "ann@example.com", "a-password", code)
    expect anonymous().send(joining) fails e
      and e.kind is :forbidden
      and e.message == "You need an invitation to join."
    expect anonymous().send(Server.account.sign_in("ann@example.com", "a-password")) fails _
    wait(20s)
    expect since.outgoing_calls("MAIL ann@example.com").is_empty()
  })
}
