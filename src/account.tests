import test_tabs { open_tab }
import server/scenarios { anonymous }
import ./helpers/accounts { joined, sign_in_by_form }
import ./helpers/checks { refusal }
import ./helpers/scenes { decided_north }
import ./main { play }

test "signing in takes the right password, which its owner can change" with scenarios, test_tabs {
  play(() => {
    (_, tab) = (joined("ann"), open_tab("/"))
    sign_in_by_form(tab, "ann", "a-wrong-one")
    expect tab.is_visible("Those details don't match an account.")
    sign_in_by_form(tab, "ann", "a-password")
    tab.visit("/account")
    tab.type("Current password", "a-password")
    tab.type("New password", "another-password")
    tab.click("Change password")
    expect tab.is_visible("Your password has been changed.")
  })
}

test "someone who signs out sees no ballot, and isn't offered an account"
    with scenarios, test_tabs {
  play(() => {
    mill = decided_north()
    tab = mill.tab(mill.bo)
    tab.click("Account menu")
    tab.click("Sign out")
    tab.visit("/ballots/{mill.id}")
    expect not tab.screen().contains("North") and not tab.is_visible("Create an account")
    expect tab.is_visible("New here? Ask your traffic officer for an invitation.")
  })
}

test "a call to join is refused, with or without a code, and saves and mails nothing"
    with scenarios {
  play(() => {
    joining = Server.account.join("Di", "di@example.com", "a-password", each(none, "", "a-code"))
    expect refusal(() => anonymous().send(joining), kind: :forbidden)
      == "You need an invitation to join."
    expect anonymous().send(Server.account.sign_in("di@example.com", "a-password")) fails _
  })
}
