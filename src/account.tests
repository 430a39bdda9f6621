import test_tabs { open_tab }
import server/scenarios { anonymous }
import ./main { play }
import ./office { hire, sign_in_by_form }

test "signing in takes the right password, which its owner can change" with scenarios, test_tabs {
  play(() => {
    (_, tab) = (hire("ann"), open_tab("/"))
    sign_in_by_form(tab, "ann", "a-wrong-one")
    expect tab.is_visible("Those details don't match an account.")
    sign_in_by_form(tab, "ann", "a-password")
    tab.visit("/account")
    tab.type("Current password", "a-password")
    tab.type("New password", "another-password")
    tab.click("Change password")
    expect tab.is_visible("Your password has been changed.")
  })
}

test "nobody joins without an invitation" with scenarios {
  play(() => {
    joining = `{"name":"Mal","email":"mal@example.com","password":"a-password"}`
    expect anonymous().post("/_calls/account/join", joining).status() >= 400
    expect anonymous().send(Server.account.sign_in("mal@example.com", "a-password")) fails _
  })
}
