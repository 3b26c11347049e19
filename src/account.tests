import test_tabs { css, open_tab }
import server/scenarios { anonymous }
import ./main { play }
import ./scenes { invited, sign_in_by_form, signed_in }

test "signing in takes the right password, which its owner can change" with scenarios, test_tabs {
  play(() => {
    (_, tab) = (invited("ann"), open_tab("/"))
    sign_in_by_form(tab, "ann", "a-wrong-one")
    expect tab.is_visible("Those details don't match an account.")
    sign_in_by_form(tab, "ann", "a-password")
    tab.visit("/account")
    tab.type("Current password", "a-password")
    tab.type("New password", "another-password")
    tab.click("Change password")
    expect tab.is_visible("Your password has been changed.")
  })
}

test "someone who wasn't invited can't sign in" with scenarios {
  play(() => {
    expect anonymous().send(Server.account.sign_in("bo@example.com", "a-password")) fails e
      and e.message == "Those details don't match an account."
  })
}

test "the first manager gives their own name" with scenarios, test_tabs {
  play(() => {
    tab = signed_in("admin").open_tab("/account")
    tab.type("Your name", "Meg Ortiz")
    tab.click("Change name")
    expect tab.has_text(css(".shell > header"), "Meg Ortiz")
  })
}
