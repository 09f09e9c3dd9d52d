import test_tabs { css, open_tab }
import server/scenarios { anonymous, becomes_true }
import ./helpers { joined, sign_in_by_form }
import ./main { play }
import ./people
import ./school { at_school }

test "signing in takes the right password, which its owner can change" with scenarios, test_tabs {
  play(() => {
    (_, tab) = (joined("ann"), open_tab("/"))
    sign_in_by_form(tab, "ann", "a-wrong-one")
    expect tab.is_visible("Those details don't match an account.")
    sign_in_by_form(tab, "ann", "a-password")
    tab.visit("/account")
    tab.type("Current password", "a-password")
    tab.type("New password", "another-password")
    tab.click("Change password")
    expect tab.is_visible("Your password has been changed.")
  })
}

test "someone who is disabled is asked to sign in, and can't create an account"
    with scenarios, test_tabs {
  at_school(school => {
    tab = school.ann.open_tab("/things/{school.ladder}")
    school.custodian.send(Server.people.set_disabled(school.person("ann"), true))
    expect becomes_true(10s, () => tab.is_visible("Your session has ended."))
    expect tab.is_visible("New here? Ask your custodian for an invitation.")
    expect tab.texts(css(".sign-in :is(a, button)")) == ["Sign in", "Forgot your password?"]
    expect not tab.is_visible("Ladder")
  })
}

test "a request to join is refused, with or without a code, and makes no account" with scenarios {
  play(() => {
    for code in ["null", `"123456"`] {
      fields = `"name":"bo","email":"bo@example.com","password":"a-password"`
      reply = anonymous().post("/_calls/account/join", "\{{fields},\"code\":{code}}")
      expect reply.status() == 403 and reply.text_at("message") == "You need an invitation to join."
    }

    expect anonymous().send(Server.account.sign_in("bo@example.com", "a-password")) fails _
  })
}
