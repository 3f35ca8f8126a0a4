import test_tabs { css, open_tab }
import server/scenarios { anonymous }
import ./helpers { joined, sign_in_by_form, signed_in }
import ./main { play }

test "signing in takes the right password, which its owner can change" with scenarios, test_tabs {
  play(() => {
    (_, tab) = (joined("ann"), open_tab("/"))
    sign_in_by_form(tab, "ann", "a-wrong-one")
    expect tab.is_visible("Those details don't match an account.")
    sign_in_by_form(tab, "ann", "a-password")
    tab.visit("/account")
    tab.type("Current password", "a-password")
    tab.type("New password", "another-password")
    tab.click("Change password")
    expect tab.is_visible("Your password has been changed.")
  })
}

test "a visitor can sign in, and is offered no way to create an account" with scenarios, test_tabs {
  play(() => {
    tab = open_tab("/")
    expect tab.texts(css("button, a")) == ["Sign in", "Forgot your password?"]
    expect tab.is_visible("New here? Ask the shelter's coordinator to invite you.")
  })
}

// This spells out the request, since `Server.account.join` would follow a change to its fields.
test "a call to join is refused, with a code or without" with scenarios {
  play(() => {
    for code in ["null", `""`, `"k7qm-2x9d-ht4b"`] {
      fields = `"name": "bo", "email": "bo@example.com", "password": "a-password"`
      reply = anonymous().post("/_calls/account/join", "\{{fields}, \"code\": {code}}")
      expect reply.status() == 403 and reply.contains("You need an invitation to join.")
    }

    expect anonymous().send(Server.account.sign_in("bo@example.com", "a-password")) fails _
  })
}

test "the first coordinator can give their own name" with scenarios, test_tabs {
  play(() => {
    tab = signed_in("admin").open_tab("/account")
    tab.type("Your name", "Grace")
    tab.click("Change name")
    expect signed_in("admin").send(Server.account.my_name()) == "Grace"
  })
}
