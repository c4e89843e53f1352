// Signing in. A scene's admin is `signed_in`, and everyone else is `invited`, in people.tests.
import test_tabs { BrowserTab, css, open_tab }
import server/scenarios {
  Checkpoint, Reply, TestClient, anonymous, as_user, becomes_true, checkpoint, last_as_reply,
}
import ./main { play }
import ./people { invited }

fn post_join(name: Str, code: Text?) -> Reply {
  anonymous().post_call(Server.account.join(name, "{name}@example.com", "a-password", code))
}

// Returns the code that ends the link in the newest mail to them.
pub fn mailed_code(name: Str, since: Checkpoint) -> Text {
  to_them: Text = "MAIL {name.lower_ascii()}@example.com"
  expect becomes_true(20s, () => not since.outgoing_calls(to_them).is_empty())
  line = copy last_as_reply(since.outgoing_calls(to_them)).body.lines()[0]
  Text(line.cut('#').1 else panic("a mail starts with its link"))
}

// The settings in `play` add an admin, who is `signed_in("admin")`.
pub fn signed_in(name: Str) -> TestClient {
  signing_in = Server.account.sign_in("{name}@example.com", "a-password")
  as_user(name).with_login(anonymous().post_call(signing_in))
}

pub fn sign_in_by_form(tab: BrowserTab, name: Str, password: Str) {
  tab.type("Email", "{name}@example.com")
  tab.type("Password", password)
  tab.click("Sign in")
}

test "signing in takes the right password, which its owner can change" with scenarios, test_tabs {
  play(() => {
    (_, tab) = (invited("ann"), open_tab("/"))
    expect tab.is_visible("Em Dia") and tab.is_visible("Português")
    sign_in_by_form(tab, "ann", "a-wrong-one")
    expect tab.is_visible("Those details don't match an account.")
    sign_in_by_form(tab, "ann", "a-password")
    tab.visit("/account")
    tab.type("Current password", "a-password")
    tab.type("New password", "another-password")
    tab.click("Change password")
    expect tab.is_visible("Your password has been changed.")
  })
}

test "nobody joins without an invitation, even with a code" with scenarios {
  play(() => {
    expect post_join("bo", each("", "123456")).contains("You need an invitation")
    expect anonymous().send(Server.account.sign_in("bo@example.com", "a-password")) fails _
  })
}

test "a visitor can't create an account, by the page or by a call" with scenarios, test_tabs {
  play(() => {
    (tab, since) = (open_tab("/"), checkpoint())
    expect tab.texts(css(".sign-in :is(a, button)")) == ["Sign in", "Forgot your password?"]
    expect not tab.is_visible("Create an account")
    reply = post_join("ann", none)
    expect reply.status() == 403 and reply.contains("You need an invitation to join.")
    scenarios.wait(1m)
    expect since.outgoing_calls("MAIL ann@example.com").is_empty()
  })
}
