// Scenes get the admin from `signed_in`, and everyone else from `invited`, in people.tests.
import test_tabs { BrowserTab, css, open_tab }
import server/scenarios {
  Checkpoint, TestClient, anonymous, as_user, becomes_true, checkpoint, last_as_reply,
}
import ./main { play }
import ./people { invited }
import ./reset

// Returns the code in the newest mail to them, which starts with a link that ends in it.
pub fn mailed_code(name: Str, since: Checkpoint) -> Text {
  to_them: Text = "MAIL {name.lower_ascii()}@example.com"
  expect becomes_true(20s, () => not since.outgoing_calls(to_them).is_empty())
  line = copy last_as_reply(since.outgoing_calls(to_them)).body.lines()[0]
  Text(line.cut('#').1 else panic("it's a link with a code"))
}

// The settings in `play` add an admin, who is `signed_in("admin")`.
pub fn signed_in(name: Str) -> TestClient {
  signing_in = Server.account.sign_in("{name}@example.com", "a-password")
  as_user(name).with_login(anonymous().post_call(signing_in))
}

pub fn sign_in_by_form(tab: BrowserTab, name: Str, password: Str) {
  tab.type("Email", "{name}@example.com")
  tab.type("Password", password)
  tab.click("Sign in")
}

test "signing in takes the right password, which its owner can change" with scenarios, test_tabs {
  play(() => {
    (_, tab) = (invited("ann"), open_tab("/"))
    sign_in_by_form(tab, "ann", "a-wrong-one")
    expect tab.is_visible("Those details don't match an account.")
    sign_in_by_form(tab, "ann", "a-password")
    tab.visit("/account")
    tab.type("Current password", "a-password")
    tab.type("New password", "another-password")
    tab.click("Change password")
    expect tab.is_visible("Your password has been changed.")
  })
}

test "the sign-in screen offers no way to join" with scenarios, test_tabs {
  play(() => {
    expect open_tab("/").texts(css("main :is(a, button)"))
      == ["How Much Did We Miss", "Sign in", "Forgot your password?"]
  })
}

test "a request to join is understood as it has always been spelled, and refused" with scenarios {
  play(() => {
    request = `{"name":"Ann","email":"ann@example.com","password":"a-password","code":null}`
    reply = anonymous().post("/_calls/account/join", request)
    expect reply.status() == 403 and reply.contains("You need an invitation to join.")
  })
}

test "a stranger gets no account and no mail, by joining or by a reset" with scenarios {
  play(() => {
    since = checkpoint()
    code: Text? = each(none, some("123456"))
    joining = Server.account.join("Ann", "anm@example.com", "a-password", code)
    expect anonymous().send(joining) fails e
      and (e.kind, e.message) == (:forbidden, "You need an invitation to join.")
    anonymous().send(Server.reset.send_link("anm@example.com"))
    scenarios.wait(1m)

    expect since.outgoing_calls("MAIL").is_empty()
    expect signed_in("admin").send(Server.people.list()).map(it => it.name) == ["Admin"]
    expect anonymous().send(Server.account.sign_in("anm@example.com", "a-password")) fails _
  })
}

test "someone who is invited sets a password and signs in" with scenarios, test_tabs {
  play(() => {
    (lee, since) = (invited("Lee", :lead).0, checkpoint())
    lee.send(Server.people.invite("Ann", "ann@example.com", :auditor))
    tab = open_tab("/reset#{mailed_code("ann", since)}")
    tab.type("Password", "her-own-password")
    tab.click("Set password")
    tab.click("Sign in with it")
    sign_in_by_form(tab, "ann", "her-own-password")
    expect tab.texts(css("h1")) == ["Your work"]
  })
}
