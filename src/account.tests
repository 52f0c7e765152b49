// Scenes get their users from `joined` and `signed_in`, and from people.tests.
import test_tabs { BrowserTab, open_tab }
import server/scenarios {
  Checkpoint, TestClient, anonymous, as_user, becomes_true, checkpoint, last_as_reply, wait,
}
import ./examples { answer, maya, open_test, presence_test }
import ./main { play }
import ./people { invited }
import ./results

// `Server.FILE.NAME(…)` makes the call that the page would. A client's `send` sends it and returns
// the result, or fails as it would on the page. `post_call` returns the whole reply.
pub fn joined(name: Str) -> TestClient { invited(name).0 }

// Returns the code in the newest mail to them, which starts with a link that ends in it.
pub fn mailed_code(name: Str, since: Checkpoint) -> Text {
  to_them: Text = "MAIL {name.lower_ascii()}@example.com"
  expect becomes_true(20s, () => not since.outgoing_calls(to_them).is_empty())
  line = copy last_as_reply(since.outgoing_calls(to_them)).body.lines()[0]
  Text(line.cut('#').1 else line)
}

// The settings in `play` add an admin, who is `signed_in("admin")`.
pub fn signed_in(name: Str) -> TestClient {
  signing_in = Server.account.sign_in("{name}@example.com", "a-password")
  as_user(name).with_login(anonymous().post_call(signing_in))
}

pub fn sign_in_by_form(tab: BrowserTab, name: Str, password: Str) {
  tab.type("Email", "{name}@example.com")
  tab.type("Password", password)
  tab.click("Sign in")
}

test "signing in takes the right password, which its owner can change" with scenarios, test_tabs {
  play(() => {
    (_, tab) = (joined("ann"), open_tab("/"))
    sign_in_by_form(tab, "ann", "a-wrong-one")
    expect tab.is_visible("Those details don't match an account.")
    sign_in_by_form(tab, "ann", "a-password")
    tab.visit("/account")
    tab.type("Current password", "a-password")
    tab.type("New password", "another-password")
    tab.click("Change password")
    expect tab.is_visible("Your password has been changed.")
  })
}

test "a stranger can't join, and answers a case only once a senior has invited them"
    with scenarios, test_tabs {
  play(() => {
    (sue, _) = invited("sue", :senior)
    (id, ids) = open_test(sue, presence_test(), [maya()])
    (everyone, since, tab) = (sue.send(Server.people.list()), checkpoint(), open_tab("/"))

    // This is what the earlier page sent, first to ask for a code and then to bring it.
    details = `"name":"Ann","email":"ann@example.com","password":"a-password"`
    code = each("null", `"123456"`)
    reply = anonymous().post("/_calls/account/join", "\{{details},\"code\":{code}}")
    expect reply.status() == 403 and reply.contains("You need an invitation")
    expect anonymous().send(Server.account.sign_in("ann@example.com", "a-password")) fails _
    wait(1m)
    expect since.outgoing_calls("MAIL ann@example.com").is_empty()
    expect sue.send(Server.people.list()) == everyone
    expect not tab.is_visible("Create an account")
    expect tab.is_visible("New here? Ask a senior for an invitation.")

    sue.send(Server.people.invite("Ann", "ann@example.com", :junior))
    tab.visit("/reset#{mailed_code("ann", since)}")
    tab.type("Password", "a-password")
    tab.click("Set password")
    tab.click("Sign in with it")
    sign_in_by_form(tab, "ann", "a-password")
    expect tab.is_visible("Maya")
    answer(signed_in("ann"), id, ids[0], [true, true, true], true, [[329, 90_000, 10]])
    expect sue.send(Server.results.report(id)).juniors.map(it => it.name) == ["Ann"]
  })
}
