// Scenes get their users from `joined`, `signed_in` and `join_by_form`, and from people.tests.
import calls { ExportCall }
import tasks
import test_tabs { BrowserTab, open_tab }
import server/scenarios {
  Checkpoint, Reply, TestClient, anonymous, as_user, becomes_true, checkpoint, last_as_reply,
}
import ./main { play }
import ./old_store { OldStore, play_next_day_on }
import ./people
import ./reports { reported, reports_on }
import ./tips { illegible, posted }

// `Server.FILE.NAME(…)` makes the call that the page would. A client's `send` sends it and returns
// the result, or fails as it would on the page. `post_call` returns the whole reply.
pub fn joined(name: Str) -> TestClient {
  since = checkpoint()
  _ = post_join(name, none)
  as_user(name).with_login(post_join(name, mailed_code(name, since)))
}

// Asks for a code, and returns the call that brings it.
pub fn joining(name: UserName, email: Str) -> ExportCall<()> {
  since = checkpoint()
  anonymous().send(Server.account.join(name, email, "a-password", none))
  Server.account.join(name, email, "a-password", newest_code(since))
}

fn post_join(name: Str, code: Text?) -> Reply {
  anonymous().post_call(Server.account.join(name, "{name}@example.com", "a-password", code))
}

pub fn join_as(name: UserName, email: Str) { anonymous().send(joining(name, email)) }

pub fn mailed_code(name: Str, since: Checkpoint) -> Text {
  newest_code(since, to: "{name}@example.com")
}

// Returns the code in the newest mail, which starts with that or with a link that ends in it. Leave
// out `to` if the mail may go to another spelling of the address.
pub fn newest_code(since: Checkpoint, to: Str = "") -> Text {
  to_them: Text = "MAIL {to.lower_ascii()}".trim()
  expect becomes_true(20s, () => not since.outgoing_calls(to_them).is_empty())
  line = copy last_as_reply(since.outgoing_calls(to_them)).body.lines()[0]
  Text(line.cut('#').1 else line)
}

// The settings in `play` add an admin, who is `signed_in("admin")`.
pub fn signed_in(name: Str) -> TestClient {
  signing_in = Server.account.sign_in("{name}@example.com", "a-password")
  as_user(name).with_login(anonymous().post_call(signing_in))
}

pub fn join_by_form(tab: BrowserTab, name: Str) {
  tab.click("Create an account")
  tab.type("Email", "{name}@example.com")
  tab.type("Name", name)
  tab.type("Password", "a-password")
  since = checkpoint()
  tab.click("Join")
  tab.type("Code", mailed_code(name, since))
  tab.click("Join")
}

pub fn sign_in_by_form(tab: BrowserTab, name: Str, password: Str) {
  tab.type("Email", "{name}@example.com")
  tab.type("Password", password)
  tab.click("Sign in")
}

test "signing in takes the right password, which its owner can change" with scenarios, test_tabs {
  play(() => {
    (_, tab) = (joined("ann"), open_tab("/"))
    sign_in_by_form(tab, "ann", "a-wrong-one")
    expect tab.is_visible("Those details don't match an account.")
    sign_in_by_form(tab, "ann", "a-password")
    tab.visit("/account")
    tab.type("Current password", "a-password")
    tab.type("New password", "another-password")
    tab.click("Change password")
    expect tab.is_visible("Your password has been changed.")
  })
}

test "nobody joins without the code that was mailed to their address" with scenarios {
  play(() => {
    since = checkpoint()
    _ = post_join("ann", none)
    expect post_join("bo", mailed_code("ann", since)).contains("That code is wrong")
    expect anonymous().send(Server.account.sign_in("bo@example.com", "a-password")) fails _
  })
}

test "a visitor is welcomed, and lands where they were going once they've joined"
    with scenarios, test_tabs {
  play(() => {
    tab = open_tab("/saved")
    expect tab.is_visible("Tips collect praise for years after they stop being true.")
    join_by_form(tab, "ann")
    expect tab.is_visible("Saved tips")
    tab.click("Your account")
    tab.click("Sign out")
    expect tab.is_visible("Sign in") and not tab.is_visible("Saved tips")
  })
}

test "a name that looks blank, or has a control character, is refused" with scenarios {
  play(() => {
    name: UserName = each(illegible)
    expect join_as(name, "ann@example.com") fails e and e.field == "name"
    inviting = Server.people.invite(name, "bo@example.com", :member)
    expect signed_in("admin").send(inviting) fails e and e.field == "name"
  })
}

test "a name that an account or an invitation has can't join or be invited" with scenarios {
  play(() => {
    (admin, role) = (signed_in("admin"), each(Role.member, :admin))
    if each(true, false) {
      join_as("Ann Lee", "ann@example.com")
    } else {
      admin.send(Server.people.invite("Ann Lee", "ann@example.com", :member))
    }

    // Neither case nor a character that can't be seen makes it another name.
    for at, name in [
      "ann lee", " AnnLee ", "Ann Lee\u{200E}", "Ann Lee\u{FE0F}", "A\u{34F}nn Lee",
      "Ann Lee\u{3164}", "Ann Lee\u{E0100}", "Ann Lee\u{2800}", " admin ", "Admin\u{FE0E}",
    ] {
      email = "bo{at}@example.com"
      for (caller, call) in [
        (anonymous(), joining(name, email)),
        (copy admin, Server.people.invite(name, email, role)),
      ] {
        expect caller.send(call) fails e
          and e.field == "name"
          and e.message.starts_with("That name is taken.")
      }
    }

    join_as("Ann Leeds", "bo@example.com")
    expect admin.send(Server.people.list()).size == 3
  })
}

test "an invitation that's sent again can take a new name, if that's free" with scenarios {
  play(() => {
    (_, admin) = (joined("bo"), signed_in("admin"))
    for name in ["ann", "Ann", "Amy"] {
      admin.send(Server.people.invite(name, "ann@example.com", :member))
    }

    expect admin.send(Server.people.invite("Bo", "ann@example.com", :member)) fails e
      and e.field == "name"
    join_as("Ann", "cy@example.com")
    expect admin.send(Server.people.list()).map(it => it.name).sorted()
      == ["Admin", "Amy", "Ann", "bo"]
  })
}

test "nobody joins as Admin, even on a server that has none" with scenarios {
  settings: [Str] = [
    "SMTP={scenarios.mail_relay_address("smtp")}",
    "MAIL_FROM=app@example.com",
    "SITE_URL=https://app.example",
  ]

  scenarios.run(main.main, settings: settings, () => {
    expect join_as(" admin ", "ann@example.com") fails e and e.field == "name"
    join_as("Admiral", "ann@example.com")
  })
}

test "someone whose name is taken is told at that field, and joins with the same code"
    with scenarios, test_tabs {
  play(() => {
    (_, tab) = (joined("ann"), open_tab("/"))
    tab.click("Create an account")
    tab.type("Email", "amy@example.com")
    tab.type("Name", "ANN")
    tab.type("Password", "a-password")
    since = checkpoint()
    tab.click("Join")
    tab.type("Code", mailed_code("amy", since))
    tab.click("Join")
    expect tab.is_visible("That name is taken. Choose one that others can tell apart.")
    expect tab.attribute("Name", "aria-invalid") == "true"
    tab.type("Name", "Amy")
    tab.click("Join")
    expect tab.is_visible("Your account")

    office = signed_in("admin").open_tab("/people")
    office.type("Their name", "a m y")
    office.type("Their email", "bo@example.com")
    office.click("Invite")
    expect office.attribute("Their name", "aria-invalid") == "true"
  })
}

test "of two who finish joining under one name at once, just one gets in" with scenarios {
  play(() => {
    calls = [joining("Zed", "ann@example.com"), joining("Zed", "bo@example.com")]
    replies = simulate(only: [], () => tasks.map_index(2, i => anonymous().post_call(calls[i])))
    expect replies.map(reply => reply.status()).sorted() == [200, 400]
    expect signed_in("admin").send(Server.people.list()).count(it => it.name == "Zed") == 1
  })
}

test "old accounts that share a name, or an inbox too, carry on and keep it taken" with scenarios {
  (store, twin, twins_name) =
    each((OldStore.few_rules, "ann+1", "Ann"), (:odd_spellings, "amy", "Ann\u{FE0F}"))
  play_next_day_on(store, () => {
    (first, second) = (signed_in("ann"), signed_in(twin))
    tip = posted(first, "Desk")
    for member in [copy first, second] { reported(member, tip, "2027-02-01", :worked) }
    expect reports_on(first, tip).map(it => it.member).sorted() == ["Ann", twins_name]
    for name in ["ann", "Bo"] {
      expect join_as(name, "{name}2@example.com") fails e and e.field == "name"
    }
  })
}

test "an old invitation whose name looks blank can be sent again" with scenarios {
  play_next_day_on(:odd_spellings, () => {
    since = checkpoint()
    signed_in("admin").send(Server.people.invite("\u{3164}", "cy@example.com", :member))
    expect not mailed_code("cy", since).is_empty()
  })
}
