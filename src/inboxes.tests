import tasks
import test_tabs { open_tab }
import unicode
import server/scenarios { anonymous, checkpoint, kill, start, wait }
import ./account { join_as, joined, joining, mailed_code, newest_code, signed_in }
import ./main { play }
import ./old_store { play_next_day_on, play_on }
import ./people { id_of }
import ./relay { letters_since }
import ./reports { reported }
import ./reset
import ./saved
import ./tips { posted }

test key {
  "ann@example.com"        => "ann@example.com"
  "Ann+Tips+2@Example.COM" => "ann@example.com"
  "ann+@example.com"       => "ann@example.com"
  "+ann@example.com"       => "@example.com"
  "ÅSA.lee@example.org"    => "åsa.lee@example.org"
  "Åsa@Bücher.example"     => "åsa@xn--bcher-kva.example"
  "mia@\u{FF45}xample.com" => "mia@example.com"
}

fn addresses() -> List<Text> {
  signed_in("admin").send(Server.people.list()).map(it => it.email).sorted()
}

test "a first address with a plus is used as it was typed" with scenarios {
  play(() => {
    join_as("Ann", "ann+tips@example.com")
    (ann, bo, cy) = (signed_in("ann+tips"), joined("bo"), joined("cy"))
    expect anonymous().send(Server.account.sign_in("ann@example.com", "a-password")) fails _
    tip = posted(bo, "Gate")
    ann.send(Server.saved.set(tip, true))
    since = checkpoint()
    for member in [bo, cy] { reported(member, tip, "2027-02-01", :failed) }
    wait(1m)
    expect letters_since(since).map(it => it.to) == ["ann+tips"]
  })
}

test "an inbox that has an account or an invitation can't join or be invited" with scenarios {
  play(() => {
    admin = signed_in("admin")
    if each(true, false) {
      join_as("Ann", "ann+tips@example.com")
      admin.send(Server.people.set_disabled(id_of(admin, "ann+tips"), each(false, true)))
    } else {
      admin.send(Server.people.invite("Ann", "ann+tips@example.com", :member))
    }

    for email in ["Ann@example.com", "ann+1@example.com"] {
      with_code = joining("Amy", email)
      expect anonymous().send(with_code) fails e and e.field == "email"
    }

    inviting = Server.people.invite("Amy", "ann+2@example.com", :member)
    expect admin.send(inviting) fails e and e.field == "email"
    join_as("Anna", "anna@example.com")
    join_as("Other Ann", "ann@example.org")
    expect addresses()
      == ["admin@example.com", "ann+tips@example.com", "ann@example.org", "anna@example.com"]
  })
}

test "someone who's joining is only told that their inbox is taken once they give the code"
    with scenarios, test_tabs {
  play(() => {
    (_, tab, since) = (joined("ann"), open_tab("/"), checkpoint())
    refusal = "That inbox already has an account or an invitation."
    tab.click("Create an account")
    tab.type("Email", "ann+1@example.com")
    tab.type("Name", "Amy")
    tab.type("Password", "a-password")
    tab.click("Join")
    expect tab.is_visible("We've emailed you a code.")
    tab.type("Code", "123456")
    tab.click("Join")
    expect tab.screen().contains("That code is wrong") and not tab.is_visible(refusal)
    tab.type("Code", mailed_code("ann+1", since))
    tab.click("Join")
    expect tab.is_visible(refusal)
  })
}

test "an invitation can be sent again, even an old one that shares an inbox and a name"
    with scenarios {
  play_on(:few_rules, () => {
    (admin, (name, box)) = (signed_in("admin"), each(("Cy", "cy+1"), ("Ann", "ann+2")))
    for _ in 0..2 {
      since = checkpoint()
      admin.send(Server.people.invite(name, "{box}@example.com", :member))
      _ = mailed_code(box, since)
    }
  })
}

test "withdrawing an invitation frees its inbox" with scenarios {
  play(() => {
    admin = signed_in("admin")
    admin.send(Server.people.invite("Ann", "ann+1@example.com", :member))
    admin.send(Server.people.withdraw(id_of(admin, "ann+1")))
    join_as("Ann", "ann@example.com")
  })
}

test "of those who join or are invited with one inbox at once, just one gets in" with scenarios {
  play(() => {
    admin = signed_in("admin")
    calls = [joining("Ann", "ann@example.com"), joining("Amy", "ann+1@example.com")]
    replies = simulate(only: [], () => tasks.map_index(3, i => if i < 2 {
      anonymous().post_call(calls[i])
    } else {
      admin.post_call(Server.people.invite("Al", "ann+2@example.com", :member))
    }))

    expect replies.map(reply => reply.status()).sorted() == [200, 400, 400]
    expect addresses().size == 2
  })
}

test "the settings can add another admin, whoever has that inbox or name" with scenarios {
  play(() => {
    _ = joined("ann")
    kill()
    start(["ADMIN_EMAIL=ann+admin@example.com"])
    everyone = signed_in("ann+admin").send(Server.people.list())
    expect everyone.map(it => it.name).sorted() == ["Admin", "Admin", "ann"]
  })
}

test "a domain that isn't plain ASCII can't join or be invited, and is told how to spell it"
    with scenarios {
  play(() => {
    admin = signed_in("admin")
    join_as("Mia", "mia@example.com")
    since = checkpoint()
    for email in ["max@bücher.example", "mia@\u{FF45}xample.com"] {
      for (caller, call) in [
        (anonymous(), Server.account.join("Max", email, "a-password", none)),
        (copy admin, Server.people.invite("Max", email, :member)),
      ] {
        expect caller.send(call) fails e and e.field == "email" and e.message.contains("ASCII")
      }
    }

    wait(1m)
    expect since.outgoing_calls("MAIL").is_empty()
    join_as("Max", "max@xn--bcher-kva.example")
    join_as("Åsa", "åsa@example.com")
    expect addresses()
      == ["admin@example.com", "max@xn--bcher-kva.example", "mia@example.com", "åsa@example.com"]
  })
}

test "an old account with such a domain still signs in, and can reset its password" with scenarios {
  play_next_day_on(:odd_spellings, () => {
    email = each("max@bücher.example", "tom@bücher.example", "mia@\u{FF45}xample.com")
    anonymous().send(Server.account.sign_in(email, "a-password"))
    since = checkpoint()
    anonymous().send(Server.reset.send_link(email))
    anonymous().send(Server.reset.set_password(newest_code(since), "another-password"))
    anonymous().send(Server.account.sign_in(email, "another-password"))
  })
}

test "an old invitation with such a domain can be sent again, and accepted" with scenarios {
  play_next_day_on(:odd_spellings, () => {
    since = checkpoint()
    signed_in("admin").send(Server.people.invite("Zoe", "zoe@bücher.example", :member))
    anonymous().send(Server.reset.set_password(newest_code(since), "a-password"))
    anonymous().send(Server.account.sign_in("zoe@bücher.example", "a-password"))
  })
}

// Ways to write a letter that a domain name takes for that letter.
type Style = plain | capital | decomposed | full_width | circled | bold

fn Style.write(self, letter: Char) -> Text {
  first = match self {
    :plain => return "{letter}"
    :capital => return unicode.upper("{letter}")
    :decomposed => return unicode.nfd("{letter}")
    :full_width => '\u{FF41}'
    :circled => '\u{24D0}'
    :bold => '\u{1D41A}'
  }

  if letter is not 'a'..='z' { return "{letter}" }
  "{Char.of(Int(first) + Int(letter) - 'a') else never}"
}

// The styles are used in turn.
data Attempt { styles: [Style; 3], is_from_ascii: Bool, is_invited: Bool }
type Attempts = List<Attempt> where it.size <= 3

fn respelled(domain: Str, styles: [Style]) -> Text {
  var written = "", at = 0
  for letter in domain.chars {
    written.add(styles[at % styles.size].write(letter))
    at += 1
  }

  written
}

// Tries each spelling, and last the plain ASCII one. Returns how many accounts that added.
fn accounts_gained(attempts: [Attempt], mailbox: Str, domain: Str, in_ascii: Str) -> Int {
  (admin, before) = (signed_in("admin"), addresses().size)
  last = Attempt { styles: [:plain; 3], is_from_ascii: true, is_invited: false }
  for at, attempt in attempts + [last] {
    spelling = respelled(if attempt.is_from_ascii { in_ascii } else { domain }, attempt.styles)
    (name, email) = ("Try {at}", "{mailbox}@{spelling}")
    _ = (if attempt.is_invited {
      admin.send(Server.people.invite(name, email, :member))
    } else {
      join_as(name, email)
    }) catch refusal {
      expect refusal.field == "email" or refusal.code is "taken" | "invited"
    }

    wait(11m)  // An address is only mailed so often.
  }

  addresses().size - before
}

test "however its domain is spelled, an inbox gets just one account" (attempts: Attempts)
    with scenarios {
  (mailbox, domain, in_ascii) =
    each(("max", "bücher.example", "xn--bcher-kva.example"), ("mia", "example.com", "example.com"))
  if each(true, false) {
    play(() => {
      expect accounts_gained(attempts, mailbox, domain, in_ascii) == 1
    })
  } else {
    play_next_day_on(:odd_spellings, () => {
      expect accounts_gained(attempts, mailbox, domain, in_ascii) == 0
    })
  }
}
