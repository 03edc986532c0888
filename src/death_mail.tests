import calls { Seen }
import tasks
import test_tabs
import server/scenarios { checkpoint, set_peer, wait }
import ./account { signed_in }
import ./crew { Crew, days_ago, gather, on_the_brink }
import ./main { play }
import ./people { id_of }
import ./relay { Letter, letters_since, restore_relay, stop_relay, stopped }
import ./reports { ShownRuling, filing }
import ./saved
import ./strikes
import ./takedowns { put_back_as, take_down_as }
import ./warnings

// The tip stays dead for long enough that its mail can go out.
fn kill_and_revive(edit crew: Crew) {
  fatal = crew.kill_tip()
  wait(5s)
  crew.member("bo").send(Server.reports.withdraw(fatal))
}

test "only those who saved a tip are mailed when it dies, with its date and a link" with scenarios {
  play(() => {
    var crew = gather()
    crew.member("ann").send(Server.saved.set_wants_mail(true))
    crew.fly("bo-900 cy-900")
    wait(1m)
    expect letters_since(crew.since) == [
      Letter {
        to: "sam",
        sender: "Does This Tip Still Work? <app@example.com>",
        subject: "A tip that you saved has stopped working",
        text: """
          Gate

          Members' reports say that this stopped working on 2024-09-12. Before you count on it, see the latest at https://app.example/tips/{crew.tip}

          You can turn these emails off at https://app.example/account

          """,
      },
    ]
  })
}

test "one that the relay refuses isn't tried again, and counts as sent" with scenarios {
  play(() => {
    var crew = gather()
    crew.fly("bo-9")
    cy = crew.member("cy")
    set_peer("smtp", :status(550))
    var fatal = crew.fly("cy-8")
    crew.since = checkpoint()
    restore_relay()
    expect crew.news() == ["warning"] and crew.mail().is_empty()

    cy.send(Server.reports.withdraw(fatal))
    fatal = crew.fly("cy-8")
    expect crew.news() == ["warning"] and crew.mail(after: 15m).is_empty()

    crew.member("sam").send(Server.warnings.dismiss(crew.tip, 2))
    cy.send(Server.reports.withdraw(fatal))
    crew.fly("cy-8")
    expect crew.mail(after: 15m) == [stopped]
  })
}

test "the mail goes out even if the server crashes or its relay fails" with scenarios {
  play(() => {
    var crew = on_the_brink()
    failure = filing(crew.tip, "{days_ago(24)}", :failed)
    same_call = crew.member("bo").with_header("idempotency-key", "k1")
    _ = simulate(() => {
      _ = same_call.post_call(failure)
      wait(2s)
    })

    _ = same_call.send(failure)
    expect crew.mail(after: 16m).has(stopped)
  })
}

test "a tip that dies again within 30 days is only mailed to those who dismissed it"
    with scenarios {
  play(() => {
    var crew = on_the_brink()
    for _ in 0..3 { kill_and_revive(edit crew) }
    expect crew.mail(after: 1m) == [stopped]
    crew.member("sam").send(Server.warnings.dismiss(crew.tip, 3))
    kill_and_revive(edit crew)
    expect crew.mail(after: 1m) == [stopped, stopped]

    crew.let_pass(24h * 30)
    crew.kill_tip()
    expect crew.mail(after: 1m) == [stopped, stopped, stopped]
  })
}

test "a death that a member had turned mail off for doesn't silence the next" with scenarios {
  play(() => {
    var crew = on_the_brink()
    crew.member("sam").send(Server.saved.set_wants_mail(false))
    kill_and_revive(edit crew)
    crew.member("sam").send(Server.saved.set_wants_mail(true))
    crew.kill_tip()
    expect crew.mail(after: 1m) == [stopped]
  })
}

test "a death whose mail was dropped doesn't silence the next" with scenarios {
  play(() => {
    var crew = on_the_brink()
    (admin, is_disabled) = (signed_in("admin"), each(true, false))
    sam_id = id_of(admin, "sam")
    stop_relay()
    fatal = crew.kill_tip()
    wait(2s)
    admin.send(Server.people.set_disabled(sam_id, is_disabled))
    if not is_disabled { take_down_as(admin, crew.tip) }
    restore_relay()
    crew.member("bo").send(Server.reports.withdraw(fatal))
    admin.send(Server.people.set_disabled(sam_id, false))
    if not is_disabled { put_back_as(admin, crew.tip) }
    expect crew.mail(after: 1m).is_empty()

    crew.kill_tip()
    expect crew.mail(after: 1m) == [stopped]
  })
}

test "a tip that dies every 20 days is mailed every 40" with scenarios {
  play(() => {
    var crew = on_the_brink()
    for mails in [1, 1, 2, 2, 3] {
      kill_and_revive(edit crew)
      expect crew.mail(after: 1m).size == mails
      crew.let_pass(24h * 20)
    }
  })
}

test "no mail goes to a member who has turned it off, or been disabled" with scenarios, test_tabs {
  play(() => {
    var crew = on_the_brink()
    admin = signed_in("admin")
    if each(true, false) {
      tab = crew.member("sam").open_tab("/account")
      tab.click("Email me when a saved tip stops working, or works again")
      tab.reload()
      expect not tab.is_checked("Email me when a saved tip stops working, or works again")
    } else {
      admin.send(Server.people.set_disabled(id_of(admin, "sam"), true))
    }

    crew.kill_tip()
    expect crew.mail(after: 1m).is_empty()
  })
}

test "a mail that was held up is dropped if the tip is no longer saved" with scenarios {
  play(() => {
    var crew = on_the_brink()
    is_still_saved = each(true, false)
    stop_relay()
    crew.kill_tip()
    wait(1m)
    crew.save("sam", is_saved: is_still_saved)
    crew.since = checkpoint()
    restore_relay()
    expect crew.mail().size == Int(is_still_saved)
  })
}

test "a mail that was held up isn't sent if the tip has come back, until it dies again"
    with scenarios {
  play(() => {
    var crew = on_the_brink()
    stop_relay()
    signed_in("admin").send(Server.strikes.strike(crew.kill_tip(), "False"))
    restore_relay()
    expect crew.mail().is_empty()
    crew.fly("bo-23")
    expect crew.mail(after: 1m) == [stopped]
  })
}

test "a mail that was held up goes once, with the date that the page gives by then" with scenarios {
  play(() => {
    var crew = on_the_brink()
    stop_relay()
    if each(false, true) { kill_and_revive(edit crew) }
    crew.fly("bo-24 ann-50")
    restore_relay()
    expect crew.mail() == [stopped]
    expect letters_since(crew.since)[0].text.contains("stopped working on 2027-01-10")
  })
}

test "a mail outlasts a relay that's down for weeks" with scenarios {
  set_time_limit(2m)
  play(() => {
    var crew = on_the_brink()
    stop_relay()
    crew.kill_tip()
    for _ in 0..29 { wait(24h) }
    restore_relay()
    expect crew.mail() == [stopped]
  })
}

test "a tip that died while it was down is mailed about when it's put back, and only once"
    with scenarios {
  play(() => {
    var crew = on_the_brink()
    admin = signed_in("admin")
    false_success = crew.fly("ann+9")
    crew.kill_tip()
    take_down_as(admin, crew.tip)
    admin.send(Server.strikes.strike(false_success, "False"))
    expect crew.mail(after: 1m).is_empty()
    put_back_as(admin, crew.tip)
    expect crew.mail(after: 1m) == [stopped]

    take_down_as(admin, crew.tip)
    wait(each(1m, 24h * 31))
    put_back_as(signed_in("admin"), crew.tip)
    expect crew.mail(after: 1m) == [stopped]
  })
}

test "a member who saves a tip just as it dies is both warned and mailed, or neither"
    with scenarios {
  play(() => {
    var crew = on_the_brink()
    (ann, bo, sam, tip) = (crew.member("ann"), crew.member("bo"), crew.member("sam"), copy crew.tip)
    _ = simulate(only: [], () => tasks.map_index(3, i => match i {
      0 => { _ = bo.send(filing(tip, "{days_ago(24)}", :failed)) }
      1 => ann.send(Server.saved.set(tip, true))
      else => sam.send(Server.warnings.dismiss(tip, 0))
    }))

    expect crew.mail("ann", after: 1m).size == crew.news("ann").size
    expect crew.mail() == [stopped] and crew.news() == ["warning"]
    expect ann.send(Server.saved.list()).cards[0].summary.status is :dead
  })
}

test "a tip that comes and goes while its jobs are running is mailed about just once"
    with scenarios {
  play(() => {
    var crew = on_the_brink()
    (admin, success) = (signed_in("admin"), crew.fly("ann+9"))
    crew.kill_tip()
    strike = Server.strikes.strike(success, "False")
    by_admin = some(ShownRuling { by: "Admin", reason: "False" })
    _ = simulate(only: [], () => tasks.map_index(2, i => if i == 0 {
      admin.send(strike)
      admin.send(Server.strikes.restore(success, Seen.of(by_admin)))
      admin.send(strike)
    } else {
      take_down_as(admin, crew.tip)
      put_back_as(admin, crew.tip)
    }))

    expect crew.mail(after: 1m) == [stopped]
  })
}
