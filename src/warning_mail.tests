import calls { Seen }
import tasks
import test_tabs
import server/scenarios { Checkpoint, checkpoint, last_as_reply, wait }
import ./account { signed_in }
import ./main { play }
import ./people { id_of }
import ./reports
import ./saved
import ./strikes
import ./takedowns { put_back_as, take_down_as }
import ./warnings { Brink, on_the_brink }

fn mails_since(since: Checkpoint, prefix: Str = "MAIL ann@example.com") -> Int {
  wait(1m)
  since.outgoing_calls(prefix).size
}

// The tip stays dead for long enough that its mail can go out.
fn kill_and_revive(brink: Brink) {
  fatal = brink.kill_tip()
  wait(5s)
  brink.cy.send(Server.reports.withdraw(fatal))
}

test "only those who saved a tip are mailed when it dies, with its date and a link" with scenarios {
  play(() => {
    brink = on_the_brink()
    brink.bo.send(Server.saved.set_wants_mail(true))
    since = checkpoint()
    brink.kill_tip()
    expect mails_since(since) == 1 and mails_since(since, "MAIL") == 1
    mail = last_as_reply(since.outgoing_calls("MAIL"))
    expect mail.contains("Gate") and mail.contains("stopped working on 2027-02-01")
    expect mail.contains("https://app.example/tips/{brink.tip}")
  })
}

test "the mail goes out even if the server crashes or its relay fails" with scenarios {
  play(() => {
    brink = on_the_brink()
    (filing, since) = (reports.filing(brink.tip, "2027-02-05", :failed), checkpoint())
    same_call = brink.cy.with_header("idempotency-key", "k1")
    _ = simulate(() => {
      _ = same_call.post_call(filing)
      wait(2s)
    })

    _ = same_call.send(filing)
    wait(15m)
    expect mails_since(since) >= 1
  })
}

test "a tip that dies again within 30 days is only mailed to those who dismissed it"
    with scenarios {
  play(() => {
    (brink, since) = (on_the_brink(), checkpoint())
    for _ in 0..3 { kill_and_revive(brink) }
    expect mails_since(since) == 1
    brink.ann.send(Server.warnings.dismiss(brink.tip, 3))
    kill_and_revive(brink)
    expect mails_since(since) == 2

    wait(24h * 30)
    Brink { ..brink, cy: signed_in("cy") }.kill_tip()
    expect mails_since(since) == 3
  })
}

test "a death that a member had turned mail off for doesn't silence the next" with scenarios {
  play(() => {
    (brink, since) = (on_the_brink(), checkpoint())
    brink.ann.send(Server.saved.set_wants_mail(false))
    kill_and_revive(brink)
    brink.ann.send(Server.saved.set_wants_mail(true))
    brink.kill_tip()
    expect mails_since(since) == 1
  })
}

test "a death whose mail was dropped doesn't silence the next" with scenarios {
  play(() => {
    (brink, admin, is_disabled) = (on_the_brink(), signed_in("admin"), each(true, false))
    (ann_id, since) = (id_of(admin, "ann"), checkpoint())
    scenarios.set_peer("smtp", :down)
    fatal = brink.kill_tip()
    wait(2s)
    admin.send(Server.people.set_disabled(ann_id, is_disabled))
    if not is_disabled { take_down_as(admin, brink.tip) }
    scenarios.set_peer("smtp", :ok)
    wait(15m)
    brink.cy.send(Server.reports.withdraw(fatal))
    admin.send(Server.people.set_disabled(ann_id, false))
    if not is_disabled { put_back_as(admin, brink.tip) }
    expect mails_since(since) == 0

    brink.kill_tip()
    expect mails_since(since) == 1
  })
}

test "a tip that dies every 20 days is mailed every 40" with scenarios {
  play(() => {
    (brink, since) = (on_the_brink(), checkpoint())
    for mails in [1, 1, 2, 2, 3] {
      kill_and_revive(Brink { ..brink, cy: signed_in("cy") })
      expect mails_since(since) == mails
      wait(24h * 20)
    }
  })
}

test "no mail goes to a member who has turned it off, or been disabled" with scenarios, test_tabs {
  play(() => {
    (brink, admin) = (on_the_brink(), signed_in("admin"))
    if each(true, false) {
      tab = brink.ann.open_tab("/account")
      tab.click("Email me when a saved tip stops working, or works again")
      tab.reload()
      expect not tab.is_checked("Email me when a saved tip stops working, or works again")
    } else {
      admin.send(Server.people.set_disabled(id_of(admin, "ann"), true))
    }

    since = checkpoint()
    brink.kill_tip()
    expect mails_since(since) == 0
  })
}

test "a mail that was held up is dropped if the tip is no longer saved" with scenarios {
  play(() => {
    (brink, is_still_saved) = (on_the_brink(), each(true, false))
    scenarios.set_peer("smtp", :down)
    brink.kill_tip()
    wait(1m)
    brink.ann.send(Server.saved.set(brink.tip, is_still_saved))
    since = checkpoint()
    scenarios.set_peer("smtp", :ok)
    wait(15m)
    expect mails_since(since) == Int(is_still_saved)
  })
}

test "a mail that was held up isn't sent if the tip has come back, until it dies again"
    with scenarios {
  play(() => {
    (brink, since) = (on_the_brink(), checkpoint())
    scenarios.set_peer("smtp", :down)
    signed_in("admin").send(Server.strikes.strike(brink.kill_tip(), "False"))
    scenarios.set_peer("smtp", :ok)
    wait(15m)
    expect mails_since(since) == 0
    reports.reported(brink.cy, brink.tip, "2027-02-06", :failed)
    expect mails_since(since) == 1
  })
}

test "a mail that was held up goes once, with the date that the page gives by then" with scenarios {
  play(() => {
    (brink, since) = (on_the_brink(), checkpoint())
    scenarios.set_peer("smtp", :down)
    if each(false, true) { kill_and_revive(brink) }
    brink.kill_tip()
    reports.reported(brink.bo, brink.tip, "2027-01-10", :failed)
    scenarios.set_peer("smtp", :ok)
    wait(15m)
    expect mails_since(since) == 1
    expect last_as_reply(since.outgoing_calls("MAIL")).contains("stopped working on 2027-01-10")
  })
}

test "a mail outlasts a relay that's down for weeks" with scenarios {
  set_time_limit(2m)
  play(() => {
    (brink, since) = (on_the_brink(), checkpoint())
    scenarios.set_peer("smtp", :down)
    brink.kill_tip()
    for _ in 0..29 { wait(24h) }
    scenarios.set_peer("smtp", :ok)
    wait(15m)
    expect mails_since(since) == 1
  })
}

test "a tip that died while it was down is mailed about when it's put back, and only once"
    with scenarios {
  play(() => {
    (brink, admin, since) = (on_the_brink(), signed_in("admin"), checkpoint())
    false_success = reports.reported(brink.bo, brink.tip, "2027-02-20", :worked)
    brink.kill_tip()
    take_down_as(admin, brink.tip)
    admin.send(Server.strikes.strike(false_success, "False"))
    expect mails_since(since) == 0
    put_back_as(admin, brink.tip)
    expect mails_since(since) == 1

    take_down_as(admin, brink.tip)
    wait(each(1m, 24h * 31))
    put_back_as(signed_in("admin"), brink.tip)
    expect mails_since(since) == 1
  })
}

test "a member who saves a tip just as it dies is both warned and mailed, or neither"
    with scenarios {
  play(() => {
    (brink, since) = (on_the_brink(), checkpoint())
    _ = simulate(only: [], () => tasks.map_index(3, i => match i {
      0 => { _ = brink.kill_tip() }
      1 => brink.bo.send(Server.saved.set(brink.tip, true))
      else => brink.ann.send(Server.warnings.dismiss(brink.tip, 0))
    }))

    expect mails_since(since, "MAIL bo@example.com") == brink.bo.send(Server.warnings.list()).size
    expect mails_since(since) == 1 and brink.ann.send(Server.warnings.list()).size == 1
    expect brink.bo.send(Server.saved.list()).cards[0].summary.status is :dead
  })
}

test "a tip that comes and goes while its jobs are running is mailed about just once"
    with scenarios {
  play(() => {
    (brink, admin, since) = (on_the_brink(), signed_in("admin"), checkpoint())
    success = reports.reported(brink.bo, brink.tip, "2027-02-20", :worked)
    brink.kill_tip()
    strike = Server.strikes.strike(success, "False")
    _ = simulate(only: [], () => tasks.map_index(2, i => if i == 0 {
      admin.send(strike)
      admin.send(Server.strikes.restore(success, Seen.of(some(reports.ShownRuling {
        by: "Admin",
        reason: "False",
      }))))

      admin.send(strike)
    } else {
      take_down_as(admin, brink.tip)
      put_back_as(admin, brink.tip)
    }))

    expect mails_since(since) == 1
  })
}
