import tasks
import test_tabs { css }
import server/scenarios { TestClient, becomes_true, checkpoint, wait }
import ./account { joined, signed_in }
import ./flags
import ./main { play }
import ./people { id_of, invited }
import ./reports { reported, reports_on }
import ./saved
import ./takedowns
import ./tips { posted }
import ./summary

test "striking a false report brings a tip back, and restoring it undoes that"
    with scenarios, test_tabs {
  play(() => {
    (ann, bo, (mo, _)) = (joined("ann"), joined("bo"), invited("mo", :moderator))
    tip = posted(ann, "Gate")
    reported(ann, tip, "2027-01-01", :worked)
    reported(bo, tip, "2027-02-01", :failed)
    reported(ann, tip, "2027-02-10", :failed)
    (anns, mos) = (ann.open_tab("/tips/{tip}"), mo.open_tab("/tips/{tip}"))
    expect not anns.is_visible("Strike bo's report for Feb 1, 2027")

    mos.click("Strike bo's report for Feb 1, 2027")
    mos.type("Reason", " ")
    mos.click("Strike it")
    expect mos.is_visible("Give a reason, in up to 300 characters.")
    mos.type("Reason", "No such flight")
    mos.click("Strike it")
    expect becomes_true(
      15s,
      () => anns.is_visible("It may have stopped working on February 10, 2027."),
    )
    expect anns.is_visible("Struck by mo: No such flight") and anns.count(css(".dot")) == 2
    expect anns.texts(css(".figures dd"))[..3]
      == ["Worked on 1 of 1 trip", "Worked on 0 of 1 trip", "Worked for 0 of 1 flyer"]

    mos.click("Restore bo's report for Feb 1, 2027")
    expect mos.is_visible("No. It stopped working on February 1, 2027.")
  })
}

test "each person is offered just what the server allows them" with scenarios {
  play(() => {
    (ann, admin, (mo, _)) = (joined("ann"), signed_in("admin"), invited("mo", :moderator))
    tip = posted(ann, "Gate")
    (is_moderator, is_own, is_struck) = (each(false, true), each(false, true), each(false, true))
    caller = if is_moderator { mo } else { joined("bo") }
    id = reported(if is_own { caller } else { ann }, tip, "2027-02-01", :failed)
    if is_struck { admin.send(Server.strikes.strike(id, "False")) }

    shown = copy reports_on(caller, tip)[0]
    may_judge = is_moderator and not is_own
    (action, call, is_allowed) = match each(0..3) {
      0 => (access.ReportAction.withdraw, Server.reports.withdraw(id), is_own and not is_struck)
      1 => (
        access.ReportAction.strike,
        Server.strikes.strike(id, "False"),
        may_judge and not is_struck,
      )
      else => (
        access.ReportAction.restore,
        Server.strikes.restore(id, Seen.of(shown.strike)),
        may_judge and is_struck,
      )
    }

    expect shown.actions.has(action) == is_allowed
    expect caller.post_call(call).status() == (if is_allowed { 200 } else { 403 })
  })
}

test "a struck report can't be filed again, and its note is hidden from other members"
    with scenarios {
  play(() => {
    (ann, bo, admin) = (joined("ann"), joined("bo"), signed_in("admin"))
    tip = posted(ann, "Gate")
    admin.send(
      Server.strikes.strike(reported(bo, tip, "2027-02-01", :failed, "Rude words"), "False")
    )
    expect reported(bo, tip, "2027-02-01", :failed) fails e
      and e.message.contains("already reported")
    expect [ann, bo, admin].map(it => Text(reports_on(it, tip)[0].story.note))
      == ["", "Rude words", "Rude words"]
  })
}

test "a report isn't restored if it has been struck again for another reason" with scenarios {
  play(() => {
    (ann, admin, (mo, _)) = (joined("ann"), signed_in("admin"), invited("mo", :moderator))
    tip = posted(ann, "Gate")
    id = reported(ann, tip, "2027-02-01", :failed)
    admin.send(Server.strikes.strike(id, "Wrong date"))
    restoring = Server.strikes.restore(id, Seen.of(reports_on(mo, tip)[0].strike))
    admin.send(restoring)
    admin.send(Server.strikes.strike(id, "Made up"))
    expect mo.send(restoring) fails e and e.code == "changed_elsewhere"
  })
}

test "of two strikes and a withdrawal at the same moment, just one goes through" with scenarios {
  play(() => {
    (ann, admin, (mo, _)) = (joined("ann"), signed_in("admin"), invited("mo", :moderator))
    tip = posted(ann, "Gate")
    id = reported(ann, tip, "2027-02-01", :failed)
    people = [admin, mo, copy ann]
    replies = simulate(only: [], () => tasks.map_index(3, i => {
      people[i].post_call(
        if i < 2 { Server.strikes.strike(id, "False") } else { Server.reports.withdraw(id) }
      )
    }))

    expect replies.count(reply => reply.status() == 200) == 1
    expect reports_on(ann, tip).is_empty() == (replies[2].status() == 200)
  })
}

test "a moderator or an admin can't judge their own tip, and another moderator can"
    with scenarios, test_tabs {
  play(() => {
    (bo, cy, di, (nan, _)) = (joined("bo"), joined("cy"), joined("di"), invited("nan", :moderator))
    author = if each(true, false) { invited("mo", :moderator).0 } else { signed_in("admin") }
    tip = posted(author, "Gate")
    id = reported(bo, tip, "2027-02-20", :failed, "Rude words")
    reported(cy, tip, "2027-02-20", :failed)
    di.send(Server.flags.raise(id, "False"))
    for call in [
      Server.strikes.strike(id, "False"),
      Server.flags.dismiss(id, Seen.of(nan.send(Server.flags.queue())[0].flags)),
      Server.takedowns.take_down(tip, Seen.of(1), "Dead"),
    ] {
      expect author.send(call) fails e and e.kind is :forbidden
    }

    tab = author.open_tab("/moderation")
    expect tab.has_text(css(".empty"), "Nothing is flagged.") and tab.count(css(".count")) == 0
    tab.visit("/tips/{tip}")
    expect tab.texts(css(".answer h2")) == ["No. It stopped working on February 20, 2027."]
    expect tab.texts(css(".report button")) == ["Flag", "Flag"] and not tab.is_visible("Take down")

    nan.send(Server.strikes.strike(id, "False"))
    page = author.send(Server.tips.get(tip))
    expect page.summary.status is :in_doubt
    struck = page.reports.first_where(it => it.id == id) else never
    restoring = Server.strikes.restore(id, Seen.of(struck.strike))
    expect struck.actions.is_empty() and struck.story.note == ""
    expect author.send(restoring) fails e and e.kind is :forbidden
    nan.send(restoring)
    expect author.send(Server.tips.get(tip)).summary.status is :dead
  })
}

// Di has saved Ann's tip, which has worked for Ed on each of the last three days.
data Flood {
  bo: TestClient,
  di: TestClient,
  ed: TestClient,
  mo: TestClient,
  ed_id: Text,
  tip: Text,
}

fn flooded() -> Flood {
  (bo, di, ed, (mo, _)) = (joined("bo"), joined("di"), joined("ed"), invited("mo", :moderator))
  tip = posted(joined("ann"), "Gate")
  di.send(Server.saved.set(tip, true))
  for date in ["2027-02-28", "2027-02-27", "2027-02-26"] { reported(ed, tip, date, :worked) }
  Flood { bo, di, ed, ed_id: id_of(mo, "ed"), mo, tip }
}

fn Flood.summary(self) -> summary.Summary { @di.send(Server.tips.get(@tip)).summary }

test "a moderator strikes all of a member's reports, apart from those on their own tips"
    with scenarios {
  play(() => {
    flood = flooded()
    Flood { bo, di, ed, mo, ed_id, tip } = copy flood
    for member in [copy bo, joined("cy")] { reported(member, tip, "2027-02-20", :failed) }
    mos_tip = posted(mo, "Desk")
    reported(ed, mos_tip, "2027-02-20", :failed)
    bo.send(Server.flags.raise(reports_on(bo, tip)[0].id, "False"))
    mo.send(Server.people.set_disabled(ed_id, each(false, true)))
    expect flood.summary().status is :hit_or_miss

    (striking, since) = (Server.strikes.strike_all(ed_id, Seen.of(3), "Invented"), checkpoint())
    expect bo.send(striking) fails e and e.kind is :forbidden
    expect bo.send(Server.strikes.preview_all(ed_id)) fails e and e.kind is :forbidden
    expect mo.send(Server.strikes.strike_all(id_of(mo, "mo"), Seen.of(0), "Oops")) fails e
      and e.kind is :forbidden
    expect mo.send(striking) == Sweep { struck: 3, left: 1 }
    by_mo = some(ShownRuling { by: "mo", reason: "Invented" })
    expect reports_on(bo, tip).map(it => it.strike) == [by_mo, by_mo, by_mo, none, none]
    expect reports_on(bo, mos_tip)[0].strike is none and mo.send(Server.flags.queue()).is_empty()
    expect flood.summary().status is :dead
    expect di.send(Server.warnings.list()).map(it => "{it.since} {it.death}") == ["2027-02-20 1"]
    wait(1m)
    expect since.outgoing_calls("MAIL di@example.com").size == 1

    mo.send(Server.strikes.restore(reports_on(mo, tip)[1].id, Seen.of(by_mo)))
    expect reports_on(bo, tip).map(it => it.strike) == [by_mo, none, by_mo, none, none]
  })
}

test "a tip is only judged once all of the member's reports are struck" with scenarios {
  play(() => {
    flood = flooded()
    for member in [copy flood.ed, copy flood.bo] {
      reported(member, flood.tip, "2027-02-20", :failed)
    }

    since = checkpoint()
    _ = flood.mo.send(Server.strikes.strike_all(flood.ed_id, Seen.of(4), "Invented"))
    wait(1m)
    expect flood.summary().status is :in_doubt and flood.di.send(Server.warnings.list()).is_empty()
    expect since.outgoing_calls("MAIL").is_empty()

    // So its next death is its first.
    reported(flood.di, flood.tip, "2027-02-20", :failed)
    expect flood.di.send(Server.warnings.list()).map(it => it.death) == [1]
  })
}

test "striking them all leaves an earlier strike as it was" with scenarios {
  play(() => {
    flood = flooded()
    signed_in("admin").send(Server.strikes.strike(reports_on(flood.bo, flood.tip)[0].id, "False"))
    expect flood.mo.send(Server.strikes.strike_all(flood.ed_id, Seen.of(2), "Invented")).struck == 2
    expect flood.mo.send(Server.strikes.list()).map(it => "{it.moderator}: {it.reason}")
      == ["Admin: False", "mo: Invented", "mo: Invented"]
  })
}

test "a moderator never strikes more reports than they agreed to, even as more come in"
    with scenarios {
  play(() => {
    (flood, admin) = (flooded(), signed_in("admin"))
    striking = Server.strikes.strike_all(flood.ed_id, Seen.of(3), "Invented")
    replies = simulate(only: [], () => tasks.map_index(3, i => match i {
      0 => flood.mo.post_call(striking)
      1 => admin.post_call(striking)
      else => flood.ed.post_call(reports.filing(flood.tip, "2027-02-01", :worked))
    }))

    sweeps = replies[..2].count(reply => reply.status() == 200)
    expect replies[2].status() == 200 and sweeps <= 1
    expect replies.count(reply => reply.contains("changed_elsewhere")) == 2 - sweeps
    expect reports_on(admin, flood.tip).map(it => it.strike is none)
      == [sweeps == 0, sweeps == 0, sweeps == 0, true]
  })
}

test "the page asks about how many will be struck, and says how many were left"
    with scenarios, test_tabs {
  play(() => {
    flood = flooded()
    reported(flood.ed, posted(flood.mo, "Desk"), "2027-02-20", :failed)
    tab = flood.mo.open_tab("/moderation")
    tab.click("People")
    expect not tab.is_visible("Strike all reports by mo@example.com")
    tab.click("Strike all reports by ed@example.com")
    left = "That leaves 1 report on your own tips, for another moderator."
    expect tab.is_visible("Strike 3 reports by ed?") and tab.has_text(css("dialog p"), left)
    tab.type("Reason", "Invented")

    // One more comes in while the dialog is open, so the first press is stopped.
    reported(flood.ed, flood.tip, "2027-02-01", :worked)
    expect becomes_true(15s, () => tab.is_visible("Strike 4 reports by ed?"))
    tab.click("Strike 4 reports")
    expect flood.mo.send(Server.strikes.list()).is_empty()
    tab.click("Strike 4 reports")
    expect tab.is_visible("Struck 4 reports. {left}") and tab.count(css("dialog")) == 0

    tab.click("Strike all reports by ed@example.com")
    expect tab.has_text(css("dialog p"), "ed has no reports that you can strike. {left}")
    tab.click("Close")
    tab.visit("/tips/{flood.tip}")
    expect tab.texts(css(".ruling")) == List.filled(4, Text("Struck by mo: Invented"))
  })
}

test "each tip that a strike kills is mailed to its savers once, even after a crash just then"
    with scenarios {
  play(() => {
    flood = flooded()
    (cy, other) = (joined("cy"), posted(flood.bo, "Desk"))
    for date in ["2027-02-28", "2027-02-27"] { reported(flood.ed, other, date, :worked) }
    for member in [copy flood.bo, copy cy] {
      for tip in [copy flood.tip, copy other] { reported(member, tip, "2027-02-20", :failed) }
    }

    for member in [copy flood.di, cy] { member.send(Server.saved.set(other, true)) }
    scenarios.set_peer("smtp", :down)
    striking = Server.strikes.strike_all(flood.ed_id, Seen.of(5), "Invented")
    (same_call, since) = (flood.mo.with_header("idempotency-key", "k1"), checkpoint())
    _ = simulate(only: [:crash, :power_loss], () => {
      _ = same_call.post_call(striking)
      wait(2s)
    })

    expect same_call.send(striking).struck == 5
    scenarios.set_peer("smtp", :ok)
    wait(15m)
    titles = since.outgoing_calls("MAIL di@example.com").map(mail => Text(mail.body.lines()[0]))
    expect titles.sorted() == ["Desk", "Gate"] and since.outgoing_calls("MAIL").size == 3
  })
}
