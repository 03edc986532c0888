import calls { Edit, ExportCall }
import tasks
import test_tabs { css }
import server/scenarios { becomes_true, wait }
import ./account { joined, signed_in }
import ./crew { Crew, gather }
import ./flags
import ./main { play }
import ./people { id_of, invited }
import ./relay { restore_relay, stop_relay, stopped }
import ./reports { reported, reports_on }
import ./takedowns { take_down_as }
import ./tips { posted, worded }
import ./warnings

test "striking a false report brings a tip back, and restoring it undoes that"
    with scenarios, test_tabs {
  play(() => {
    (ann, bo, (mo, _)) = (joined("ann"), joined("bo"), invited("mo", :moderator))
    tip = posted(ann, "Gate")
    reported(ann, tip, "2027-01-01", :worked)
    reported(bo, tip, "2027-02-01", :failed)
    reported(ann, tip, "2027-02-10", :failed)
    (anns, mos) = (ann.open_tab("/tips/{tip}"), mo.open_tab("/tips/{tip}"))
    expect not anns.is_visible("Strike bo's report for Feb 1, 2027")

    mos.click("Strike bo's report for Feb 1, 2027")
    mos.type("Reason", " ")
    mos.click("Strike it")
    expect mos.is_visible("Give a reason, in up to 300 characters.")
    mos.type("Reason", "No such flight")
    mos.click("Strike it")
    expect becomes_true(
      15s,
      () => anns.is_visible("It may have stopped working on February 10, 2027."),
    )
    expect anns.is_visible("Struck by mo: No such flight") and anns.count(css(".dot")) == 2
    expect anns.texts(css(".figures dd"))[..3]
      == ["Worked on 1 of 1 trip", "Worked on 0 of 1 trip", "Worked for 0 of 1 flyer"]

    mos.click("Restore bo's report for Feb 1, 2027")
    expect mos.is_visible("No. It stopped working on February 1, 2027.")
  })
}

test "each person is offered just what the server allows them" with scenarios {
  play(() => {
    (ann, admin, (mo, _)) = (joined("ann"), signed_in("admin"), invited("mo", :moderator))
    tip = posted(ann, "Gate")
    (is_moderator, is_own, is_struck) = (each(false, true), each(false, true), each(false, true))
    caller = if is_moderator { mo } else { joined("bo") }
    id = reported(if is_own { caller } else { ann }, tip, "2027-02-01", :failed)
    if is_struck { admin.send(Server.strikes.strike(id, "False")) }

    shown = copy reports_on(caller, tip)[0]
    may_judge = is_moderator and not is_own
    (action, call, is_allowed) = match each(0..3) {
      0 => (access.ReportAction.withdraw, Server.reports.withdraw(id), is_own and not is_struck)
      1 => (
        access.ReportAction.strike,
        Server.strikes.strike(id, "False"),
        may_judge and not is_struck,
      )
      else => (
        access.ReportAction.restore,
        Server.strikes.restore(id, Seen.of(shown.strike)),
        may_judge and is_struck,
      )
    }

    expect shown.actions.has(action) == is_allowed
    expect caller.post_call(call).status() == (if is_allowed { 200 } else { 403 })
  })
}

test "a struck report can't be filed again, and its note is hidden from other members"
    with scenarios {
  play(() => {
    (ann, bo, admin) = (joined("ann"), joined("bo"), signed_in("admin"))
    tip = posted(ann, "Gate")
    admin.send(
      Server.strikes.strike(reported(bo, tip, "2027-02-01", :failed, "Rude words"), "False")
    )
    expect reported(bo, tip, "2027-02-01", :failed) fails e
      and e.message.contains("already reported")
    expect [ann, bo, admin].map(it => Text(reports_on(it, tip)[0].story.note))
      == ["", "Rude words", "Rude words"]
  })
}

test "a struck report still locks its tip, and takes up only its own day" with scenarios {
  play(() => {
    var crew = gather()
    (id, ann, admin) = (crew.fly("ed-8"), crew.member("ann"), signed_in("admin"))
    for reason in ["Wrong day", "Invented"] {
      crew.member("bo").send(Server.flags.raise(id, reason))
    }

    expect admin.send(Server.flags.queue()).map(it => it.flags.map(flag => flag.reason))
      == [["Invented"]]
    admin.send(Server.strikes.strike(id, "False"))
    expect ann.send(Server.tips.reword(crew.tip, Edit.of(worded("Gate"), worded("Desk")))) fails e
      and e.message == "Others have reported on this tip as it's worded. Post a new one."
    expect take_down_as(ann, crew.tip) fails e
      and e.message == "Others have reported on this tip, so ask a moderator."
    expect crew.fly("ed-8") fails e and e.message.contains("already reported")
    crew.fly("ed-7")
    expect crew.status() == "In doubt 7"
  })
}

test "a report isn't restored if it has been struck again for another reason" with scenarios {
  play(() => {
    (ann, admin, (mo, _)) = (joined("ann"), signed_in("admin"), invited("mo", :moderator))
    tip = posted(ann, "Gate")
    id = reported(ann, tip, "2027-02-01", :failed)
    admin.send(Server.strikes.strike(id, "Wrong date"))
    restoring = Server.strikes.restore(id, Seen.of(reports_on(mo, tip)[0].strike))
    admin.send(restoring)
    admin.send(Server.strikes.strike(id, "Made up"))
    expect mo.send(restoring) fails e and e.code == "changed_elsewhere"
  })
}

test "of two strikes and a withdrawal at the same moment, just one goes through" with scenarios {
  play(() => {
    (ann, admin, (mo, _)) = (joined("ann"), signed_in("admin"), invited("mo", :moderator))
    tip = posted(ann, "Gate")
    id = reported(ann, tip, "2027-02-01", :failed)
    people = [admin, mo, copy ann]
    replies = simulate(only: [], () => tasks.map_index(3, i => {
      people[i].post_call(
        if i < 2 { Server.strikes.strike(id, "False") } else { Server.reports.withdraw(id) }
      )
    }))

    expect replies.count(reply => reply.status() == 200) == 1
    expect reports_on(ann, tip).is_empty() == (replies[2].status() == 200)
  })
}

test "a moderator or an admin can't judge their own tip, and another moderator can"
    with scenarios, test_tabs {
  play(() => {
    (bo, cy, di, (nan, _)) = (joined("bo"), joined("cy"), joined("di"), invited("nan", :moderator))
    author = if each(true, false) { invited("mo", :moderator).0 } else { signed_in("admin") }
    tip = posted(author, "Gate")
    id = reported(bo, tip, "2027-02-20", :failed, "Rude words")
    reported(cy, tip, "2027-02-20", :failed)
    di.send(Server.flags.raise(id, "False"))
    for call in [
      Server.strikes.strike(id, "False"),
      Server.flags.dismiss(id, Seen.of(nan.send(Server.flags.queue())[0].flags)),
      Server.takedowns.take_down(tip, Seen.of(1), "Dead"),
    ] {
      expect author.send(call) fails e and e.kind is :forbidden
    }

    tab = author.open_tab("/moderation")
    expect tab.has_text(css(".empty"), "Nothing is flagged.") and tab.count(css(".count")) == 0
    tab.visit("/tips/{tip}")
    expect tab.texts(css(".answer h2")) == ["No. It stopped working on February 20, 2027."]
    expect tab.texts(css(".report button")) == ["Flag", "Flag"] and not tab.is_visible("Take down")

    nan.send(Server.strikes.strike(id, "False"))
    page = author.send(Server.tips.get(tip))
    expect page.summary.status is :in_doubt
    struck = page.reports.first_where(it => it.id == id) else never
    restoring = Server.strikes.restore(id, Seen.of(struck.strike))
    expect struck.actions.is_empty() and struck.story.note == ""
    expect author.send(restoring) fails e and e.kind is :forbidden
    nan.send(restoring)
    expect author.send(Server.tips.get(tip)).summary.status is :dead
  })
}

// The tip has worked for Ed on each of the last three days, and Mo is a moderator.
fn praised_by_ed() -> Crew {
  var crew = gather()
  crew.members["mo"] = invited("mo", :moderator).0
  crew.fly("ed+1 ed+2 ed+3")
  crew
}

fn striking_all(name: Str, count: Size) -> ExportCall<Sweep> {
  Server.strikes.strike_all(id_of(signed_in("admin"), name), Seen.of(count), "Invented")
}

test "a moderator strikes all of a member's reports, apart from those on their own tips"
    with scenarios {
  play(() => {
    var crew = praised_by_ed()
    crew.fly("bo-9 cy-9")
    (bo, mo, tip) = (crew.member("bo"), crew.member("mo"), copy crew.tip)
    (ed_id, mos_tip) = (id_of(mo, "ed"), posted(mo, "Desk"))
    reported(crew.member("ed"), mos_tip, "2027-02-20", :failed)
    bo.send(Server.flags.raise(reports_on(bo, tip)[0].id, "False"))
    mo.send(Server.people.set_disabled(ed_id, each(false, true)))
    expect crew.status() == "Hit or miss 1/3"

    striking = striking_all("ed", 3)
    expect bo.send(striking) fails e and e.kind is :forbidden
    expect bo.send(Server.strikes.preview_all(ed_id)) fails e and e.kind is :forbidden
    expect mo.send(striking_all("mo", 0)) fails e and e.kind is :forbidden
    expect mo.send(striking) == Sweep { struck: 3, left: 1 }
    by_mo = some(ShownRuling { by: "mo", reason: "Invented" })
    expect reports_on(bo, tip).map(it => it.strike) == [by_mo, by_mo, by_mo, none, none]
    expect reports_on(bo, mos_tip)[0].strike is none and mo.send(Server.flags.queue()).is_empty()
    expect crew.status() == "Dead 9"
    warned = crew.member("sam").send(Server.warnings.list())
    expect warned.map(it => "{it.since} {it.death}") == ["2027-02-20 1"]
    expect crew.mail(after: 1m) == [stopped]

    mo.send(Server.strikes.restore(reports_on(mo, tip)[1].id, Seen.of(by_mo)))
    expect reports_on(bo, tip).map(it => it.strike) == [by_mo, none, by_mo, none, none]
  })
}

test "a tip is only judged once all of the member's reports are struck" with scenarios {
  play(() => {
    var crew = praised_by_ed()
    crew.fly("ed-9 bo-9")
    _ = crew.member("mo").send(striking_all("ed", 4))
    wait(1m)
    expect crew.status() == "In doubt 9" and crew.news().is_empty() and crew.all_mail().is_empty()

    // So its next death is its first.
    crew.fly("sam-9")
    expect crew.member("sam").send(Server.warnings.list()).map(it => it.death) == [1]
  })
}

test "striking them all leaves an earlier strike as it was" with scenarios {
  play(() => {
    var crew = praised_by_ed()
    mo = crew.member("mo")
    signed_in("admin").send(Server.strikes.strike(reports_on(mo, crew.tip)[0].id, "False"))
    expect mo.send(striking_all("ed", 2)).struck == 2
    expect mo.send(Server.strikes.list()).map(it => "{it.moderator}: {it.reason}")
      == ["Admin: False", "mo: Invented", "mo: Invented"]
  })
}

test "a moderator never strikes more reports than they agreed to, even as more come in"
    with scenarios {
  play(() => {
    var crew = praised_by_ed()
    (ed, mo, admin) = (crew.member("ed"), crew.member("mo"), signed_in("admin"))
    striking = striking_all("ed", 3)
    replies = simulate(only: [], () => tasks.map_index(3, i => match i {
      0 => mo.post_call(striking)
      1 => admin.post_call(striking)
      else => ed.post_call(reports.filing(crew.tip, "2027-02-01", :worked))
    }))

    sweeps = replies[..2].count(reply => reply.status() == 200)
    expect replies[2].status() == 200 and sweeps <= 1
    expect replies.count(reply => reply.contains("changed_elsewhere")) == 2 - sweeps
    expect reports_on(admin, crew.tip).map(it => it.strike is none)
      == [sweeps == 0, sweeps == 0, sweeps == 0, true]
  })
}

test "the page asks about how many will be struck, and says how many were left"
    with scenarios, test_tabs {
  play(() => {
    var crew = praised_by_ed()
    (ed, mo) = (crew.member("ed"), crew.member("mo"))
    reported(ed, posted(mo, "Desk"), "2027-02-20", :failed)
    tab = mo.open_tab("/moderation")
    tab.click("People")
    expect not tab.is_visible("Strike all reports by mo@example.com")
    tab.click("Strike all reports by ed@example.com")
    left = "That leaves 1 report on your own tips, for another moderator."
    expect tab.is_visible("Strike 3 reports by ed?") and tab.has_text(css("dialog p"), left)
    tab.type("Reason", "Invented")

    // One more comes in while the dialog is open, so the first press is stopped.
    reported(ed, crew.tip, "2027-02-01", :worked)
    expect becomes_true(15s, () => tab.is_visible("Strike 4 reports by ed?"))
    tab.click("Strike 4 reports")
    expect mo.send(Server.strikes.list()).is_empty()
    tab.click("Strike 4 reports")
    expect tab.is_visible("Struck 4 reports. {left}") and tab.count(css("dialog")) == 0

    tab.click("Strike all reports by ed@example.com")
    expect tab.has_text(css("dialog p"), "ed has no reports that you can strike. {left}")
    tab.click("Close")
    tab.visit("/tips/{crew.tip}")
    expect tab.texts(css(".ruling")) == List.filled(4, Text("Struck by mo: Invented"))
  })
}

test "each tip that a strike kills is mailed to its savers once, even after a crash just then"
    with scenarios {
  play(() => {
    var crew = praised_by_ed()
    crew.fly("bo-9 cy-9")
    crew.tip = posted(crew.member("bo"), "Desk")
    crew.fly("ed+1 ed+2 bo-9 cy-9")
    for name in ["sam", "cy"] { crew.save(name) }
    stop_relay()
    striking = striking_all("ed", 5)
    same_call = crew.member("mo").with_header("idempotency-key", "k1")
    _ = simulate(only: [:crash, :power_loss], () => {
      _ = same_call.post_call(striking)
      wait(2s)
    })

    expect same_call.send(striking).struck == 5
    restore_relay()
    expect crew.all_mail() == ["cy: Desk {stopped}", "sam: Desk {stopped}", "sam: Gate {stopped}"]
  })
}
