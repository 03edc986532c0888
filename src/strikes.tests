import tasks
import test_tabs { css }
import server/scenarios { becomes_true }
import ./account { joined, signed_in }
import ./flags
import ./main { play }
import ./people { invited }
import ./reports { reported, reports_on }
import ./takedowns
import ./tips { posted }

test "striking a false report brings a tip back, and restoring it undoes that"
    with scenarios, test_tabs {
  play(() => {
    (ann, bo, (mo, _)) = (joined("ann"), joined("bo"), invited("mo", :moderator))
    tip = posted(ann, "Gate")
    reported(ann, tip, "2027-01-01", :worked)
    reported(bo, tip, "2027-02-01", :failed)
    reported(ann, tip, "2027-02-10", :failed)
    (anns, mos) = (ann.open_tab("/tips/{tip}"), mo.open_tab("/tips/{tip}"))
    expect not anns.is_visible("Strike bo's report for Feb 1, 2027")

    mos.click("Strike bo's report for Feb 1, 2027")
    mos.type("Reason", " ")
    mos.click("Strike it")
    expect mos.is_visible("Give a reason, in up to 300 characters.")
    mos.type("Reason", "No such flight")
    mos.click("Strike it")
    expect becomes_true(
      15s,
      () => anns.is_visible("It may have stopped working on February 10, 2027."),
    )
    expect anns.is_visible("Struck by mo: No such flight") and anns.count(css(".dot")) == 2
    expect anns.texts(css(".figures dd"))[..3]
      == ["Worked on 1 of 1 trip", "Worked on 0 of 1 trip", "Worked for 0 of 1 flyer"]

    mos.click("Restore bo's report for Feb 1, 2027")
    expect mos.is_visible("No. It stopped working on February 1, 2027.")
  })
}

test "each person is offered just what the server allows them" with scenarios {
  play(() => {
    (ann, admin, (mo, _)) = (joined("ann"), signed_in("admin"), invited("mo", :moderator))
    tip = posted(ann, "Gate")
    (is_moderator, is_own, is_struck) = (each(false, true), each(false, true), each(false, true))
    caller = if is_moderator { mo } else { joined("bo") }
    id = reported(if is_own { caller } else { ann }, tip, "2027-02-01", :failed)
    if is_struck { admin.send(Server.strikes.strike(id, "False")) }

    shown = copy reports_on(caller, tip)[0]
    may_judge = is_moderator and not is_own
    (action, call, is_allowed) = match each(0..3) {
      0 => (access.ReportAction.withdraw, Server.reports.withdraw(id), is_own and not is_struck)
      1 => (
        access.ReportAction.strike,
        Server.strikes.strike(id, "False"),
        may_judge and not is_struck,
      )
      else => (
        access.ReportAction.restore,
        Server.strikes.restore(id, Seen.of(shown.strike)),
        may_judge and is_struck,
      )
    }

    expect shown.actions.has(action) == is_allowed
    expect caller.post_call(call).status() == (if is_allowed { 200 } else { 403 })
  })
}

test "a struck report can't be filed again, and its note is hidden from other members"
    with scenarios {
  play(() => {
    (ann, bo, admin) = (joined("ann"), joined("bo"), signed_in("admin"))
    tip = posted(ann, "Gate")
    admin.send(
      Server.strikes.strike(reported(bo, tip, "2027-02-01", :failed, "Rude words"), "False")
    )
    expect reported(bo, tip, "2027-02-01", :failed) fails e
      and e.message.contains("already reported")
    expect [ann, bo, admin].map(it => Text(reports_on(it, tip)[0].story.note))
      == ["", "Rude words", "Rude words"]
  })
}

test "a report isn't restored if it has been struck again for another reason" with scenarios {
  play(() => {
    (ann, admin, (mo, _)) = (joined("ann"), signed_in("admin"), invited("mo", :moderator))
    tip = posted(ann, "Gate")
    id = reported(ann, tip, "2027-02-01", :failed)
    admin.send(Server.strikes.strike(id, "Wrong date"))
    restoring = Server.strikes.restore(id, Seen.of(reports_on(mo, tip)[0].strike))
    admin.send(restoring)
    admin.send(Server.strikes.strike(id, "Made up"))
    expect mo.send(restoring) fails e and e.code == "changed_elsewhere"
  })
}

test "of two strikes and a withdrawal at the same moment, just one goes through" with scenarios {
  play(() => {
    (ann, admin, (mo, _)) = (joined("ann"), signed_in("admin"), invited("mo", :moderator))
    tip = posted(ann, "Gate")
    id = reported(ann, tip, "2027-02-01", :failed)
    people = [admin, mo, copy ann]
    replies = simulate(only: [], () => tasks.map_index(3, i => {
      people[i].post_call(
        if i < 2 { Server.strikes.strike(id, "False") } else { Server.reports.withdraw(id) }
      )
    }))

    expect replies.count(reply => reply.status() == 200) == 1
    expect reports_on(ann, tip).is_empty() == (replies[2].status() == 200)
  })
}

test "a moderator or an admin can't judge their own tip, and another moderator can"
    with scenarios, test_tabs {
  play(() => {
    (bo, cy, di, (nan, _)) = (joined("bo"), joined("cy"), joined("di"), invited("nan", :moderator))
    author = if each(true, false) { invited("mo", :moderator).0 } else { signed_in("admin") }
    tip = posted(author, "Gate")
    id = reported(bo, tip, "2027-02-20", :failed, "Rude words")
    reported(cy, tip, "2027-02-20", :failed)
    di.send(Server.flags.raise(id, "False"))
    for call in [
      Server.strikes.strike(id, "False"),
      Server.flags.dismiss(id, Seen.of(nan.send(Server.flags.queue())[0].flags)),
      Server.takedowns.take_down(tip, Seen.of(1), "Dead"),
    ] {
      expect author.send(call) fails e and e.kind is :forbidden
    }

    tab = author.open_tab("/moderation")
    expect tab.has_text(css(".empty"), "Nothing is flagged.") and tab.count(css(".count")) == 0
    tab.visit("/tips/{tip}")
    expect tab.texts(css(".answer h2")) == ["No. It stopped working on February 20, 2027."]
    expect tab.texts(css(".report button")) == ["Flag", "Flag"] and not tab.is_visible("Take down")

    nan.send(Server.strikes.strike(id, "False"))
    page = author.send(Server.tips.get(tip))
    expect page.summary.status is :in_doubt
    struck = page.reports.first_where(it => it.id == id) else never
    restoring = Server.strikes.restore(id, Seen.of(struck.strike))
    expect struck.actions.is_empty() and struck.story.note == ""
    expect author.send(restoring) fails e and e.kind is :forbidden
    nan.send(restoring)
    expect author.send(Server.tips.get(tip)).summary.status is :dead
  })
}
