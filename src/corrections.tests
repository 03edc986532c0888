// Correcting a report on the server. correction_dialog.tests has the form.
import calls { Seen }
import tasks
import server/scenarios { move_clock, wait }
import ./account { joined, signed_in }
import ./activity
import ./crew { Crew, days_ago, gather, nine_failures }
import ./flags
import ./main { play }
import ./old_store { play_on }
import ./people { invited }
import ./relay { stopped, working }
import ./reports { ShownReport, reported, reports_on }
import ./rows { Outcome, Story }
import ./strikes
import ./tips
import ./takedowns { put_back_as, take_down_as }
import ./warnings

// The tip is dead since 9 days ago, and Sam has had one mail and dismissed the warning.
pub fn dead_tip() -> Crew {
  var crew = gather()
  crew.fly("ann+30 bo+29 cy+28 di-9")
  reported(crew.member("ed"), crew.tip, "{days_ago(8)}", :failed, "Termnal 3")
  wait(2s)
  crew.member("sam").send(Server.warnings.dismiss(crew.tip, 1))
  expect is_as_dead(edit crew)
  crew
}

// Whether it's dead since that many days ago, and Sam has heard no more since its death.
pub fn is_as_dead(edit crew: Crew, days: Int = 9) -> Bool {
  wait(1m)
  crew.status() == "Dead {days}" and crew.news().is_empty() and crew.mail() == [stopped]
}

// That member's reports on the tip, latest trip first.
pub fn reports_by(edit crew: Crew, name: Str) -> List<ShownReport> {
  reports_on(crew.member(name), crew.tip).filter(it => it.member == name)
}

fn story(days: Int, outcome: Outcome, note: Str = "") -> Story {
  Story { traveled_on: days_ago(days), outcome, note }
}

// Corrects that member's latest trip, and lets any mail go out. Returns its id.
fn correct(edit crew: Crew, name: Str, corrected: Story) -> ignorable Text {
  old_id = copy reports_by(edit crew, name)[0].id
  id = crew.member(name).send(Server.reports.correct(old_id, corrected))
  wait(2s)
  id
}

pub const gone = "That report has been withdrawn or corrected."

test "correcting a note or a date doesn't bring a tip's death a second time" with scenarios {
  play(() => {
    var crew = dead_tip()
    (name, corrected, since) =
      each(("ed", story(8, :failed, "Terminal 3"), 9), ("di", story(12, :failed), 12))
    correct(edit crew, name, corrected)
    expect reports_by(edit crew, name).map(it => it.story) == [corrected]
    expect reports_on(crew.member("sam"), crew.tip).size == 5 and is_as_dead(edit crew, since)
  })
}

test "a correction that kills a tip brings one warning and one mail" with scenarios {
  play(() => {
    var crew = gather()
    crew.fly("ann+30 bo+29 cy+28 di-9 ed+8")
    expect crew.status() == "Working"
    correct(edit crew, "ed", story(8, :failed))
    expect crew.status() == "Dead 9" and crew.news() == ["warning"] and crew.mail() == [stopped]
  })
}

test "a correction that brings a tip back brings one notice and one mail" with scenarios {
  play(() => {
    var crew = gather()
    crew.fly("{nine_failures} ed+20 fy+19 gus-18")
    expect crew.status() == "Hit or miss 2/5"
    correct(edit crew, "gus", story(18, :worked))
    expect crew.status() == "Back 20" and crew.news() == ["notice"]
    expect crew.mail() == [stopped, working]
  })
}

test "a tip that would be back without the old version doesn't recover" with scenarios {
  play(() => {
    var crew = gather()
    crew.fly("{nine_failures} hal-18 ed+20 fy+19 gus+18")
    expect crew.status() == "Hit or miss 3/5"
    correct(edit crew, "hal", story(17, :failed))
    wait(1m)
    expect crew.status() == "Hit or miss 3/5" and crew.news().is_empty()
    expect crew.mail() == [stopped]
  })
}

test "a tip that would be dead without the old version doesn't die" with scenarios {
  play(() => {
    var crew = gather()
    fatal = crew.fly("ann+30 bo+7")
    crew.fly("di-9 ed-8")
    id = correct(edit crew, "bo", story(6, :worked))
    wait(1m)
    expect id != fatal and crew.news().is_empty() and crew.mail().is_empty()
    crew.member("bo").send(Server.reports.withdraw(id))
    expect crew.news() == ["warning"]
  })
}

test "a correction can't move a report to the future, or to a day that has one" with scenarios {
  play(() => {
    var crew = dead_tip()
    other = crew.fly("ed-40")
    if each(false, true) {
      signed_in("admin").send(Server.strikes.strike(other, "False"))
    }

    before = reports_by(edit crew, "ed")
    (days, reason) = each((-1, "hasn't come yet"), (40, "already reported"))
    expect correct(edit crew, "ed", story(days, :worked)) fails e
      and e.field == "traveled_on"
      and e.message.contains(reason)
    expect reports_by(edit crew, "ed") == before and is_as_dead(edit crew)
  })
}

test "the server refuses a date in 1999 or a long note, whatever the page allows" with scenarios {
  play(() => {
    var crew = dead_tip()
    before = reports_by(edit crew, "ed")
    (date, size, is_valid) =
      each(("1999-12-31", 500, false), ("2000-01-01", 501, false), ("2000-01-01", 500, true))
    fields = "\"traveled_on\":\"{date}\",\"outcome\":\"failed\",\"note\":\"{"é".repeat(size)}\""
    reply = crew.member("ed")
      .post("/_calls/reports/correct", "\{\"id\":\"{before[0].id}\",\"story\":\{{fields}}}")
    expect reply.status() == if is_valid { 200 } else { 400 }
    expect (reports_by(edit crew, "ed") == before) == not is_valid
  })
}

test "only its member corrects a report, and not while it's struck or its tip is down"
    with scenarios {
  play(() => {
    var crew = dead_tip()
    (ed, admin, (mo, _)) = (crew.member("ed"), signed_in("admin"), invited("mo", :moderator))
    before = reports_by(edit crew, "ed")
    correcting = Server.reports.correct(before[0].id, story(8, :failed, "Terminal 3"))
    for other in [crew.member("bo"), mo, copy admin] {
      expect not reports_on(other, crew.tip)[0].actions.has(:correct)
      expect other.send(correcting) fails e
        and e.message == "You can only correct your own reports."
    }

    take_down_as(admin, crew.tip)
    expect ed.send(correcting) fails e and e.message == "This tip has been taken down."
    put_back_as(admin, crew.tip)
    admin.send(Server.strikes.strike(before[0].id, "False"))
    struck = copy reports_by(edit crew, "ed")[0]
    expect struck.actions.is_empty()
    expect ed.send(correcting) fails e and e.message.contains("has struck this report")
    admin.send(Server.strikes.restore(struck.id, Seen.of(struck.strike)))
    expect reports_by(edit crew, "ed") == before
    _ = ed.send(correcting)
    expect reports_by(edit crew, "ed").map(it => it.story.note) == ["Terminal 3"]
  })
}

test "nothing that was meant for the old version reaches the new one" with scenarios {
  play(() => {
    var crew = dead_tip()
    (ed, admin, first) =
      (crew.member("ed"), signed_in("admin"), copy reports_by(edit crew, "ed")[0])
    correct(edit crew, "ed", story(8, :failed, "Gate 4"))
    if each(false, true) { correct(edit crew, "ed", first.story) }
    before = reports_by(edit crew, "ed")
    late = each(first.story, story(8, :failed, "Gate 5"))
    expect ed.send(Server.reports.correct(first.id, late)) fails e and e.message == gone
    expect ed.send(Server.reports.withdraw(first.id)) fails e and e.message == gone
    expect admin.send(Server.flags.raise(first.id, "False")) fails e and e.message == gone
    expect admin.send(Server.strikes.strike(first.id, "False")) fails e and e.message == gone
    expect reports_by(edit crew, "ed") == before
  })
}

test "a correction clears that report's flags, unless it changes nothing" with scenarios {
  play(() => {
    var crew = dead_tip()
    (eds, dis) = (copy reports_by(edit crew, "ed")[0], copy reports_by(edit crew, "di")[0])
    for id in [copy eds.id, copy dis.id] { crew.member("bo").send(Server.flags.raise(id, "False")) }
    admin = signed_in("admin")
    expect correct(edit crew, "ed", eds.story) == eds.id
    expect admin.send(Server.flags.queue()).map(it => it.report.member) == ["di", "ed"]
    correct(edit crew, "ed", Story { ..eds.story, traveled_on: days_ago(7) })
    expect admin.send(Server.flags.queue()).map(it => it.report.member) == ["di"]
    expect scenarios.stored_rows("flags").size == 1
  })
}

test "a correction uses one of the day's 50 reports, unless it changes nothing" with scenarios {
  play(() => {
    var crew = gather()
    crew.fly("ed-8")
    for number in 1..50 {
      for _ in 0..2 { correct(edit crew, "ed", story(8, :failed, "Gate {number}")) }
    }

    expect correct(edit crew, "ed", story(8, :worked)) fails e and e.message.contains("50 reports")
    expect crew.fly("ed-9") fails e and e.message.contains("50 reports")
    expect reports_by(edit crew, "ed").map(it => it.story) == [story(8, :failed, "Gate 49")]
    move_clock(24h)
    correct(edit crew, "ed", story(8, :worked))
  })
}

test "of two corrections, a withdrawal and a strike at once, just one goes through" with scenarios {
  play(() => {
    (ed, admin) = (joined("ed"), signed_in("admin"))
    tip = tips.posted(ed, "Gate")
    id = reported(ed, tip, "{days_ago(8)}", :failed)
    versions = [story(7, :worked, "Gate 4"), story(6, :failed, "Gate 5")]
    replies = simulate(only: [], () => tasks.map_index(4, i => match i {
      0 | 1 => ed.post_call(Server.reports.correct(id, versions[i]))
      2 => ed.post_call(Server.reports.withdraw(id))
      else => admin.post_call(Server.strikes.strike(id, "False"))
    }))

    expect replies.count(reply => reply.status() == 200) == 1
    expect reports_on(ed, tip).map(it => (it.story, it.strike is none))
      == match replies.find_where(reply => reply.status() == 200) else never {
        0 => [(versions[0], true)]
        1 => [(versions[1], true)]
        2 => []
        else => [(story(8, :failed), false)]
      }
  })
}

test "a crash leaves one version or the other, and tells nobody anything" with scenarios {
  play(() => {
    var crew = dead_tip()
    (first, corrected) = (copy reports_by(edit crew, "ed")[0], story(7, :failed, "Terminal 3"))
    correcting = Server.reports.correct(first.id, corrected)
    same_call = crew.member("ed").with_header("idempotency-key", "k1")
    _ = simulate(() => same_call.post_call(correcting))
    stories = reports_by(edit crew, "ed").map(it => it.story)
    expect stories == [first.story] or stories == [corrected]
    _ = same_call.send(correcting)
    expect reports_by(edit crew, "ed").map(it => it.story) == [corrected] and is_as_dead(edit crew)
  })
}

test "a report that an older release saved can be corrected" with scenarios {
  play_on(:dead_tips, () => {
    (ed, sam) = (signed_in("ed"), signed_in("sam"))
    mine = ed.send(Server.activity.mine()).reports.first_where(it => it.title == "A") else never

    // That store still has the keys that a test's client makes up.
    id = ed.with_header("idempotency-key", "new")
      .send(Server.reports.correct(mine.id, story(7, :failed, "Terminal 3")))
    expect reports_on(sam, mine.tip_id).filter(it => it.member == "ed").map(it => it.id) == [id]
  })
}
