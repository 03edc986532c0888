// These tests break each rule in `State.rules` on purpose. The mutations never do, so nothing else
// would notice if a rule were weakened or removed.
import ./rows { Recovery, SentRecovery, Story, Wording }

fn tip_by(author_id: Str) -> Tip {
  wording = Wording { title: "A tip", details: "", topic: :lounges, airline: none, airport: none }
  Tip { author_id, wording, posted_at: now }
}

// The tests run at noon on March 1, 2027, in UTC.
const now = time.parse("2027-03-01T12:00:00Z") else panic("that's a time")

fn report_by(member_id: Str, date: Str = "2027-02-01") -> Report {
  traveled_on = time.Date.parse(date) else panic("that's a date")
  Report {
    tip_id: "lounge",
    member_id,
    story: Story { traveled_on, outcome: :worked, note: "" },
    filed_at: now,
  }
}

fn failure_by(member_id: Str) -> Report {
  var report = report_by(member_id, "2027-02-15")
  report.story.outcome = :failed
  report
}

fn struck_by(by: Str, report: Report) -> Report {
  Report { ..report, strike: Ruling { by, reason: "False", at: now } }
}

const moderator = Role.moderator.rank()

// The record of a tip that has died, and come back.
const one_death = Deaths { is_dead: false, count: 1 }

// Ann has posted six tips. One has reports from Bo and Ed. She and Mo have each taken one down, and
// have both taken down another. She also took one down as a moderator, after Bo had reported on it.
fn sample_state() -> State {
  var sample = State {}
  sample.names.insert("ed", "Ed Lee")
  sample.tips.insert("lounge", tip_by("ann"))
  sample.tips.insert("untried", tip_by("ann"))
  sample.tips.insert("spam", taken_down_by("mo"))
  sample.tips.insert("retracted", taken_down_by("ann"))
  sample.tips.insert("covered", taken_down_twice())
  sample.tips.insert("buried", taken_down_by("ann"))
  sample.reports.insert("unwelcome", Report { ..report_by("bo"), tip_id: "buried" })
  sample.reports.insert("trip", report_by("bo"))
  sample.reports.insert("struck", struck_by("mo", report_by("bo", "2027-01-01")))
  sample.flags.insert(("trip", "ann"), "False")
  sample.reports.insert("failure", failure_by("ed"))
  sample.count_withdrawal(report_by("cy"))
  sample.deaths.insert("untried", one_death)
  sample
}

// Returns whether the rules let `user_id` make this edit.
fn is_allowed(
  user_id: Str,
  role: Int = 0,
  before: State = sample_state(),
  make_edit: fn(edit State),
) -> Bool {
  var after = copy before, tx = saved_state.fake_tx(user_id, now, role)
  make_edit(edit after)
  saved_state.run_rules(before, after, edit tx)
  tx.broken_rule is none
}

test "only staff can set someone else's name" {
  expect is_allowed("ann", current => current.names.put("ann", "Ann"))
  expect not is_allowed("bo", current => current.names.put("ann", "Ann"))
  expect is_allowed("bo", Role.moderator.rank(), current => current.names.put("ann", "Ann"))
}

test "a new name is nobody else's, and only the settings add an Admin" {
  (name, is_free) = each(("Ed Leeds", true), ("edlee", false), ("ADMIN", false))
  expect is_allowed("cy", current => current.names.put("cy", name)) == is_free
  expect is_allowed("mo", Role.admin.rank(), current => current.names.put("cy", name)) == is_free
  expect is_allowed("ed", Role.admin.rank(), current => current.names.put("ed", "ed lee"))
  expect not is_allowed("ed", Role.admin.rank(), current => current.names.put("ed", "Admin"))
  expect is_allowed("cy", Role.admin.rank(), current => current.names.put("cy", "Admin"))
}

test "a new account has an inbox of its own, at a domain that's plain ASCII" {
  (email, is_free) =
    each(("anna@example.com", true), ("Ann+1@example.com", false), ("anna@bücher.example", false))
  var after = State {}, tx = saved_state.fake_tx("mo", now, Role.admin.rank())
  _ = members.add_account(edit tx, "ann@example.com", members.no_password(), database)
  added = members.add_account(edit tx, email, members.no_password(), database)
  after.names.put(added.id, "Amy")
  saved_state.run_rules(State {}, after, edit tx)
  expect (tx.broken_rule is none) == is_free
}

test "nobody posts or reports in someone else's name" {
  expect is_allowed("ann", current => current.tips.put("new", tip_by("ann")))
  expect not is_allowed("bo", current => current.tips.put(each("new", "lounge"), tip_by("cy")))
  expect is_allowed("cy", current => current.reports.put("new", report_by("cy")))
  expect not is_allowed("ann", current => current.reports.put("new", report_by("cy")))
}

test "a new title, airline or name can be read" {
  (label, is_legible) = each(("Gate", true), ("\u{200E}", false), ("a\nb", false))
  var tip = reworded_tip()
  if each(true, false) { tip.wording.title = label } else { tip.wording.airline = label }
  expect is_allowed("ann", current => current.tips.put(each("new", "untried"), tip)) == is_legible
  expect is_allowed("ann", current => current.names.put("ann", label)) == is_legible
}

fn reworded_tip(revision: Int = 2) -> Tip {
  var reworded = Tip { ..tip_by("ann"), revision }
  reworded.wording.title = "Another tip"
  reworded
}

test "only its author rewords a tip, and only until others have reported on it" {
  reworded = reworded_tip()
  expect is_allowed("ann", current => current.tips.put("untried", reworded))
  expect not is_allowed("ann", current => current.tips.put("lounge", reworded))
  expect not is_allowed(
    "mo",
    moderator,
    current => current.tips.put("untried", each(reworded, tip_by("mo"))),
  )
  expect not is_allowed("ann", current => current.tips.remove("lounge"))
}

test "a tip's revision goes up just when it's reworded" {
  expect not is_allowed(
    "ann",
    current => current.tips.put("untried", reworded_tip(revision: each(0, 1))),
  )
  expect not is_allowed("ann", current => current.tips.put("untried", Tip {
    ..tip_by("ann"),
    revision: 2,
  }))
}

fn taken_down_by(by: Str) -> Tip {
  Tip { ..tip_by("ann"), takedown: Ruling { by, reason: "Spam", at: now } }
}

fn taken_down_twice() -> Tip {
  Tip { ..taken_down_by("mo"), covered: taken_down_by("ann").takedown }
}

test "only a moderator takes down a tip that others have a part in" {
  expect is_allowed("mo", moderator, current => current.tips.put("lounge", taken_down_by("mo")))
  expect not is_allowed("mo", moderator, current => current.tips.put("lounge", taken_down_by("cy")))
  expect is_allowed("ann", current => current.tips.put("untried", taken_down_by("ann")))
  expect not is_allowed("ann", current => current.tips.put("lounge", taken_down_by("ann")))
  expect not is_allowed("bo", current => current.tips.put("untried", taken_down_by("bo")))
  expect not is_allowed("ann", current => current.tips.put("spam", tip_by("ann")))
}

test "an author puts back what they took down, and otherwise another moderator does" {
  expect is_allowed("ann", current => current.tips.put("retracted", tip_by("ann")))
  expect is_allowed("cy", moderator, current => current.tips.put("spam", tip_by("ann")))
  expect not is_allowed(
    "ann",
    moderator,
    current => current.tips.put("spam", each(tip_by("ann"), taken_down_by("ann"))),
  )
  expect not is_allowed(
    "mo",
    moderator,
    current => current.tips.put("retracted", each(tip_by("ann"), taken_down_by("mo"))),
  )
}

test "an author's takedown and a moderator's are each made and lifted by themselves" {
  expect is_allowed("mo", moderator, current => current.tips.put("retracted", taken_down_twice()))
  expect not is_allowed("mo", current => current.tips.put("retracted", taken_down_twice()))
  expect not is_allowed("mo", moderator, current => current.tips.put("untried", taken_down_twice()))
  expect is_allowed("cy", moderator, current => current.tips.put("covered", taken_down_by("ann")))
  expect not is_allowed("cy", moderator, current => current.tips.put("covered", tip_by("ann")))
  lifted = each(tip_by("ann"), taken_down_by("ann"))
  expect not is_allowed("ann", moderator, current => current.tips.put("covered", lifted))
}

test "on their own tip, a moderator or an admin can do no more than a member" {
  role = each(moderator, Role.admin.rank())
  struck = struck_by("ann", report_by("bo"))
  expect not is_allowed("ann", role, current => strike(edit current, "trip", struck))
  restored = report_by("bo", "2027-01-01")
  expect not is_allowed("ann", role, current => current.reports.put("struck", restored))
  expect not is_allowed("ann", role, current => current.clear_flags("trip"))
  expect not is_allowed("ann", role, current => current.tips.put("lounge", taken_down_by("ann")))
  expect is_allowed("ann", role, current => current.tips.put("untried", taken_down_by("ann")))
}

test "a moderator can put back a tip whose author hid other people's reports" {
  (user_id, role, is_fair) = each(("mo", moderator, true), ("ann", 0, true), ("mo", 0, false))
  expect is_allowed(user_id, role, current => current.tips.put("buried", tip_by("ann"))) == is_fair
}

test "only a tip that's on the board takes reports" {
  (tip_id, is_on_board) = each(("untried", true), ("spam", false), ("no-such-tip", false))
  report = Report { ..report_by("cy"), tip_id }
  expect is_allowed("cy", current => current.reports.put("new", report)) == is_on_board
}

fn withdraw(edit current: State, id: Str) {
  current.count_withdrawal(current.reports.get(id) else never)
  current.reports.remove(id)
  current.clear_flags(id)
}

test "members withdraw only their own reports" {
  expect is_allowed("bo", current => withdraw(edit current, "trip"))
  expect not is_allowed(
    "ann",
    each(0, Role.admin.rank()),
    current => withdraw(edit current, "trip"),
  )
}

test "nobody changes what a report says" {
  expect not is_allowed("bo", current => current.reports.put("trip", report_by("bo", "2027-02-02")))
  expect not is_allowed("cy", current => current.reports.put("trip", report_by("cy")))
}

test "nobody reports a trip that hasn't happened" {
  expect is_allowed("cy", current => current.reports.put("new", report_by("cy", "2027-03-02")))
  expect not is_allowed("cy", current => current.reports.put("new", report_by("cy", "2027-03-03")))
}

test "nobody posts over 10 tips in a day" {
  count = each(4, 5)  // Ann has posted six.
  is_accepted = is_allowed("ann", each(0, Role.admin.rank()), current => {
    for number in 0..count { current.tips.put("new {number}", tip_by("ann")) }
  })

  expect is_accepted == (count == 4)
  backdated = Tip { ..tip_by("ann"), posted_at: now - 24h }
  expect not is_allowed("ann", current => current.tips.put(each("new", "untried"), backdated))
}

test "nobody files over 50 reports in a day" {
  (count, withdraws) = (each(47, 48), each(false, true))  // Bo has filed three.
  is_accepted = is_allowed("bo", current => {
    if withdraws { withdraw(edit current, "trip") }
    for number in 0..count {
      current.reports.put("new {number}", Report {
        ..report_by("bo", "2026-0{number / 10 + 1}-1{number % 10}"),
        tip_id: "untried",
      })
    }
  })

  expect is_accepted == (count == 47)
}

test "a report goes on counting toward the day that it was filed" {
  backdated = Report { ..report_by("bo"), filed_at: now - 24h }
  expect not is_allowed("bo", current => current.reports.put("trip", backdated))
  expect not is_allowed("cy", current => current.reports.put("new", Report {
    ..backdated,
    member_id: "cy",
  }))

  expect not is_allowed("ed", current => current.reports.remove("failure"))
  expect not is_allowed("cy", current => current.withdrawals.remove(("cy", time.date(now))))
  expect not is_allowed("cy", current => current.count_withdrawal(report_by("bo")))
}

test "only its owner changes a saved list" {
  (anns, bos) = (Private("ann", SavedList {}), Private("bo", SavedList {}))
  expect is_allowed("ann", current => current.saved_lists.put("ann", anns))
  expect not is_allowed("ann", current => current.saved_lists.put("ann", bos))
  expect not is_allowed(
    "bo",
    Role.admin.rank(),
    current => current.saved_lists.put("ann", each(anns, bos)),
  )
}

fn strike(edit current: State, id: Str, struck: Report) {
  current.reports.put(id, struck)
  current.clear_flags(id)
}

test "only a moderator strikes or restores a report, and never their own" {
  (user_id, role, is_fair) =
    each(("mo", moderator, true), ("mo", 0, false), ("bo", moderator, false))
  struck = struck_by(user_id, report_by("bo"))
  expect is_allowed(user_id, role, current => strike(edit current, "trip", struck)) == is_fair
  restored = report_by("bo", "2027-01-01")
  expect is_allowed(user_id, role, current => current.reports.put("struck", restored)) == is_fair
  expect not is_allowed("cy", moderator, current => strike(edit current, "trip", struck))
}

test "a struck report can't be withdrawn" {
  expect not is_allowed("bo", current => withdraw(edit current, "struck"))
}

test "members raise their own flags, and only another moderator dismisses them" {
  expect is_allowed("cy", current => current.flags.put(("trip", "cy"), "False"))
  expect not is_allowed("cy", current => current.flags.put(("trip", each("ann", "di")), "Made up"))
  expect is_allowed("mo", moderator, current => current.clear_flags("trip"))
  expect not is_allowed("cy", current => current.clear_flags("trip"))
  expect not is_allowed("bo", moderator, current => current.clear_flags("trip"))
}

test "no tip dies or comes back unrecorded" {
  (is_killed, is_recorded) = (each(false, true), each(false, true))
  is_accepted = is_allowed("cy", current => {
    if is_killed { current.reports.put("new", failure_by("cy")) }
    if is_recorded {
      current.deaths.put("lounge", Deaths { is_dead: true, count: 1 })
    }
  })

  expect is_accepted == (is_killed == is_recorded)
}

// This would run out of time if the rules judged the tip once for each report.
test "one change can strike a flood of reports on one tip" {
  var before = sample_state()
  first = time.Date.parse("2000-01-01") else never
  flood = List.filled_by(9_860, i => report_by("cy", "{first.plus_days(i) else never}"))
  for i, report in flood { before.reports.insert("flood {i}", report) }
  expect is_allowed("mo", moderator, before: before, current => {
    for i, report in flood { current.reports.put("flood {i}", struck_by("mo", report)) }
  })
}

test "each death adds one to a tip's count, and nothing else changes that" {
  count = each(0, 1, 2)
  is_accepted = is_allowed("cy", current => {
    current.reports.put("new", failure_by("cy"))
    current.deaths.put("lounge", Deaths { is_dead: true, count })
  })

  expect is_accepted == (count == 1)
}

test "a tip that has come back keeps its count of deaths" {
  changed = Deaths { ..one_death, count: each(0, 2) }
  expect not is_allowed("ann", current => current.deaths.put("untried", changed))
  expect not is_allowed("ann", current => current.deaths.remove("untried"))
}

// The sample, in which a tip that has died has since worked for that many flyers.
fn with_flyers(count: Int, recovery: Recovery) -> State {
  var sample = sample_state()
  sample.deaths.put("untried", Deaths { ..one_death, recovery })
  for i in 0..count {
    sample.reports.insert("{i}", Report { ..report_by("{i}"), tip_id: "untried" })
  }

  sample
}

test "a tip recovers just when it first has a good run, and that's announced" {
  (earlier, recovery) = (each(1, 2), each(Recovery.not_yet, :announced, :unannounced))
  is_accepted = is_allowed("cy", before: with_flyers(earlier, :not_yet), current => {
    current.reports.put("new", Report { ..report_by("cy"), tip_id: "untried" })
    current.deaths.put("untried", Deaths { ..one_death, recovery })
  })

  expect is_accepted == (recovery == if earlier == 2 { :announced } else { :not_yet })
}

test "a recovery stands until the next death, and no longer" {
  (was, recovery) = each((Recovery.announced, Recovery.not_yet), (:unannounced, :announced))
  expect not is_allowed("cy", before: with_flyers(each(2, 3), was), current => {
    current.deaths.put("untried", Deaths { ..one_death, recovery })
  })

  expect not is_allowed("cy", current => {
    current.reports.put("new", failure_by("cy"))
    current.deaths.put("lounge", Deaths { is_dead: true, count: 1, recovery: was })
  })
}

test "a death's mail is recorded when it's queued, and is about the tip's latest death" {
  record = DeathMail { death: each(0, 1, 2), queued_at: each(now - 1h, now, now + 1h) }
  expect is_allowed("cy", current => current.put_death_mail("bo", "untried", record))
    == (record.death == 1 and record.queued_at == now)
}

fn with_recovery_mail(record: RecoveryMail) -> State {
  var sample = sample_state()
  sample.put_recovery_mail("bo", "untried", record)
  sample
}

test "a recovery's mail is recorded if it may have gone, and the next waits 30 days" {
  age = each(0s, 720h - 1ms, 720h)
  mailed = RecoveryMail { sent: SentRecovery { death: 1, settled_at: now - age } }
  for (was, record, is_fair) in [
    (mailed, RecoveryMail { ..mailed, job: :not_sent }, age == 720h),
    (mailed, RecoveryMail {}, false),
    (RecoveryMail { job: :maybe_sent }, mailed, age == 0s),
    (RecoveryMail { job: :maybe_sent }, RecoveryMail {}, false),
    (RecoveryMail { job: :not_sent }, RecoveryMail {}, true),
  ] {
    is_accepted = is_allowed("", before: with_recovery_mail(was), current => {
      current.put_recovery_mail("bo", "untried", record)
    })

    expect is_accepted == is_fair
  }
}

test "a report that's withdrawn or struck leaves no flags" {
  expect not is_allowed("bo", current => {
    current.count_withdrawal(report_by("bo"))
    current.reports.remove("trip")
  })

  struck = struck_by("mo", report_by("bo"))
  expect not is_allowed("mo", moderator, current => current.reports.put("trip", struck))
}
