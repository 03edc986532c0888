// Reporting how a tip went on a trip, and correcting a report or taking it back.
part lemmas/reports

import calls { Seen }
import time
import server/backend { Tx, User }
import ./access { ReportAction }
import ./account
import ./daily_limits
import ./mail_rounds
import ./rows { Note, Report, Ruling, Story }
import ./state { State }
import ./warnings

pub data ShownRuling { by: Text, reason: Text }

pub fn ShownRuling.new(db: State, ruling: Ruling) -> ShownRuling {
  ShownRuling { by: account.name_of(db, ruling.by), reason: ruling.reason }
}

pub data ShownReport {
  key id: Text,
  member: Text,
  story: Story,
  strike: ShownRuling?,
  is_flagged_by_me: Bool,
  actions: List<ReportAction>,
}

pub fn shown(db: State, user: User, id: Str, report: Report) -> ShownReport {
  claim result.id == id
    and result.story.note == if hides_note(db, report, user) { "" } else { report.story.note }
  claim (result.strike is none) == (report.strike is none)
  claim result.story.traveled_on == report.story.traveled_on
    and result.story.outcome == report.story.outcome

  ShownReport {
    id,
    member: account.name_of(db, report.member_id),
    story: if access.may_read_note(db, user, report) {
      report.story
    } else {
      Story { ..report.story, note: "" }
    },
    strike: report.strike.map(ruling => ShownRuling(db, ruling)),
    is_flagged_by_me: access.has_flagged(db, user, id),
    actions: ReportAction.all.filter(
      action => access.report_refusal(db, user, report, action) is none
    ),
  }
}

pub spec fn hides_note(db: State, report: Report, user: User) -> Bool {
  report.strike is not none
    and report.member_id != user.id
    and not access.may_judge(db, user, report)
}

// What a member is shown of someone else's struck report is the same, whatever its note says.
pub proof fn struck_note_is_hidden(db: State, user: User, id: Str, report: Report, note: Note) {
  require hides_note(db, report, user)
  claim identical(
    shown(db, user, id, report),
    shown(db, user, id, Report { ..report, story: Story { ..report.story, note } }),
  )
}

// Whether none of these has a note that the user may not read.
pub spec fn keeps_notes(listed: [ShownReport], db: State, user: User) -> Bool {
  every it in listed {
    db.reports.row(it.id) is some(report)
      and (it.story.note == "" or not hides_note(db, report, user))
  }
}

// Gives the latest trips first.
pub fn on_tip(db: State, user: User, tip_id: Str) -> List<ShownReport> {
  claim if succeeds { has_counted_trips(result, db, tip_id) }
  claim if succeeds { keeps_notes(result, db, user) }

  filed = access.reports_on(db, user, tip_id)
  listed = filed.map(((id, report)) => shown(db, user, id, report))
  proof same_gists(listed, filed)
  proof gists_of_trips(db, tip_id, filed)
  spec unsorted = listed
  ordered = listed.sorted_by(report => report.story.traveled_on).reversed()
  proof order_is_ignored(unsorted, ordered, db, tip_id)
  ordered
}

// Whether the reports that aren't shown as struck, which the page charts, have just the dates and
// outcomes that the verdict counts.
pub spec fn has_counted_trips(listed: [ShownReport], db: State, tip_id: Str) -> Bool {
  is_permutation(
    listed.filter(it => it.strike is none).map(it => gist(it.story)),
    state.counted_trips(db.reports, tip_id).map(trip => (trip.day, trip.worked)),
  )
}

spec fn gist(story: Story) -> (time.DayNumber, Bool) {
  (story.traveled_on.day_number(), story.outcome is :worked)
}

// Returns the new report's id. `revision` is the wording that the member was reading.
export mutation file(
  user: User,
  edit db: State,
  edit tx: Tx,
  tip_id: Text,
  revision: Seen<Int>,
  story: Story,
) -> Text {
  // A trip that's been flown can be reported, once, on any tip that's on the board, by a member who
  // hasn't used up the day's 50.
  claim if (old db).is_on_board(tip_id)
      and (old db).tips.row(tip_id)?.revision == revision.value
      and rows.has_begun_somewhere(story.traveled_on, old tx.now)
      and (old db).reports_filed(user.id, time.date(old tx.now)) < 50 {
    succeeds == not any id: Text {
      (old db).reports.row(id) is some(filed)
        and filed.tip_id == tip_id
        and filed.member_id == user.id
        and filed.story.traveled_on == story.traveled_on
    }
  }

  // Nobody reports on words that they haven't read, and what's saved is what they said.
  claim if succeeds { (old db).tips.row(tip_id)?.revision == revision.value }
  claim if succeeds {
    db.reports.row(result) == Report { tip_id, member_id: user.id, story, filed_at: old tx.now }
  }

  tip = access.tip(db, user, tip_id, action: :use)
  daily_limits.check_may_report(db, user.id, tx.now)
  revision.check_unchanged(
    tip.revision,
    message: "This tip has just been reworded. Read it again before you report.",
  )
  report = Report { tip_id, member_id: user.id, story, filed_at: tx.now }
  check_date(db, report)
  id = tx.new_id()
  db.reports.insert(id, report)
  proof state.others_are_left_alone(old db, db, id)
  warnings.review(edit db, edit tx, tip_id)
  id
}

// `replacing` is the id of the report that this one corrects, whose date it may keep.
fn check_date(db: State, report: Report, replacing: Str? = none) {
  date = report.story.traveled_on
  if not rows.has_begun_somewhere(date, report.filed_at) {
    fail calls.invalid(
      "That day hasn't come yet. Report back once you've flown.",
      field: "traveled_on",
    )
  }

  (id, _) = db.reports.find(it => it.trip, (report.tip_id, report.member_id, date)) else return
  if id != replacing {
    fail calls.invalid("You've already reported on this tip for that day.", field: "traveled_on")
  }
}

// Withdraws the report and files the new version in one change, and returns that one's id. So an id
// always stands for the same words, and nothing that was meant for the old ones can reach the new.
export mutation correct(user: User, edit db: State, edit tx: Tx, id: Text, story: Story) -> Text {
  claim succeeds == may_correct(old db, user, id, story, old tx.now)

  // Rule 14. It's replaced whole, with its flags gone and no other report touched, or else nothing
  // changes.
  claim if succeeds and (old db).reports.row(id)?.story != story {
    db.has_replaced(old db, id, result, story, old tx.now)
  } else {
    identical(db, old db)
  }

  // Rule 21. The tip is judged at most once, and only with the new version in the old one's place.
  claim warnings.review.calls.size <= 1
  claim before warnings.review(current, _, _) {
    any new_id: Text { current.has_replaced(old db, id, new_id, story, old tx.now) }
  }

  // So a correction that kills no tip, and gives none a good run, tells nobody anything.
  claim if (old db).knows_every_death() and every tip_id: Text {
    db.is_dead(tip_id) == (old db).is_dead(tip_id)
      and db.has_good_run(tip_id) == (old db).has_good_run(tip_id)
  } {
    db.has_same_news(old db) and mail_rounds.schedule never called
  }

  saved = access.report(db, user, id, :correct)
  if story == saved.story { return id }
  daily_limits.check_may_report(db, user.id, tx.now)
  corrected = Report { ..saved, story, filed_at: tx.now }
  check_date(db, corrected, replacing: id)

  new_id = tx.new_id()
  if new_id == id { panic("an id is never given out twice") }
  remove(edit db, id, saved)
  proof state.others_are_left_alone(old db, db, id)
  spec withdrawn = db
  db.reports.insert(new_id, corrected)
  proof state.others_are_left_alone(withdrawn, db, new_id)
  prove db.has_replaced(old db, id, new_id, story, tx.now)
  warnings.review(edit db, edit tx, saved.tip_id)
  new_id
}

// It's the member's own, isn't struck and is on the board, and any change is one that they could
// have filed if they'd withdrawn it.
spec fn may_correct(db: State, user: User, id: Str, story: Story, now: Moment) -> Bool {
  was = db.reports.row(id) else return false
  is_day_taken = any other: Text {
    other != id
      and db.reports.row(other) is some(filed)
      and filed.tip_id == was.tip_id
      and filed.member_id == user.id
      and filed.story.traveled_on == story.traveled_on
  }

  was.member_id == user.id
    and was.strike is none
    and db.is_on_board(was.tip_id)
    and (story == was.story
      or (rows.has_begun_somewhere(story.traveled_on, now)
        and not is_day_taken
        and db.reports_filed(user.id, time.date(now)) < 50))
}

// What a report says never changes, so its id is enough to tell what the member saw.
export mutation withdraw(user: User, edit db: State, edit tx: Tx, id: Text) {
  claim succeeds
    == ((old db).reports.row(id) is some(report)
      and report.member_id == user.id
      and report.strike is none)
  claim if succeeds { db.reports.row(id) is none }

  saved = access.report(db, user, id, :withdraw)
  remove(edit db, id, saved)
  proof state.others_are_left_alone(old db, db, id)
  warnings.review(edit db, edit tx, saved.tip_id)
}

// Its tip then needs a `warnings.review`.
fn remove(edit db: State, id: Str, saved: Report) {
  db.reports.remove(id)
  db.count_withdrawal(saved)
  db.clear_flags(id)
}
