// A member's own tips and reports.
import fields
import time
import server/backend { Now, User }
import ./access
import ./cards { Card }
import ./rows { Note, Outcome, TravelDate }
import ./saved { GoneTip }
import ./state { State }

pub data OwnReport {
  key id: Text,
  tip_id: Text,
  title: Text,
  traveled_on: TravelDate,
  outcome: Outcome,
  note: Note,
  struck_for: Text?,
  may_correct: Bool,
  may_withdraw: Bool,
}

pub OwnReport is fields.Fields

pub data Activity {
  tips: List<Card> = [],
  taken_down: List<GoneTip> = [],
  reports: List<OwnReport>,
}

export query mine(user: User, db: State, now: Now) -> Activity {
  var activity = Activity { reports: own_reports(db, user) }
  saves = access.saved_list(db, user).tips
  for (id, tip) in access.own_tips(db, user) {
    if tip.takedown is none {
      activity.tips.push(Card(db, id, tip, time.date(now), is_saved: saves.has(id)))
    } else {
      activity.taken_down.push(GoneTip { id, title: tip.wording.title })
    }
  }

  activity
}

fn own_reports(db: State, user: User) -> List<OwnReport> {
  access.own_reports(db, user).map(((id, report)) => OwnReport {
    id,
    tip_id: report.tip_id,
    title: access.known_title(db, report.tip_id),
    traveled_on: report.story.traveled_on,
    outcome: report.story.outcome,
    note: report.story.note,
    struck_for: report.strike.map(ruling => Text(ruling.reason)),
    may_correct: access.report_refusal(db, user, report, :correct) is none,
    may_withdraw: access.report_refusal(db, user, report, :withdraw) is none,
  })
}
