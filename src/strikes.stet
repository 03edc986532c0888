// Moderators strike false reports, and restore those that were struck by mistake.
import calls { Seen }
import fields
import time
import server/backend { Tx, User }
import ./access
import ./account
import ./reports { ShownRuling }
import ./rows { Reason, Report, Ruling }
import ./state { State }
import ./warnings

export mutation strike(user: User, edit db: State, edit tx: Tx, id: Text, reason: Reason) {
  claim succeeds
    == ((old db).reports.row(id) is some(report)
      and access.may_judge(old db, user, report)
      and report.strike is none)
  claim if succeeds { db.reports.row(id)?.strike?.reason == reason }

  saved = access.report(db, user, id, :strike)
  db.reports.put(id, Report { ..saved, strike: Ruling { by: user.id, reason, at: tx.now } })
  db.clear_flags(id)
  proof state.others_are_left_alone(old db, db, id)
  warnings.review(edit db, edit tx, saved.tip_id)
}

// `left` counts those on the moderator's own tips.
pub data Sweep { struck: Size, left: Size }

// What `strike_all` would do now.
export query preview_all(user: User, db: State, member_id: Text) -> Sweep {
  found = access.unstruck_reports(db, user, member_id)
  Sweep { struck: found.to_strike.size, left: found.left }
}

// `count` is how many the moderator agreed to strike.
export mutation strike_all(
  user: User,
  edit db: State,
  edit tx: Tx,
  member_id: Text,
  count: Seen<Size>,
  reason: Reason,
) -> Sweep {
  // It strikes each of that member's reports that it may, and changes no other.
  claim if succeeds {
    every id: Text {
      if access.is_swept(old db, user, member_id, id) {
        db.reports.row(id)?.strike == Ruling { by: user.id, reason, at: old tx.now }
      } else {
        identical(db.reports.row(id), (old db).reports.row(id))
      }
    }
  }

  found = access.unstruck_reports(db, user, member_id)
  count.check_unchanged(
    found.to_strike.size,
    message: "Their reports have just changed. Check how many there are now.",
  )
  ruling = Ruling { by: user.id, reason, at: tx.now }
  db.strike_each(found.to_strike, ruling)
  tip_ids = Set.of(found.to_strike.map(((_, report)) => report.tip_id)).keys()
  spec struck = db
  warnings.review_each(edit db, edit tx, tip_ids)
  proof state.sweep_is_recorded(old db, struck, db, found.to_strike, ruling, tip_ids)
  Sweep { struck: found.to_strike.size, left: found.left }
}

// The report may have been restored and struck for another reason since the moderator looked.
export mutation restore(
  user: User,
  edit db: State,
  edit tx: Tx,
  id: Text,
  seen: Seen<ShownRuling?>,
) {
  saved = access.report(db, user, id, :restore)
  seen.check_unchanged(saved.strike.map(ruling => ShownRuling(db, ruling)))
  db.reports.put(id, Report { ..saved, strike: none })
  proof state.others_are_left_alone(old db, db, id)
  warnings.review(edit db, edit tx, saved.tip_id)
}

pub data Struck {
  key id: Text,
  tip_id: Text,
  title: Text,
  member: Text,
  traveled_on: time.Date,
  reason: Text,
  moderator: Text,
  struck_at: Moment,
}

pub Struck is fields.Fields

export query list(user: User, db: State) -> List<Struck> {
  access.struck_reports(db, user).map(((id, report)) => {
    ruling = report.strike else panic("only struck reports are listed")
    Struck {
      id,
      tip_id: report.tip_id,
      title: access.tip(db, user, report.tip_id).wording.title,
      member: account.name_of(db, report.member_id),
      traveled_on: report.story.traveled_on,
      reason: ruling.reason,
      moderator: account.name_of(db, ruling.by),
      struck_at: ruling.at,
    }
  })
}
