// Members flag reports that look false, and moderators work through those.
import calls { Seen }
import server/backend { User }
import ./access
import ./account
import ./reports { ShownReport }
import ./rows { Reason }
import ./state { State }

// A second flag from the same member replaces their first.
export mutation raise(user: User, edit db: State, report_id: Text, reason: Reason) {
  _ = access.report(db, user, report_id, :flag)
  db.put_flag(report_id, user.id, reason)
}

pub data ShownFlag { by: Text, reason: Text }

pub data Flagged {
  key report_id: Text,
  tip_id: Text,
  title: Text,
  report: ShownReport,
  flags: List<ShownFlag>,
}

fn shown_flags(db: State, user: User, report_id: Str) -> List<ShownFlag> {
  access.flags_on(db, user, report_id)
    .map(((member_id, reason)) => ShownFlag { by: account.name_of(db, member_id), reason })
}

// Gives the reports with the most flags first.
export query queue(user: User, db: State) -> List<Flagged> {
  waiting = access.flagged_reports(db, user).map(((report_id, report)) => Flagged {
    report_id,
    tip_id: report.tip_id,
    title: access.tip(db, user, report.tip_id).wording.title,
    report: reports.shown(db, user, report_id, report),
    flags: shown_flags(db, user, report_id),
  })

  waiting.sorted_by(flagged => -flagged.flags.size)
}

// Lets the report stand, unless a flag has come in that the moderator hasn't read.
export mutation dismiss(user: User, edit db: State, report_id: Text, seen: Seen<List<ShownFlag>>) {
  _ = access.report(db, user, report_id, :dismiss_flags)
  seen.check_unchanged(shown_flags(db, user, report_id))
  db.clear_flags(report_id)
}
