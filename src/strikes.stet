// Moderators strike false reports, and restore those that were struck by mistake.
import calls { Seen }
import server/backend { Tx, User }
import ./access
import ./reports { ShownRuling }
import ./rows { Reason, Report, Ruling }
import ./state { State }

export mutation strike(user: User, edit db: State, edit tx: Tx, id: Text, reason: Reason) {
  saved = access.report(db, user, id, :strike)
  db.reports.put(id, Report { ..saved, strike: Ruling { by: user.id, reason, at: tx.now } })
}

// The report may have been restored and struck for another reason since the moderator looked.
export mutation restore(user: User, edit db: State, id: Text, seen: Seen<ShownRuling?>) {
  saved = access.report(db, user, id, :restore)
  seen.check_unchanged(saved.strike.map(ruling => ShownRuling(db, ruling)))
  db.reports.put(id, Report { ..saved, strike: none })
}
