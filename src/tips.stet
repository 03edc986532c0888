// Posting, reading and changing tips.
import calls { Edit }
import time
import server/backend { Now, Tx, User }
import ./access { TipAction }
import ./account
import ./daily_limits
import ./labels
import ./ranking { Standing }
import ./reports { ShownReport, ShownRuling }
import ./rows { Tip, Wording }
import ./state { State }
import ./summary { Summary }

pub data TipPage {
  id: Text,
  wording: Wording,
  revision: Int,
  author: Text,
  posted_at: Moment,
  takedown: ShownRuling?,
  covered: ShownRuling?,
  summary: Summary,
  reports: List<ShownReport>,
  actions: List<TipAction>,
  is_saved: Bool,
  today: time.Date,
}

export query get(user: User, db: State, now: Now, id: Text) -> TipPage {
  claim if succeeds { result.summary.tells(db.verdict_on(id)) }
  claim if succeeds { reports.has_counted_trips(result.reports, db, id) }
  claim if succeeds { reports.keeps_notes(result.reports, db, user) }
  claim if succeeds {
    result.summary == Summary(Standing(db.trips(id), time.date(now).day_number()))
  }

  tip = access.tip(db, user, id)
  today = time.date(now)
  TipPage {
    id,
    wording: tip.wording,
    revision: tip.revision,
    author: account.name_of(db, tip.author_id),
    posted_at: tip.posted_at,
    takedown: tip.takedown.map(ruling => ShownRuling(db, ruling)),
    covered: tip.covered.map(ruling => ShownRuling(db, ruling)),
    summary: Summary(Standing(db.trips(id), today.day_number())),
    reports: reports.on_tip(db, user, id),
    actions: TipAction.all.filter(action => access.tip_refusal(db, user, id, tip, action) is none),
    is_saved: access.saved_list(db, user).tips.has(id),
    today,
  }
}

// A title or an airline that's left as it was isn't checked, since it may be older than the rule.
fn check_labels(wording: Wording, was: Wording?) {
  if wording.title != was?.title { labels.check_legible(wording.title, "title") }
  if wording.airline is some(airline) and airline != was?.airline {
    labels.check_legible(airline, "airline")
  }
}

// Returns the new tip's id.
export mutation post(user: User, edit db: State, edit tx: Tx, wording: Wording) -> Text {
  daily_limits.check_may_post(db, user.id, tx.now)
  check_labels(wording, was: none)
  id = tx.new_id()
  db.tips.insert(id, Tip { author_id: user.id, wording, posted_at: tx.now })
  id
}

export mutation reword(user: User, edit db: State, id: Text, change: Edit<Wording>) -> Wording {
  claim if succeeds { db.tips.row(id)?.wording == result }

  saved = access.tip(db, user, id, action: :reword)
  wording = change.over(saved.wording)
  check_labels(wording, was: saved.wording)
  if wording != saved.wording {
    db.tips.put(id, Tip { ..saved, wording, revision: saved.revision + 1 })
  }

  wording
}
