// Warns the members who saved a tip, each time that it dies.
import time
import server/backend { Tx, User }
import ./access
import ./rows { Deaths }
import ./saved
import ./state { State }
import ./warning_mail

// Call this after any change to a tip's reports. The rules refuse the change if it's forgotten.
pub fn review(edit db: State, edit tx: Tx, tip_id: Str) {
  claim db.knows_of(tip_id)
  claim db.deaths_of(tip_id).count
    == (old db).deaths_of(tip_id).count
      + Int(db.is_dead(tip_id) and not (old db).deaths_of(tip_id).is_dead)

  known = db.deaths_of(tip_id)
  match db.verdict_on(tip_id) {
    :dead(since) => if not known.is_dead {
      db.deaths.put(tip_id, Deaths { is_dead: true, count: known.count + 1, latest_at: tx.now })
      warning_mail.queue(db, edit tx, tip_id, time.Date.from_day_number(since), known)
    }
    else => if known.is_dead { db.deaths.put(tip_id, Deaths { ..known, is_dead: false }) }
  }
}

// `death` is 1 the first time that the tip dies, 2 if it comes back and dies again, and so on.
pub data Warning { key tip_id: Text, title: Text, since: time.Date, death: Int }

// The warnings that this member hasn't dismissed.
export query list(user: User, db: State) -> List<Warning> {
  var warnings = List<Warning>()
  for tip_id, save in access.saved_list(db, user).tips {
    death = db.deaths_of(tip_id).count
    if death == save.deaths_seen { continue }
    :dead(since) = db.verdict_on(tip_id) else continue
    title = access.tip_on_board(db, tip_id)?.wording.title else continue
    warnings.push(Warning { tip_id, title, since: time.Date.from_day_number(since), death })
  }

  warnings
}

// A screen that's out of date can't dismiss a later death than the one that it shows.
export mutation dismiss(user: User, edit db: State, tip_id: Text, death: Int) {
  var mine = access.saved_list(db, user)
  if not mine.tips.has(tip_id) or death != db.deaths_of(tip_id).count { return }
  mine.tips[tip_id] = rows.Save { deaths_seen: death }
  saved.keep(edit db, user, mine)
}
