// Brings up to date the records of a release that had no good runs, and called more tips dead.
import server/rules
import ./rows { Deaths }
import ./state { database, State }

// Call this before any request or job. On this release's own records, it changes nothing.
pub fn run() {
  database.change(rules.no_caller(), (db, _) => catch_up(edit db))
}

// Nobody is told, since it counts no death and announces no recovery.
fn catch_up(edit db: State) {
  claim db.has_caught_up(old db)
  claim every member_id: Text {
    every tip_id: Text {
      db.has_unseen_death(member_id, tip_id) == (old db).has_unseen_death(member_id, tip_id)
        and db.has_unseen_recovery(member_id, tip_id)
          == (old db).has_unseen_recovery(member_id, tip_id)
    }
  }

  // No tip that's alive is left on record as dead, or as awaiting the good run that it has.
  claim every tip_id: Text { db.is_dead(tip_id) or db.knows_of(tip_id) }

  tip_ids = db.tips_that_have_died()
  for done, tip_id in tip_ids {
    invariant db.has_caught_up(old db)
    invariant every id in tip_ids[..done] { db.is_dead(id) or db.knows_of(id) }

    known = db.deaths_of(tip_id)
    if db.verdict_on(tip_id) is :dead(_) { continue }
    if known.awaits_recovery() and db.finds_good_run(tip_id) {
      db.set_deaths(tip_id, Deaths { ..known, is_dead: false, recovery: :unannounced })
    } else if known.is_dead {
      db.set_deaths(tip_id, Deaths { ..known, is_dead: false })
    }
  }
}
