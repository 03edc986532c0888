// Brings up to date the records of a release that had no good runs, and called more tips dead.
import server/rules
import ./rows { Deaths }
import ./state { database, State }

// Call this before any request or job. On this release's own records, it changes nothing.
pub fn run() {
  database.change(rules.no_caller(), (db, _) => catch_up(edit db))
}

// Nobody is told, since it counts no death and announces no recovery.
fn catch_up(edit db: State) {
  for tip_id in db.tips_that_have_died() {
    known = db.deaths_of(tip_id)
    if db.verdict_on(tip_id) is :dead(_) { continue }
    if known.awaits_recovery() and db.is_on_good_run(tip_id) {
      db.set_deaths(tip_id, Deaths { ..known, is_dead: false, recovery: :unannounced })
    } else if known.is_dead {
      db.set_deaths(tip_id, Deaths { ..known, is_dead: false })
    }
  }
}
