// How much one member may add in a UTC day, so that a flood stays small enough to clear.
import calls
import time
import ./state { State }

const reports_a_day = 50
const tips_a_day = 10

pub fn check_may_report(db: State, member_id: Str, now: Moment) {
  if db.reports_filed(member_id, time.date(now)) >= reports_a_day {
    fail refusal("You can file {reports_a_day} reports a day", now)
  }
}

pub fn check_may_post(db: State, member_id: Str, now: Moment) {
  if db.tips_posted(member_id, time.date(now)) >= tips_a_day {
    fail refusal("You can post {tips_a_day} tips a day", now)
  }
}

fn refusal(limit: Str, now: Moment) -> calls.CallError {
  calls.forbidden(
    "{limit}, and you've reached that. You can go on at 00:00 UTC on {time.date(now + 24h)}."
  )
}
