// How a tip is doing, in the form that the page is sent.
import time { Date }
import ../share/statuses { Status }
import ./ranking { Standing, Tally }
import ./verdict { Odds, Verdict }

// A tip that came back keeps `back_since` once it's unconfirmed. `odds` are for one that's hit or
// miss.
pub data Summary {
  status: Status,
  turning_point: Date?,
  back_since: Date?,
  odds: Odds?,
  recent: Tally,
  last_worked: Date?,
}

// Whether this says just what the verdict does, with the same dates and odds.
pub spec fn Summary.tells(self, found: Verdict) -> Bool {
  (@status is :dead) == (found is :dead(_))
    and (@status is :in_doubt) == (found is :in_doubt(_))
    and (@status is :hit_or_miss) == (found is :hit_or_miss(_, _))
    and (@status is :back) == (found is :back(_, _) and @recent.worked > 0)
    and @turning_point?.day_number() == found.turning_point()
    and @back_since?.day_number() == found.back_since()
    and @odds == found.odds()
}

pub fn Summary.new(standing: Standing) -> Summary {
  claim result.tells(standing.verdict)
  claim result.status == standing.status() and result.recent == standing.recent
  claim result.last_worked?.day_number() == standing.last_worked

  Summary {
    status: standing.status(),
    turning_point: standing.verdict.turning_point().map(day => Date.from_day_number(day)),
    back_since: standing.verdict.back_since().map(day => Date.from_day_number(day)),
    odds: standing.verdict.odds(),
    recent: standing.recent,
    last_worked: standing.last_worked.map(day => Date.from_day_number(day)),
  }
}
