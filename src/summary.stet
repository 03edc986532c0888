// How a tip is doing, in the form that the page is sent.
import time { Date }
import ../share/statuses { Status }
import ./ranking { Standing, Tally }
import ./verdict { Verdict }

pub data Summary { status: Status, turning_point: Date?, recent: Tally, last_worked: Date? }

// Whether this says just what the verdict does, with the same date.
pub spec fn Summary.tells(self, found: Verdict) -> Bool {
  (@status is :dead) == (found is :dead(_))
    and (@status is :in_doubt) == (found is :in_doubt(_))
    and @turning_point?.day_number() == found.turning_point()
}

pub fn Summary.new(standing: Standing) -> Summary {
  claim result.tells(standing.verdict)
  claim result.status == standing.status() and result.recent == standing.recent
  claim result.last_worked?.day_number() == standing.last_worked

  Summary {
    status: standing.status(),
    turning_point: standing.verdict.turning_point().map(day => Date.from_day_number(day)),
    recent: standing.recent,
    last_worked: standing.last_worked.map(day => Date.from_day_number(day)),
  }
}
