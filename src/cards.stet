// A tip as it's shown in a list.
import time { Date }
import ./ranking { Standing, Tally }
import ./rows { Tip, Wording }
import ./state { State }
import ./summary { Summary }
import ../share/trips { Trip }

// `months` counts the trips in each of the last twelve months, and ends with this one.
pub data Card {
  key id: Text,
  wording: Wording,
  summary: Summary,
  months: List<Tally>,
  is_saved: Bool,
}

const months_shown = 12

pub fn Card.new(db: State, id: Str, tip: Tip, today: Date, is_saved: Bool) -> Card {
  claim result.id == id and result.summary.tells(db.verdict_on(id))
  claim (result.summary.status is :dead) == db.is_dead(id)
  claim result.summary == Summary(Standing(db.trips(id), today.day_number()))

  trips = db.trips(id)
  Card {
    id,
    wording: tip.wording,
    summary: Summary(Standing(trips, today.day_number())),
    months: by_month(trips, today),
    is_saved,
  }
}

fn by_month(trips: [Trip], today: Date) -> List<Tally> {
  var months = List.filled(months_shown, Tally { worked: 0, failed: 0 })
  for trip in trips {
    // A trip may be dated tomorrow, if it was east of UTC.
    date = min(Date.from_day_number(trip.day), today)
    months_ago = date.with_day(1).months_until(today)
    if months_ago >= months_shown { continue }
    edit month = months[months_shown - 1 - months_ago]
    if trip.worked { month.worked += 1 } else { month.failed += 1 }
  }

  months
}
