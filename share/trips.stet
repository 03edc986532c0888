// What the turning point is worked out from. The page's chart is proved against the same count.
import time

// What one report says. `day` is its travel date.
pub data Trip { member_id: Text, day: time.DayNumber, worked: Bool }

// How many reports would be on the wrong side if the tip had stopped working on `day`.
pub spec fn on_wrong_side(trips: [Trip], day: Int) -> Int {
  trips.count(trip => not trip.worked and trip.day < day)
    + trips.count(trip => trip.worked and trip.day >= day)
}
