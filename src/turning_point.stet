// Finds the date that best separates a tip's earlier successes from its later failures.
import time
import ../share/trips { Trip, on_wrong_side }

// Whether some date fits the reports better than saying that the tip hasn't stopped, which leaves
// every failure on the wrong side.
pub spec fn has_turned(trips: [Trip]) -> Bool {
  any day: Int {
    on_wrong_side(trips, day) < trips.count(trip => not trip.worked)
  }
}

// Whether the tip has turned, no date leaves fewer on the wrong side, and every later one leaves
// more.
pub spec fn is_turning_point(trips: [Trip], turn: Int) -> Bool {
  has_turned(trips)
    and every day: Int { on_wrong_side(trips, turn) <= on_wrong_side(trips, day) }
    and every day: Int {
      day <= turn or on_wrong_side(trips, turn) < on_wrong_side(trips, day)
    }
}

// Returns the first day on which the tip no longer worked, or none if it hasn't stopped. The trips
// may be in any order.
pub fn find(trips: [Trip]) -> time.DayNumber? {
  claim (result is not none) == has_turned(trips)

  // No date leaves fewer on the wrong side, and every later date leaves more.
  claim if result is some(turn) {
    every day: Int { on_wrong_side(trips, turn) <= on_wrong_side(trips, day) } and every day: Int {
      day <= turn or on_wrong_side(trips, turn) < on_wrong_side(trips, day)
    }
  }

  // A tip is never said to have stopped on a day when nobody failed, or while it still mostly
  // works.
  claim if result is some(turn) {
    trips.any(trip => trip.day == turn and not trip.worked)
      and trips.count(trip => trip.worked and trip.day >= turn)
        < trips.count(trip => not trip.worked and trip.day >= turn)
  }

  latest_first = trips.sorted_by(trip => -trip.day)
  prove every day: Int {
    on_wrong_side(trips, day)
      == trips.count(trip => not trip.worked) - lead_since(latest_first, day)
  } by {
    lead_is_what_a_date_gains(trips, day)
  }

  turn = day_of_greatest_lead(latest_first)
  if turn is some(day) {
    prove lead_since(latest_first, day + 1) < lead_since(latest_first, day)
  }

  turn
}

// By how many the failures on or after `day` outnumber the successes.
pub spec fn lead_since(trips: [Trip], day: Int) -> Int {
  trips.count(trip => not trip.worked and trip.day >= day)
    - trips.count(trip => trip.worked and trip.day >= day)
}

// Moving the date back past a failure puts that on the right side, and past a success puts that on
// the wrong one. So the best date is the one since which failures lead by the most.
pub proof fn lead_is_what_a_date_gains(trips: [Trip], day: Int) {
  claim on_wrong_side(trips, day) == trips.count(trip => not trip.worked) - lead_since(trips, day)
}

// Whether `best` is at least as good a choice as `day`, and a better one if `day` is later.
spec fn beats(trips: [Trip], best: Int?, day: Int) -> Bool {
  turn = best else return lead_since(trips, day) <= 0
  if day > turn {
    lead_since(trips, day) < lead_since(trips, turn)
  } else {
    lead_since(trips, day) <= lead_since(trips, turn)
  }
}

fn day_of_greatest_lead(trips: [Trip]) -> time.DayNumber? {
  proved require is_latest_first(trips)
  claim every day: Int { beats(trips, result, day) }
  claim if result is some(turn) { lead_since(trips, turn) > 0 }

  var best: time.DayNumber? = none, best_lead = 0, lead = 0
  for at, trip in trips {
    invariant lead == trips[..at].count(it => not it.worked) - trips[..at].count(it => it.worked)
    invariant if best is some(turn) {
      best_lead == lead_since(trips, turn)
        and best_lead > 0
        and (at == trips.size or turn > trips[at].day)
    } else {
      best_lead == 0
    }

    invariant every day: Int {
      if at == trips.size or day > trips[at].day { beats(trips, best, day) }
    }

    lead += if trip.worked { -1 } else { 1 }
    if trips.get(at + 1)?.day == trip.day { continue }
    prove every day: Int {
      if day <= trip.day and (at + 1 == trips.size or day > trips[at + 1].day) {
        lead_since(trips, day) == lead
      }
    } by {
      lead_of_first(trips, at + 1, day)
    }

    if lead > best_lead { (best, best_lead) = (some(trip.day), lead) }
  }

  best
}

spec fn is_latest_first(trips: [Trip]) -> Bool {
  every i in 0..trips.size {
    every j in i..trips.size { trips[i].day >= trips[j].day }
  }
}

// If the first `count` trips are just those since `day`, a running total over them is its lead.
proof fn lead_of_first(trips: [Trip], count: Int, day: Int) {
  require 0 <= count <= trips.size
  claim if (every i in 0..trips.size { (trips[i].day >= day) == (i < count) }) {
    lead_since(trips, day)
      == trips[..count].count(it => not it.worked) - trips[..count].count(it => it.worked)
  }
}
