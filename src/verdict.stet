// Decides whether a tip is dead, which takes a turning point that doesn't rest on one member.
import time { DayNumber }
import ../share/trips { Trip }
import ./turning_point { has_turned, lead_since }

pub type Verdict = not_stopped | in_doubt(since: DayNumber) | dead(since: DayNumber)

pub fn Verdict.turning_point(self) -> DayNumber? {
  match self {
    :not_stopped => none
    :in_doubt(since) | :dead(since) => since
  }
}

// Rule 3, in terms that rest on none of the code.
pub spec fn is_dead(trips: [Trip]) -> Bool {
  opaque
  rests_on_nobody(trips) and any turn: Int {
    turning_point.is_turning_point(trips, turn) and two_have_failed(trips, turn)
  }
}

pub fn judge(trips: [Trip]) -> Verdict {
  claim (result is :dead(_)) == is_dead(trips)
  claim result.turning_point() == turning_point.find(trips)
  claim (result is :dead(_))
    == (turning_point.find(trips) is some(turn)
      and two_have_failed(trips, turn)
      and rests_on_nobody(trips))

  // Whatever one member files, they can't kill a tip that's fine by everyone else's reports.
  claim every member: Text {
    if not has_turned(trips.filter(trip => trip.member_id != member)) { result is not :dead(_) }
  }

  turn = turning_point.find(trips) else return :not_stopped
  if is_confirmed(trips, turn) { :dead(turn) } else { :in_doubt(turn) }
}

fn is_confirmed(trips: [Trip], turn: DayNumber) -> Bool {
  proved require lead_since(trips, turn) > 0
  claim result == (two_have_failed(trips, turn) and rests_on_nobody(trips))

  failures = failures_by_member(trips, turn)
  prove if failures.size < 2 {
    every a, _ in failures {
      every b, _ in failures { a == b }
    }
  }

  if failures.size < 2 { return false }
  prove failures_of(trips, failures.keys()[0], turn) > 0
    and failures_of(trips, failures.keys()[1], turn) > 0
    and failures.keys()[0] != failures.keys()[1]

  // The others' failures still lead without anyone who has fewer than the lead, so most tips need
  // no second search.
  lead = trips.count(trip => not trip.worked and trip.day >= turn)
    - trips.count(trip => trip.worked and trip.day >= turn)
  rests_on_one = failures.any((member, count) => {
    count >= lead and turning_point.find(trips.filter(trip => trip.member_id != member)) is none
  })

  prove every member: Text {
    if failures_of(trips, member, turn) < lead {
      has_turned(trips.filter(trip => trip.member_id != member))
    }
  } by {
    others_still_lead(trips, member, turn)
  }

  not rests_on_one
}

spec fn two_have_failed(trips: [Trip], since: Int) -> Bool {
  any first: Text {
    any second: Text {
      first != second
        and failures_of(trips, first, since) > 0
        and failures_of(trips, second, since) > 0
    }
  }
}

spec fn rests_on_nobody(trips: [Trip]) -> Bool {
  every member: Text { has_turned(trips.filter(trip => trip.member_id != member)) }
}

spec fn failures_of(trips: [Trip], member: Str, since: Int) -> Int {
  trips.count(trip => trip.member_id == member and not trip.worked and trip.day >= since)
}

// Has an entry for each member who has failed on or after that day.
fn failures_by_member(trips: [Trip], since: Int) -> Map<Text, Int> {
  claim every member: Text {
    (result.get(member) else 0) == failures_of(trips, member, since)
  }

  claim every _, count in result { count > 0 }

  var failures = Map<Text, Int>()
  for at, trip in trips {
    invariant every member: Text {
      (failures.get(member) else 0) == failures_of(trips[..at], member, since)
    }

    if not trip.worked and trip.day >= since { failures.get_or_insert(trip.member_id, 0) += 1 }
  }

  failures
}

proof fn others_still_lead(trips: [Trip], member: Str, day: Int) {
  claim if failures_of(trips, member, day) < lead_since(trips, day) {
    has_turned(trips.filter(trip => trip.member_id != member))
  }

  others = trips.filter(trip => trip.member_id != member)
  prove lead_since(others, day) >= lead_since(trips, day) - failures_of(trips, member, day)
  turning_point.lead_is_what_a_date_gains(others, day)
}
