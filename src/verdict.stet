// Decides whether a tip is dead, back, or hit or miss, from its turning point and its latest
// flyers.
part lemmas/verdict

import time { DayNumber }
import ../share/trips { Trip }
import ./flyers { lateness }
import ./turning_point { has_turned, lead_since }

// How many of a tip's latest flyers it worked for, and how many they are.
pub data Odds { worked: Size, flyers: Size }

pub type Verdict =
  | not_stopped
  | in_doubt(since: DayNumber)
  | hit_or_miss(turn: DayNumber?, odds: Odds)
  | back(turn: DayNumber, since: DayNumber)
  | dead(since: DayNumber)

pub fn Verdict.turning_point(self) -> DayNumber? {
  match self {
    :not_stopped => none
    :hit_or_miss(turn, _) => turn
    :in_doubt(turn) | :back(turn, _) | :dead(turn) => turn
  }
}

pub fn Verdict.back_since(self) -> DayNumber? {
  if self is :back(_, since) { since } else { none }
}

pub fn Verdict.odds(self) -> Odds? {
  if self is :hit_or_miss(_, odds) { odds } else { none }
}

// ## The rules, as NOTES.md gives them

// Rule 10.
spec fn looks_dead(trips: [Trip]) -> Bool {
  rests_on_nobody(trips) and any turn: Int {
    turning_point.is_turning_point(trips, turn) and two_have_failed(trips, turn)
  }
}

spec fn two_have_failed(trips: [Trip], since: Int) -> Bool {
  any first: Text {
    any second: Text {
      first != second
        and failures_of(trips, first, since) > 0
        and failures_of(trips, second, since) > 0
    }
  }
}

spec fn rests_on_nobody(trips: [Trip]) -> Bool {
  every member: Text { has_turned(trips.filter(trip => trip.member_id != member)) }
}

spec fn failures_of(trips: [Trip], member: Str, since: Int) -> Int {
  trips.count(trip => trip.member_id == member and not trip.worked and trip.day >= since)
}

pub spec fn is_dead(trips: [Trip]) -> Bool {
  opaque
  looks_dead(trips)
    and latest_who(trips, worked: false) >= 2
    and (latest_who(trips, worked: true) <= 1 or any turn: Int {
      turning_point.is_turning_point(trips, turn) and at_most_one_is_wrong(trips, turn)
    })
}

pub spec fn has_good_run(trips: [Trip]) -> Bool {
  opaque
  latest = flyers.latest_of(trips)
  latest.size >= 3 and every flyer in latest[..3] {
    flyer.worked and every turn: Int {
      if turning_point.is_turning_point(trips, turn) { flyer.day >= turn }
    }
  }
}

spec fn is_back(trips: [Trip]) -> Bool { has_turned(trips) and has_good_run(trips) }

spec fn is_hit_or_miss(trips: [Trip]) -> Bool {
  is_mixed = latest_who(trips, worked: false) >= 2 and latest_who(trips, worked: true) >= 1
  not is_dead(trips) and not has_good_run(trips) and (looks_dead(trips) or is_mixed)
}

spec fn latest_who(trips: [Trip], worked: Bool) -> Int {
  flyers.latest_of(trips).count(flyer => flyer.worked == worked)
}

spec fn at_most_one_is_wrong(trips: [Trip], turn: Int) -> Bool {
  every a in trips {
    every b in trips {
      if a.worked == (a.day >= turn) and b.worked == (b.day >= turn) { a.member_id == b.member_id }
    }
  }
}

// Whether that's the day of the first success that's dated after the last failure.
spec fn is_comeback(trips: [Trip], day: Int) -> Bool {
  trips.any(it => it.worked and it.day == day)
    and trips.all(it => it.worked or it.day < day)
    and trips.all(
      it => it.day >= day or trips.any(other => not other.worked and other.day >= it.day)
    )
}

// Rule 11.
pub proof fn one_member_never_swings_it(trips: [Trip], member: Str) {
  spec others = trips.filter(trip => trip.member_id != member)
  claim if is_dead(others) { not is_back(trips) }
  claim if is_back(others) { not is_dead(trips) }

  dead_has_a_fresh_failure(others)
  if has_good_run(trips) { run_outlasts_one_member(trips, member) }
  if has_good_run(others) { run_withstands_one_member(trips, member) }
}

// ## The code

pub fn judge(trips: [Trip]) -> Verdict {
  claim (result is :dead(_)) == is_dead(trips)
  claim if result is :dead(_) { not has_good_run(trips) }
  claim (result is :back(_, _)) == is_back(trips)
  claim (result is :hit_or_miss(_, _)) == is_hit_or_miss(trips)
  claim result.turning_point() == turning_point.find(trips)
  claim if result is :back(_, since) { is_comeback(trips, since) }
  claim if result is :hit_or_miss(_, odds) {
    odds.worked == latest_who(trips, worked: true) and odds.flyers == flyers.latest_of(trips).size
  }

  // Whatever one member files, they can't kill a tip that's fine by everyone else's reports.
  claim every member: Text {
    if not has_turned(trips.filter(trip => trip.member_id != member)) { result is not :dead(_) }
  }

  (turn, latest) = (turning_point.find(trips), flyers.latest(trips))
  proof dead_has_a_fresh_failure(trips)
  prove flyers_make_good_run(latest, turn) == has_good_run(trips)
  if flyers_make_good_run(latest, turn) {
    return if turn is some(day) { :back(day, comeback_day(trips)) } else { :not_stopped }
  }

  (worked, failed) = (latest.count(it => it.worked), latest.count(it => not it.worked))
  odds = Odds { worked, flyers: latest.size }
  if turn is some(day) and looks_dead_since(trips, day) {
    is_steady = failed >= 2 and (worked <= 1 or is_clean_stop(trips, day))
    return if is_steady { :dead(day) } else { :hit_or_miss(turn, odds) }
  }

  if failed >= 2 and worked >= 1 { return :hit_or_miss(turn, odds) }
  if turn is some(day) { :in_doubt(day) } else { :not_stopped }
}

// Works out `has_good_run`. A tip with no turning point can have one, which its verdict doesn't
// show.
pub fn finds_good_run(trips: [Trip]) -> Bool {
  claim result == has_good_run(trips)

  flyers_make_good_run(flyers.latest(trips), turning_point.find(trips))
}

fn flyers_make_good_run(latest: [Trip], turn: DayNumber?) -> Bool {
  latest.size >= 3 and latest[..3].all(flyer => flyer.worked and flyer.day >= (turn else flyer.day))
}

fn comeback_day(trips: [Trip]) -> DayNumber {
  proved require trips.any(it => not it.worked)
  proved require any last in trips { trips.all(it => it.worked or it.day < last.day) }
  claim is_comeback(trips, result)
  claim never panics

  last_failure = trips.filter_map(it => if it.worked { none } else { it.day }).max()
    else panic("a tip that has turned has a failure")
  trips.filter_map(it => if it.day > last_failure { it.day } else { none }).min()
    else panic("a good run is later than every failure")
}

fn is_clean_stop(trips: [Trip], turn: DayNumber) -> Bool {
  claim result == at_most_one_is_wrong(trips, turn)

  first = trips.first_where(it => it.worked == (it.day >= turn)) else return true
  trips.all(it => it.worked != (it.day >= turn) or it.member_id == first.member_id)
}

// Works out `looks_dead`, given the turning point.
fn looks_dead_since(trips: [Trip], turn: DayNumber) -> Bool {
  proved require lead_since(trips, turn) > 0
  claim result == (two_have_failed(trips, turn) and rests_on_nobody(trips))

  failures = failures_by_member(trips, turn)
  prove if failures.size < 2 {
    every a, _ in failures {
      every b, _ in failures { a == b }
    }
  }

  if failures.size < 2 { return false }
  prove failures_of(trips, failures.keys()[0], turn) > 0
    and failures_of(trips, failures.keys()[1], turn) > 0
    and failures.keys()[0] != failures.keys()[1]

  // The others' failures still lead without anyone who has fewer than the lead, so most tips need
  // no second search.
  lead = trips.count(trip => not trip.worked and trip.day >= turn)
    - trips.count(trip => trip.worked and trip.day >= turn)
  rests_on_one = failures.any((member, count) => {
    count >= lead and turning_point.find(trips.filter(trip => trip.member_id != member)) is none
  })

  prove every member: Text {
    if failures_of(trips, member, turn) < lead {
      has_turned(trips.filter(trip => trip.member_id != member))
    }
  } by {
    others_still_lead(trips, member, turn)
  }

  not rests_on_one
}

// Has an entry for each member who has failed on or after that day.
fn failures_by_member(trips: [Trip], since: Int) -> Map<Text, Int> {
  claim every member: Text {
    (result.get(member) else 0) == failures_of(trips, member, since)
  }

  claim every _, count in result { count > 0 }

  var failures = Map<Text, Int>()
  for at, trip in trips {
    invariant every member: Text {
      (failures.get(member) else 0) == failures_of(trips[..at], member, since)
    }

    if not trip.worked and trip.day >= since { failures.get_or_insert(trip.member_id, 0) += 1 }
  }

  failures
}
