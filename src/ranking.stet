// Ranks tips by their recent success.
part lemmas/ranking

import time { DayNumber }
import ../share/statuses { Status, recent_days }
import ../share/trips { Trip }
import ./verdict { Verdict }

pub data Tally { worked: Size, failed: Size }

// `recent` counts members and not trips, so that a weekly commuter has one voice like anyone else.
pub data Standing { verdict: Verdict, recent: Tally, last_worked: DayNumber? }

pub fn Standing.new(trips: [Trip], today: DayNumber) -> Standing {
  claim result.verdict == verdict.judge(trips)
  claim if has_one_trip_a_day(trips) { result.recent.counts(trips, today) }
  claim match result.last_worked {
    some(day) => trips.any(it => it.worked and it.day == day)
      and trips.all(it => not it.worked or it.day <= day)
    none => trips.all(it => not it.worked)
  }

  Standing {
    verdict: verdict.judge(trips),
    recent: recent_tally(trips, today),
    last_worked: trips.filter(trip => trip.worked).map(trip => trip.day).max(),
  }
}

pub fn Standing.status(self) -> Status {
  claim (result is :dead) == (@verdict is :dead(_))
  claim (result is :in_doubt) == (@verdict is :in_doubt(_))
  claim (result is :working) == (@verdict is :not_stopped and @recent.worked > 0)
  claim (result is :back) == (@verdict is :back(_, _) and @recent.worked > 0)
  claim (result is :hit_or_miss) == (@verdict is :hit_or_miss(_, _))

  match @verdict {
    :dead(_) => :dead
    :in_doubt(_) => :in_doubt
    :hit_or_miss(_, _) => :hit_or_miss
    :back(_, _) => if @recent.worked > 0 { :back } else { :unconfirmed }
    :not_stopped => if @recent.worked > 0 { :working } else { :unconfirmed }
  }
}

// How each member's latest trip went, if it was recent. Nobody has two trips on one day.
fn recent_tally(trips: [Trip], today: DayNumber) -> Tally {
  claim if has_one_trip_a_day(trips) { result.counts(trips, today) }

  var latest = Map<Text, Trip>()
  for at, trip in trips {
    invariant every member, known in latest {
      known.member_id == member
        and trips[..at].has(known)
        and speaks_for_member(trips[..at], known, today)
    }

    invariant every earlier in trips[..at] {
      earlier.day <= today - 90 or latest.has(earlier.member_id)
    }

    if trip.day <= today - recent_days { continue }
    if latest.get(trip.member_id) is some(known) and known.day > trip.day { continue }
    latest[trip.member_id] = trip
  }

  // The map and the filter have the same trips, each once, so their counts agree.
  proof if has_one_trip_a_day(trips) {
    voices = trips.filter(trip => speaks_for_member(trips, trip, today))
    prove voices.all_distinct(trip => trip.member_id)
    prove latest.values().all_distinct(trip => trip.member_id)
    prove every trip in voices { latest.get(trip.member_id) == trip }
    prove every trip in voices { latest.values().has(trip) }
    prove every trip in latest.values() { voices.has(trip) }
    prove is_permutation(latest.values(), voices)
    prove latest.values().count(trip => trip.worked) == voices.count(trip => trip.worked)
    prove latest.count((_, trip) => not trip.worked)
      == latest.values().count(trip => not trip.worked)
  }

  Tally {
    worked: latest.count((_, trip) => trip.worked),
    failed: latest.count((_, trip) => not trip.worked),
  }
}

// Whether this has just each member's latest trip, if that was in the 90 days that end today.
pub spec fn Tally.counts(self, trips: [Trip], today: Int) -> Bool {
  voices = trips.filter(trip => speaks_for_member(trips, trip, today))
  @worked == voices.count(trip => trip.worked) and @failed == voices.count(trip => not trip.worked)
}

spec fn speaks_for_member(trips: [Trip], trip: Trip, today: Int) -> Bool {
  today - trip.day < 90
    and every other in trips { other.member_id != trip.member_id or other.day <= trip.day }
}

// The store's index of trips refuses any change that would make this false.
pub spec fn has_one_trip_a_day(trips: [Trip]) -> Bool {
  trips.all_distinct(trip => (trip.member_id, trip.day))
}

// A tip's score is the share of recent flyers for whom it worked, as if two more had tried and
// failed. That puts nine out of ten above one out of one. Shares are compared by multiplying out,
// since rounding them would make ties.
fn Tally.scores_above(self, other: Tally) -> Bool {
  i128(@worked) * (other.failed + 2) > i128(other.worked) * (@failed + 2)
}

pub data Entry { tip_id: Text, standing: Standing }

// Puts the best first. Entries that tie keep their order.
pub fn in_order(entries: [Entry]) -> List<Entry> {
  claim is_permutation(result, entries)
  claim every upper in 0..result.size {
    every lower in upper..result.size {
      may_be_above(result[upper].standing, result[lower].standing)
    }
  }

  claim every upper in 0..result.size {
    every lower in upper..result.size {
      not outranks(result[lower].standing, result[upper].standing)
    }
  }

  claim keeps_ties(result, entries, (a, b) => outranks(a.standing, b.standing))

  var ranked = entries.list()
  prove every a in entries {
    every b in entries {
      every c in entries {
        if outranks(a.standing, c.standing) {
          outranks(a.standing, b.standing) or outranks(b.standing, c.standing)
        }
      }
    }
  } by {
    ranks_are_ordered(a.standing, b.standing, c.standing)
  }

  ranked.sort_with((a, b) => a.standing.is_better_than(b.standing))
  ranked
}

fn Standing.is_better_than(self, other: Standing) -> Bool {
  claim result == outranks(self, other)

  if (@verdict is :dead(_)) != (other.verdict is :dead(_)) { return other.verdict is :dead(_) }
  if @recent.scores_above(other.recent) { return true }
  if other.recent.scores_above(@recent) { return false }
  if @recent.failed != other.recent.failed { return @recent.failed < other.recent.failed }
  mine = @last_worked else return false
  theirs = other.last_worked else return true
  mine > theirs
}

// The order as NOTES.md gives it: the living first, then by score, by fewer recent failures, and by
// the latest success.
pub spec fn outranks(a: Standing, b: Standing) -> Bool {
  if (a.verdict is :dead(_)) != (b.verdict is :dead(_)) {
    a.verdict is not :dead(_)
  } else if score_lead(a.recent, b.recent) != 0 {
    score_lead(a.recent, b.recent) > 0
  } else if a.recent.failed != b.recent.failed {
    a.recent.failed < b.recent.failed
  } else {
    a.last_worked is some(day)
      and (b.last_worked is none or b.last_worked is some(other) and day > other)
  }
}

// This has the sign of a's `worked / (worked + failed + 2)`, less b's.
spec fn score_lead(a: Tally, b: Tally) -> Int {
  a.worked * (b.worked + b.failed + 2) - b.worked * (a.worked + a.failed + 2)
}

// A dead tip is never above a living one. Of two living ones, one that has lately worked for nobody
// is never above one that has, however much it was praised before.
spec fn may_be_above(upper: Standing, lower: Standing) -> Bool {
  lower.verdict is :dead(_)
    or (upper.verdict is not :dead(_) and (upper.recent.worked > 0 or lower.recent.worked == 0))
}

// Old praise only breaks a tie. However much a tip once had, it's never above a living one that has
// lately worked for more flyers and failed for no more, or failed for fewer and worked for no
// fewer.
pub proof fn old_praise_only_breaks_ties(better: Standing, praised: Standing) {
  require better.verdict is not :dead(_), better.recent != praised.recent
  require better.recent.worked >= praised.recent.worked,
    better.recent.failed <= praised.recent.failed
  claim outranks(better, praised)
}
