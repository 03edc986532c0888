// Ranks tips by their recent success.
import time { DayNumber }
import ../share/statuses { Status, recent_days }
import ./turning_point { Trip }
import ./verdict { Verdict }

pub data Tally { worked: Size, failed: Size }

// `recent` counts members and not trips, so that a weekly commuter has one voice like anyone else.
pub data Standing { verdict: Verdict, recent: Tally, last_worked: DayNumber? }

pub fn Standing.new(trips: [Trip], today: DayNumber) -> Standing {
  claim result.verdict == verdict.judge(trips)

  Standing {
    verdict: verdict.judge(trips),
    recent: recent_tally(trips, today),
    last_worked: trips.filter(trip => trip.worked).map(trip => trip.day).max(),
  }
}

pub fn Standing.status(self) -> Status {
  claim (result is :dead) == (@verdict is :dead(_))
  claim (result is :in_doubt) == (@verdict is :in_doubt(_))
  claim (result is :working) == (@verdict is :not_stopped and @recent.worked > 0)

  match @verdict {
    :dead(_) => :dead
    :in_doubt(_) => :in_doubt
    :not_stopped => if @recent.worked > 0 { :working } else { :unconfirmed }
  }
}

// How each member's latest trip went, if it was recent. Nobody has two trips on one day.
fn recent_tally(trips: [Trip], today: DayNumber) -> Tally {
  var latest = Map<Text, Trip>()
  for trip in trips {
    if trip.day <= today - recent_days { continue }
    if latest.get(trip.member_id) is some(known) and known.day > trip.day { continue }
    latest[trip.member_id] = trip
  }

  Tally {
    worked: latest.count((_, trip) => trip.worked),
    failed: latest.count((_, trip) => not trip.worked),
  }
}

// The share of recent flyers for whom it worked, in millionths, as if two more had tried and
// failed. That puts nine out of ten above one out of one.
fn score(recent: Tally) -> i128 {
  claim result >= 0 and (result > 0) == (recent.worked > 0)

  flyers = i128(recent.worked) + recent.failed + 2
  (i128(recent.worked) * 1_000_000 + flyers - 1) / flyers
}

pub data Entry { tip_id: Text, standing: Standing }

// Puts the best first. Entries that tie keep their order.
pub fn in_order(entries: [Entry]) -> List<Entry> {
  claim is_permutation(result, entries)
  claim every upper in 0..result.size {
    every lower in upper..result.size {
      may_be_above(result[upper].standing, result[lower].standing)
    }
  }

  entries.sorted_by(entry => {
    Standing { verdict: found, recent, last_worked } = entry.standing
    (found is :dead(_), -score(recent), recent.failed, -Int(last_worked else 0))
  })
}

// A dead tip is never above a living one. Of two living ones, one that has lately worked for nobody
// is never above one that has, however much it was praised before.
spec fn may_be_above(upper: Standing, lower: Standing) -> Bool {
  lower.verdict is :dead(_)
    or (upper.verdict is not :dead(_) and (upper.recent.worked > 0 or lower.recent.worked == 0))
}
