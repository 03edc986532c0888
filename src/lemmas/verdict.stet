// Steps in the proofs about a tip's verdict. None of this is compiled.
part of verdict

// The two members who have failed since the turning point have flown since, and so have the two
// latest flyers. If both of those succeeded, they're two on the wrong side.
proof fn dead_has_a_fresh_failure(trips: [Trip]) {
  claim if is_dead(trips) {
    latest = flyers.latest(trips)
    latest.size >= 2 and not (latest[0].worked and latest[1].worked)
  }

  if not is_dead(trips) { return }
  latest = flyers.latest(trips)
  flyers_speak_for_themselves(trips)
  prove every turn: Int {
    if two_have_failed(trips, turn) { latest[0].day >= turn and latest[1].day >= turn }
  } by {
    if two_have_failed(trips, turn) {
      prove any trip in trips { trip.member_id != latest[0].member_id and trip.day >= turn }
    }
  }

  prove trips.has(latest[0]) and trips.has(latest[1]) and latest[0].member_id != latest[1].member_id
}

// Each flyer is a different member, with that member's latest trip.
proof fn flyers_speak_for_themselves(trips: [Trip]) {
  spec latest = flyers.latest(trips)
  claim every at in 0..latest.size {
    trips.has(latest[at]) and every trip in trips {
      trip.member_id != latest[at].member_id or lateness(trip) <= lateness(latest[at])
    }
  }

  claim every i in 0..latest.size {
    every j in i + 1..latest.size {
      latest[i].member_id != latest[j].member_id and lateness(latest[i]) >= lateness(latest[j])
    }
  }
}

// Two histories differ only in one member's trips, and the first has a good run. In the second,
// anyone else who's in that run is still listed before anyone else who failed.
proof fn run_stays_ahead(with_run: [Trip], other: [Trip], member: Str, winner: Int, loser: Int) {
  spec run = flyers.latest(with_run)
  spec latest = flyers.latest(other)

  require every trip in with_run { trip.member_id == member or other.has(trip) }
  require every trip in other { trip.member_id == member or with_run.has(trip) }
  require run.size >= 3, run[0].worked, run[1].worked, run[2].worked
  require 0 <= winner < 3, run[winner].member_id != member
  require 0 <= loser < latest.size, not latest[loser].worked, latest[loser].member_id != member

  claim latest[loser].day < run[winner].day
  claim any at in 0..loser {
    latest[at].member_id == run[winner].member_id and latest[at].worked
  }

  flyers_speak_for_themselves(with_run)
  flyers_speak_for_themselves(other)
  prove with_run.has(latest[loser])
  prove every at in 0..3 { run[at].member_id != latest[loser].member_id }
  prove lateness(latest[loser]) < lateness(run[winner])
  prove other.has(run[winner])
  prove any at in 0..loser { latest[at].member_id == run[winner].member_id }
  prove every at in 0..loser {
    if latest[at].member_id == run[winner].member_id {
      lateness(latest[at]) == lateness(run[winner])
    }
  }
}

// At least two of the three are someone else, and they're the others' latest flyers.
proof fn run_outlasts_one_member(trips: [Trip], member: Str) {
  require has_good_run(trips)

  spec latest = flyers.latest(trips.filter(trip => trip.member_id != member))
  claim every at in 0..min(latest.size, 2) { latest[at].worked } by {
    others = trips.filter(trip => trip.member_id != member)
    run = flyers.latest(trips)
    flyers_speak_for_themselves(trips)
    flyers_speak_for_themselves(others)
    if not latest[at].worked {
      if run[0].member_id != member { run_stays_ahead(trips, others, member, 0, at) }
      if run[1].member_id != member { run_stays_ahead(trips, others, member, 1, at) }
      if run[2].member_id != member { run_stays_ahead(trips, others, member, 2, at) }
    }
  }
}

// With one more member, at least two latest flyers still succeeded, so it would take a clean stop.
// But then two of the others are on the wrong side.
proof fn run_withstands_one_member(trips: [Trip], member: Str) {
  require has_good_run(trips.filter(trip => trip.member_id != member))
  claim not is_dead(trips)

  if not is_dead(trips) { return }
  others = trips.filter(trip => trip.member_id != member)
  (run, latest) = (flyers.latest(others), flyers.latest(trips))
  flyers_speak_for_themselves(trips)
  flyers_speak_for_themselves(others)
  loser = latest.find_where(it => not it.worked and it.member_id != member) else {
    prove latest_who(trips, worked: false) <= 1
    return
  }

  run_stays_ahead(others, trips, member, 0, loser)
  run_stays_ahead(others, trips, member, 1, loser)
  prove latest_who(trips, worked: true) >= 2
  prove trips.has(run[0]) and trips.has(run[1]) and trips.has(latest[loser])
  prove run[0].member_id != run[1].member_id and run[0].member_id != latest[loser].member_id
  prove every turn: Int {
    if two_have_failed(trips, turn) { not at_most_one_is_wrong(trips, turn) }
  } by {
    if two_have_failed(trips, turn) { someone_else_flew(trips, member, turn) }
  }
}

proof fn someone_else_flew(trips: [Trip], member: Str, since: Int) {
  require two_have_failed(trips, since)
  claim flyers.latest(trips.filter(trip => trip.member_id != member)).first() is some(first)
    and first.day >= since

  prove any trip in trips { trip.member_id != member and trip.day >= since }
  prove any trip in trips.filter(it => it.member_id != member) { trip.day >= since }
}

proof fn others_still_lead(trips: [Trip], member: Str, day: Int) {
  claim if failures_of(trips, member, day) < lead_since(trips, day) {
    has_turned(trips.filter(trip => trip.member_id != member))
  }

  others = trips.filter(trip => trip.member_id != member)
  prove lead_since(others, day) >= lead_since(trips, day) - failures_of(trips, member, day)
  turning_point.lead_is_what_a_date_gains(others, day)
}
