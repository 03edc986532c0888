// Finds a tip's latest flyers, who say how it's doing now, however long its history is.
import ../share/trips { Trip }

const most_flyers = 5

// On one date, failures count as later.
pub spec fn lateness(trip: Trip) -> Int {
  2 * trip.day + if trip.worked { 0 } else { 1 }
}

// Whether each flyer has the latest trip of anyone who isn't listed before them, and there are five
// unless nobody is left.
pub spec fn are_latest(flyers: [Trip], trips: [Trip]) -> Bool {
  flyers.size <= 5
    and every at in 0..flyers.size { comes_next(flyers[at], flyers[..at], trips) }
    and (flyers.size == 5 or every trip in trips { has_member(flyers, trip.member_id) })
}

spec fn comes_next(flyer: Trip, listed: [Trip], trips: [Trip]) -> Bool {
  trips.has(flyer) and not has_member(listed, flyer.member_id) and every trip in trips {
    has_member(listed, trip.member_id) or lateness(trip) <= lateness(flyer)
  }
}

spec fn has_member(flyers: [Trip], member_id: Str) -> Bool {
  flyers.any(flyer => flyer.member_id == member_id)
}

// For claims, whose lists may be longer than any that code can hold.
pub spec fn latest_of(trips: [Trip]) -> [Trip] {
  if trips.size <= Size.max_items() { latest(trips) } else { [] }
}

// Returns each one's latest trip, with the most recent first. The trips may be in any order.
pub fn latest(trips: [Trip]) -> List<Trip> {
  claim are_latest(result, trips)
  claim never panics
  claim terminates

  var flyers = List<Trip>()
  while flyers.size < most_flyers {
    invariant flyers.size <= 5
      and every at in 0..flyers.size { comes_next(flyers[at], flyers[..at], trips) }

    next = find_next(trips, flyers) else break
    flyers.push(trips[next])
  }

  flyers
}

// The board does this for every tip, so it neither sorts nor copies the trips.
fn find_next(trips: [Trip], listed: [Trip]) -> Int? {
  claim match result {
    some(at) => 0 <= at < trips.size and comes_next(trips[at], listed, trips)
    none => every trip in trips { has_member(listed, trip.member_id) }
  }

  var best: Int? = none
  for at, trip in trips {
    invariant match best {
      some(known) => 0 <= known < at and comes_next(trips[known], listed, trips[..at])
      none => every earlier in trips[..at] { has_member(listed, earlier.member_id) }
    }

    if best is some(known) and not is_later(trip, trips[known]) { continue }
    if not listed.any(flyer => flyer.member_id == trip.member_id) { best = at }
  }

  best
}

fn is_later(trip: Trip, other: Trip) -> Bool {
  (trip.day, not trip.worked) > (other.day, not other.worked)
}
