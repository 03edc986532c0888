// Reads a history such as "a+ a+ b-,c+ b-". Each word is a day, counted from 1, and has a member's
// letter and a sign for each trip on it.
pub fn history(days: Str) -> List<Trip> {
  var trips = List<Trip>()
  for at, day in days.words().list() {
    for trip in day.split(',') {
      trips.push(Trip { member_id: trip[..1], day: at + 1, worked: trip.ends_with("+") })
    }
  }

  trips
}

test "a tip that works and then fails turns on the day of its first failure" {
  expect find(history("a+ b+ c- d-")) == 3
  expect find(history("a- b-")) == 1
}

test "a tip hasn't turned if it has no reports, or if its failures were flukes" {
  expect find(history(each("", "a+", "a+ b- c+ d+"))) is none
}

test "a stray report on either side doesn't move the turning point" {
  expect find(history("a+ b- c+ d+ e- f- g+ h- i-")) == 5
}

test "a tie goes to the later date, and not having stopped is the latest of all" {
  expect find(history("a+ b- c+ d- e-")) == 4
  expect find(history("a+ b- c+")) is none
}

test "reports from one day are never split" {
  expect find(history(each("a+ b+,c-", "a+ b-,c+"))) is none
  expect find(history("a+ b+,c-,d-")) == 2
}

// Days are few, so that trips often share one.
pub data DrawnTrip { member: Int where 0 <= it <= 3, day: Int where 0 <= it <= 9, worked: Bool }

pub fn DrawnTrip.trip(self) -> Trip { Trip { member_id: "{@member}", day: @day, worked: @worked } }

test "it matches trying every date, whatever order the reports are in" (drawn: List<DrawnTrip>) {
  var best = 0, fewest = drawn.size
  for day in 0..=10 {
    wrong = drawn.count(trip => trip.worked == (trip.day >= day))
    if wrong <= fewest { (best, fewest) = (day, wrong) }
  }

  expect (find(drawn.map(it => it.trip())) else 10) == best
}
