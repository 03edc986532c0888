test "a trip in next month, from east of UTC, is counted in this one" {
  today = Date.of(2027, 1, 31) else never
  trips = [Trip { member_id: "ann", day: today.day_number() + 1, worked: true }]
  expect by_month(trips, today).last() == Tally { worked: 1, failed: 0 }
}
