import ../../src/rows { Outcome }

fn date(text: Str) -> Date { Date.parse(text) else panic("that's a date") }

test "an axis runs from the first trip to today, in proportion" {
  axis = Axis.covering([date("2026-10-02"), date("2026-05-05")], date("2027-03-01"))
  expect ["2026-05-05", "2026-10-02", "2027-03-01"].map(it => axis.x(date(it)))
    == [3.125, 50.0, 96.875]
  expect axis.ticks().map(it => "{it}") == ["2026-07-01", "2026-09-01", "2026-11-01", "2027-01-01"]
}

type DaysAgo = Int where -1 <= it <= 9_900

test "any trip fits on the axis, which has a few labels" (days_ago: DaysAgo) {
  today = date("2027-03-01")
  trip = today.plus_days(-days_ago) else never
  axis = Axis.covering([trip], today)
  expect 0.0 < axis.x(trip) < 100.0 and 0.0 < axis.x(today) < 100.0
  expect 1 <= axis.ticks().size <= most_ticks
}

test "dots are stacked only where they would overlap" {
  expect lanes([10.0, 10.0, 11.0, 12.5, 50.0]) == [0, 1, 2, 0, 0]
  expect lanes(List.filled(100, 10.0)).max() == most_lanes - 1
}

test "the chart has one step for each day with a trip, whatever order they come in" {
  stories = [
    ("2027-01-10", Outcome.failed),
    ("2027-01-01", :worked),
    ("2027-01-10", :worked),
    ("2027-02-01", :failed),
  ].map(((day, outcome)) => Story { traveled_on: date(day), outcome, note: "" })
  axis = Axis.covering([date("2027-01-01")], date("2027-03-01"))
  expect steps(axis, each(stories, stories.reversed())).map(step => step.wrong) == [2, 1, 1, 2]
  expect steps(axis, []).map(step => step.wrong) == [0]
}
