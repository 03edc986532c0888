// How a tip is doing, in the form that the page is sent.
import time { Date }
import ../share/statuses { Status }
import ./ranking { Standing, Tally }

pub data Summary { status: Status, turning_point: Date?, recent: Tally, last_worked: Date? }

pub fn Summary.new(standing: Standing) -> Summary {
  Summary {
    status: standing.status(),
    turning_point: standing.verdict.turning_point().map(day => Date.from_day_number(day)),
    recent: standing.recent,
    last_worked: standing.last_worked.map(day => Date.from_day_number(day)),
  }
}
