// How a tip is doing, in the words that the board uses.

// A trip is recent if it was today or on one of the 89 days before.
pub const recent_days = 90

pub table Status | label: Str {
  working        | "Working"
  back           | "Back"
  hit_or_miss    | "Hit or miss"
  unconfirmed    | "Unconfirmed"  // It would be working or back, but has no recent success.
  in_doubt       | "In doubt"
  dead           | "Dead"
}
