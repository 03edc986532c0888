// How a tip is doing, in the words that the board uses.

// A trip is recent if it was today or on one of the 89 days before.
pub const recent_days = 90

pub table Status | label: Str {
  working        | "Working"
  unconfirmed    | "Unconfirmed"  // It hasn't turned, but nobody has reported a recent success.
  in_doubt       | "In doubt"
  dead           | "Dead"
}
