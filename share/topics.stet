// What a tip can be about.
pub table Topic | label: Str {
  upgrades      | "Upgrades"
  lounges       | "Lounges"
  seats         | "Seats and boarding"
  miles         | "Miles and status"
  fares         | "Fares and fees"
  airports      | "Getting through airports"
}
