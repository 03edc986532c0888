// Steps in the proof that the page is sent the trips that count. None of this is compiled.
part of reports

// Showing a report changes neither its date, its outcome, nor whether it's struck.
proof fn same_gists(listed: [ShownReport], filed: [(Text, Report)]) {
  require listed.size == filed.size,
    every i in 0..filed.size {
      identical(gist(listed[i].story), gist(filed[i].1.story))
        and (listed[i].strike is none) == (filed[i].1.strike is none)
    }

  claim identical(
    listed.filter(it => it.strike is none).map(it => gist(it.story)),
    filed.filter(((_, it)) => it.strike is none).map(((_, it)) => gist(it.story)),
  )

  if listed.size > 0 { same_gists(listed[1..], filed[1..]) }
}

// Nor does turning it into a trip.
proof fn gists_of_trips(db: State, tip_id: Str, filed: [(Text, Report)]) {
  require identical(filed, db.reports.entries().filter(((_, it)) => it.tip_id == tip_id))
  claim identical(
    filed.filter(((_, it)) => it.strike is none).map(((_, it)) => gist(it.story)),
    state.counted_trips(db.reports, tip_id).map(trip => (trip.day, trip.worked)),
  )
}

proof fn order_is_ignored(a: [ShownReport], b: [ShownReport], db: State, tip_id: Str) {
  require is_permutation(b, a), has_counted_trips(a, db, tip_id)
  claim has_counted_trips(b, db, tip_id)

  (a_counted, b_counted) = (a.filter(it => it.strike is none), b.filter(it => it.strike is none))
  permutation_map(b_counted, a_counted, it => gist(it.story))
}
