// A step in the proof of the chart's counts. None of this is compiled.
part of plot

// Any day between two neighboring stories splits the list at the same place.
proof fn counts_between(stories: [Story], in_order: [Story], at: Int) {
  require is_permutation(in_order, stories), 0 <= at <= in_order.size
  require every i in 0..in_order.size {
    every j in i..in_order.size {
      in_order[i].traveled_on.day_number() <= in_order[j].traveled_on.day_number()
    }
  }

  claim every day: Int {
    if (at == 0 or in_order[at - 1].traveled_on.day_number() < day)
        and (at == in_order.size or day <= in_order[at].traveled_on.day_number()) {
      on_wrong_side(stories.map(trip_of), day)
        == in_order[..at].count(it => it.outcome is :failed)
          + in_order[at..].count(it => it.outcome is :worked)
    }
  } by {
    (earlier, later) = (in_order[..at], in_order[at..])
    prove every story in earlier { story.traveled_on.day_number() < day }
    prove every story in later { story.traveled_on.day_number() >= day }
    prove on_wrong_side(earlier.map(trip_of), day) == earlier.count(it => it.outcome is :failed)
    prove on_wrong_side(later.map(trip_of), day) == later.count(it => it.outcome is :worked)
    prove identical(in_order, earlier + later)
    prove on_wrong_side(in_order.map(trip_of), day)
      == on_wrong_side(earlier.map(trip_of), day) + on_wrong_side(later.map(trip_of), day)
    prove on_wrong_side(stories.map(trip_of), day) == on_wrong_side(in_order.map(trip_of), day)
  }
}
