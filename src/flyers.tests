import ./turning_point { DrawnTrip, history }

fn shown(days: Str) -> Text {
  latest(history(days)).map(it => "{it.member_id}{if it.worked { "+" } else { "-" }}").join(" ")
}

test "the latest flyers are five members, or all if there are fewer" {
  expect shown("") == ""
  expect shown("a+ b-") == "b- a+"
  expect shown("a+ b+ c- d+ e- f+") == "f+ e- d+ c- b+"
}

test "a member is counted once, by their latest trip" {
  expect shown("b- a- c+ a+ a+ a+ a+ a+") == "a+ c+ b-"
}

test "on one date, failures count as later" {
  expect shown(each("a+,b-", "b-,a+")) == "b- a+"
  expect shown(each("a+,b- c+ d+ e+ f+", "b-,a+ c+ d+ e+ f+")) == "f+ e+ d+ c+ b-"
}

test "the order in which reports were filed makes no difference" (drawn: List<DrawnTrip>) {
  trips = drawn.map(it => it.trip())
  expect latest(trips).map(it => (it.day, it.worked))
    == latest(trips.reversed()).map(it => (it.day, it.worked))
}
