import ./turning_point { DrawnTrip, history }

test "failures from two members make a tip dead" {
  expect judge(history("a+ b+ c- d-")) == :dead(3)
  expect judge(history("a-,b-")) == :dead(1)
}

test "however often one member fails, the tip is only in doubt" {
  expect judge(history("a+ b+ c- c- c- c- c-")) == :in_doubt(3)
}

test "someone else's failure from before the turning point doesn't back a member up" {
  expect judge(history("b- a+ a-")) == :in_doubt(3)
}

test "a member can't kill a tip by piling failures around someone else's fluke" {
  expect judge(history("a+ b- c+ d+")) == :not_stopped
  expect judge(history("a+ b-,m- c+,m- d+,m- m- m-")) == :in_doubt(2)
}

test "a frequent flyer's many failures don't stop two others from confirming them" {
  expect judge(history("m- m- m- a+ b+ c- d-")) == :dead(1)
}

test "a dead tip comes back once its later successes match its failures" {
  expect judge(history("a+ b- c- d- e- a+")) == :dead(2)
  expect judge(history("a+ b- c- d+ e+")) == :not_stopped
}

test "it matches leaving out each member in turn" (drawn: List<DrawnTrip>) {
  trips = drawn.map(it => it.trip())
  turn = turning_point.find(trips) else return
  members = ["0", "1", "2", "3"]
  failed =
    members.count(id => trips.any(it => it.member_id == id and not it.worked and it.day >= turn))
  stands = members.all(id => turning_point.find(trips.filter(it => it.member_id != id)) is not none)
  expect (judge(trips) is :dead(_)) == (failed >= 2 and stands)
}
