import ./turning_point { history }

// Ranks tips that have these histories, and returns the histories.
fn ranked(histories: [Str], today: DayNumber = 30) -> List<Text> {
  entries = histories.map(days => Entry { tip_id: days, standing: Standing(history(days), today) })
  in_order(entries).map(entry => entry.tip_id)
}

test "each member counts once, by their latest trip" {
  trips = history("a+ a+ a+ b+ b- c- c+")
  expect recent_tally(each(trips, trips.reversed()), 30) == Tally { worked: 2, failed: 1 }
}

test "a trip is recent for ninety days, counting its own" {
  expect Standing(history("a+"), 90).status() == :working
  expect Standing(history("a+"), 91).status() == :unconfirmed
}

test "many successes and a failure rank above a single success" {
  expect ranked(["a+", "a- b+ c+ d+ e+"]) == ["a- b+ c+ d+ e+", "a+"]
}

test "a score is the share that worked, with two more failures added" {
  (half, fifth) = (Tally { worked: 3, failed: 1 }, Tally { worked: 2, failed: 6 })
  (tally, equal) =
    each((half, Tally { worked: 2, failed: 0 }), (fifth, Tally { worked: 1, failed: 2 }))
  expect not tally.scores_above(equal) and not equal.scores_above(tally)
  expect half.scores_above(fifth) and not fifth.scores_above(half)
}

test "a recent failure lowers a tip" {
  expect ranked(["a- b+ c+", "b+ c+"]) == ["b+ c+", "a- b+ c+"]
}

test "one member can't lift a tip by reporting often" {
  expect ranked(["a+ a+ a+ a+ a+", "b+ c+"]) == ["b+ c+", "a+ a+ a+ a+ a+"]
}

test "old praise only breaks a tie" {
  (praised, fresh) = ("a+,b+,c+,d+,e+", "a- b+")
  expect ranked(["", praised, fresh], today: 91) == [fresh, praised, ""]
}

test "a dead tip comes last, even if it worked for most of its recent flyers" {
  expect ranked(["a+ b+ c+ d+ e- f-", "a-", ""]) == ["", "a-", "a+ b+ c+ d+ e- f-"]
}

fn standing(worked: Size, failed: Size, last_worked: DayNumber?) -> Standing {
  Standing { verdict: :not_stopped, recent: Tally { worked, failed }, last_worked }
}

test "of two very popular tips, the one with the slightly better score is first" {
  better = Entry { tip_id: "better", standing: standing(3_001, 0, 10) }
  worse = Entry { tip_id: "worse", standing: standing(3_000, 0, 11) }
  expect in_order([worse, better])[0].tip_id == "better"
}
