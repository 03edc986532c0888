// Shows that the ranking is a valid order, which a sort needs. None of this is compiled.
part of ranking

proof fn ranks_are_ordered(a: Standing, b: Standing, c: Standing) {
  claim if outranks(a, c) { outranks(a, b) or outranks(b, c) }

  scores_are_ordered(a.recent, b.recent, c.recent)
}

proof fn scores_are_ordered(a: Tally, b: Tally, c: Tally) {
  claim if score_lead(a, b) <= 0 and score_lead(b, c) <= 0 {
    score_lead(a, c) <= 0 and (score_lead(a, c) < 0 or score_lead(a, b) == 0 == score_lead(b, c))
  }

  // One lead is a sum of the other two, with weights that are positive.
  prove score_lead(a, c) * (b.failed + 2)
    == score_lead(a, b) * (c.failed + 2) + score_lead(b, c) * (a.failed + 2)
}
