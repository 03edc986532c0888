// The rules about the record of each tip's deaths and recoveries.
part of state

fn check_deaths(before: State, after: State, edit tx: saved_state.Tx) {
  tx.guard_rule("no tip dies or comes back unrecorded", has_right_records(before, after))
  if not tx.skips_proof {
    proved require records_all_news(before, after)
  }

  kept_counts = tx.keeps_rule(
    "each death adds one to a tip's count, and nothing else changes that",
    counts_deaths(before, after),
  )
  proved require kept_counts

  tx.guard_rule(
    "a tip recovers by a good run, and once from each death",
    recovers_truly(before, after),
  )

  // The rules above only look at the rows that changed, and these are about every tip.
  if not tx.skips_proof {
    proved require if before.knows_every_death() { counts_every_death(before, after) }
    proved require if before.knows_every_death() { records_every_recovery(before, after) }
  }
}

spec fn records_all_news(before: State, after: State) -> Bool {
  every id: Text {
    identical(after.reports.row(id), before.reports.row(id))
      or after.knows_of(after.reports.row(id)?.tip_id else before.reports.row(id)?.tip_id else "")
  }
    and every tip_id: Text {
      identical(after.deaths.row(tip_id), before.deaths.row(tip_id)) or after.knows_of(tip_id)
    }
}

// The guard for `records_all_news`. It judges each tip once, since one change may strike thousands
// of its reports.
fn has_right_records(before: State, after: State) -> Bool {
  var tip_ids = Set<Text>()
  _ = after.reports.all_changes(before.reports, (_, old_report, new_report) => {
    tip_ids.add(new_report?.tip_id else old_report?.tip_id else "")
    true
  })

  tip_ids.keys().all(tip_id => has_right_record(after, tip_id))
    and after.deaths.all_changes(before.deaths, (tip_id, _, _) => has_right_record(after, tip_id))
}

fn has_right_record(current: State, tip_id: Str) -> Bool {
  record = current.deaths_of(tip_id)
  if current.verdict_on(tip_id) is :dead(_) { return record.is_dead }
  not record.is_dead and not (record.awaits_recovery() and current.finds_good_run(tip_id))
}

// A member is warned when the count is past the one that they've seen, so a death that didn't add
// to it would warn nobody.
fn counts_deaths(before: State, after: State) -> Bool {
  after.deaths.all_changes(before.deaths, (_, old_record, new_record) => {
    was = old_record else Deaths {}
    now = new_record else return false
    if now.is_dead and not was.is_dead {
      now.count > was.count and now.count - 1 == was.count
    } else {
      now.count == was.count
    }
  })
}

// A recovery can only go unannounced if the tip had its good run before this change.
fn recovers_truly(before: State, after: State) -> Bool {
  after.deaths.all_changes(before.deaths, (tip_id, old_record, new_record) => {
    (was, now) = (old_record else Deaths {}, new_record else Deaths {})
    if now.count != was.count { return now.recovery is :not_yet }
    now.recovery == was.recovery
      or (was.awaits_recovery()
        and after.finds_good_run(tip_id)
        and (now.recovery is :announced or before.finds_good_run(tip_id)))
  })
}

spec fn counts_every_death(before: State, after: State) -> Bool {
  every tip_id: Text {
    after.death_count(tip_id)
      == before.death_count(tip_id) + Int(after.is_dead(tip_id) and not before.is_dead(tip_id))
  }
}

// A tip awaits a recovery from each death until its first good run.
spec fn records_every_recovery(before: State, after: State) -> Bool {
  every tip_id: Text {
    has_died = after.is_dead(tip_id) and not before.is_dead(tip_id)
    after.awaits_recovery(tip_id)
      == (has_died or (before.awaits_recovery(tip_id) and not after.has_good_run(tip_id)))
  }
}
