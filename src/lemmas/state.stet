// Steps in the proofs about which reports count, and which tips a change can kill. None of this is
// compiled.
part of state

pub spec fn is_in_id_order(listed: [(Text, Report)]) -> Bool {
  every i in 0..listed.size {
    every j in i + 1..listed.size { listed[i].0 < listed[j].0 }
  }
}

// A walk of the tip's index gives the same list as a search of the whole table.
pub proof fn index_finds_all(db: State, tip_id: Str, found: [(Text, Report)]) {
  require is_in_id_order(found)
  require every (id, report) in found {
    identical(db.reports.row(id), some(report)) and report.tip_id == tip_id
  }

  require every id: Text {
    if db.reports.row(id)?.tip_id == tip_id { found.any(it => it.0 == id) }
  }

  claim identical(found, db.reports.entries().filter(((_, report)) => report.tip_id == tip_id))

  searched = db.reports.entries().filter(((_, report)) => report.tip_id == tip_id)
  prove is_in_id_order(db.reports.entries())
  prove is_in_id_order(searched)
  prove every row in found {
    any other in searched { identical(row, other) }
  }

  prove every row in searched {
    any other in found { identical(row, other) }
  }

  same_members_sorted(found, searched, (a, b) => a.0 < b.0)
}

// A tip's trips depend on nothing but its own reports.
proof fn same_reports_same_trips(before: State, after: State, tip_id: Str) {
  require every id: Text {
    if before.reports.row(id)?.tip_id == tip_id or after.reports.row(id)?.tip_id == tip_id {
      identical(before.reports.row(id), after.reports.row(id))
    }
  }

  claim identical(counted_trips(before.reports, tip_id), counted_trips(after.reports, tip_id))

  earlier = before.reports.entries().filter(((_, report)) => report.tip_id == tip_id)
  prove is_in_id_order(before.reports.entries())
  index_finds_all(after, tip_id, earlier)
}

// Changing one of a tip's reports can't kill another tip, or bring one back.
pub proof fn others_are_left_alone(before: State, after: State, id: Str) {
  require after.reports.differs_only_at(before.reports, id)
  claim every other: Text {
    if before.reports.row(id)?.tip_id != other and after.reports.row(id)?.tip_id != other {
      before.is_dead(other) == after.is_dead(other)
        and before.has_good_run(other) == after.has_good_run(other)
    }
  } by {
    same_reports_same_trips(before, after, other)
  }
}

// Striking reports can only kill their own tips, or bring those back, so reviewing those is enough.
pub proof fn sweep_is_recorded(
  before: State,
  struck: State,
  after: State,
  listed: [(Text, Report)],
  ruling: Ruling,
  tip_ids: [Text],
) {
  require struck.has_struck(before, listed, ruling), after.has_reviewed(struck, tip_ids)
  require every (id, report) in listed {
    identical(before.reports.row(id), some(report)) and tip_ids.has(report.tip_id)
  }

  claim records_all_news(before, after)
  claim if before.knows_every_death() {
    after.knows_every_death()
      and counts_every_death(before, after)
      and records_every_recovery(before, after)
  }

  prove every other: Text {
    if not tip_ids.has(other) {
      before.is_dead(other) == after.is_dead(other)
        and before.has_good_run(other) == after.has_good_run(other)
    }
  } by {
    same_reports_same_trips(before, after, other)
  }
}
