// Steps in the proofs about which reports count. None of this is compiled.
part of state

pub spec fn is_in_id_order(listed: [(Text, Report)]) -> Bool {
  every i in 0..listed.size {
    every j in i + 1..listed.size { listed[i].0 < listed[j].0 }
  }
}

// A walk of the tip's index gives the same list as a search of the whole table.
pub proof fn index_finds_all(db: State, tip_id: Str, found: [(Text, Report)]) {
  require is_in_id_order(found)
  require every (id, report) in found {
    identical(db.reports.row(id), some(report)) and report.tip_id == tip_id
  }

  require every id: Text {
    if db.reports.row(id)?.tip_id == tip_id { found.any(it => it.0 == id) }
  }

  claim identical(found, db.reports.entries().filter(((_, report)) => report.tip_id == tip_id))

  searched = db.reports.entries().filter(((_, report)) => report.tip_id == tip_id)
  prove is_in_id_order(db.reports.entries())
  prove is_in_id_order(searched)
  prove every row in found {
    any other in searched { identical(row, other) }
  }

  prove every row in searched {
    any other in found { identical(row, other) }
  }

  same_members_sorted(found, searched, (a, b) => a.0 < b.0)
}
