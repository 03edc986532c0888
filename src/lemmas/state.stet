// Steps in the proofs about which reports count, and which tips a change can kill. None of this is
// compiled.
part of state

pub spec fn is_in_id_order(listed: [(Text, Report)]) -> Bool {
  every i in 0..listed.size {
    every j in i + 1..listed.size { listed[i].0 < listed[j].0 }
  }
}

// A walk of the tip's index gives the same list as a search of the whole table.
pub proof fn index_finds_all(db: State, tip_id: Str, found: [(Text, Report)]) {
  require is_in_id_order(found)
  require every (id, report) in found {
    identical(db.reports.row(id), some(report)) and report.tip_id == tip_id
  }

  require every id: Text {
    if db.reports.row(id)?.tip_id == tip_id { found.any(it => it.0 == id) }
  }

  claim identical(found, db.reports.entries().filter(((_, report)) => report.tip_id == tip_id))

  searched = db.reports.entries().filter(((_, report)) => report.tip_id == tip_id)
  prove is_in_id_order(db.reports.entries())
  prove is_in_id_order(searched)
  prove every row in found {
    any other in searched { identical(row, other) }
  }

  prove every row in searched {
    any other in found { identical(row, other) }
  }

  same_members_sorted(found, searched, (a, b) => a.0 < b.0)
}

// A tip's trips depend on nothing but its own reports.
proof fn same_reports_same_trips(before: State, after: State, tip_id: Str) {
  require every id: Text {
    if before.reports.row(id)?.tip_id == tip_id or after.reports.row(id)?.tip_id == tip_id {
      identical(before.reports.row(id), after.reports.row(id))
    }
  }

  claim identical(counted_trips(before.reports, tip_id), counted_trips(after.reports, tip_id))

  earlier = before.reports.entries().filter(((_, report)) => report.tip_id == tip_id)
  prove is_in_id_order(before.reports.entries())
  index_finds_all(after, tip_id, earlier)
}

// Changing one of a tip's reports can't kill another tip, or bring one back.
pub proof fn others_are_left_alone(before: State, after: State, id: Str) {
  require after.reports.differs_only_at(before.reports, id)
  claim every other: Text {
    if before.reports.row(id)?.tip_id != other and after.reports.row(id)?.tip_id != other {
      before.is_dead(other) == after.is_dead(other)
        and before.has_good_run(other) == after.has_good_run(other)
    }
  } by {
    same_reports_same_trips(before, after, other)
  }
}

// Whether this is `before` with those reports struck and their flags gone, and no other change.
pub spec fn State.has_struck(
  self,
  before: State,
  listed: [(Text, Report)],
  ruling: Ruling,
) -> Bool {
  identical(self, State { ..before, reports: @reports, flags: @flags })
    and @reports.has_same_origin(before.reports)
    and @flags.has_same_origin(before.flags)
    and every id: Text {
      if listed.any(it => it.0 == id) {
        before.reports.row(id) is some(was)
          and identical(@reports.row(id), some(Report { ..was, strike: ruling }))
      } else {
        identical(@reports.row(id), before.reports.row(id))
      }
    }
    and every key: (Text, Text) {
      identical(
        @flags.row(key),
        if listed.any(it => it.0 == key.0) { none } else { before.flags.row(key) },
      )
    }
}

// Whether the reports and flags are those of `before`, but for one that has given way to a new
// version, and its flags.
pub spec fn State.has_replaced(
  self,
  before: State,
  id: Str,
  new_id: Str,
  story: Story,
  now: Moment,
) -> Bool {
  was = before.reports.row(id) else return false
  before.reports.row(new_id) is none
    and @reports.row(id) is none
    and @reports.row(new_id)
      == Report { tip_id: was.tip_id, member_id: was.member_id, story, filed_at: now, strike: none }
    and every other: Text {
      other == id or other == new_id or identical(@reports.row(other), before.reports.row(other))
    }
    and every key: (Text, Text) {
      identical(@flags.row(key), if key.0 == id { none } else { before.flags.row(key) })
    }
}

// Whether no death, recovery or mail has been recorded since `before`.
pub spec fn State.has_same_news(self, before: State) -> Bool {
  every tip_id: Text { identical(@deaths.row(tip_id), before.deaths.row(tip_id)) }
    and identical(@death_mails, before.death_mails)
    and identical(@recovery_mails, before.recovery_mails)
}

// Whether this is `before` with those tips' deaths and recoveries recorded, and no other change.
pub spec fn State.has_reviewed(self, before: State, tip_ids: [Text]) -> Bool {
  identical(self, State { ..before, deaths: @deaths })
    and @deaths.has_same_origin(before.deaths)
    and every tip_id: Text {
      if tip_ids.has(tip_id) and not before.knows_of(tip_id) {
        @has_next_record(before, tip_id) and @knows_of(tip_id)
      } else {
        identical(@deaths.row(tip_id), before.deaths.row(tip_id))
      }
    }
}

spec fn State.has_next_record(self, before: State, tip_id: Str) -> Bool {
  was = before.deaths.row(tip_id) else Deaths {}
  record = @deaths.row(tip_id) else return false
  has_died = before.is_dead(tip_id) and not was.is_dead
  has_recovered = before.awaits_recovery(tip_id) and before.has_good_run(tip_id)
  record.is_dead == before.is_dead(tip_id)
    and record.count == was.count + Int(has_died)
    and record.recovery
      == if has_died { :not_yet } else if has_recovered { :announced } else { was.recovery }
}

// Whether this is `before`, but for new jobs to mail recoveries, each of which is allowed.
pub spec fn State.has_only_queued_recovery_mail(self, before: State, now: Moment) -> Bool {
  identical(self, State { ..before, recovery_mails: @recovery_mails })
    and @recovery_mails.has_same_origin(before.recovery_mails)
    and every key: (Text, Text) {
      was = before.recovery_mail_of(key.0, key.1)
      identical(@recovery_mails.row(key), before.recovery_mails.row(key))
        or (@recovery_mails.row(key) == RecoveryMail { job: :not_sent, sent: was.sent }
          and was.job is none
          and if was.sent is some(last) { now - last.settled_at >= 720h })
    }
}

// Whether this is `before` with some tips no longer called dead, or recovered unannounced.
pub spec fn State.has_caught_up(self, before: State) -> Bool {
  identical(self, State { ..before, deaths: @deaths })
    and @deaths.has_same_origin(before.deaths)
    and every tip_id: Text {
      identical(@deaths.row(tip_id), before.deaths.row(tip_id))
        or (before.deaths.row(tip_id) is some(was)
          and @deaths.row(tip_id) is some(record)
          and not before.knows_of(tip_id)
          and @knows_of(tip_id)
          and not record.is_dead
          and record.count == was.count
          and record.recovery
            == if before.awaits_recovery(tip_id) and before.has_good_run(tip_id) {
              :unannounced
            } else {
              was.recovery
            })
    }
}

// Whether this is `before`, but for new mail about that tip's latest death.
pub spec fn State.has_only_queued_death_mail(
  self,
  before: State,
  tip_id: Str,
  now: Moment,
) -> Bool {
  identical(self, State { ..before, death_mails: @death_mails })
    and @death_mails.has_same_origin(before.death_mails)
    and every key: (Text, Text) {
      identical(@death_mails.row(key), before.death_mails.row(key))
        or (key.1 == tip_id
          and @death_mails.row(key) is some(record)
          and record.death == @death_count(tip_id)
          and record.queued_at == now)
    }
}

// Striking reports can only kill their own tips, or bring those back, so reviewing those is enough.
pub proof fn sweep_is_recorded(
  before: State,
  struck: State,
  after: State,
  listed: [(Text, Report)],
  ruling: Ruling,
  tip_ids: [Text],
) {
  require struck.has_struck(before, listed, ruling), after.has_reviewed(struck, tip_ids)
  require every (id, report) in listed {
    identical(before.reports.row(id), some(report)) and tip_ids.has(report.tip_id)
  }

  claim records_all_news(before, after)
  claim if before.knows_every_death() {
    after.knows_every_death()
      and counts_every_death(before, after)
      and records_every_recovery(before, after)
  }

  prove every other: Text {
    if not tip_ids.has(other) {
      before.is_dead(other) == after.is_dead(other)
        and before.has_good_run(other) == after.has_good_run(other)
    }
  } by {
    same_reports_same_trips(before, after, other)
  }
}
