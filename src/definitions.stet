// What the claims about the store mean by their words. None of this is compiled, and the code that
// it checks never calls it.
part of state

// ## Tips

// What `trips` has to give, said with no index: one for each report on this tip that's still there
// and isn't struck.
pub spec fn counted_trips(reports: Reports, tip_id: Str) -> [Trip] {
  reports.entries()
    .filter(((_, report)) => report.tip_id == tip_id)
    .filter(((_, report)) => report.strike is none)
    .map(((_, report)) => Trip {
      member_id: report.member_id,
      day: report.story.traveled_on.day_number(),
      worked: report.story.outcome == :worked,
    })
}

// The verdict as the rules give it, which `verdict_on` is proved to match.
pub spec fn State.is_dead(self, tip_id: Str) -> Bool {
  verdict.is_dead(counted_trips(@reports, tip_id))
}

pub spec fn State.has_good_run(self, tip_id: Str) -> Bool {
  verdict.has_good_run(counted_trips(@reports, tip_id))
}

pub spec fn State.is_on_board(self, tip_id: Str) -> Bool {
  @tips.row(tip_id) is some(tip) and tip.takedown is none
}

pub spec fn State.death_count(self, tip_id: Str) -> Int { @deaths.row(tip_id)?.count else 0 }

// Whether each tip's record says that it's dead just if it is, and has missed no recovery.
pub spec fn State.knows_every_death(self) -> Bool {
  every tip_id: Text { @knows_of(tip_id) and @death_count(tip_id) >= 0 }
}

pub spec fn State.knows_of(self, tip_id: Str) -> Bool {
  (@deaths.row(tip_id)?.is_dead else false) == @is_dead(tip_id)
    and not (@awaits_recovery(tip_id) and @has_good_run(tip_id))
}

// Whether the tip has died, and no recovery is on record since.
pub spec fn State.awaits_recovery(self, tip_id: Str) -> Bool {
  @deaths.row(tip_id) is some(record) and record.count > 0 and record.recovery is :not_yet
}

// ## Savers

// What's in a member's saved list. Only proofs can call this, so it gives nothing away.
pub spec fn State.list_of(self, member_id: Str) -> SavedList? {
  stored = try @saved_lists.row(member_id)
  try stored.read(private_rows.read_as(member_id))
}

pub spec fn State.save_of(self, member_id: Str, tip_id: Str) -> Save? {
  list = try @list_of(member_id)
  try list.tips.get(tip_id)
}

pub spec fn State.death_mail_of(self, member_id: Str, tip_id: Str) -> DeathMail? {
  @death_mails.row((member_id, tip_id))
}

pub spec fn State.recovery_mail_of(self, member_id: Str, tip_id: Str) -> RecoveryMail {
  @recovery_mails.row((member_id, tip_id)) else RecoveryMail { job: none, sent: none }
}

// Whether the member has saved the tip, and it has died since they did or last dismissed a warning.
pub spec fn State.has_unseen_death(self, member_id: Str, tip_id: Str) -> Bool {
  @save_of(member_id, tip_id) is some(save) and save.deaths_seen != @death_count(tip_id)
}

// Whether the tip has recovered since the member saved it, and they haven't dismissed the notice.
pub spec fn State.has_unseen_recovery(self, member_id: Str, tip_id: Str) -> Bool {
  @deaths.row(tip_id)?.recovery == :announced
    and @save_of(member_id, tip_id) is some(save)
    and save.recovery_seen != @death_count(tip_id)
}

// Nobody has seen a death or a recovery that's still to come, so each one is news to every saver.
pub spec fn State.has_no_early_dismissals(self) -> Bool {
  every member_id: Text {
    every tip_id: Text {
      if @save_of(member_id, tip_id) is some(save) {
        save.deaths_seen <= @death_count(tip_id)
          and save.recovery_seen <= @death_count(tip_id) - Int(@awaits_recovery(tip_id))
      }
    }
  }
}

// ## Changes

// Whether this is `before` with those reports struck and their flags gone, and no other change.
pub spec fn State.has_struck(
  self,
  before: State,
  listed: [(Text, Report)],
  ruling: Ruling,
) -> Bool {
  identical(self, State { ..before, reports: @reports, flags: @flags })
    and @reports.has_same_origin(before.reports)
    and @flags.has_same_origin(before.flags)
    and every id: Text {
      if listed.any(it => it.0 == id) {
        before.reports.row(id) is some(was)
          and identical(@reports.row(id), some(Report { ..was, strike: ruling }))
      } else {
        identical(@reports.row(id), before.reports.row(id))
      }
    }
    and every key: (Text, Text) {
      identical(
        @flags.row(key),
        if listed.any(it => it.0 == key.0) { none } else { before.flags.row(key) },
      )
    }
}

// Whether the reports and flags are those of `before`, but for one that has given way to a new
// version, and its flags.
pub spec fn State.has_replaced(
  self,
  before: State,
  id: Str,
  new_id: Str,
  story: Story,
  now: Moment,
) -> Bool {
  was = before.reports.row(id) else return false
  before.reports.row(new_id) is none
    and @reports.row(id) is none
    and @reports.row(new_id)
      == Report { tip_id: was.tip_id, member_id: was.member_id, story, filed_at: now, strike: none }
    and every other: Text {
      other == id or other == new_id or identical(@reports.row(other), before.reports.row(other))
    }
    and every key: (Text, Text) {
      identical(@flags.row(key), if key.0 == id { none } else { before.flags.row(key) })
    }
}

// Whether no death, recovery or mail has been recorded since `before`.
pub spec fn State.has_same_news(self, before: State) -> Bool {
  every tip_id: Text { identical(@deaths.row(tip_id), before.deaths.row(tip_id)) }
    and identical(@death_mails, before.death_mails)
    and identical(@recovery_mails, before.recovery_mails)
}

// Whether this is `before` with those tips' deaths and recoveries recorded, and no other change.
pub spec fn State.has_reviewed(self, before: State, tip_ids: [Text]) -> Bool {
  identical(self, State { ..before, deaths: @deaths })
    and @deaths.has_same_origin(before.deaths)
    and every tip_id: Text {
      if tip_ids.has(tip_id) and not before.knows_of(tip_id) {
        @has_next_record(before, tip_id) and @knows_of(tip_id)
      } else {
        identical(@deaths.row(tip_id), before.deaths.row(tip_id))
      }
    }
}

spec fn State.has_next_record(self, before: State, tip_id: Str) -> Bool {
  was = before.deaths.row(tip_id) else Deaths {}
  record = @deaths.row(tip_id) else return false
  has_died = before.is_dead(tip_id) and not was.is_dead
  has_recovered = before.awaits_recovery(tip_id) and before.has_good_run(tip_id)
  record.is_dead == before.is_dead(tip_id)
    and record.count == was.count + Int(has_died)
    and record.recovery
      == if has_died { :not_yet } else if has_recovered { :announced } else { was.recovery }
}

// Whether this is `before` with some tips no longer called dead, or recovered unannounced.
pub spec fn State.has_caught_up(self, before: State) -> Bool {
  identical(self, State { ..before, deaths: @deaths })
    and @deaths.has_same_origin(before.deaths)
    and every tip_id: Text {
      identical(@deaths.row(tip_id), before.deaths.row(tip_id))
        or (before.deaths.row(tip_id) is some(was)
          and @deaths.row(tip_id) is some(record)
          and not before.knows_of(tip_id)
          and @knows_of(tip_id)
          and not record.is_dead
          and record.count == was.count
          and record.recovery
            == if before.awaits_recovery(tip_id) and before.has_good_run(tip_id) {
              :unannounced
            } else {
              was.recovery
            })
    }
}

// Whether this is `before`, but for new mail about that tip's latest death.
pub spec fn State.has_only_queued_death_mail(
  self,
  before: State,
  tip_id: Str,
  now: Moment,
) -> Bool {
  identical(self, State { ..before, death_mails: @death_mails })
    and @death_mails.has_same_origin(before.death_mails)
    and every key: (Text, Text) {
      identical(@death_mails.row(key), before.death_mails.row(key))
        or (key.1 == tip_id
          and @death_mails.row(key) is some(record)
          and record.death == @death_count(tip_id)
          and record.queued_at == now)
    }
}

// Whether this is `before`, but for new jobs to mail recoveries, each of which is allowed.
pub spec fn State.has_only_queued_recovery_mail(self, before: State, now: Moment) -> Bool {
  identical(self, State { ..before, recovery_mails: @recovery_mails })
    and @recovery_mails.has_same_origin(before.recovery_mails)
    and every key: (Text, Text) {
      was = before.recovery_mail_of(key.0, key.1)
      identical(@recovery_mails.row(key), before.recovery_mails.row(key))
        or (@recovery_mails.row(key) == RecoveryMail { job: :not_sent, sent: was.sent }
          and was.job is none
          and if was.sent is some(last) { now - last.settled_at >= 720h })
    }
}
