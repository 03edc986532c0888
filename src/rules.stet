// The rules that every change has to follow, whichever mutation, job or sign-up made it. If one is
// broken, nothing is saved. `stet prove` shows that nothing can break those that say `keeps_rule`,
// and state.tests breaks each one on purpose.
part of state

pub State is saved_state.Stored {
  keeps_members = true
  keeps_jobs = true
  staff_role = Role.moderator.rank()  // The lowest rank for an export that takes `Staff`.

  fn rules(before: State, after: State, edit tx: saved_state.Tx) {
    // A new table won't compile until it's listed here, as a reminder to give it a rule.
    State {
      names: _,
      tips: _,
      reports: _,
      withdrawals: _,
      flags: _,
      deaths: _,
      saved_lists: _,
      death_mails: _,
      recovery_mails: _,
    } = after

    kept_names =
      tx.keeps_rule("nobody posts or reports in someone else's name", signs_own(before, after, tx))
    proved require kept_names

    kept_labels =
      tx.keeps_rule("a new title, airline or name can be read", labels_are_legible(before, after))
    proved require kept_labels

    kept_wording = tx.keeps_rule(
      "only its author rewords a tip, and only until others have reported on it",
      rewords_fairly(before, after, tx),
    )
    proved require kept_wording

    kept_revisions = tx.keeps_rule(
      "a tip's revision goes up just when it's reworded",
      counts_rewordings(before, after),
    )
    proved require kept_revisions

    kept_takedowns = tx.keeps_rule(
      "only a moderator who isn't its author takes down a tip that others have a part in",
      takes_down_fairly(before, after, tx),
    )
    proved require kept_takedowns

    kept_returns = tx.keeps_rule(
      "an author puts back what they took down, and otherwise another moderator does",
      puts_back_fairly(before, after, tx),
    )
    proved require kept_returns

    kept_board =
      tx.keeps_rule("only a tip that's on the board takes reports", reports_on_board(before, after))
    proved require kept_board

    kept_withdrawals =
      tx.keeps_rule("members withdraw only their own reports", withdraws_own(before, after, tx))
    proved require kept_withdrawals

    kept_stories = tx.keeps_rule("nobody changes what a report says", keeps_stories(before, after))
    proved require kept_stories

    kept_dates =
      tx.keeps_rule("nobody reports a trip that hasn't happened", has_flown(before, after, tx))
    proved require kept_dates

    kept_tip_limit =
      tx.keeps_rule("nobody posts over 10 tips in a day", limits_tips(before, after, tx))
    proved require kept_tip_limit

    kept_report_limit =
      tx.keeps_rule("nobody files over 50 reports in a day", limits_reports(before, after, tx))
    proved require kept_report_limit

    kept_strikes = tx.keeps_rule(
      "only a moderator strikes or restores a report, and never their own or one on their tip",
      strikes_fairly(before, after, tx),
    )
    proved require kept_strikes

    kept_struck = tx.keeps_rule("a struck report can't be withdrawn", keeps_struck(before, after))
    proved require kept_struck

    kept_lists = tx.keeps_rule("only its owner changes a saved list", saves_own(before, after, tx))
    proved require kept_lists

    kept_flags = tx.keeps_rule(
      "members raise their own flags, and only another moderator dismisses them",
      flags_fairly(before, after, tx),
    )
    proved require kept_flags

    kept_cleared = tx.keeps_rule(
      "a report that's withdrawn or struck leaves no flags",
      leaves_no_flags(before, after),
    )
    proved require kept_cleared

    tx.guard_rule("no tip dies or comes back unnoticed", has_right_records(before, after))
    if not tx.skips_proof {
      proved require records_all_news(before, after)
    }

    kept_counts = tx.keeps_rule(
      "each death adds one to a tip's count, and nothing else changes that",
      counts_deaths(before, after),
    )
    proved require kept_counts

    tx.guard_rule(
      "a tip recovers by a good run, and once from each death",
      recovers_truly(before, after),
    )

    kept_mailings = tx.keeps_rule(
      "a death's mail is recorded when it's queued, and is about the tip's latest death",
      records_death_mail_truly(before, after, tx),
    )
    proved require kept_mailings

    kept_gaps = tx.keeps_rule(
      "a recovery's mail is recorded if it may have gone, and the next waits 30 days",
      spaces_recovery_mail(before, after, tx),
    )
    proved require kept_gaps

    tx.guard_rule("only staff can set someone else's name", names_own(before, after, tx))
    tx.guard_rule("a new account has an inbox of its own", has_own_inbox(before, after, tx))
    tx.guard_rule("a new account's domain is plain ASCII", has_ascii_domain(before, after, tx))
    tx.guard_rule("a new name is nobody else's", names_differ(before, after, tx))

    // The rules above only look at the rows that changed, and these are about every tip. To keep
    // the first, a change to a report cites `others_are_left_alone`.
    if not tx.skips_proof {
      proved require if before.knows_every_death() { after.knows_every_death() }
      proved require if before.knows_every_death() { counts_every_death(before, after) }
      proved require if before.knows_every_death() { records_every_recovery(before, after) }

      // Together these say that every death and every recovery is news to those who had saved the
      // tip.
      proved require if before.has_no_early_dismissals() { after.has_no_early_dismissals() }
      proved require if before.knows_every_death() and before.has_no_early_dismissals() {
        gives_each_saver_a_warning(before, after)
      }

      proved require if before.knows_every_death() and before.has_no_early_dismissals() {
        gives_just_its_savers_a_notice(before, after)
      }
    }
  }
}

fn is_by_moderator(tx: saved_state.Tx) -> Bool { tx.role >= Role.moderator.rank() }

// A rule about a tip or its reports asks this, since on their own tip a moderator is just a member.
fn moderates(current: State, tx: saved_state.Tx, tip_id: Str) -> Bool {
  is_by_moderator(tx) and current.tips.get(tip_id)?.author_id != tx.user_id
}

fn names_own(before: State, after: State, tx: saved_state.Tx) -> Bool {
  is_by_moderator(tx)
    or after.names.all_changes(before.names, (member_id, _, _) => member_id == tx.user_id)
}

// Someone who joins is a member, and an invitation is someone else's change. So only the server's
// settings add an account in a change that it makes as an admin.
fn is_added_by_settings(before: State, tx: saved_state.Tx, member_id: Str) -> Bool {
  not before.names.has(member_id) and member_id == tx.user_id and tx.role >= Role.admin.rank()
}

fn names_differ(before: State, after: State, tx: saved_state.Tx) -> Bool {
  after.names.all_changes(before.names, (id, old_name, new_name) => {
    name = new_name else return true
    if old_name == name or is_added_by_settings(before, tx, id) { return true }
    key = labels.name_key(name)
    key != labels.name_key(labels.admin_name) and after.names.count_by(it => it.name_key, key) <= 1
  })
}

// Every account gets its name in the change that adds it.
fn has_own_inbox(before: State, after: State, tx: saved_state.Tx) -> Bool {
  after.names.all_changes(before.names, (id, old_name, _) => {
    old_name is not none
      or is_added_by_settings(before, tx, id)
      or not inboxes.is_shared(tx.members, id)
  })
}

fn has_ascii_domain(before: State, after: State, tx: saved_state.Tx) -> Bool {
  after.names.all_changes(before.names, (id, old_name, _) => {
    if old_name is not none or is_added_by_settings(before, tx, id) { return true }
    member = tx.members.get(id) else return true
    inboxes.has_ascii_domain(member.name)
  })
}

fn signs_own(before: State, after: State, tx: saved_state.Tx) -> Bool {
  after.tips.all_new_values(before.tips, tip => tip.author_id, id => id == tx.user_id)
    and after.reports.all_new_values(
      before.reports,
      report => report.member_id,
      id => id == tx.user_id,
    )
}

fn labels_are_legible(before: State, after: State) -> Bool {
  after.names.all_new_values(before.names, name => name, name => labels.is_legible(name))
    and after.tips.all_new_values(
      before.tips,
      tip => tip.wording.title,
      it => labels.is_legible(it),
    )
    and after.tips.all_new_values(
      before.tips,
      tip => tip.wording.airline,
      airline => if airline is some(text) { labels.is_legible(text) } else { true },
    )
}

// ## Tips

// Removing a tip would be a way round this, so that's refused too.
fn rewords_fairly(before: State, after: State, tx: saved_state.Tx) -> Bool {
  after.tips.all_changes(before.tips, (id, old_tip, new_tip) => {
    was = old_tip else return true
    now = new_tip else return false
    now.author_id == was.author_id
      and (now.wording == was.wording
        or (was.author_id == tx.user_id and not before.others_have_reported(id, tx.user_id)))
  })
}

// The revision is how a report is refused if its member was reading other words.
fn counts_rewordings(before: State, after: State) -> Bool {
  after.tips.all_changes(before.tips, (_, old_tip, new_tip) => {
    (some(was), some(now)) = (old_tip, new_tip) else return true
    if now.wording == was.wording {
      now.revision == was.revision
    } else {
      now.revision > was.revision
    }
  })
}

// Giving a tip another date would be a way round this.
fn limits_tips(before: State, after: State, tx: saved_state.Tx) -> Bool {
  after.tips.all_changes(before.tips, (_, old_tip, new_tip) => {
    tip = new_tip else return true
    if old_tip is some(was) { return tip.posted_at == was.posted_at }
    tip.posted_at == tx.now and after.tips_posted(tip.author_id, time.date(tx.now)) <= 10
  })
}

fn authors_takedown(tip: Tip?) -> Ruling? {
  if tip?.takedown?.by == tip?.author_id { tip?.takedown } else { tip?.covered }
}

fn moderators_takedown(tip: Tip?) -> Ruling? {
  if tip?.takedown?.by == tip?.author_id { none } else { tip?.takedown }
}

fn takes_down_fairly(before: State, after: State, tx: saved_state.Tx) -> Bool {
  after.tips.all_changes(before.tips, (id, was, now) => {
    if moderators_takedown(now) is some(ruling) and moderators_takedown(was) != ruling {
      if ruling.by != tx.user_id or not moderates(after, tx, id) { return false }
    }

    ruling = authors_takedown(now) else return true
    authors_takedown(was) == ruling
      or (ruling.by == tx.user_id and not before.others_have_reported(id, tx.user_id))
  })
}

// Replacing a ruling would be a way round this, so that counts as lifting it. An author who hid
// other people's reports did so as a moderator, so another moderator can undo that too.
fn puts_back_fairly(before: State, after: State, tx: saved_state.Tx) -> Bool {
  after.tips.all_changes(before.tips, (id, was, now) => {
    if moderators_takedown(was) is some(ruling) and moderators_takedown(now) != ruling {
      if not moderates(before, tx, id) { return false }
    }

    ruling = authors_takedown(was) else return true
    authors_takedown(now) == ruling
      or ruling.by == tx.user_id
      or (moderates(before, tx, id) and before.others_have_reported(id, ruling.by))
  })
}

// ## Reports

fn reports_on_board(before: State, after: State) -> Bool {
  after.reports.all_new_values(
    before.reports,
    report => report.tip_id,
    id => after.tips.get(id) is some(tip) and tip.takedown is none,
  )
}

fn withdraws_own(before: State, after: State, tx: saved_state.Tx) -> Bool {
  after.reports.all_changes(before.reports, (_, old_report, new_report) => {
    (some(removed), none) = (old_report, new_report) else return true
    removed.member_id == tx.user_id
  })
}

fn keeps_stories(before: State, after: State) -> Bool {
  after.reports.all_changes(before.reports, (_, old_report, new_report) => {
    (some(was), some(now)) = (old_report, new_report) else return true
    was.tip_id == now.tip_id and was.member_id == now.member_id and was.story == now.story
  })
}

fn has_flown(before: State, after: State, tx: saved_state.Tx) -> Bool {
  after.reports.all_new_values(
    before.reports,
    report => report.story.traveled_on,
    date => rows.has_begun_somewhere(date, tx.now),
  )
}

// Giving a report another date would be a way round this, and so would forgetting a withdrawn one.
fn limits_reports(before: State, after: State, tx: saved_state.Tx) -> Bool {
  after.reports.all_changes(
    before.reports,
    (_, old_report, new_report) => match (old_report, new_report) {
      (none, some(added)) =>
        added.filed_at == tx.now and after.reports_filed(added.member_id, time.date(tx.now)) <= 50
      (some(removed), none) => {
        key = (removed.member_id, time.date(removed.filed_at))
        (after.withdrawals.get(key) else 0) > (before.withdrawals.get(key) else 0)
      }
      else => new_report?.filed_at == old_report?.filed_at
    },
  )
    and after.withdrawals.all_changes(before.withdrawals, ((member_id, _), was, now) => {
      member_id == tx.user_id and (now else 0) >= (was else 0)
    })
}

fn strikes_fairly(before: State, after: State, tx: saved_state.Tx) -> Bool {
  after.reports.all_changes(before.reports, (_, old_report, new_report) => {
    report = new_report else return true
    if report.strike == old_report?.strike { return true }
    is_signed = report.strike is none or report.strike?.by == tx.user_id
    moderates(before, tx, report.tip_id) and report.member_id != tx.user_id and is_signed
  })
}

fn keeps_struck(before: State, after: State) -> Bool {
  after.reports.all_changes(before.reports, (_, old_report, new_report) => {
    old_report?.strike is none or new_report is not none
  })
}

// A withdrawn report's flags go with it, whoever raised them.
fn flags_fairly(before: State, after: State, tx: saved_state.Tx) -> Bool {
  after.flags.all_changes(before.flags, ((report_id, member_id), _, reason) => {
    if reason is not none { return member_id == tx.user_id }
    report = after.reports.get(report_id) else return true
    moderates(before, tx, report.tip_id) and report.member_id != tx.user_id
  })
}

fn leaves_no_flags(before: State, after: State) -> Bool {
  after.reports.all_changes(before.reports, (id, _, report) => {
    (report is some(kept) and kept.strike is none) or after.flags.count_under(id) == 0
  })
}

// ## Saved lists and warnings

fn saves_own(before: State, after: State, tx: saved_state.Tx) -> Bool {
  after.saved_lists.all_changes(before.saved_lists, (member_id, _, list) => {
    member_id == tx.user_id and (list is none or list?.owner == tx.user_id)
  })
}

spec fn records_all_news(before: State, after: State) -> Bool {
  every id: Text {
    identical(after.reports.row(id), before.reports.row(id))
      or after.knows_of(after.reports.row(id)?.tip_id else before.reports.row(id)?.tip_id else "")
  }
    and every tip_id: Text {
      identical(after.deaths.row(tip_id), before.deaths.row(tip_id)) or after.knows_of(tip_id)
    }
}

// The guard for `records_all_news`. It judges each tip once, since one change may strike thousands
// of its reports.
fn has_right_records(before: State, after: State) -> Bool {
  var tip_ids = Set<Text>()
  _ = after.reports.all_changes(before.reports, (_, old_report, new_report) => {
    tip_ids.add(new_report?.tip_id else old_report?.tip_id else "")
    true
  })

  tip_ids.keys().all(tip_id => has_right_record(after, tip_id))
    and after.deaths.all_changes(before.deaths, (tip_id, _, _) => has_right_record(after, tip_id))
}

fn has_right_record(current: State, tip_id: Str) -> Bool {
  record = current.deaths_of(tip_id)
  if current.verdict_on(tip_id) is :dead(_) { return record.is_dead }
  not record.is_dead and not (record.awaits_recovery() and current.finds_good_run(tip_id))
}

// A member is warned when the count is past the one that they've seen, so a death that didn't add
// to it would warn nobody.
fn counts_deaths(before: State, after: State) -> Bool {
  after.deaths.all_changes(before.deaths, (_, old_record, new_record) => {
    was = old_record else Deaths {}
    now = new_record else return false
    if now.is_dead and not was.is_dead {
      now.count > was.count and now.count - 1 == was.count
    } else {
      now.count == was.count
    }
  })
}

// A recovery can only go unannounced if the tip had its good run before this change.
fn recovers_truly(before: State, after: State) -> Bool {
  after.deaths.all_changes(before.deaths, (tip_id, old_record, new_record) => {
    (was, now) = (old_record else Deaths {}, new_record else Deaths {})
    if now.count != was.count { return now.recovery is :not_yet }
    now.recovery == was.recovery
      or (was.awaits_recovery()
        and after.finds_good_run(tip_id)
        and (now.recovery is :announced or before.finds_good_run(tip_id)))
  })
}

// A record that was dated ahead, or that named a death to come, would silence later mail.
fn records_death_mail_truly(before: State, after: State, tx: saved_state.Tx) -> Bool {
  after.death_mails.all_changes(before.death_mails, ((_, tip_id), _, record) => {
    record is none
      or record == DeathMail { death: after.deaths_of(tip_id).count, queued_at: tx.now }
  })
}

// Forgetting a mail, or backdating it, would be a way round this.
fn spaces_recovery_mail(before: State, after: State, tx: saved_state.Tx) -> Bool {
  after.recovery_mails.all_changes(before.recovery_mails, (_, old_record, new_record) => {
    (was, now) = (old_record else RecoveryMail {}, new_record else RecoveryMail {})
    if was.job == :maybe_sent and now.job is none { return now.sent?.settled_at == tx.now }
    if now.sent != was.sent { return false }
    last = was.sent else return true
    was.job is not none or now.job is none or tx.now - last.settled_at >= 720h
  })
}

spec fn counts_every_death(before: State, after: State) -> Bool {
  every tip_id: Text {
    after.death_count(tip_id)
      == before.death_count(tip_id) + Int(after.is_dead(tip_id) and not before.is_dead(tip_id))
  }
}

// No tip dies without that being news to each member who had saved it.
spec fn gives_each_saver_a_warning(before: State, after: State) -> Bool {
  every member_id: Text {
    every tip_id: Text {
      if before.save_of(member_id, tip_id) is not none
          and after.is_dead(tip_id)
          and not before.is_dead(tip_id) {
        after.has_unseen_death(member_id, tip_id)
      }
    }
  }
}

// A tip awaits a recovery from each death until its first good run.
spec fn records_every_recovery(before: State, after: State) -> Bool {
  every tip_id: Text {
    has_died = after.is_dead(tip_id) and not before.is_dead(tip_id)
    after.awaits_recovery(tip_id)
      == (has_died or (before.awaits_recovery(tip_id) and not after.has_good_run(tip_id)))
  }
}

// Rule 18. A member gets a notice just when a tip that they had saved recovers.
spec fn gives_just_its_savers_a_notice(before: State, after: State) -> Bool {
  every member_id: Text {
    every tip_id: Text {
      (after.has_unseen_recovery(member_id, tip_id)
          and not before.has_unseen_recovery(member_id, tip_id))
        == (before.save_of(member_id, tip_id) is not none
          and before.awaits_recovery(tip_id)
          and after.has_good_run(tip_id))
    }
  }
}
