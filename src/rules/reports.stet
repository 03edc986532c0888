// The rules about filing, correcting and withdrawing a report.
part of state

fn check_reports(before: State, after: State, edit tx: saved_state.Tx) {
  kept_board =
    tx.keeps_rule("only a tip that's on the board takes reports", reports_on_board(before, after))
  proved require kept_board

  kept_withdrawals =
    tx.keeps_rule("members withdraw only their own reports", withdraws_own(before, after, tx))
  proved require kept_withdrawals

  kept_stories = tx.keeps_rule("nobody changes what a report says", keeps_stories(before, after))
  proved require kept_stories

  kept_dates =
    tx.keeps_rule("nobody reports a trip that hasn't happened", has_flown(before, after, tx))
  proved require kept_dates

  kept_report_limit =
    tx.keeps_rule("nobody files over 50 reports in a day", limits_reports(before, after, tx))
  proved require kept_report_limit
}

fn reports_on_board(before: State, after: State) -> Bool {
  after.reports.all_new_values(
    before.reports,
    report => report.tip_id,
    id => after.tips.get(id) is some(tip) and tip.takedown is none,
  )
}

fn withdraws_own(before: State, after: State, tx: saved_state.Tx) -> Bool {
  after.reports.all_changes(before.reports, (_, old_report, new_report) => {
    (some(removed), none) = (old_report, new_report) else return true
    removed.member_id == tx.user_id
  })
}

fn keeps_stories(before: State, after: State) -> Bool {
  after.reports.all_changes(before.reports, (_, old_report, new_report) => {
    (some(was), some(now)) = (old_report, new_report) else return true
    was.tip_id == now.tip_id and was.member_id == now.member_id and was.story == now.story
  })
}

fn has_flown(before: State, after: State, tx: saved_state.Tx) -> Bool {
  after.reports.all_new_values(
    before.reports,
    report => report.story.traveled_on,
    date => rows.has_begun_somewhere(date, tx.now),
  )
}

// Giving a report another date would be a way round this, and so would forgetting a withdrawn one.
fn limits_reports(before: State, after: State, tx: saved_state.Tx) -> Bool {
  after.reports.all_changes(
    before.reports,
    (_, old_report, new_report) => match (old_report, new_report) {
      (none, some(added)) =>
        added.filed_at == tx.now and after.reports_filed(added.member_id, time.date(tx.now)) <= 50
      (some(removed), none) => {
        key = (removed.member_id, time.date(removed.filed_at))
        (after.withdrawals.get(key) else 0) > (before.withdrawals.get(key) else 0)
      }
      else => new_report?.filed_at == old_report?.filed_at
    },
  )
    and after.withdrawals.all_changes(before.withdrawals, ((member_id, _), was, now) => {
      member_id == tx.user_id and (now else 0) >= (was else 0)
    })
}
