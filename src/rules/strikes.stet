// The rules about striking a report, and about the flags that ask for that.
part of state

fn check_strikes(before: State, after: State, edit tx: saved_state.Tx) {
  kept_strikes = tx.keeps_rule(
    "only a moderator strikes or restores a report, and never their own or one on their tip",
    strikes_fairly(before, after, tx),
  )
  proved require kept_strikes

  kept_struck = tx.keeps_rule("a struck report can't be withdrawn", keeps_struck(before, after))
  proved require kept_struck

  kept_flags = tx.keeps_rule(
    "members raise their own flags, and only another moderator dismisses them",
    flags_fairly(before, after, tx),
  )
  proved require kept_flags

  kept_cleared = tx.keeps_rule(
    "a report that's withdrawn or struck leaves no flags",
    leaves_no_flags(before, after),
  )
  proved require kept_cleared
}

fn strikes_fairly(before: State, after: State, tx: saved_state.Tx) -> Bool {
  after.reports.all_changes(before.reports, (_, old_report, new_report) => {
    report = new_report else return true
    if report.strike == old_report?.strike { return true }
    is_signed = report.strike is none or report.strike?.by == tx.user_id
    moderates(before, tx, report.tip_id) and report.member_id != tx.user_id and is_signed
  })
}

fn keeps_struck(before: State, after: State) -> Bool {
  after.reports.all_changes(before.reports, (_, old_report, new_report) => {
    old_report?.strike is none or new_report is not none
  })
}

// A withdrawn report's flags go with it, whoever raised them.
fn flags_fairly(before: State, after: State, tx: saved_state.Tx) -> Bool {
  after.flags.all_changes(before.flags, ((report_id, member_id), _, reason) => {
    if reason is not none { return member_id == tx.user_id }
    report = after.reports.get(report_id) else return true
    moderates(before, tx, report.tip_id) and report.member_id != tx.user_id
  })
}

fn leaves_no_flags(before: State, after: State) -> Bool {
  after.reports.all_changes(before.reports, (id, _, report) => {
    (report is some(kept) and kept.strike is none) or after.flags.count_under(id) == 0
  })
}
