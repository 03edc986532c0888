// The rules about the records of who has been mailed.
part of state

fn check_mail(before: State, after: State, edit tx: saved_state.Tx) {
  kept_death_mail = tx.keeps_rule(
    "a death's mail is recorded when it's queued, and is about the tip's latest death",
    records_death_mail_truly(before, after, tx),
  )
  proved require kept_death_mail

  kept_gaps = tx.keeps_rule(
    "a recovery's mail is recorded if it may have gone, and the next waits 30 days",
    spaces_recovery_mail(before, after, tx),
  )
  proved require kept_gaps
}

// A record that was dated ahead, or that named a death to come, would silence later mail.
fn records_death_mail_truly(before: State, after: State, tx: saved_state.Tx) -> Bool {
  after.death_mails.all_changes(before.death_mails, ((_, tip_id), _, record) => {
    record is none
      or record == DeathMail { death: after.deaths_of(tip_id).count, queued_at: tx.now }
  })
}

// Forgetting a mail, or backdating it, would be a way round this.
fn spaces_recovery_mail(before: State, after: State, tx: saved_state.Tx) -> Bool {
  after.recovery_mails.all_changes(before.recovery_mails, (_, old_record, new_record) => {
    (was, now) = (old_record else RecoveryMail {}, new_record else RecoveryMail {})
    if was.job == :maybe_sent and now.job is none { return now.sent?.settled_at == tx.now }
    if now.sent != was.sent { return false }
    last = was.sent else return true
    was.job is not none or now.job is none or tx.now - last.settled_at >= 720h
  })
}
