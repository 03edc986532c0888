// Mails the members who saved a tip when it dies, since they may not visit before they next fly.
// saver_mail.stet has what this shares with a recovery's mail, and says how they differ.
import system
import server/backend { Tx }
import server/jobs
import server/mail
import ./access
import ./rows { DeathMail, RecoveryMail }
import ./saver_mail { Delivery, MailJob, Outbox }
import ./state { database, State }
import ./warnings { Warning }

data DeathJobs {}

DeathJobs is jobs.Queue {
  name = "warnings"
  Value = MailJob
  max_backlog_from_jobs = system.no_limit  // A round adds a job for each of a tip's savers.
}

// A tip that keeps dying and coming back mustn't fill anyone's inbox.
const quiet_time = 24h * 30

// ## Who is owed one

spec fn wants_death_mail(db: State, member_id: Str, tip_id: Str) -> Bool {
  db.list_of(member_id)?.wants_mail == true and warnings.is_due(db, member_id, tip_id)
}

// A saver who wants mail gets their warning, unless they've been mailed about this death, or in the
// last 30 days about one that they still haven't dismissed, or been mailed that it's over. While a
// recovery's mail is on its way, they aren't owed it yet.
pub spec fn is_owed_death_mail(db: State, member_id: Str, tip_id: Str, now: Moment) -> Bool {
  wants_death_mail(db, member_id, tip_id)
    and db.recovery_mail_of(member_id, tip_id).job is none
    and not (db.death_mail_of(member_id, tip_id) is some(last)
      and db.save_of(member_id, tip_id) is some(save)
      and (last.death == db.death_count(tip_id)
        or (save.deaths_seen < last.death
          and now - last.queued_at < 720h
          and not was_last_told_it_works(db, member_id, tip_id))))
}

// A recovery's mail comes after that of its own death, and before that of any later one.
spec fn was_last_told_it_works(db: State, member_id: Str, tip_id: Str) -> Bool {
  db.recovery_mail_of(member_id, tip_id).sent is some(recovery)
    and not (db.death_mail_of(member_id, tip_id) is some(last) and last.death > recovery.death)
}

// Rule 20. Whatever they've dismissed, and however lately they were mailed, the next death's mail
// is owed as soon as no recovery's is on its way.
pub proof fn recovery_mail_is_taken_back(db: State, member_id: Str, tip_id: Str, now: Moment) {
  require was_last_told_it_works(db, member_id, tip_id), wants_death_mail(db, member_id, tip_id)
  require db.recovery_mail_of(member_id, tip_id) is RecoveryMail { job: none, sent: some(recovery) }
    and recovery.death < db.death_count(tip_id)
  claim is_owed_death_mail(db, member_id, tip_id, now)
}

// ## Queueing

// This reads every saved list, so it's only called in a tip's round.
pub fn queue(edit db: State, edit tx: Tx, tip_id: Str) {
  spec latest = (old db).death_count(tip_id)
  claim before add_job(_, _, job) {
    is_owed_death_mail(old db, job.member_id, tip_id, old tx.now)
      and job.tip_id == tip_id
      and job.death == latest
  }

  claim every member_id: Text {
    add_job(_, _, MailJob { member_id, tip_id, death: latest }).calls.size
      == Int(is_owed_death_mail(old db, member_id, tip_id, old tx.now))
  }

  claim db.has_only_queued_death_mail(old db, tip_id, old tx.now)

  death = db.deaths_of(tip_id).count
  owed = recipients(db, db.members_with_lists(), tip_id, tx.now)
  prove every id: Text {
    owed.has(id) == is_owed_death_mail(old db, id, tip_id, old tx.now)
  }

  for done, member_id in owed {
    invariant db.has_only_queued_death_mail(old db, tip_id, old tx.now)
    invariant every id: Text {
      add_job(_, _, MailJob { member_id: id, tip_id, death: latest }).calls.size
        == Int(owed[..done].has(id))
    }

    add_job(edit db, edit tx, MailJob { member_id, tip_id, death })
  }
}

// Call this when a job ends. The tip may have died again, or been put back, while that job's record
// was holding back another mail.
pub fn queue_held_back(edit db: State, edit tx: Tx, member_id: Str, tip_id: Str) {
  claim db.has_only_queued_death_mail(old db, tip_id, old tx.now)
  claim add_job.calls.size == Int(is_owed_death_mail(old db, member_id, tip_id, old tx.now))
  claim before add_job(_, _, job) {
    job == MailJob { member_id, tip_id, death: (old db).death_count(tip_id) }
  }

  claim not is_owed_death_mail(db, member_id, tip_id, old tx.now)

  if recipients(db, [member_id], tip_id, tx.now).is_empty() { return }
  add_job(edit db, edit tx, MailJob { member_id, tip_id, death: db.deaths_of(tip_id).count })
}

// Returns those of the members who are owed mail. It works out the verdict once for all of them.
fn recipients(db: State, member_ids: [Text], tip_id: Str, now: Moment) -> List<Text> {
  claim every member_id: Text {
    result.has(member_id)
      == (member_ids.has(member_id) and is_owed_death_mail(db, member_id, tip_id, now))
  }

  claim if member_ids.all_distinct(id => id) { result.all_distinct(id => id) }

  if access.tip_on_board(db, tip_id) is none or db.verdict_on(tip_id) is not :dead(_) { return [] }
  death = db.deaths_of(tip_id).count
  member_ids.filter(member_id => {
    save = access.save_to_mail_about(db, member_id, tip_id) else return false
    if save.deaths_seen == death { return false }
    recovery = db.recovery_mail(member_id, tip_id)
    if recovery.job is not none { return false }
    last = db.death_mail(member_id, tip_id) else return true
    is_over =
      save.deaths_seen >= last.death or (recovery.sent is some(it) and it.death >= last.death)
    last.death != death and (is_over or now - last.queued_at >= quiet_time)
  })
}

fn add_job(edit db: State, edit tx: Tx, job: MailJob) {
  claim jobs.Queue.add.calls.size == 1 and jobs.Queue.add<DeathJobs>(owner: job.tip_id) called
  claim db.death_mail_of(job.member_id, job.tip_id)?.death == job.death

  db.put_death_mail(job.member_id, job.tip_id, DeathMail { death: job.death, queued_at: tx.now })
  DeathJobs {}.add(edit tx, job.tip_id, job)
}

// ## Sending

// A job's record holds back other mail for the quiet time, so the job is tried for as long.
pub fn send_queued() {
  saver_mail.run(DeathJobs {}, :after(quiet_time), send, settle)
}

// Returns none if the member's page no longer warns of that death, or they no longer want mail.
fn warning_to_send(db: State, job: MailJob) -> Warning? {
  claim (result is not none)
    == (wants_death_mail(db, job.member_id, job.tip_id) and db.death_count(job.tip_id) == job.death)
  claim if result is some(warning) {
    warning.tip_id == job.tip_id and warning.is_true_of(db, job.member_id)
  }

  save = try access.save_to_mail_about(db, job.member_id, job.tip_id)
  warning = try warnings.warning_for(db, job.tip_id, save)
  if warning.death == job.death { warning } else { none }
}

// The tip may have come back since the last try, or have another date.
fn send(outbox: Outbox, queued: jobs.Job<MailJob>) -> Delivery {
  claim before mail.try_send(_, _) { warning_to_send(_, queued.value) returned some(_) }
  claim if succeeds and result is :sent { jobs.require_sent returned _ }

  job = queued.value
  warning = warning_to_send(database.state(), job) else return :outdated
  letter = outbox.letter(
    job,
    subject: "A tip that you saved has stopped working",
    title: warning.title,
    news: "stopped working on {warning.since}",
  ) else return :undeliverable

  // If the relay refuses it outright, the job is given up and never settled, so it counts as sent.
  jobs.require_sent(outbox.try_send(letter))
  :sent
}

// A mail that was never sent is no reason to keep quiet about the next death.
fn settle(edit db: State, edit tx: Tx, job: MailJob, delivery: Delivery) {
  if delivery is :sent { return }
  MailJob { member_id, tip_id, death } = job
  db.forget_death_mail(member_id, tip_id, death)
  if delivery is :outdated { queue_held_back(edit db, edit tx, member_id, tip_id) }
}
