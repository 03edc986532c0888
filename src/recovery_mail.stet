// Mails the members who saved a tip when it's working again. saver_mail.stet has what this shares
// with a death's mail, and says how they differ.
//
// This mail ends the quiet time after a death's, so the two mustn't cross. While a member has a job
// here, their other mail about that tip waits, and `settle` then queues whatever they're owed.
import system
import server/backend { Tx }
import server/jobs
import server/mail
import server/rules
import ./access
import ./death_mail
import ./recoveries { Notice }
import ./rows { Progress, RecoveryMail, SentRecovery }
import ./saver_mail { Delivery, MailJob, Outbox }
import ./state { database, State }

data RecoveryJobs {}

RecoveryJobs is jobs.Queue {
  name = "recoveries"
  Value = MailJob
  max_backlog_from_jobs = system.no_limit  // A round adds a job for each of a tip's savers.
}

const least_gap = 24h * 30
const longest_delay = 24h * 30

// ## Who is owed one

spec fn wants_recovery_mail(db: State, member_id: Str, tip_id: Str) -> Bool {
  db.list_of(member_id)?.wants_mail == true and recoveries.is_due(db, member_id, tip_id)
}

// A saver who wants mail gets their notice, unless they have a job already, or have been mailed
// about this recovery, or in the last 30 days about another.
pub spec fn is_owed_recovery_mail(db: State, member_id: Str, tip_id: Str, now: Moment) -> Bool {
  record = db.recovery_mail_of(member_id, tip_id)
  wants_recovery_mail(db, member_id, tip_id)
    and record.job is none
    and if record.sent is some(last) {
      last.death != db.death_count(tip_id) and now - last.settled_at >= 720h
    }
}

spec fn has_new_job(before: State, after: State, member_id: Str, tip_id: Str) -> Bool {
  before.recovery_mail_of(member_id, tip_id).job is none
    and after.recovery_mail_of(member_id, tip_id).job is not none
}

// ## Queueing

// This reads every saved list, so it's only called in a tip's round.
pub fn queue(edit db: State, edit tx: Tx, tip_id: Str) {
  spec latest = (old db).death_count(tip_id)
  claim before add_job(_, _, job) {
    is_owed_recovery_mail(old db, job.member_id, tip_id, old tx.now)
      and job.tip_id == tip_id
      and job.death == latest
  }

  claim every member_id: Text {
    add_job(_, _, MailJob { member_id, tip_id, death: latest }).calls.size
      == Int(is_owed_recovery_mail(old db, member_id, tip_id, old tx.now))
  }

  claim db.has_only_queued_recovery_mail(old db, old tx.now)
  claim every member_id: Text {
    every other: Text {
      has_new_job(old db, db, member_id, other)
        == (other == tip_id and is_owed_recovery_mail(old db, member_id, tip_id, old tx.now))
    }
  }

  death = db.deaths_of(tip_id).count
  owed = recipients(db, db.members_with_lists(), tip_id, tx.now)
  prove every id: Text {
    owed.has(id) == is_owed_recovery_mail(old db, id, tip_id, old tx.now)
  }

  for done, member_id in owed {
    invariant db.has_only_queued_recovery_mail(old db, old tx.now)
    invariant every id: Text {
      add_job(_, _, MailJob { member_id: id, tip_id, death: latest }).calls.size
        == Int(owed[..done].has(id))
    }

    invariant every id: Text {
      every other: Text {
        has_new_job(old db, db, id, other) == (other == tip_id and owed[..done].has(id))
      }
    }

    add_job(edit db, edit tx, MailJob { member_id, tip_id, death })
  }
}

// Call this when a job is outdated. The tip may have recovered again, or been put back, while that
// job was holding back another mail.
fn queue_held_back(edit db: State, edit tx: Tx, member_id: Str, tip_id: Str) {
  spec was_owed = is_owed_recovery_mail(old db, member_id, tip_id, old tx.now)
  claim db.has_only_queued_recovery_mail(old db, old tx.now)
  claim add_job.calls.size == Int(was_owed)
  claim before add_job(_, _, job) {
    job == MailJob { member_id, tip_id, death: (old db).death_count(tip_id) }
  }

  claim every id: Text {
    every other: Text {
      has_new_job(old db, db, id, other) == (id == member_id and other == tip_id and was_owed)
    }
  }

  if recipients(db, [member_id], tip_id, tx.now).is_empty() { return }
  add_job(edit db, edit tx, MailJob { member_id, tip_id, death: db.deaths_of(tip_id).count })
}

// Returns those of the members who are owed mail. It looks at the tip once for all of them.
fn recipients(db: State, member_ids: [Text], tip_id: Str, now: Moment) -> List<Text> {
  claim every member_id: Text {
    result.has(member_id)
      == (member_ids.has(member_id) and is_owed_recovery_mail(db, member_id, tip_id, now))
  }

  claim if member_ids.all_distinct(id => id) { result.all_distinct(id => id) }

  death = recoveries.notice_about(db, tip_id)?.death else return []
  member_ids.filter(member_id => {
    save = access.save_to_mail_about(db, member_id, tip_id) else return false
    if save.recovery_seen == death { return false }
    record = db.recovery_mail(member_id, tip_id)
    if record.job is not none { return false }
    last = record.sent else return true
    last.death != death and now - last.settled_at >= least_gap
  })
}

fn add_job(edit db: State, edit tx: Tx, job: MailJob) {
  claim jobs.Queue.add.calls.size == 1 and jobs.Queue.add<RecoveryJobs>(owner: job.tip_id) called
  claim db.recovery_mail_of(job.member_id, job.tip_id).job == :not_sent

  record = db.recovery_mail(job.member_id, job.tip_id)
  db.put_recovery_mail(job.member_id, job.tip_id, RecoveryMail { ..record, job: :not_sent })
  RecoveryJobs {}.add(edit tx, job.tip_id, job)
}

// ## Sending

// A job that was given up would hold back other mail for good, so `send` ends each one itself.
pub fn send_queued() { saver_mail.run(RecoveryJobs {}, :not_ever, send, settle) }

// Returns none if the member's page no longer has that notice, or they no longer want mail.
fn notice_to_send(db: State, job: MailJob) -> Notice? {
  claim (result is not none)
    == (wants_recovery_mail(db, job.member_id, job.tip_id)
      and db.death_count(job.tip_id) == job.death)
  claim if result is some(notice) {
    notice.tip_id == job.tip_id and db.has_good_run(notice.tip_id)
  }

  save = try access.save_to_mail_about(db, job.member_id, job.tip_id)
  notice = try recoveries.notice_for(db, job.tip_id, save)
  if notice.death == job.death { notice } else { none }
}

// The tip may have lost its good run since the last try.
fn send(outbox: Outbox, queued: jobs.Job<MailJob>) -> Delivery {
  claim before mail.try_send(_, _) { notice_to_send(_, queued.value) returned some(_) }

  job = queued.value
  notice = notice_to_send(database.state(), job) else return :outdated
  if Clock.now() - queued.added_at > longest_delay { return :undeliverable }
  letter = outbox.letter(
    job,
    subject: "A tip that you saved is working again",
    title: notice.title,
    news: "is working again",
  ) else return :undeliverable

  // This is saved first, or a crash could hide a mail that arrived, and silence the next death.
  earlier = database.change(rules.no_caller(), (db, _) => set_progress(edit db, job, :maybe_sent))
  answer = outbox.try_send(letter, key: queued.idempotency_key)
  if answer is :retry(_) | :busy(_) {
    _ = database.change(rules.no_caller(), (db, _) => set_progress(edit db, job, earlier))
  }

  // If the relay refuses it outright, it counts as sent.
  if answer is not :give_up(_, _) { jobs.require_sent(answer) }
  :sent
}

// Returns what it was before.
fn set_progress(edit db: State, job: MailJob, progress: Progress) -> Progress {
  record = db.recovery_mail(job.member_id, job.tip_id)
  earlier = record.job else panic("a job is on record until it's settled")
  db.put_recovery_mail(job.member_id, job.tip_id, RecoveryMail { ..record, job: progress })
  earlier
}

fn settle(edit db: State, edit tx: Tx, job: MailJob, delivery: Delivery) {
  spec was = (old db).recovery_mail_of(job.member_id, job.tip_id)
  claim db.recovery_mail_of(job.member_id, job.tip_id).sent
    == if was.job == :maybe_sent {
      some(SentRecovery { death: job.death, settled_at: old tx.now })
    } else {
      was.sent
    }

  // A death's mail never waits for a job that has ended.
  claim not death_mail.is_owed_death_mail(db, job.member_id, job.tip_id, old tx.now)

  MailJob { member_id, tip_id, death } = job
  record = db.recovery_mail(member_id, tip_id)
  sent = if record.job == :maybe_sent {
    some(SentRecovery { death, settled_at: tx.now })
  } else {
    record.sent
  }

  db.put_recovery_mail(member_id, tip_id, RecoveryMail { job: none, sent })

  death_mail.queue_held_back(edit db, edit tx, member_id, tip_id)
  if delivery is :outdated { queue_held_back(edit db, edit tx, member_id, tip_id) }
}
