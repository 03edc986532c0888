// Mails the members who saved a tip when it's working again.
//
// That mail ends the quiet time after a death's, so the two mustn't cross. While a member has a job
// here, their other mail about that tip waits, and `settle` then queues whatever they're owed.
import json { Json }
import system
import server/backend { Tx }
import server/jobs
import server/rules
import ./access
import ./mail_settings { Mailer }
import ./recoveries { Notice }
import ./rows { Mailing, Progress, RecoveryMail }
import ./state { database, State }
import ./warning_mail { Delivery }

// `death` is the one that the tip recovered from.
data Errand { member_id: Text, tip_id: Text, death: Int }
Errand is Json { is_saved = true }

data Errands {}

Errands is jobs.Queue {
  name = "recoveries"
  Value = Errand
  max_backlog_from_jobs = system.no_limit  // A round adds a job for each of a tip's savers.
}

const least_gap = 24h * 30
const longest_delay = 24h * 30

// This reads every saved list, so it's only called in a tip's round.
pub fn queue(edit db: State, edit tx: Tx, tip_id: Str) {
  claim db.has_only_queued_recovery_mail(old db, old tx.now)
  claim every member_id: Text {
    every other: Text {
      has_new_job(old db, db, member_id, other)
        == (other == tip_id and is_owed_recovery_mail(old db, member_id, tip_id, old tx.now))
    }
  }

  queue_among(edit db, edit tx, db.members_with_lists(), tip_id)
}

// It looks at the tip once for all of the members.
fn queue_among(edit db: State, edit tx: Tx, member_ids: [Text], tip_id: Str) {
  claim db.has_only_queued_recovery_mail(old db, old tx.now)
  claim every id: Text {
    every other: Text {
      has_new_job(old db, db, id, other)
        == (member_ids.has(id)
          and other == tip_id
          and is_owed_recovery_mail(old db, id, tip_id, old tx.now))
    }
  }

  death = recoveries.notice_about(db, tip_id)?.death else return
  for done, member_id in member_ids {
    invariant db.has_only_queued_recovery_mail(old db, old tx.now)
    invariant every id: Text {
      every other: Text {
        has_new_job(old db, db, id, other)
          == (member_ids[..done].has(id)
            and other == tip_id
            and is_owed_recovery_mail(old db, id, tip_id, old tx.now))
      }
    }

    queue_if_owed(edit db, edit tx, member_id, tip_id, death)
  }
}

spec fn wants_recovery_mail(db: State, member_id: Str, tip_id: Str) -> Bool {
  db.list_of(member_id)?.wants_mail == true and recoveries.is_due(db, member_id, tip_id)
}

// A saver who wants mail gets their notice, unless they have a job already, or have been mailed
// about this recovery, or in the last 30 days about another.
pub spec fn is_owed_recovery_mail(db: State, member_id: Str, tip_id: Str, now: Moment) -> Bool {
  record = db.recovery_mail_of(member_id, tip_id)
  wants_recovery_mail(db, member_id, tip_id)
    and record.job is none
    and if record.sent is some(last) {
      last.death != db.death_count(tip_id) and now - last.at >= 720h
    }
}

spec fn has_new_job(before: State, after: State, member_id: Str, tip_id: Str) -> Bool {
  before.recovery_mail_of(member_id, tip_id).job is none
    and after.recovery_mail_of(member_id, tip_id).job is not none
}

fn queue_if_owed(edit db: State, edit tx: Tx, member_id: Str, tip_id: Str, death: Int) {
  proved require recoveries.has_notice(db, tip_id) and death == db.death_count(tip_id)
  spec was_owed = is_owed_recovery_mail(old db, member_id, tip_id, old tx.now)
  claim db.has_only_queued_recovery_mail(old db, old tx.now)
  claim jobs.Queue.add.calls.size == Int(was_owed)
  claim every id: Text {
    every other: Text {
      has_new_job(old db, db, id, other) == (id == member_id and other == tip_id and was_owed)
    }
  }

  save = access.save_to_mail_about(db, member_id, tip_id) else return
  if save.recovery_seen == death { return }
  record = db.recovery_mail(member_id, tip_id)
  if record.job is not none { return }
  if record.sent is some(last) and (last.death == death or tx.now - last.at < least_gap) { return }
  db.put_recovery_mail(member_id, tip_id, RecoveryMail { ..record, job: :not_sent })
  Errands {}.add(edit tx, tip_id, Errand { member_id, tip_id, death })
}

// Returns what it was before.
fn set_progress(edit db: State, errand: Errand, job: Progress) -> Progress {
  record = db.recovery_mail(errand.member_id, errand.tip_id)
  earlier = record.job else panic("a job is on record until it's settled")
  db.put_recovery_mail(errand.member_id, errand.tip_id, RecoveryMail { ..record, job })
  earlier
}

// Returns none if the member's page no longer has that notice, or they no longer want mail.
fn notice_to_send(db: State, errand: Errand) -> Notice? {
  claim (result is not none)
    == (wants_recovery_mail(db, errand.member_id, errand.tip_id)
      and db.death_count(errand.tip_id) == errand.death)
  claim if result is some(notice) {
    notice.tip_id == errand.tip_id and db.has_good_run(notice.tip_id)
  }

  save = try access.save_to_mail_about(db, errand.member_id, errand.tip_id)
  notice = try recoveries.notice_for(db, errand.tip_id, save)
  if notice.death == errand.death { notice } else { none }
}

// Runs until the server stops. account_mail logs what's wrong with the settings.
pub fn send_queued() {
  (mailer, site_url) = (mail_settings.mailer(), mail_settings.site_url()) catch _ { return }

  // A job that was given up would hold back other mail for good, so `send` ends each one itself.
  options = jobs.Options { give_up: :not_ever }
  Errands {}.run(database, :one_peer, job => send(mailer, site_url, job), settle, options: options)
}

// If this fails, it's called again later, by when the tip may have lost its good run.
fn send(mailer: Mailer, site_url: Href, job: jobs.Job<Errand>) -> Delivery {
  claim before warning_mail.try_send(_, _, _) { notice_to_send(_, _) returned some(_) }

  errand = job.value
  notice = notice_to_send(database.state(), errand) else return :outdated
  if Clock.now() - job.added_at > longest_delay { return :undeliverable }
  message = warning_mail.addressed(
    mailer,
    errand.member_id,
    subject: "A tip that you saved is working again",
    text: letter(site_url, notice),
  ) else return :undeliverable

  // This is saved first, or a crash could hide a mail that arrived, and silence the next death.
  earlier =
    database.change(rules.no_caller(), (db, _) => set_progress(edit db, errand, :maybe_sent))
  verdict = warning_mail.try_send(mailer, job.idempotency_key, message)
  if verdict is :retry(_) | :busy(_) {
    _ = database.change(rules.no_caller(), (db, _) => set_progress(edit db, errand, earlier))
  }

  // One that the relay refuses outright counts as sent.
  if verdict is not :give_up(_, _) { jobs.require_sent(verdict) }
  :sent
}

fn settle(edit db: State, edit tx: Tx, errand: Errand, delivery: Delivery) {
  spec was = (old db).recovery_mail_of(errand.member_id, errand.tip_id)
  claim db.recovery_mail_of(errand.member_id, errand.tip_id).sent
    == if was.job == :maybe_sent {
      some(Mailing { death: errand.death, at: old tx.now })
    } else {
      was.sent
    }

  // A death's mail never waits for a job that has ended.
  claim not warning_mail.is_owed_death_mail(db, errand.member_id, errand.tip_id, old tx.now)

  Errand { member_id, tip_id, death } = errand
  record = db.recovery_mail(member_id, tip_id)
  sent = if record.job == :maybe_sent { some(Mailing { death, at: tx.now }) } else { record.sent }
  db.put_recovery_mail(member_id, tip_id, RecoveryMail { job: none, sent })

  warning_mail.queue_held_back(edit db, edit tx, member_id, tip_id)
  if delivery is :outdated { queue_among(edit db, edit tx, [copy member_id], tip_id) }
}

fn letter(site_url: Href, notice: Notice) -> Text {
  tip_link: Href = "{site_url}/tips/{notice.tip_id}"
  settings_link: Href = "{site_url}/account"
  """
    {notice.title}

    Members' reports say that this is working again. Before you count on it, see the latest at {tip_link}

    You can turn these emails off at {settings_link}

    """
}
