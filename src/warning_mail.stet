// Mails the members who saved a tip when it dies, since they may not visit before they next fly.
import json { Json }
import smtp
import time
import server/backend { Tx }
import server/jobs
import server/mail
import ./access
import ./mail_settings { Mailer }
import ./rows { Mailing }
import ./state { database, State }

data Notice { member_id: Text, tip_id: Text, since: time.Date, death: Int = 0 }
Notice is Json { is_saved = true }

data Notices {}

Notices is jobs.Queue {
  name = "warnings"
  Value = Notice
}

// A tip that keeps dying and coming back mustn't fill anyone's inbox.
const quiet_time = 24h * 30

// The jobs are saved with the change that killed the tip, so a crash can't lose them.
pub fn queue(edit db: State, edit tx: Tx, tip_id: Str, since: time.Date) {
  spec death = (old db).death_count(tip_id)
  claim before add_job(_, notice) {
    is_owed_mail(old db, notice.member_id, tip_id, old tx.now)
      and notice == Notice { member_id: notice.member_id, tip_id, since, death }
  }

  claim every member_id: Text {
    add_job(_, Notice { member_id, tip_id, since, death }).calls.size
      == Int(is_owed_mail(old db, member_id, tip_id, old tx.now))
  }

  mailing = Mailing { death: db.deaths_of(tip_id).count, at: tx.now }
  owed = recipients(db, tip_id, tx.now)
  for done, member_id in owed {
    invariant every id: Text {
      add_job(_, Notice { member_id: id, tip_id, since, death }).calls.size
        == Int(owed[..done].has(id))
    }

    db.put_mailing(member_id, tip_id, mailing)
    add_job(edit tx, Notice { member_id, tip_id, since, death: mailing.death })
  }
}

// This is a function of its own so that `queue`'s claims can read each notice.
fn add_job(edit tx: Tx, notice: Notice) {
  claim jobs.Queue.add.calls.size == 1

  Notices {}.add(edit tx, notice.tip_id, notice)
}

fn recipients(db: State, tip_id: Str, now: Moment) -> List<Text> {
  claim every member_id: Text {
    result.has(member_id) == is_owed_mail(db, member_id, tip_id, now)
  }

  claim result.all_distinct(member_id => member_id)

  db.members_with_lists().filter(member_id => {
    save = access.save_to_mail_about(db, member_id, tip_id) else return false
    last = db.last_mailing(member_id, tip_id) else return true
    save.deaths_seen >= last.death or now - last.at >= quiet_time
  })
}

// A saver who wants mail gets it, unless they were mailed in the last 30 days about a death that
// they still haven't dismissed.
spec fn is_owed_mail(db: State, member_id: Str, tip_id: Str, now: Moment) -> Bool {
  db.list_of(member_id) is some(list)
    and list.wants_mail
    and list.tips.get(tip_id) is some(save)
    and not (db.mailing_of(member_id, tip_id) is some(last)
      and save.deaths_seen < last.death
      and now - last.at < 720h)
}

// Runs until the server stops. account_mail logs what's wrong with the settings.
pub fn send_queued() {
  (mailer, site_url) = (mail_settings.mailer(), mail_settings.site_url()) catch _ { return }
  Notices {}.run(database, :one_peer, job => send(mailer, site_url, job.value), settle)
}

type Delivery = sent | dropped

// If this fails, it's called again later, by when the member may no longer want the mail.
fn send(mailer: Mailer, site_url: Href, notice: Notice) -> Delivery {
  db = database.state()
  if access.save_to_mail_about(db, notice.member_id, notice.tip_id) is none { return :dropped }
  member = database.members().get(notice.member_id) else return :dropped
  if member.disabled { return :dropped }
  address = smtp.Address.parse_international(member.name) else return :dropped
  tip = access.tip_on_board(db, notice.tip_id) else return :dropped
  message = smtp.Mail {
    sender: smtp.Mailbox { name: "Does This Tip Still Work?", address: mailer.sender },
    to: [smtp.Mailbox { name: "", address }],
    subject: "A tip that you saved has stopped working",
    text: letter(site_url, notice, tip.wording.title),
  }

  with mail.Transport = mailer.relay { jobs.require_sent(mail.try_send("", message)) }
  :sent
}

// A mail that was never sent is no reason to keep quiet about the next death.
fn settle(edit db: State, edit _tx: Tx, notice: Notice, delivery: Delivery) {
  if delivery is :dropped {
    db.forget_mailing(notice.member_id, notice.tip_id, notice.death)
  }
}

fn letter(site_url: Href, notice: Notice, title: Str) -> Text {
  tip_link: Href = "{site_url}/tips/{notice.tip_id}"
  settings_link: Href = "{site_url}/account"
  """
    {title}

    Members' reports say that this stopped working on {notice.since}. Before you count on it, see the latest at {tip_link}

    You can turn these emails off at {settings_link}

    """
}
