// Mails the members who saved a tip when it dies, since they may not visit before they next fly.
import json { Json }
import smtp
import time
import server/backend { Tx }
import server/jobs
import server/mail
import ./access
import ./mail_settings { Mailer }
import ./rows { Deaths }
import ./state { database, State }

data Notice { member_id: Text, tip_id: Text, since: time.Date }
Notice is Json { is_saved = true }

data Notices {}

Notices is jobs.Queue {
  name = "warnings"
  Value = Notice
}

// A tip that keeps dying and coming back mustn't fill anyone's inbox.
const quiet_time = 24h * 30

// `earlier` is the tip's record from before this death. The jobs are saved with the change that
// killed the tip, so a crash can't lose them.
pub fn queue(db: State, edit tx: Tx, tip_id: Str, since: time.Date, earlier: Deaths) {
  claim before add_job(_, notice) {
    is_owed_mail(db, notice.member_id, tip_id, earlier, old tx.now)
      and notice.tip_id == tip_id
      and notice.since == since
  }

  claim every member_id: Text {
    add_job(_, Notice { member_id, tip_id, since }).calls.size
      == Int(is_owed_mail(db, member_id, tip_id, earlier, old tx.now))
  }

  owed = recipients(db, tip_id, earlier, tx.now)
  for done, member_id in owed {
    invariant every id: Text {
      add_job(_, Notice { member_id: id, tip_id, since }).calls.size == Int(owed[..done].has(id))
    }

    add_job(edit tx, Notice { member_id, tip_id, since })
  }
}

// This is a function of its own so that `queue`'s claims can read each notice.
fn add_job(edit tx: Tx, notice: Notice) {
  claim jobs.Queue.add.calls.size == 1

  Notices {}.add(edit tx, notice.tip_id, notice)
}

fn recipients(db: State, tip_id: Str, earlier: Deaths, now: Moment) -> List<Text> {
  claim every member_id: Text {
    result.has(member_id) == is_owed_mail(db, member_id, tip_id, earlier, now)
  }

  claim result.all_distinct(member_id => member_id)

  died_lately = earlier.latest_at is some(at) and now - at < quiet_time
  db.members_with_lists().filter(member_id => {
    save = access.save_to_mail_about(db, member_id, tip_id) else return false
    not died_lately or save.deaths_seen >= earlier.count
  })
}

// A saver who wants mail gets it, unless they still haven't dismissed a death in the last 30 days.
spec fn is_owed_mail(db: State, member_id: Str, tip_id: Str, earlier: Deaths, now: Moment) -> Bool {
  db.list_of(member_id) is some(list)
    and list.wants_mail
    and list.tips.get(tip_id) is some(save)
    and not (save.deaths_seen < earlier.count and earlier.latest_at is some(at) and now - at < 720h)
}

// Runs until the server stops. account_mail logs what's wrong with the settings.
pub fn send_queued() {
  (mailer, site_url) = (mail_settings.mailer(), mail_settings.site_url()) catch _ { return }
  Notices {}.run_calls(database, :one_peer, job => send(mailer, site_url, job.value))
}

// If this fails, it's called again later, by when the member may no longer want the mail.
fn send(mailer: Mailer, site_url: Href, notice: Notice) {
  db = database.state()
  if access.save_to_mail_about(db, notice.member_id, notice.tip_id) is none { return }
  member = database.members().get(notice.member_id) else return
  if member.disabled { return }
  address = smtp.Address.parse_international(member.name) else return
  tip = access.tip_on_board(db, notice.tip_id) else return
  message = smtp.Mail {
    sender: smtp.Mailbox { name: "Does This Tip Still Work?", address: mailer.sender },
    to: [smtp.Mailbox { name: "", address }],
    subject: "A tip that you saved has stopped working",
    text: letter(site_url, notice, tip.wording.title),
  }

  with mail.Transport = mailer.relay { jobs.require_sent(mail.try_send("", message)) }
}

fn letter(site_url: Href, notice: Notice, title: Str) -> Text {
  tip_link: Href = "{site_url}/tips/{notice.tip_id}"
  settings_link: Href = "{site_url}/account"
  """
    {title}

    Members' reports say that this stopped working on {notice.since}. Before you count on it, see the latest at {tip_link}

    You can turn these emails off at {settings_link}

    """
}
