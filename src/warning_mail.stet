// Mails the members who saved a tip when it dies, since they may not visit before they next fly.
import json { Json }
import smtp
import time
import server/backend { Tx }
import server/jobs
import server/mail
import ./access
import ./mail_settings { Mailer }
import ./rows { Deaths }
import ./state { database, State }

data Notice { member_id: Text, tip_id: Text, since: time.Date }
Notice is Json { is_saved = true }

data Notices {}

Notices is jobs.Queue {
  name = "warnings"
  Value = Notice
}

// A tip that keeps dying and coming back mustn't fill anyone's inbox.
const quiet_time = 24h * 30

// `earlier` is the tip's record from before this death. The jobs are saved with the change that
// killed the tip, so a crash can't lose them.
pub fn queue(db: State, edit tx: Tx, tip_id: Str, since: time.Date, earlier: Deaths) {
  died_lately = earlier.latest_at is some(at) and tx.now - at < quiet_time
  for member_id in db.saved_lists.all().keys() {
    save = access.save_to_mail_about(db, member_id, tip_id) else continue
    if died_lately and save.deaths_seen < earlier.count { continue }
    Notices {}.add(edit tx, tip_id, Notice { member_id, tip_id, since })
  }
}

// Runs until the server stops. account_mail logs what's wrong with the settings.
pub fn send_queued() {
  (mailer, site_url) = (mail_settings.mailer(), mail_settings.site_url()) catch _ { return }
  Notices {}.run_calls(database, :one_peer, job => send(mailer, site_url, job.value))
}

// If this fails, it's called again later, by when the member may no longer want the mail.
fn send(mailer: Mailer, site_url: Href, notice: Notice) {
  db = database.state()
  if access.save_to_mail_about(db, notice.member_id, notice.tip_id) is none { return }
  member = database.members().get(notice.member_id) else return
  if member.disabled { return }
  address = smtp.Address.parse_international(member.name) else return
  tip = access.tip_on_board(db, notice.tip_id) else return
  message = smtp.Mail {
    sender: smtp.Mailbox { name: "Does This Tip Still Work?", address: mailer.sender },
    to: [smtp.Mailbox { name: "", address }],
    subject: "A tip that you saved has stopped working",
    text: letter(site_url, notice, tip.wording.title),
  }

  with mail.Transport = mailer.relay { jobs.require_sent(mail.try_send("", message)) }
}

fn letter(site_url: Href, notice: Notice, title: Str) -> Text {
  tip_link: Href = "{site_url}/tips/{notice.tip_id}"
  settings_link: Href = "{site_url}/account"
  """
    {title}

    Members' reports say that this stopped working on {notice.since}. Before you count on it, see the latest at {tip_link}

    You can turn these emails off at {settings_link}

    """
}
