// What a death's mail and a recovery's share: their job, their letter and the way to the relay.
//
// Both take the same steps. A tip's round calls `queue`, which adds a job for each of the tip's
// `recipients`. `send` tries that job, and `settle` records how it ended. They differ in when a
// mail goes on record, which is what holds back the next:
// - A death's is recorded when it's queued, and forgotten if it's dropped.
// - A recovery's is recorded when its job ends, if it may have arrived. While it has a job, no
//   other mail about that tip is queued for that member.
import error
import json { Json }
import smtp
import server/backend { Tx }
import server/jobs
import server/mail
import ./mail_settings { Mailer }
import ./state { database, State }

// `death` is the one that the mail is about, or that the tip recovered from. What to say of it is
// looked up at each try.
pub data MailJob { member_id: Text, tip_id: Text, death: Int = 0 }

pub MailJob is Json {
  is_saved = true
  removed = ["since"]
}

// A mail is `outdated` once its member's page no longer has that news, or they no longer want mail.
pub type Delivery = sent | outdated | undeliverable

pub type Outbox { mailer: Mailer, site_url: Href }

// Works through a queue until the server stops. If `send` fails, it's called again later.
pub fn run<Q: jobs.Queue>(
  queue: Q,
  give_up: jobs.GiveUp,
  send: concurrent fn(Outbox, jobs.Job<Q.Value>) -> Delivery fails error.Error,
  settle: fn(edit State, edit Tx, Q.Value, Delivery) fails error.Error,
) {
  // account_mail logs what's wrong with the settings.
  (mailer, site_url) = (mail_settings.mailer(), mail_settings.site_url()) catch _ { return }
  outbox = Outbox { mailer, site_url }
  queue.run(database, :one_peer, job => send(outbox, job), settle, options: jobs.Options {
    give_up,
  })
}

// Returns none if the member has been disabled, or can't be mailed.
pub fn Outbox.letter(self, job: MailJob, subject: Str, title: Str, news: Str) -> smtp.Mail? {
  member = try database.members().get(job.member_id)
  if member.disabled { return none }
  address = try smtp.Address.parse_international(member.name)
  tip_link: Href = "{@site_url}/tips/{job.tip_id}"
  settings_link: Href = "{@site_url}/account"
  smtp.Mail {
    sender: smtp.Mailbox { name: "Does This Tip Still Work?", address: @mailer.sender },
    to: [smtp.Mailbox { name: "", address }],
    subject,
    text: """
      {title}

      Members' reports say that this {news}. Before you count on it, see the latest at {tip_link}

      You can turn these emails off at {settings_link}

      """,
  }
}

// An inbox may hide a second mail with the same `key`, so only give one if each try says the same.
pub fn Outbox.try_send(self, take letter: smtp.Mail, key: Str = "") -> error.Verdict<Text> {
  with mail.Transport = @mailer.relay { mail.try_send(key, letter) }
}
