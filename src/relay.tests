// Helpers for scenes that read the mail to savers, or hold it up.
import server/scenarios { Checkpoint, set_peer, wait }

// `to` is the member's address without its "@example.com".
pub data Letter { to: Text, sender: Text, subject: Text, text: Text }

pub fn Letter.title(self) -> Text { copy @text.lines()[0] }

// Gives `stopped` or `working`.
pub fn Letter.news(self) -> Text { @subject.replace("A tip that you saved ", "") }

pub const stopped = "has stopped working"
pub const working = "is working again"

// Every mail that the relay has taken, in the order that they came, but for those that let people
// into their accounts.
pub fn letters_since(since: Checkpoint) -> List<Letter> {
  since.outgoing_calls("MAIL")
    .map(mail => Letter {
      to: mail.header("to").replace("@example.com", ""),
      sender: mail.header("from"),
      subject: mail.header("subject"),
      text: mail.body,
    })
    .filter(letter => letter.subject is not "Your code to join" | "You're invited")
}

pub fn stop_relay() { set_peer("smtp", :down) }

// Tries are at most ten minutes apart, so each mail that was held up has then had one.
pub fn restore_relay() {
  set_peer("smtp", :ok)
  wait(15m)
}
