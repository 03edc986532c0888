// Finds whom to mail when a tip dies, recovers or is put back. That reads every saved list, and one
// strike can change thousands of tips, so each tip gets a round: a later change of its own.
import server/backend { Tx }
import server/jobs
import ./death_mail
import ./recovery_mail
import ./state { database, State }

// A job holds a tip's id.
data Rounds {}
Rounds is jobs.Queue { name = "rounds" }

// Call this in the change that brings the news, so that a crash can't lose its mail.
pub fn schedule(edit tx: Tx, tip_id: Str) {
  // It adds one job, which is a round that this tip owns. A claim can't read what a job holds, so
  // that's left to the tests in which one strike brings news of two tips.
  claim jobs.Queue.add.calls.size == 1 and jobs.Queue.add<Rounds>(owner: tip_id) called

  Rounds {}.add(edit tx, tip_id, tip_id)
}

// Runs until the server stops. It makes one round at a time, so that other writers get their turn.
pub fn run() {
  options = jobs.Options { give_up: :not_ever, max_concurrent: 1 }
  Rounds {}.run(database, :one_peer, _ => (), make_round, options: options)
}

// It goes by what each saver's page shows now, so news that's already out of date brings no mail.
fn make_round(edit db: State, edit tx: Tx, tip_id: Text, _: ()) {
  claim every member_id: Text {
    not death_mail.is_owed_death_mail(db, member_id, tip_id, old tx.now)
      and not recovery_mail.is_owed_recovery_mail(db, member_id, tip_id, old tx.now)
  }

  death_mail.queue(edit db, edit tx, tip_id)
  prove every id: Text { not death_mail.is_owed_death_mail(db, id, tip_id, tx.now) }
  recovery_mail.queue(edit db, edit tx, tip_id)
}
