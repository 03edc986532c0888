// The rules that every change has to follow, whichever mutation, job or sign-up made it. If one is
// broken, nothing is saved. `stet prove` shows that nothing can break those that say `keeps_rule`,
// and state.tests breaks each one on purpose. Each subject has its file in rules/.
part of state

pub State is saved_state.Stored {
  keeps_members = true
  keeps_jobs = true
  staff_role = Role.moderator.rank()  // The lowest rank for an export that takes `Staff`.

  fn rules(before: State, after: State, edit tx: saved_state.Tx) {
    // A new table won't compile until it's listed here, as a reminder to give it a rule.
    State {
      names: _,
      tips: _,
      reports: _,
      withdrawals: _,
      flags: _,
      deaths: _,
      saved_lists: _,
      death_mails: _,
      recovery_mails: _,
    } = after

    check_accounts(before, after, edit tx)
    check_tips(before, after, edit tx)
    check_reports(before, after, edit tx)
    check_strikes(before, after, edit tx)
    check_saved_lists(before, after, edit tx)
    check_deaths(before, after, edit tx)
    check_mail(before, after, edit tx)

    // The proofs about deaths and saved lists rest on these two facts, which every change keeps.
    // For the first, a change to a report cites `others_are_left_alone`. They have to stay here,
    // since a function only passes on its helpers' `proved require` lines if it has one of its own.
    if not tx.skips_proof {
      proved require if before.knows_every_death() { after.knows_every_death() }
      proved require if before.has_no_early_dismissals() { after.has_no_early_dismissals() }
    }
  }
}

// A new server starts with both.
pub proof fn new_state_is_valid() {
  claim State {}.knows_every_death() and State {}.has_no_early_dismissals()
}

fn is_by_moderator(tx: saved_state.Tx) -> Bool { tx.role >= Role.moderator.rank() }

// A rule about a tip or its reports asks this, since on their own tip a moderator is just a member.
fn moderates(current: State, tx: saved_state.Tx, tip_id: Str) -> Bool {
  is_by_moderator(tx) and current.tips.get(tip_id)?.author_id != tx.user_id
}
