// The rules about saved lists, and about the warnings and notices that they bring.
part of state

fn check_saved_lists(before: State, after: State, edit tx: saved_state.Tx) {
  kept_lists = tx.keeps_rule("only its owner changes a saved list", saves_own(before, after, tx))
  proved require kept_lists

  // Together these say that every death and every recovery is news to those who had saved the tip.
  if not tx.skips_proof {
    proved require if before.knows_every_death() and before.has_no_early_dismissals() {
      gives_each_saver_a_warning(before, after)
    }

    proved require if before.knows_every_death() and before.has_no_early_dismissals() {
      gives_just_its_savers_a_notice(before, after)
    }
  }
}

fn saves_own(before: State, after: State, tx: saved_state.Tx) -> Bool {
  after.saved_lists.all_changes(before.saved_lists, (member_id, _, list) => {
    member_id == tx.user_id and (list is none or list?.owner == tx.user_id)
  })
}

// No tip dies without that being news to each member who had saved it.
spec fn gives_each_saver_a_warning(before: State, after: State) -> Bool {
  every member_id: Text {
    every tip_id: Text {
      if before.save_of(member_id, tip_id) is not none
          and after.is_dead(tip_id)
          and not before.is_dead(tip_id) {
        after.has_unseen_death(member_id, tip_id)
      }
    }
  }
}

// Rule 18. A member gets a notice just when a tip that they had saved recovers.
spec fn gives_just_its_savers_a_notice(before: State, after: State) -> Bool {
  every member_id: Text {
    every tip_id: Text {
      (after.has_unseen_recovery(member_id, tip_id)
          and not before.has_unseen_recovery(member_id, tip_id))
        == (before.save_of(member_id, tip_id) is not none
          and before.awaits_recovery(tip_id)
          and after.has_good_run(tip_id))
    }
  }
}
