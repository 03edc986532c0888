// The rules about posting, rewording and taking down a tip.
part of state

fn check_tips(before: State, after: State, edit tx: saved_state.Tx) {
  kept_wording = tx.keeps_rule(
    "only its author rewords a tip, and only until others have reported on it",
    rewords_fairly(before, after, tx),
  )
  proved require kept_wording

  kept_revisions = tx.keeps_rule(
    "a tip's revision goes up just when it's reworded",
    counts_rewordings(before, after),
  )
  proved require kept_revisions

  kept_tip_limit =
    tx.keeps_rule("nobody posts over 10 tips in a day", limits_tips(before, after, tx))
  proved require kept_tip_limit

  kept_takedowns = tx.keeps_rule(
    "only a moderator who isn't its author takes down a tip that others have a part in",
    takes_down_fairly(before, after, tx),
  )
  proved require kept_takedowns

  kept_returns = tx.keeps_rule(
    "an author puts back what they took down, and otherwise another moderator does",
    puts_back_fairly(before, after, tx),
  )
  proved require kept_returns
}

// Removing a tip would be a way round this, so that's refused too.
fn rewords_fairly(before: State, after: State, tx: saved_state.Tx) -> Bool {
  after.tips.all_changes(before.tips, (id, old_tip, new_tip) => {
    was = old_tip else return true
    now = new_tip else return false
    now.author_id == was.author_id
      and (now.wording == was.wording
        or (was.author_id == tx.user_id and not before.others_have_reported(id, tx.user_id)))
  })
}

// The revision is how a report is refused if its member was reading other words.
fn counts_rewordings(before: State, after: State) -> Bool {
  after.tips.all_changes(before.tips, (_, old_tip, new_tip) => {
    (some(was), some(now)) = (old_tip, new_tip) else return true
    if now.wording == was.wording {
      now.revision == was.revision
    } else {
      now.revision > was.revision
    }
  })
}

// Giving a tip another date would be a way round this.
fn limits_tips(before: State, after: State, tx: saved_state.Tx) -> Bool {
  after.tips.all_changes(before.tips, (_, old_tip, new_tip) => {
    tip = new_tip else return true
    if old_tip is some(was) { return tip.posted_at == was.posted_at }
    tip.posted_at == tx.now and after.tips_posted(tip.author_id, time.date(tx.now)) <= 10
  })
}

fn authors_takedown(tip: Tip?) -> Ruling? {
  if tip?.takedown?.by == tip?.author_id { tip?.takedown } else { tip?.covered }
}

fn moderators_takedown(tip: Tip?) -> Ruling? {
  if tip?.takedown?.by == tip?.author_id { none } else { tip?.takedown }
}

fn takes_down_fairly(before: State, after: State, tx: saved_state.Tx) -> Bool {
  after.tips.all_changes(before.tips, (id, was, now) => {
    if moderators_takedown(now) is some(ruling) and moderators_takedown(was) != ruling {
      if ruling.by != tx.user_id or not moderates(after, tx, id) { return false }
    }

    ruling = authors_takedown(now) else return true
    authors_takedown(was) == ruling
      or (ruling.by == tx.user_id and not before.others_have_reported(id, tx.user_id))
  })
}

// Replacing a ruling would be a way round this, so that counts as lifting it. An author who hid
// other people's reports did so as a moderator, so another moderator can undo that too.
fn puts_back_fairly(before: State, after: State, tx: saved_state.Tx) -> Bool {
  after.tips.all_changes(before.tips, (id, was, now) => {
    if moderators_takedown(was) is some(ruling) and moderators_takedown(now) != ruling {
      if not moderates(before, tx, id) { return false }
    }

    ruling = authors_takedown(was) else return true
    authors_takedown(now) == ruling
      or ruling.by == tx.user_id
      or (moderates(before, tx, id) and before.others_have_reported(id, ruling.by))
  })
}
