// Gives a notice to the members who saved a tip, when it recovers. `warnings.review` records that.
import server/backend { User }
import ./access
import ./rows { Save }
import ./state { State }

// A tip recovers at most once from each death, so a recovery goes by that death's number.
pub data Notice { key tip_id: Text, title: Text, death: Int }

// The notices that this member hasn't dismissed, about tips that still have a good run.
export query list(user: User, db: State) -> List<Notice> {
  claim succeeds and every tip_id: Text {
    if is_due(db, user.id, tip_id) { result.any(notice => notice.tip_id == tip_id) }
  }

  claim succeeds and every notice in result { notice.is_true_of(db, user.id) }

  // Rule 19. Whatever is on record, the page never says this of a tip that has no good run.
  claim succeeds and every notice in result { db.has_good_run(notice.tip_id) }

  var notices = List<Notice>()
  saves = access.saved_list(db, user).tips
  for tip_id, save in saves {
    invariant every id: Text {
      if is_due(db, user.id, id) and not _rest.has(id) { notices.any(it => it.tip_id == id) }
    }

    if notice_for(db, tip_id, save) is some(notice) { notices.push(notice) }
  }

  notices
}

// The page and the mail both come from this, so that they can't disagree.
pub fn notice_for(db: State, tip_id: Str, save: Save) -> Notice? {
  claim every member_id: Text {
    if db.save_of(member_id, tip_id) == save {
      (result is not none) == is_due(db, member_id, tip_id)
        and if result is some(it) { it.tip_id == tip_id and it.is_true_of(db, member_id) }
    }
  }

  if save.recovery_seen == db.deaths_of(tip_id).count { return none }
  notice_about(db, tip_id)
}

// The tip's notice, for any saver to whom its recovery is news.
pub fn notice_about(db: State, tip_id: Str) -> Notice? {
  claim (result is not none) == has_notice(db, tip_id)
  claim if result is some(it) { it.tip_id == tip_id and it.death == db.death_count(tip_id) }

  record = db.deaths_of(tip_id)
  if record.recovery is not :announced or not db.finds_good_run(tip_id) { return none }
  title = try access.tip_on_board(db, tip_id)?.wording.title
  Notice { tip_id, title, death: record.count }
}

spec fn has_notice(db: State, tip_id: Str) -> Bool {
  db.deaths_of(tip_id).recovery is :announced and db.has_good_run(tip_id) and db.is_on_board(tip_id)
}

pub spec fn is_due(db: State, member_id: Str, tip_id: Str) -> Bool {
  db.has_unseen_recovery(member_id, tip_id) and db.has_good_run(tip_id) and db.is_on_board(tip_id)
}

pub spec fn Notice.is_true_of(self, db: State, member_id: Str) -> Bool {
  is_due(db, member_id, @tip_id) and @death == db.death_count(@tip_id)
}

// A screen that's out of date can't dismiss a later recovery than the one that it shows.
export mutation dismiss(user: User, edit db: State, tip_id: Text, death: Int) {
  claim every id: Text {
    db.has_unseen_recovery(user.id, id)
      == ((old db).has_unseen_recovery(user.id, id)
        and (id != tip_id or death != db.death_count(id)))
  }

  // It neither unsaves a tip nor dismisses a warning.
  claim every id: Text {
    db.save_of(user.id, id)?.deaths_seen == (old db).save_of(user.id, id)?.deaths_seen
  }

  var mine = access.saved_list(db, user)
  record = db.deaths_of(tip_id)
  save = mine.tips.get(tip_id) else return
  if record.recovery is not :announced or death != record.count { return }
  mine.tips[tip_id] = Save { ..save, recovery_seen: death }
  db.put_list(user.id, mine)
}
