// Warns the members who saved a tip, each time that it dies.
import time
import server/backend { Tx, User }
import ./access
import ./mail_rounds
import ./rows { Deaths, Save }
import ./state { State }

// Call this after any change to a tip's reports, to record a death or a recovery. The rules refuse
// the change if it's forgotten.
pub fn review(edit db: State, edit tx: Tx, tip_id: Str) {
  claim db.has_reviewed(old db, [tip_id])
  claim if (old db).knows_of(tip_id) { identical(db, old db) }

  // Its savers get a round of mail just when it has died or recovered.
  claim mail_rounds.schedule.calls.size == Int(has_unrecorded_news(old db, tip_id))
  claim before mail_rounds.schedule(_, id) { id == tip_id }

  known = db.deaths_of(tip_id)
  is_dead = db.verdict_on(tip_id) is :dead(_)
  if is_dead and not known.is_dead {
    db.set_deaths(tip_id, Deaths { is_dead, count: known.count + 1, recovery: :not_yet })
    mail_rounds.schedule(edit tx, tip_id)
  } else if known.awaits_recovery() and not is_dead and db.finds_good_run(tip_id) {
    db.set_deaths(tip_id, Deaths { ..known, is_dead, recovery: :announced })
    mail_rounds.schedule(edit tx, tip_id)
  } else if is_dead != known.is_dead {
    db.set_deaths(tip_id, Deaths { ..known, is_dead })
  }
}

// For a change to several tips' reports. Call it after the last edit, or a tip could die and come
// back on the way.
pub fn review_each(edit db: State, edit tx: Tx, tip_ids: [Text]) {
  claim db.has_reviewed(old db, tip_ids)
  spec is_no_news = every id in tip_ids { (old db).knows_of(id) }
  claim if is_no_news { identical(db, old db) }
  claim every id: Text {
    mail_rounds.schedule(_, id).calls.size
      == Int(tip_ids.has(id) and has_unrecorded_news(old db, id))
  }

  for done, tip_id in tip_ids {
    invariant db.has_reviewed(old db, tip_ids[..done])
    invariant if is_no_news { identical(db, old db) }
    invariant every id: Text {
      mail_rounds.schedule(_, id).calls.size
        == Int(tip_ids[..done].has(id) and has_unrecorded_news(old db, id))
    }

    review(edit db, edit tx, tip_id)
  }
}

// Whether the tip's reports show a death or a recovery that isn't on record yet.
spec fn has_unrecorded_news(db: State, tip_id: Str) -> Bool {
  (db.is_dead(tip_id) and not db.deaths_of(tip_id).is_dead)
    or (db.awaits_recovery(tip_id) and db.has_good_run(tip_id))
}

// `death` is 1 the first time that the tip dies, 2 if it comes back and dies again, and so on.
pub data Warning { key tip_id: Text, title: Text, since: time.Date, death: Int }

// The warnings that this member hasn't dismissed.
export query list(user: User, db: State) -> List<Warning> {
  claim succeeds and every tip_id: Text {
    if is_due(db, user.id, tip_id) { result.any(warning => warning.tip_id == tip_id) }
  }

  claim succeeds and every warning in result { warning.is_true_of(db, user.id) }

  var warnings = List<Warning>()
  saves = access.saved_list(db, user).tips
  for tip_id, save in saves {
    invariant every id: Text {
      if is_due(db, user.id, id) and not _rest.has(id) { warnings.any(it => it.tip_id == id) }
    }

    if warning_for(db, tip_id, save) is some(warning) { warnings.push(warning) }
  }

  warnings
}

// The page and the mail both come from this, so that they can't disagree.
pub fn warning_for(db: State, tip_id: Str, save: Save) -> Warning? {
  claim every member_id: Text {
    if db.save_of(member_id, tip_id) == save {
      (result is not none) == is_due(db, member_id, tip_id)
        and if result is some(it) { it.tip_id == tip_id and it.is_true_of(db, member_id) }
    }
  }

  death = db.deaths_of(tip_id).count
  if death == save.deaths_seen { return none }
  :dead(since) = db.verdict_on(tip_id) else return none
  title = try access.tip_on_board(db, tip_id)?.wording.title
  Warning { tip_id, title, since: time.Date.from_day_number(since), death }
}

pub spec fn is_due(db: State, member_id: Str, tip_id: Str) -> Bool {
  db.has_unseen_death(member_id, tip_id) and db.is_dead(tip_id) and db.is_on_board(tip_id)
}

pub spec fn Warning.is_true_of(self, db: State, member_id: Str) -> Bool {
  is_due(db, member_id, @tip_id)
    and @death == db.death_count(@tip_id)
    and db.verdict_on(@tip_id) == :dead(@since.day_number())
}

// A screen that's out of date can't dismiss a later death than the one that it shows.
export mutation dismiss(user: User, edit db: State, tip_id: Text, death: Int) {
  claim every id: Text {
    db.has_unseen_death(user.id, id)
      == ((old db).has_unseen_death(user.id, id) and (id != tip_id or death != db.death_count(id)))
  }

  claim every id: Text {
    db.save_of(user.id, id)?.recovery_seen == (old db).save_of(user.id, id)?.recovery_seen
  }

  var mine = access.saved_list(db, user)
  save = mine.tips.get(tip_id) else return
  if death != db.deaths_of(tip_id).count { return }
  mine.tips[tip_id] = Save { ..save, deaths_seen: death }
  db.put_list(user.id, mine)
}
