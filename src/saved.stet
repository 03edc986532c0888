// A member's saved tips.
import time
import server/backend { Now, User }
import ../share/statuses { Status }
import ./access
import ./cards { Card }
import ./rows { SavedList }
import ./state { State }

pub data GoneTip { key id: Text, title: Text }
pub data SavedTips { cards: List<Card> = [], taken_down: List<GoneTip> = [] }

// Gives the most worrying tips first, and otherwise the most recently saved.
export query list(user: User, db: State, now: Now) -> SavedTips {
  // A saved tip that's on the board is always listed, and is flagged just while it's dead.
  claim succeeds and every id: Text {
    if db.save_of(user.id, id) is not none { result.has(id, on_board: db.is_on_board(id)) }
  }

  claim succeeds and result.is_true_of(db, user.id)

  var listed = SavedTips {}
  ids = access.saved_list(db, user).tips.keys().reversed()
  for done, id in ids {
    invariant listed.is_true_of(db, user.id)
    invariant every earlier in ids[..done] {
      listed.has(earlier, on_board: db.is_on_board(earlier))
    }

    match access.tip_on_board(db, id) {
      some(tip) => listed.cards.push(Card(db, id, tip, time.date(now), is_saved: true))
      none => listed.taken_down.push(GoneTip { id, title: access.known_title(db, id) })
    }
  }

  listed.cards.sort_by(card => place_in_list(card.summary.status))
  listed
}

table place_in_list(status: Status) -> Int {
  :dead        => 0
  :in_doubt    => 1
  :hit_or_miss => 2
  _            => 3
}

spec fn SavedTips.has(self, id: Str, on_board: Bool) -> Bool {
  if on_board { @cards.any(card => card.id == id) } else { @taken_down.any(gone => gone.id == id) }
}

spec fn SavedTips.is_true_of(self, db: State, member_id: Str) -> Bool {
  every card in @cards {
    db.save_of(member_id, card.id) is not none
      and db.is_on_board(card.id)
      and (card.summary.status is :dead) == db.is_dead(card.id)
  }
    and every gone in @taken_down {
      db.save_of(member_id, gone.id) is not none and not db.is_on_board(gone.id)
    }
}

export mutation set(user: User, edit db: State, tip_id: Text, is_saved: Bool) {
  claim if not is_saved or (old db).is_on_board(tip_id) { succeeds }
  claim if succeeds { (db.save_of(user.id, tip_id) is not none) == is_saved }

  // Saving again dismisses nothing, and a death or a recovery from before the save isn't news.
  claim if succeeds and is_saved {
    db.has_unseen_death(user.id, tip_id) == (old db).has_unseen_death(user.id, tip_id)
      and db.has_unseen_recovery(user.id, tip_id) == (old db).has_unseen_recovery(user.id, tip_id)
  }

  claim every other: Text {
    other == tip_id or db.save_of(user.id, other) == (old db).save_of(user.id, other)
  }

  var mine = access.saved_list(db, user)
  if not is_saved {
    mine.tips.retain((id, _) => id != tip_id)
  } else if not mine.tips.has(tip_id) {
    _ = access.tip(db, user, tip_id, action: :use)
    record = db.deaths_of(tip_id)
    recovery_seen = record.count - Int(record.awaits_recovery())
    mine.tips[tip_id] = rows.Save { deaths_seen: record.count, recovery_seen }
  }

  db.put_list(user.id, mine)
}

export query wants_mail(user: User, db: State) -> Bool { access.saved_list(db, user).wants_mail }

export mutation set_wants_mail(user: User, edit db: State, is_wanted: Bool) {
  claim db.list_of(user.id)?.wants_mail == is_wanted
  claim every id: Text { db.save_of(user.id, id) == (old db).save_of(user.id, id) }

  db.put_list(user.id, SavedList { ..access.saved_list(db, user), wants_mail: is_wanted })
}
