// A member's saved tips.
import time
import server/backend { Now, User }
import server/private_rows { Private }
import ./access
import ./cards { Card }
import ./rows { SavedList }
import ./state { State }

pub data GoneTip { key id: Text, title: Text }
pub data SavedTips { cards: List<Card> = [], taken_down: List<GoneTip> = [] }

// Gives the dead tips first, then those in doubt, and otherwise the most recently saved.
export query list(user: User, db: State, now: Now) -> SavedTips {
  var listed = SavedTips {}
  for id in access.saved_list(db, user).tips.keys().reversed() {
    match access.tip_on_board(db, id) {
      some(tip) => listed.cards.push(Card(db, id, tip, time.date(now), is_saved: true))
      none => listed.taken_down.push(GoneTip { id, title: access.known_title(db, id) })
    }
  }

  listed.cards.sort_by(
    card => (card.summary.status is not :dead, card.summary.status is not :in_doubt)
  )
  listed
}

export mutation set(user: User, edit db: State, tip_id: Text, is_saved: Bool) {
  var mine = access.saved_list(db, user)
  if not is_saved {
    mine.tips.retain((id, _) => id != tip_id)
  } else if not mine.tips.has(tip_id) {
    _ = access.tip(db, user, tip_id, action: :use)
    mine.tips[tip_id] = rows.Save { deaths_seen: db.deaths_of(tip_id).count }
  }

  keep(edit db, user, mine)
}

export query wants_mail(user: User, db: State) -> Bool { access.saved_list(db, user).wants_mail }

export mutation set_wants_mail(user: User, edit db: State, is_wanted: Bool) {
  keep(edit db, user, SavedList { ..access.saved_list(db, user), wants_mail: is_wanted })
}

pub fn keep(edit db: State, user: User, take list: SavedList) {
  db.saved_lists.put(user.id, Private(user.id, list))
}
