// Taking a tip off the board, and putting it back. Its reports are kept meanwhile.
import calls { Seen }
import server/backend { Tx, User }
import ./access
import ./mail_rounds
import ./reports { ShownRuling }
import ./roles { Role }
import ./rows { Reason, Ruling, Tip }
import ./state { State }

export mutation take_down(
  user: User,
  edit db: State,
  edit tx: Tx,
  id: Text,
  revision: Seen<Int>,
  reason: Reason,
) {
  // Once a moderator has asked, a moderator's takedown is in force, whatever state the tip was in.
  claim if (old db).tips.row(id) is some(tip)
      and user.role >= Role.moderator.rank()
      and tip.author_id != user.id
      and tip.revision == revision.value {
    if succeeds {
      db.tips.row(id)?.takedown == Ruling { by: user.id, reason, at: old tx.now }
    } else {
      tip.takedown is some(earlier) and earlier.by != tip.author_id
    }
  }

  saved = access.tip(db, user, id, action: :take_down)
  revision.check_unchanged(saved.revision)
  ruling = Ruling { by: user.id, reason, at: tx.now }
  db.tips.put(id, Tip { ..saved, takedown: ruling, covered: saved.takedown })
}

// Lifts the takedown that's in force, and leaves one that it covered. If the tip died or recovered
// while it was down, its savers hear of that once it's back on the board.
export mutation put_back(
  user: User,
  edit db: State,
  edit tx: Tx,
  id: Text,
  seen: Seen<ShownRuling?>,
) {
  claim if succeeds {
    mail_rounds.schedule.calls.size == Int(db.is_on_board(id))
      and db.tips.row(id)?.takedown == (old db).tips.row(id)?.covered
  }

  claim before mail_rounds.schedule(_, tip_id) { tip_id == id }

  saved = access.tip(db, user, id, action: :put_back)
  seen.check_unchanged(saved.takedown.map(ruling => ShownRuling(db, ruling)))
  db.tips.put(id, Tip { ..saved, takedown: saved.covered, covered: none })
  if saved.covered is none { mail_rounds.schedule(edit tx, id) }
}

pub data TakenDown { key id: Text, title: Text, ruling: ShownRuling }

// Gives the newest tips first.
export query list(user: User, db: State) -> List<TakenDown> {
  access.tips_taken_down(db, user).map(((id, tip)) => TakenDown {
    id,
    title: tip.wording.title,
    ruling: ShownRuling(db, tip.takedown else panic("only those that are down are listed")),
  })
}
