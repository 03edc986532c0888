// Taking a tip off the board, and putting it back. Its reports are kept meanwhile.
import calls { Seen }
import server/backend { Tx, User }
import ./access
import ./reports { ShownRuling }
import ./rows { Reason, Ruling, Tip }
import ./state { State }

export mutation take_down(
  user: User,
  edit db: State,
  edit tx: Tx,
  id: Text,
  revision: Seen<Int>,
  reason: Reason,
) {
  saved = access.tip(db, user, id, action: :take_down)
  revision.check_unchanged(saved.revision)
  db.tips.put(id, Tip { ..saved, takedown: Ruling { by: user.id, reason, at: tx.now } })
}

export mutation put_back(user: User, edit db: State, id: Text, seen: Seen<ShownRuling?>) {
  saved = access.tip(db, user, id, action: :put_back)
  seen.check_unchanged(saved.takedown.map(ruling => ShownRuling(db, ruling)))
  db.tips.put(id, Tip { ..saved, takedown: none })
}

pub data TakenDown { key id: Text, title: Text, ruling: ShownRuling }

// Gives the newest tips first.
export query list(user: User, db: State) -> List<TakenDown> {
  access.tips_taken_down(db, user).map(((id, tip)) => TakenDown {
    id,
    title: tip.wording.title,
    ruling: ShownRuling(db, tip.takedown else panic("only those that are down are listed")),
  })
}
