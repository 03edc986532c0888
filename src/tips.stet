// Posting and reading tips.
import server/backend { Tx, User }
import ./access
import ./rows { Tip, Wording }
import ./state { State }

pub data ListedTip { key id: Text, wording: Wording }

export query list(user: User, db: State) -> List<ListedTip> {
  access.tips_on_board(db, user).map(((id, tip)) => ListedTip { id, wording: tip.wording })
}

// Returns the new tip's id.
export mutation post(user: User, edit db: State, edit tx: Tx, wording: Wording) -> Text {
  id = tx.new_id()
  db.tips.insert(id, Tip { author_id: user.id, wording, posted_at: tx.now })
  id
}
