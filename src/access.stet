// Who may see and do what. Queries and mutations get their rows from these functions, and don't
// test the user themselves.
import server/backend { User }
import ./rows { Tip }
import ./state { State }

// ## Tips

// The tips that every member may read, with their ids, newest first.
pub fn tips_on_board(db: State, _user: User) -> List<(Text, Tip)> {
  db.tips.all().reversed().to_list()
}
