// What the bar at the top of every screen shows.
import server/backend { User }
import ./access
import ./account
import ./state { State }

// `flagged` is how many reports are waiting for this moderator, and is none for other members.
pub data Masthead { name: Text, flagged: Int? }

export query get(user: User, db: State) -> Masthead {
  Masthead {
    name: account.name_of(db, user.id),
    flagged: if access.is_moderator(user) { access.flagged_reports(db, user).size } else { none },
  }
}
