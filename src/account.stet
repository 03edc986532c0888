// Joining, signing in, and a user's own account.
import calls
import server/backend { Password, Session, Tx, User }
import ./account_mail
import ./inboxes
import ./labels
import ./roles { Role }
import ./state { database, State }

pub type UserName = state.UserName

pub fn name_of(db: State, user_id: Str) -> Text { db.names.get(user_id) else "" }

// Call this in the change that adds an account by joining or by invitation, so that two can't both
// get in. An invitation that's sent again keeps its inbox, and may keep its name.
pub fn admit(edit db: State, tx: Tx, user_id: Str, name: UserName) {
  earlier = db.names.get(user_id)
  if earlier is none {
    inboxes.check_ascii_domain(tx.members.get(user_id)?.name else panic("it has just been added"))
    if inboxes.is_shared(tx.members, user_id) {
      fail labels.refusal("email", "That inbox already has an account or an invitation.")
    }
  }

  if earlier == name { return }
  set_name(edit db, user_id, name)
  key = labels.name_key(name)
  if key == labels.name_key(labels.admin_name) or db.names.count_by(it => it.name_key, key) > 1 {
    fail labels.refusal("name", "That name is taken. Choose one that others can tell apart.")
  }
}

pub fn set_name(edit db: State, user_id: Str, name: UserName) {
  labels.check_legible(name, "name")
  db.names.put(user_id, name)
}

export query is_admin(user: User) -> Bool { user.role >= Role.admin.rank() }

// The page calls this twice: the first call mails a code, and the second brings it. That shows that
// the address is theirs, so nobody can make up a second inbox.
export mutation join(
  edit session: Session,
  name: UserName,
  email: Text,
  password: Password,
  code: Text?,
) by anyone {
  safe to repeat

  // `admit` checks these too, but they needn't wait for a code to hear of them.
  labels.check_legible(name, "name")
  inboxes.check_ascii_domain(email)
  account_mail.check_can_send()
  backend.sign_up_with_code(edit session, email, password, code, database, (draft, user) => {
    admit(edit draft.state, draft.tx, user.id, name)
  })
}

export mutation sign_in(edit session: Session, email: Text, password: Password) by anyone {
  safe to repeat

  backend.sign_in(edit session, email, password, database)
}

export mutation change_password(
  edit session: Session,
  user: User,
  old_password: Password,
  new_password: Password,
) {
  backend.change_password(edit session, user, old_password, new_password, database, (_, _) => {})
}
