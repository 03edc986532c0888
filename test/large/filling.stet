// Writes a large store directly, since the daily limits would spread its reports over months.
import error
import system
import time
import server/members { PasswordHash }
import server/private_rows { Private }
import server/rules
import server/saved_state { Tx }
import server/store
import /src/roles { Role }
import /src/rows { Deaths, Outcome, Report, Ruling, SavedList, Story, Tip, Title, Wording }

// Those of the server's tables that these stores need, without its rules.
pub data Unruled {
  names: store.Table<Text, Text> = store.Table(),
  tips: store.Table<Text, Tip> = store.Table(),
  reports: store.Table<Text, Report> = store.Table(),
  flags: store.Table<(Text, Text), Text> = store.Table(),
  deaths: store.Table<Text, Deaths> = store.Table(),
  saved_lists: store.Table<Text, Private<SavedList>> = store.Table(),
}

pub Unruled is store.Tables

pub Unruled is saved_state.Stored {
  keeps_members = true
  keeps_jobs = true
  fn rules(_before: Unruled, _after: Unruled, edit _tx: Tx) {}
}

const database = saved_state.Database<Unruled>.new()
const options = saved_state.Options { max_change_bytes: system.no_limit }

// `add_rows` is given the hash of "a-password".
pub fn fill<T: Copy + Owned>(
  folder: Path,
  add_rows: pure fn(edit Unruled, edit Tx, PasswordHash) -> T fails error.Error,
) -> T {
  with Log = system.Off {}, saved_state.Store = database.open_in(folder, options) {
    password = members.hash_password("a-password", database)
    added = database.change(rules.no_caller(), (db, tx) => add_rows(edit db, edit tx, password))
    database.close()
    added
  }
}

// Each of these returns the new row's id. A member's address is their name at example.com.
pub fn add_member(
  edit db: Unruled,
  edit tx: Tx,
  password: PasswordHash,
  name: Str,
  role: Role = :member,
) -> Text {
  email = "{name}@example.com"
  id = members.add_account(edit tx, email, password, database).id
  members.confirm_address(edit tx, id, email, members.allowed_by_app(), database)
  members.set_role(edit tx, id, role.rank(), members.allowed_by_app(), database)
  db.names.put(id, name)
  id
}

pub fn add_tip(
  edit db: Unruled,
  edit tx: Tx,
  author_id: Str,
  take title: Title,
  takedown: Ruling? = none,
) -> Text {
  id = tx.new_id()
  wording = Wording { title, details: "", topic: :lounges, airline: none, airport: none }
  db.tips.insert(id, Tip { author_id, wording, posted_at: tx.now, takedown })
  id
}

pub fn add_report(
  edit db: Unruled,
  edit tx: Tx,
  tip_id: Str,
  member_id: Str,
  days_ago: Int,
  outcome: Outcome,
  strike: Ruling? = none,
) -> ignorable Text {
  id = tx.new_id()
  traveled_on = time.date(tx.now).plus_days(-days_ago) else panic("that's a date")
  story = Story { traveled_on, outcome, note: "" }
  db.reports.insert(id, Report { tip_id, member_id, story, filed_at: tx.now, strike })
  id
}
