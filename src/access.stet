// Who may see and do what. Queries and mutations get their rows from these functions, and don't
// test the user themselves.
import calls
import server/backend { User }
import server/private_rows
import ./roles { Role }
import ./rows { Reason, Report, Save, SavedList, Tip }
import ./state { State }

pub fn is_moderator(user: User) -> Bool { user.role >= Role.moderator.rank() }

fn check_is_moderator(user: User) {
  if not is_moderator(user) { fail calls.forbidden("Only a moderator can see that.") }
}

// ## Tips

// The tips that every member may read, with their ids, newest first.
pub fn tips_on_board(db: State, _user: User) -> List<(Text, Tip)> {
  db.tips.all().reversed().to_list()
}

pub type TipAction = read | reword

// Returns why `user` may not do `action` to this tip, or none if they may.
pub fn tip_refusal(db: State, user: User, id: Str, saved: Tip, action: TipAction) -> Str? {
  match action {
    :read => none
    :reword => {
      if saved.author_id != user.id { return "Only its author can edit a tip." }
      if db.others_have_reported(id, user.id) { return locked }
      none
    }
  }
}

const locked =
  "Others have reported on this tip as it's worded, so it can't be changed. Post a new one instead."

pub fn tip(db: State, user: User, id: Str, action: TipAction = :read) -> Tip {
  saved = db.tips.get(id) else fail calls.not_found("There's no such tip.")
  if tip_refusal(db, user, id, saved, action) is some(reason) { fail calls.forbidden(reason) }
  saved
}

// ## Reports

pub fn reports_on(db: State, user: User, tip_id: Str) -> List<(Text, Report)> {
  _ = tip(db, user, tip_id)
  db.reports.all_with_key(it => it.tip, tip_id).to_list()
}

pub type ReportAction = withdraw | flag | dismiss_flags | strike | restore

// Returns why `user` may not do `action` to this report, or none if they may. The page is sent
// these answers, so that it offers only what the server would allow.
pub fn report_refusal(user: User, saved: Report, action: ReportAction) -> Str? {
  report_rules(
    action,
    is_own: saved.member_id == user.id,
    is_moderator: is_moderator(user),
    is_struck: saved.strike is not none,
  )
}

// The first row that matches wins.
table report_rules(
  action: ReportAction,
  is_own: Bool,
  is_moderator: Bool,
  is_struck: Bool,
) -> Str? {
  :withdraw        | false | _     | _     => "You can only withdraw your own reports."
  :withdraw        | true  | _     | true  => "A moderator has struck this report, so it stays."
  :withdraw        | true  | _     | false => none
  :flag            | true  | _     | _     => "You can't flag your own report."
  :flag or :strike | _     | _     | true  => "That report has already been struck."
  :flag            | false | _     | false => none
  _                | _     | false | _     => "Only a moderator can do that."
  _                | true  | true  | _     => "Ask another moderator, since it's your report."
  :restore         | _     | _     | false => "That report has already been restored."
  _                | false | true  | _     => none
}

// A struck report may have been abusive, so its note isn't shown to other members.
pub fn may_read_note(user: User, saved: Report) -> Bool {
  saved.strike is none or saved.member_id == user.id or is_moderator(user)
}

// Returns the report if `user` may do `action` to it. Otherwise the page shows why they may not.
pub fn report(db: State, user: User, id: Str, action: ReportAction) -> Report {
  saved = db.reports.get(id) else fail calls.not_found("That report has been withdrawn.")
  if report_refusal(user, saved, action) is some(reason) { fail calls.forbidden(reason) }
  saved
}

pub fn struck_reports(db: State, user: User) -> List<(Text, Report)> {
  check_is_moderator(user)
  db.reports.all_by(it => it.struck_at).to_list()
}

// ## Flags

pub fn has_flagged(db: State, user: User, report_id: Str) -> Bool {
  db.flags.has((report_id, user.id))
}

// A moderator isn't shown the flags on their own reports.
pub fn flagged_reports(db: State, user: User) -> List<(Text, Report)> {
  check_is_moderator(user)
  var ids = Set<Text>()
  for (report_id, _) in db.flags.all().keys() { ids.add(report_id) }
  db.reports.get_all(ids.keys())
    .filter(((_, saved)) => report_refusal(user, saved, :dismiss_flags) is none)
}

// Returns each flag's member id and reason.
pub fn flags_on(db: State, user: User, report_id: Str) -> List<(Text, Reason)> {
  _ = report(db, user, report_id, :dismiss_flags)
  db.flags.all().under(report_id).map(row => (row.key().1, row.value()))
}

// ## Saved lists

// Nobody else may read this, whatever their role.
pub fn saved_list(db: State, user: User) -> SavedList {
  claim before private_rows.read_as(owner) { owner == user.id }

  stored = db.saved_lists.get(user.id) else return SavedList {}
  stored.read(private_rows.read_as(user.id)) else panic("a list is kept under its owner's id")
}

// Returns a member's save of this tip, if they want mail about it. This asks for no user, so
// main.stet limits it to the code that sends that mail.
pub fn save_to_mail_about(db: State, member_id: Str, tip_id: Str) -> Save? {
  stored = try db.saved_lists.get(member_id)
  list = try stored.read(private_rows.read_as(member_id))
  if list.wants_mail { list.tips.get(tip_id) } else { none }
}
