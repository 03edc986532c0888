// Who may see and do what. Queries and mutations get their rows from these functions, and don't
// test the user themselves.
import calls
import server/backend { User }
import server/private_rows
import ./roles { Role }
import ./rows { Reason, Report, Save, SavedList, Tip }
import ./state { State }

pub fn is_moderator(user: User) -> Bool { user.role >= Role.moderator.rank() }

fn check_is_moderator(user: User) {
  if not is_moderator(user) { fail calls.forbidden("Only a moderator can see that.") }
}

// ## Tips

// The tips that every member may read, with their ids, newest first.
pub fn tips_on_board(db: State, _user: User) -> List<(Text, Tip)> {
  db.tips.all().reversed().to_list().filter(((_, saved)) => saved.takedown is none)
}

pub fn own_tips(db: State, user: User) -> List<(Text, Tip)> {
  db.tips.all().reversed().to_list().filter(((_, saved)) => saved.author_id == user.id)
}

pub fn tips_taken_down(db: State, user: User) -> List<(Text, Tip)> {
  check_is_moderator(user)
  db.tips.all().reversed().to_list().filter(((_, saved)) => saved.takedown is not none)
}

// To `use` a tip is to save it or report on it.
pub type TipAction = read | use | reword | take_down | put_back

// Returns why `user` may not do `action` to this tip, or none if they may. It only looks through
// the tip's reports for an action that depends on them.
pub fn tip_refusal(db: State, user: User, id: Str, saved: Tip, action: TipAction) -> Str? {
  is_author = saved.author_id == user.id
  if saved.takedown is some(ruling) {
    is_by_author = ruling.by == saved.author_id
    return taken_down_rules(
      action,
      is_author,
      is_moderator(user),
      is_by_author,
      hides_others: action is :put_back
        and is_by_author
        and db.others_have_reported(id, saved.author_id),
    )
  }

  tip_rules(
    action,
    is_author,
    is_moderator(user),
    is_locked: action is :reword | :take_down
      and is_author
      and db.others_have_reported(id, user.id),
  )
}

// In each table, the first row that matches wins.
table tip_rules(action: TipAction, is_author: Bool, is_moderator: Bool, is_locked: Bool) -> Str? {
  :read or :use | _     | _    | _     => none
  :put_back     | _     | _    | _     => "This tip is already on the board."
  :take_down    | false | true | _     => none
  :take_down    | false | _    | _     => "Only its author or a moderator can take a tip down."
  :take_down    | true  | _    | true  => "Others have reported on this tip, so ask a moderator."
  :reword       | false | _    | _     => "Only its author can edit a tip."
  :reword       | true  | _    | true  => "Others have reported on this tip as it's worded. Post a new one."
  _             | true  | _    | false => none
}

// An author's takedown only hides others' reports if an older release let them make it as a
// moderator.
table taken_down_rules(
  action: TipAction,
  is_author: Bool,
  is_moderator: Bool,
  is_by_author: Bool,
  hides_others: Bool,
) -> Str? {
  :read      | true  | _    | _     | _     => none
  :read      | _     | true | _     | _     => none
  :take_down | false | true | true  | _     => none
  :put_back  | true  | _    | true  | _     => none
  :put_back  | false | true | false | _     => none
  :put_back  | false | true | true  | true  => none
  :put_back  | true  | _    | false | _     => "A moderator took this tip down, so you can't put it back."
  :put_back  | false | true | true  | false => "Its author took this tip down, so only they can put it back."
  _          | _     | _    | _     | _     => "This tip has been taken down."
}

pub fn tip(db: State, user: User, id: Str, action: TipAction = :read) -> Tip {
  // Lists call this for each row, so it mustn't cost more on a tip that has a flood of reports.
  claim if action is :read | :use { State.others_have_reported never called }

  saved = db.tips.get(id) else fail calls.not_found("There's no such tip.")
  if tip_refusal(db, user, id, saved, action) is some(reason) { fail calls.forbidden(reason) }
  saved
}

// Returns none if the tip has been taken down.
pub fn tip_on_board(db: State, id: Str) -> Tip? {
  saved = try db.tips.get(id)
  if saved.takedown is none { saved } else { none }
}

// This is for a tip that the member has saved or reported on. They keep its title if it's taken
// down, so that they can tell which has gone.
pub fn known_title(db: State, id: Str) -> Text {
  db.tips.get(id)?.wording.title else panic("tips are never removed")
}

// ## Reports

pub fn reports_on(db: State, user: User, tip_id: Str) -> List<(Text, Report)> {
  claim if succeeds {
    identical(result, db.reports.entries().filter(((_, saved)) => saved.tip_id == tip_id))
  }

  _ = tip(db, user, tip_id)
  filed = db.reports.all_with_key(it => it.tip, tip_id).to_list()
  proof state.index_finds_all(db, tip_id, filed)
  filed
}

pub fn own_reports(db: State, user: User) -> List<(Text, Report)> {
  db.reports.all_with_key(it => it.member, user.id).to_list()
}

// Whether the user is a moderator, and neither the report nor its tip is theirs.
pub spec fn may_judge(db: State, user: User, saved: Report) -> Bool {
  user.role >= Role.moderator.rank()
    and saved.member_id != user.id
    and db.tips.row(saved.tip_id)?.author_id != user.id
}

pub type ReportAction = correct | withdraw | flag | dismiss_flags | strike | restore

// Returns why `user` may not do `action` to this report, or none if they may. The page is sent
// these answers, so that it offers only what the server would allow.
pub fn report_refusal(db: State, user: User, saved: Report, action: ReportAction) -> Str? {
  report_rules(
    action,
    is_own: saved.member_id == user.id,
    is_moderator: is_moderator(user),
    is_on_own_tip: db.is_author(saved.tip_id, user.id),
    is_struck: saved.strike is not none,
    is_down: action is :correct and tip_on_board(db, saved.tip_id) is none,
  )
}

table report_rules(
  action: ReportAction,
  is_own: Bool,
  is_moderator: Bool,
  is_on_own_tip: Bool,
  is_struck: Bool,
  is_down: Bool,
) -> Str? {
  :correct              | false | _     | _     | _     | _    => "You can only correct your own reports."
  :withdraw             | false | _     | _     | _     | _    => "You can only withdraw your own reports."
  :correct or :withdraw | true  | _     | _     | true  | _    => "A moderator has struck this report, so it stays."
  :correct              | true  | _     | _     | false | true => "This tip has been taken down."
  :correct or :withdraw | true  | _     | _     | false | _    => none
  :flag                 | true  | _     | _     | _     | _    => "You can't flag your own report."
  :flag or :strike      | _     | _     | _     | true  | _    => "That report has already been struck."
  :flag                 | false | _     | _     | false | _    => none
  _                     | _     | false | _     | _     | _    => "Only a moderator can do that."
  _                     | true  | true  | _     | _     | _    => "Ask another moderator, since it's your report."
  _                     | _     | true  | true  | _     | _    => "Ask another moderator, since it's your tip."
  :restore              | _     | _     | _     | false | _    => "That report has already been restored."
  _                     | false | true  | false | _     | _    => none
}

// A struck report may have been abusive, so its note isn't shown to other members.
pub fn may_read_note(db: State, user: User, saved: Report) -> Bool {
  saved.strike is none
    or saved.member_id == user.id
    or (is_moderator(user) and not db.is_author(saved.tip_id, user.id))
}

// Returns the report if `user` may do `action` to it. Otherwise the page shows why they may not.
pub fn report(db: State, user: User, id: Str, action: ReportAction) -> Report {
  saved =
    db.reports.get(id) else fail calls.not_found("That report has been withdrawn or corrected.")
  if report_refusal(db, user, saved, action) is some(reason) { fail calls.forbidden(reason) }
  saved
}

pub fn may_strike_all(user: User, member_id: Str) -> Bool {
  is_moderator(user) and member_id != user.id
}

// A member's unstruck reports. Those that are `left` are on the moderator's own tips.
pub data Unstruck { to_strike: List<(Text, Report)>, left: Size }

// Whether striking all of that member's reports should strike this one.
pub spec fn is_swept(db: State, user: User, member_id: Str, id: Str) -> Bool {
  db.reports.row(id) is some(saved)
    and saved.member_id == member_id
    and saved.strike is none
    and may_judge(db, user, saved)
}

pub fn unstruck_reports(db: State, user: User, member_id: Str) -> Unstruck {
  claim succeeds == (user.role >= Role.moderator.rank() and member_id != user.id)
  claim if succeeds {
    every (id, saved) in result.to_strike { identical(db.reports.row(id), some(saved)) }
  }

  claim if succeeds {
    every id: Text {
      result.to_strike.any(it => it.0 == id) == is_swept(db, user, member_id, id)
    }
  }

  check_is_moderator(user)
  if not may_strike_all(user, member_id) {
    fail calls.forbidden("Ask another moderator, since they're your reports.")
  }

  filed = db.reports.all_with_key(it => it.member, member_id).to_list()
  prove every id: Text {
    if db.reports.row(id)?.member_id == member_id { filed.any(it => it.0 == id) }
  }

  unstruck = filed.filter(((_, saved)) => saved.strike is none)
  to_strike = unstruck.filter(((_, saved)) => report_refusal(db, user, saved, :strike) is none)
  prove every row in filed {
    if is_swept(db, user, member_id, row.0) { to_strike.any(it => it.0 == row.0) }
  }

  Unstruck { left: unstruck.size - to_strike.size, to_strike }
}

pub fn struck_reports(db: State, user: User) -> List<(Text, Report)> {
  check_is_moderator(user)
  db.reports.all_by(it => it.struck_at).to_list()
}

// ## Flags

pub fn has_flagged(db: State, user: User, report_id: Str) -> Bool {
  claim before State.has_flag(_, _, member_id) { member_id == user.id }

  db.has_flag(report_id, user.id)
}

// A moderator isn't shown the flags on their own reports, or on their own tips.
pub fn flagged_reports(db: State, user: User) -> List<(Text, Report)> {
  claim succeeds == (user.role >= Role.moderator.rank())
  claim if succeeds {
    every (_, saved) in result { may_judge(db, user, saved) }
  }

  check_is_moderator(user)
  db.reports.get_all(db.flagged_ids())
    .filter(((_, saved)) => report_refusal(db, user, saved, :dismiss_flags) is none)
}

// Returns each flag's member id and reason.
pub fn flags_on(db: State, user: User, report_id: Str) -> List<(Text, Reason)> {
  claim succeeds == (db.reports.row(report_id) is some(saved) and may_judge(db, user, saved))
  claim before State.flags_on(_, id) {
    id == report_id and db.reports.row(id) is some(saved) and may_judge(db, user, saved)
  }

  _ = report(db, user, report_id, :dismiss_flags)
  db.flags_on(report_id)
}

// ## Saved lists

// Nobody else may read this, whatever their role.
pub fn saved_list(db: State, user: User) -> SavedList {
  claim before private_rows.read_as(owner) { owner == user.id }
  claim before State.stored_list(_, owner) { owner == user.id }
  claim every tip_id: Text { result.tips.get(tip_id) == db.save_of(user.id, tip_id) }
  claim result.wants_mail == (db.list_of(user.id)?.wants_mail else true)

  stored = db.stored_list(user.id) else return SavedList {}
  stored.read(private_rows.read_as(user.id)) else panic("a list is kept under its owner's id")
}

// Returns a member's save of this tip, if they want mail about it. This asks for no user, so
// main.stet limits it to the code that sends that mail.
pub fn save_to_mail_about(db: State, member_id: Str, tip_id: Str) -> Save? {
  claim result
    == if db.list_of(member_id)?.wants_mail == true { db.save_of(member_id, tip_id) } else { none }

  stored = try db.stored_list(member_id)
  list = try stored.read(private_rows.read_as(member_id))
  if list.wants_mail { list.tips.get(tip_id) } else { none }
}
