// What the server saves. Rows are held in memory, and each change is synced to a log on disk before
// the reply is sent.
part definitions
part rules
part rules/accounts
part rules/tips
part rules/reports
part rules/strikes
part rules/saved_lists
part rules/deaths
part rules/mail
part secrets
part lemmas/state

import time
import server/members
import server/private_rows { Private }
import server/saved_state
import server/store
import ../share/trips { Trip }
import ./inboxes
import ./labels
import ./roles { Role }
import ./rows {
  DeathMail, Deaths, Reason, RecoveryMail, Report, ReportIndexes, Ruling, Save, SavedList, Story,
  Tip, TipIndexes,
}
import ./verdict { Verdict }

// A form shows the message that follows each `where`.
pub type UserName = Text
  where not it.is_blank() and it.char_count() <= 100, "Enter a name of up to 100 characters."

// This isn't unique, since accounts that an older release saved may share a name.
pub data NameIndexes { name_key: store.Index<Text> }

pub NameIndexes is store.Indexes<Text, UserName> {
  fn add_keys(edit self, _id: Text, name: UserName) { @name_key.add(labels.name_key(name)) }
}

pub type State {
  // By user id. Show these to others, and not email addresses.
  pub names: store.Table<Text, UserName, store.InMemory, NameIndexes> = store.Table(),
  pub tips: store.Table<Text, Tip, store.InMemory, TipIndexes> = store.Table(),           // by id
  pub reports: store.Table<Text, Report, store.InMemory, ReportIndexes> = store.Table(),  // by id

  // How many reports have been withdrawn or corrected, by their member's id and the UTC day that
  // they were filed.
  withdrawals: store.Table<(Text, time.Date), Size> = store.Table(),

  // By the ids of the report and of the member who flagged it.
  flags: store.Table<(Text, Text), Reason> = store.Table(),
  deaths: store.Table<Text, Deaths> = store.Table(),                   // by tip id
  saved_lists: store.Table<Text, Private<SavedList>> = store.Table(),  // by user id

  // By the ids of the saver and of the tip, so these are as secret as the saved lists.
  death_mails: store.Table<(Text, Text), DeathMail> = store.Table(),
  recovery_mails: store.Table<(Text, Text), RecoveryMail> = store.Table(),
}

pub State is store.Tables { death_mails as "mailings" }

// The reports that count toward a tip's verdict.
pub fn State.trips(self, tip_id: Str) -> List<Trip> {
  claim identical(result, counted_trips(@reports, tip_id))

  filed = @reports.all_with_key(it => it.tip, tip_id).to_list()
  proof index_finds_all(self, tip_id, filed)
  var counted = List<Trip>()
  for (_, report) in filed {
    if report.strike is not none { continue }
    counted.push(Trip {
      member_id: report.member_id,
      day: report.story.traveled_on.day_number(),
      worked: report.story.outcome is :worked,
    })
  }

  counted
}

pub type Reports = store.Table<Text, Report, store.InMemory, ReportIndexes>

pub fn State.is_author(self, tip_id: Str, member_id: Str) -> Bool {
  claim result == (@tips.row(tip_id)?.author_id == member_id)

  @tips.read(tip_id, tip => tip.author_id == member_id) else false
}

// Whether anyone but this member has reported on the tip. A struck report counts, since it may be
// restored.
pub fn State.others_have_reported(self, tip_id: Str, member_id: Str) -> Bool {
  claim result == any id: Text {
    @reports.row(id) is some(report) and report.tip_id == tip_id and report.member_id != member_id
  }

  @reports.all_with_key(it => it.tip, tip_id).values().any(report => report.member_id != member_id)
}

// Tips are never removed, so this is all that they posted on that UTC day.
pub fn State.tips_posted(self, member_id: Str, day: time.Date) -> Int {
  @tips.count_by(it => it.posted, (member_id, day))
}

// This counts those that they've since withdrawn or corrected too.
pub fn State.reports_filed(self, member_id: Str, day: time.Date) -> Int {
  @reports.count_by(it => it.filed, (member_id, day)) + (@withdrawals.get((member_id, day)) else 0)
}

pub fn State.count_withdrawal(edit self, report: Report) {
  key = (report.member_id, time.date(report.filed_at))
  @withdrawals.put(key, (@withdrawals.get(key) else 0) + 1)
}

// Strikes these reports and clears their flags. Their tips then need a `warnings.review`.
pub fn State.strike_each(edit self, listed: [(Text, Report)], ruling: Ruling) {
  proved require every (id, report) in listed { identical(@reports.row(id), some(report)) }
  claim @has_struck(old self, listed, ruling)
  claim every (id, _) in listed { @flags.count_under(id) == 0 }

  for done, (id, report) in listed {
    invariant @has_struck(old self, listed[..done], ruling)

    @reports.put(id, Report { ..report, strike: ruling })
    @clear_flags(id)
  }
}

pub fn State.verdict_on(self, tip_id: Str) -> Verdict {
  claim result == verdict.judge(counted_trips(@reports, tip_id))
  claim (result is :dead(_)) == @is_dead(tip_id)
  claim if result is :dead(_) { not @has_good_run(tip_id) }

  verdict.judge(@trips(tip_id))
}

// Works out `has_good_run`, which is only for claims.
pub fn State.finds_good_run(self, tip_id: Str) -> Bool {
  claim result == @has_good_run(tip_id)

  verdict.finds_good_run(@trips(tip_id))
}

pub fn State.deaths_of(self, tip_id: Str) -> Deaths {
  claim result == (@deaths.row(tip_id) else Deaths { is_dead: false, count: 0, recovery: :not_yet })

  @deaths.get(tip_id) else Deaths {}
}

pub fn State.tips_that_have_died(self) -> List<Text> { @deaths.all().keys() }

// main.stet limits who may call this, so that no death or recovery is recorded without its mail.
pub fn State.set_deaths(edit self, tip_id: Str, record: Deaths) { @deaths.put(tip_id, record) }

pub const database = saved_state.Database<State>.new()

// Users sign in with an email address that they've shown is theirs. Their session is in a cookie.
pub const store_options: saved_state.Options = saved_state.Options {
  members: members.Options {
    token_transport: :cookie,
    names: :confirmed_emails,
    // This lets an admin who leaves be removed by another.
    top_role: Role.admin.rank(),
  },
}
