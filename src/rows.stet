// The rows that the server saves. A form shows the message that follows each `where`.
import time
import server/store
import ../share/topics { Topic }

pub type Reason = Text
  where not it.is_blank() and it.char_count() <= 300, "Give a reason, in up to 300 characters."

// Who struck something out, and why.
pub data Ruling { by: Text, reason: Reason, at: Moment }

// ## Tips

pub type Title = Text
  where not it.is_blank() and it.char_count() <= 120, "Sum up the tip in up to 120 characters."

pub type Details = Text where it.char_count() <= 2_000, "Keep this to 2,000 characters."

pub type Airline = Text
  where not it.is_blank() and it.char_count() <= 40, "Name the airline in up to 40 characters."

pub type Airport = Text
  where it.size == 3 and it.bytes.all(letter => letter is 'A'..='Z' | 'a'..='z'),
    "Use the airport's three letters, such as LHR."

// What a tip says, which is the part that its author writes.
pub data Wording {
  title: Title,
  details: Details,
  topic: Topic,
  airline: Airline?,
  airport: Airport?,
}

// `revision` goes up each time that the tip is reworded. `takedown` is the one that's in force, and
// `covered` is the author's own, while a moderator's lies over it.
pub data Tip {
  author_id: Text,
  wording: Wording,
  posted_at: Moment,
  revision: Int = 1,
  takedown: Ruling? = none,
  covered: Ruling? = none,
}
  where covered is none
    or (covered?.by == author_id and takedown is not none and takedown?.by != author_id)

// `posted` is the author and the UTC day.
pub data TipIndexes { posted: store.Index<(Text, time.Date)> }

pub TipIndexes is store.Indexes<Text, Tip> {
  fn add_keys(edit self, _id: Text, tip: Tip) {
    @posted.add((tip.author_id, time.date(tip.posted_at)))
  }
}

// ## Reports

pub type Outcome = worked | failed

pub type TravelDate = time.Date where it.year >= 2000, "Choose a date from the year 2000 on."
pub type Note = Text where it.char_count() <= 500, "Keep the note to 500 characters."

// What a member says happened on a trip.
pub data Story { traveled_on: TravelDate, outcome: Outcome, note: Note }

pub data Report {
  tip_id: Text,
  member_id: Text,
  story: Story,
  filed_at: Moment,
  strike: Ruling? = none,
}

// `trip` is the tip, the member and the travel date, which no two reports share. `filed` is the
// member and the UTC day.
pub data ReportIndexes {
  tip: store.Index<Text>,
  member: store.Index<Text>,
  trip: store.Index<(Text, Text, time.Date)>,
  filed: store.Index<(Text, time.Date)>,
  struck_at: store.Index<Moment>,
}

pub ReportIndexes is store.Indexes<Text, Report> {
  fn add_keys(edit self, _id: Text, report: Report) {
    @tip.add(report.tip_id)
    @member.add(report.member_id)
    @trip.add_unique((report.tip_id, report.member_id, report.story.traveled_on))
    @filed.add((report.member_id, time.date(report.filed_at)))
    if report.strike is some(strike) { @struck_at.add(strike.at) }
  }
}

// A day first begins 14 hours ahead of UTC, and someone may have just landed there.
pub fn has_begun_somewhere(date: time.Date, now: Moment) -> Bool {
  // This leaves out a clock that's before 1970, or after about the year 8000.
  claim if 0 <= time.epoch_ms(now) < 200_000_000_000_000 {
    result == (time.epoch_ms(now) >= (time.epoch_day(date) * 24 - 14) * 3_600_000)
  }

  date <= time.date(now + 14h)
}

// ## Saved tips

// Whether a tip has had a good run since its latest death. It's `unannounced` if it had one before
// there were notices.
pub type Recovery = not_yet | announced | unannounced

// How often a tip has died. The verdict that's shown is always worked out from the reports, and
// this is only for telling that it has changed.
pub data Deaths { is_dead: Bool = false, count: Int = 0, recovery: Recovery = :not_yet }
pub Deaths is store.Row { removed = ["latest_at"] }

pub fn Deaths.awaits_recovery(self) -> Bool { @count > 0 and @recovery is :not_yet }

// A saver's latest mail about a tip's death, which has been sent or is on its way. `death` is the
// tip's count of deaths when it was queued.
pub data DeathMail { death: Int, queued_at: Moment }
pub DeathMail is store.Row { queued_at as "at" }

// A saver's mail about a tip's recoveries. `job` is the one that's on its way, and `sent` is the
// last that may have reached them.
pub data RecoveryMail { job: Progress? = none, sent: SentRecovery? = none }

pub type Progress = not_sent | maybe_sent

// `death` is the one that the tip recovered from, and `settled_at` is when the mail's job ended.
pub data SentRecovery { death: Int, settled_at: Moment }
pub SentRecovery is store.Row { settled_at as "at" }

// `deaths_seen` is the tip's count of deaths when it was saved, or when its warning was dismissed.
// `recovery_seen` is the number of the latest death whose recovery is no news to this member.
pub data Save { deaths_seen: Int, recovery_seen: Int = 0 }

// The tips are by id, in the order that they were saved. A member's whole list is one row, since a
// row for each tip would have a key that says what they had saved.
pub data SavedList { tips: Map<Text, Save> = Map(), wants_mail: Bool = true }
