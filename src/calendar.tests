// The tests in access.tests post a new tip for almost every probe, and a probe that a daily limit
// refuses shows nothing. So they give the server a clock that starts a new day just in time.
//
// It goes by the audit line that's logged before each write. A task that watched the store and
// called `move_clock` would be too late, since `two_worlds` holds that step back for a second.
import system { LogLevel, LogRecord }
import server/scenarios
import ./account { joined }
import ./crew { days_ago }
import ./main { play_around, run_main }
import ./reports { reported }
import ./rows { Story }
import ./tips { posted }

pub fn play_over_days(scene: fn()) {
  with Days = Calendar {} { play_around(main_over_days, scene) }
}

fn main_over_days() -> u8 {
  with Clock = CalendarClock {}, Log = CountingLog {} { run_main() }
}

shared port Days = Calendar { note, passed }

// One of the things that a member has a limit on.
data Allowance { member_id: Text, limit: Int }

// `used` is today's writes, by their request's id.
type Calendar { days: Int = 0, used: Map<Text, Allowance> = Map() }

fn Calendar.passed(self) -> Int { @days }

fn Calendar.note(edit self, line: Str) {
  match line.words().list() {
    ["audit:", "attempt", request, "POST", path, "caller", member_id] => {
      allowance = Allowance { member_id, limit: limit_on(path) else return }
      if @used.count((_, it) => it == allowance) == allowance.limit { @start_day() }
      @used[request] = allowance
    }
    ["audit:", "not", "done", request, ..] => { _ = @used.swap_remove(request) }
    else => {}
  }
}

fn Calendar.start_day(edit self) {
  (@days, @used) = (@days + 1, Map())
  if @days == 30 {
    panic("every session has now ended, so the probes that are left show nothing")
  }
}

table limit_on(path: Str) -> Int? {
  "/_calls/tips/post" => 10
  "/_calls/reports/file" or "/_calls/reports/correct" => 50
  else                => none
}

type CalendarClock {}

CalendarClock is Clock {
  fn now(self) -> Moment { Clock.now() + 24h * Days.passed() }
  fn monotonic(self) -> MonotonicTime { Clock.monotonic() }
  fn monotonic_micros(self) -> Int { Clock.monotonic_micros() }
}

type CountingLog {}

CountingLog is Log {
  fn line(self, line: LogLine) {
    Days.note(line)
    Log.line(line)
  }

  fn record(self, record: LogRecord) { Log.record(record) }
  fn is_enabled(self, level: LogLevel) -> Bool { Log.is_enabled(level) }
}

// Without this, a change to the audit lines would cut those tests short again, unnoticed.
test "over days, no limit is met, and a day only ends when it has to" with scenarios {
  play_over_days(() => {
    (ann, bo) = (joined("ann"), joined("bo"))
    tip = posted(bo, "Gate")
    for _ in 0..280 {
      expect posted(ann, "\u{200E}") fails e and e.field == "title"
      _ = posted(ann, "Desk")
    }

    expect ann.send(Server.tips.get(tip)).today == days_ago(-27)
    for days in 0..50 {
      id = reported(bo, tip, "{days_ago(days)}", :worked)
      story = Story { traveled_on: days_ago(days), outcome: :failed, note: "" }
      _ = bo.send(Server.reports.correct(id, story))
    }

    expect ann.send(Server.tips.get(tip)).today == days_ago(-28)
  })
}
