// Helpers for scenes in which many members report on one tip.
import time
import server/scenarios { Checkpoint, TestClient, checkpoint, wait }
import ./account { joined, signed_in }
import ./recoveries
import ./relay { letters_since }
import ./reports { reported }
import ./saved
import ./tips { posted }
import ./warnings

// Everyone who has had a part in the scene so far, and the tip that it's about.
pub data Crew { members: Map<Text, TestClient>, tip: Text, since: Checkpoint }

// Ann posts the tip "Gate", and Sam saves it.
pub fn gather() -> Crew {
  var crew = Crew { members: Map(), tip: "", since: checkpoint() }
  crew.tip = posted(crew.member("ann"), "Gate")
  crew.save("sam")
  crew
}

// They join when they're first needed.
pub fn Crew.member(edit self, name: Str) -> TestClient {
  if not @members.has(name) { @members[name] = joined(name) }
  copy (@members.get(name) else never)
}

pub fn Crew.save(edit self, name: Str, is_saved: Bool = true) {
  @member(name).send(Server.saved.set(@tip, is_saved))
}

// Sessions last 30 days, so everyone signs in again.
pub fn Crew.let_pass(edit self, time: Duration) {
  wait(time)
  for name in @members.keys() { @members[name] = signed_in(name) }
}

// Counts back from the scene's first day.
pub fn days_ago(days: Int) -> time.Date {
  time.Date.parse("2027-03-01")?.plus_days(-days) else panic("that's a date")
}

// Files a report such as "ann+30" or "di-9", which are a success 30 days ago and a failure 9 days
// ago. Returns its id.
fn Crew.report(edit self, trip: Str) -> Text {
  worked = trip.has('+')
  (name, days) = trip.cut(if worked { '+' } else { '-' })
  date = days_ago(days?.to_int() else panic("that's a number"))
  reported(@member(name), @tip, "{date}", if worked { :worked } else { :failed })
}

// Files reports such as "ann+30 di-9". Any mail can go out before the next. Returns the last one's
// id.
pub fn Crew.fly(edit self, trips: Str) -> ignorable Text {
  var id = ""
  for trip in trips.words() {
    id = @report(trip)
    wait(2s)
  }

  id
}

// The tip has failed for Ann, on February 1, so a failure from Bo would kill it.
pub fn on_the_brink() -> Crew {
  var crew = gather()
  crew.fly("ann-28")
  _ = crew.member("bo")
  crew
}

// Files that failure, without waiting for any mail. Returns its id.
pub fn Crew.kill_tip(edit self) -> ignorable Text { @report("bo-24") }

// The tip is dead after these.
pub const nine_failures = "ann-62 ann-61 ann-60 bo-62 bo-61 bo-60 cy-62 cy-61 cy-60"

// Gives the status, with its odds or how many days ago it began, as in "Dead 9".
pub fn Crew.status(edit self) -> Text {
  summary = copy @member("ann").send(Server.tips.get(@tip)).summary
  if summary.odds is some(odds) { return "{summary.status.label} {odds.worked}/{odds.flyers}" }
  since = if summary.status is :back { summary.back_since } else { summary.turning_point }
  date = since else return summary.status.label
  "{summary.status.label} {days_ago(0).day_number() - date.day_number()}"
}

// What their page tells them of the tip.
pub fn Crew.news(edit self, name: Str = "sam") -> List<Text> {
  member = @member(name)
  warned = member.send(Server.warnings.list()).count(it => it.tip_id == @tip)
  told = member.send(Server.recoveries.list()).count(it => it.tip_id == @tip)
  List.filled(warned, Text("warning")) + List.filled(told, Text("notice"))
}

// What each mail to them has said of its tip, in the order that they came. To be sure that no more
// is coming, count it `after` a wait.
pub fn Crew.mail(self, name: Str = "sam", after: Duration = 0s) -> List<Text> {
  if after > 0s { wait(after) }
  letters_since(@since).filter(it => it.to == name).map(it => it.news())
}

// Everyone's mail, sorted, as in "sam: Gate has stopped working".
pub fn Crew.all_mail(self) -> List<Text> {
  letters_since(@since).map(it => "{it.to}: {it.title()} {it.news()}").sorted()
}
