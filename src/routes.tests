// Plays random steps on the server and on a plain model.
// The model is written from NOTES.md, and calls none of the server's code. After each step, every
// member has to be shown, and mailed, just what it says.
import calls { ExportCall, Seen }
import random
import time
import server/scenarios { Checkpoint, TestClient, checkpoint, kill, start, wait }
import ../share/statuses { Status }
import ./account { joined, signed_in }
import ./main { play }
import ./people { id_of }
import ./relay { letters_since, restore_relay }
import ./reports { ShownRuling }
import ./rows { Story }
import ./summary { Summary }
import ./tips { posted }

const names: List<Text> = ["ann", "bo", "cy", "di", "ed", "fy"]
const everyone = [0, 1, 2, 3, 4, 5]
const saver_count = 3  // Only the first three members save tips.
const titles: List<Text> = ["Gate", "Desk"]

type Who = Int where 0 <= it <= 5
type Which = Int where 0 <= it <= 1

// Days are counted from the scene's first. The early ones stop being recent as time passes.
const travel_days: List<Int> = [-100, -75, -60]

data ModelReport {
  id: Text,
  member: Who,
  day: Int,
  worked: Bool,
  note: Text = "",
  is_struck: Bool = false,
}

data ModelTip {
  id: Text,
  reports: List<ModelReport> = [],
  is_down: Bool = false,
  awaits_recovery: Bool = false,
  savers: Map<Int, Bool> = Map(),  // Whether each has a death that they haven't dismissed.
  with_notice: Set<Int> = Set(),   // The savers who have a notice, while it has a good run.

  // The day of each saver's last mail of each kind. Dismissing a warning forgets the first.
  death_mailed_on: Map<Int, Int> = Map(),
  recovery_mailed_on: Map<Int, Int> = Map(),

  // The savers who've been mailed about its latest death, and about its latest recovery.
  mailed_of_death: Set<Int> = Set(),
  mailed_of_recovery: Set<Int> = Set(),
}

fn turn_of(reports: [ModelReport]) -> Int? {
  var best: Int? = none, fewest = reports.count(it => not it.worked)
  earliest = reports.map(it => it.day).min() else return none
  for day in reverse earliest..1 {
    wrong = reports.count(it => it.worked == (it.day >= day))
    if wrong < fewest { (best, fewest) = (some(day), wrong) }
  }

  best
}

fn ModelTip.counted(self) -> List<ModelReport> { @reports.filter(it => not it.is_struck) }

fn ModelTip.looks_dead(self) -> Bool {
  counted = @counted()
  turn = turn_of(counted) else return false
  everyone.count(who => counted.any(it => it.member == who and not it.worked and it.day >= turn))
      >= 2
    and everyone.all(who => turn_of(counted.filter(it => it.member != who)) is not none)
}

// The most recent is first.
fn ModelTip.latest_flyers(self) -> List<ModelReport> {
  counted = @counted()
  var latest =
    everyone.filter_map(who => counted.filter(it => it.member == who).max_by(it => it.day))
  latest.sort_by(it => (-it.day, it.worked))
  latest.truncate(5)
  latest
}

fn ModelTip.latest_who(self, worked: Bool) -> Int {
  @latest_flyers().count(it => it.worked == worked)
}

fn ModelTip.has_good_run(self) -> Bool {
  (latest, turn) = (@latest_flyers(), turn_of(@counted()) else -999)
  latest.size >= 3 and latest[..3].all(it => it.worked and it.day >= turn)
}

fn ModelTip.is_dead(self) -> Bool {
  counted = @counted()
  turn = turn_of(counted) else return false
  wrong =
    everyone.count(who => counted.any(it => it.member == who and it.worked == (it.day >= turn)))
  @looks_dead() and @latest_who(false) >= 2 and (@latest_who(true) <= 1 or wrong <= 1)
}

fn ModelTip.back_since(self) -> Int? {
  counted = @counted()
  if turn_of(counted) is none or not @has_good_run() { return none }
  counted
    .filter(it => it.worked and counted.all(other => other.worked or other.day < it.day))
    .map(it => it.day)
    .min()
}

fn ModelTip.shows_warning(self, who: Int) -> Bool {
  @is_dead() and not @is_down and @savers.get(who) == true
}

fn ModelTip.shows_notice(self, who: Int) -> Bool {
  not @is_down and @with_notice.has(who) and @has_good_run()
}

// How many members' latest recent trip worked, and how many failed.
fn ModelTip.recent(self, today: Int) -> (Int, Int) {
  counted = @counted()
  latest = everyone.filter_map(who => {
    counted.filter(it => it.member == who and today - it.day < 90).max_by(it => it.day)?.worked
  })

  (latest.count(worked => worked), latest.count(worked => not worked))
}

fn ModelTip.status(self, today: Int) -> Status {
  if @is_dead() { return :dead }
  has_recent_success = @counted().any(it => it.worked and today - it.day < 90)
  if @back_since() is not none {
    return if has_recent_success { :back } else { :unconfirmed }
  }

  is_mixed = @latest_who(false) >= 2 and @latest_who(true) >= 1
  if not @has_good_run() and (@looks_dead() or is_mixed) { return :hit_or_miss }
  if turn_of(@counted()) is not none { return :in_doubt }
  if has_recent_success { :working } else { :unconfirmed }
}

// The least is first. With six members, 840 makes any score a whole number.
fn ModelTip.rank(self, today: Int) -> (Bool, Int, Int, Int) {
  (worked, failed) = @recent(today)
  last_worked = @counted().filter(it => it.worked).map(it => it.day).max() else -999
  (@is_dead(), -840 * worked / (worked + failed + 2), failed, -last_worked)
}

type World {
  members: List<TestClient>,
  admin: TestClient,
  tips: List<ModelTip>,
  wants_mail: List<Bool> = [true, true, true],
  today: Int = 0,
  is_relay_down: Bool = false,
  unsent_death_mail: Set<(Who, Which)> = Set(),
  unsent_recovery_mail: Set<(Who, Which)> = Set(),
}

fn date_of(day: Int) -> time.Date {
  time.Date.parse("2027-03-01")?.plus_days(day) else panic("that's a date")
}

fn goes_through<T: Owned>(member: TestClient, call: ExportCall<T>) -> Bool {
  status = member.post_call(call).status()
  expect status is 200 | 400 | 403 | 422
  status == 200
}

// `weight` is how often a step is picked. The last two wait for the relay to be up, since their
// mail would depend on just when a job was tried again.
table Step              | weight: Size | is_by_saver: Bool | needs_relay: Bool {
  file                  | 22           | false             | false
  withdraw              | 3            | false             | false
  correct               | 6            | false             | false
  strike_or_restore     | 3            | false             | false
  strike_all            | 1            | false             | false
  take_down_or_put_back | 1            | false             | false
  save                  | 2            | true              | false
  unsave                | 1            | true              | false
  dismiss_warning       | 2            | true              | false
  dismiss_notice        | 1            | true              | false
  switch_mail           | 1            | true              | true
  crash_and_wait        | 3            | false             | true
}

fn World.pick_step(self, edit rng: random.Rng, which: Which) -> Step {
  // A tip that's down is soon put back, since it takes no reports.
  if @tips[which].is_down and rng.below(4) == 0 { return :take_down_or_put_back }
  lots = Step.all
    .filter(step => not (step.needs_relay and @is_relay_down))
    .flat_map(step => List.filled(step.weight, step))
  lots[rng.below(lots.size)]
}

// Takes a step at random, on both the server and the model.
fn World.step(edit self, edit rng: random.Rng, which: Which) {
  step = @pick_step(edit rng, which)
  who = Who.of(rng.below(if step.is_by_saver { saver_count } else { names.size })) else never
  match step {
    :file => @file(edit rng, which, who)
    :withdraw => @withdraw(edit rng, which, who)
    :correct => @correct(edit rng, which, who)
    :strike_or_restore => @strike_or_restore(edit rng, which, who)
    :strike_all => @strike_all(who)
    :take_down_or_put_back => @take_down_or_put_back(which)
    :save => @save(which, who)
    :unsave => @unsave(which, who)
    :dismiss_warning => @dismiss_warning(which, who)
    :dismiss_notice => @dismiss_notice(which, who)
    :switch_mail => @switch_mail(who)
    :crash_and_wait => @crash_and_wait()
  }
}

// Most reports are for a tip's latest days, and push it to die and to recover in turn.
fn World.file(edit self, edit rng: random.Rng, which: Which, who: Who) {
  edit tip = @tips[which]
  latest = tip.reports.map(it => it.day).max() else -60
  day = if rng.below(6) == 0 {
    travel_days[rng.below(travel_days.size)]
  } else {
    min(latest + rng.below(2), -1)
  }

  worked = tip.awaits_recovery != (rng.below(10) == 0)
  filing = reports.filing(tip.id, "{date_of(day)}", if worked { :worked } else { :failed })
  if tip.is_down or tip.reports.any(it => it.member == who and it.day == day) {
    expect not goes_through(@members[who], filing)
  } else {
    tip.reports.push(ModelReport { id: @members[who].send(filing), member: who, day, worked })
  }
}

fn World.withdraw(edit self, edit rng: random.Rng, which: Which, who: Who) {
  edit tip = @tips[which]
  if tip.reports.is_empty() { return }
  at = rng.below(tip.reports.size)
  report = tip.reports[at]
  caller = if rng.below(4) == 0 { who } else { report.member }
  is_allowed = caller == report.member and not report.is_struck
  expect goes_through(@members[caller], Server.reports.withdraw(report.id)) == is_allowed
  if is_allowed { tip.reports.remove(at) }
}

fn World.correct(edit self, edit rng: random.Rng, which: Which, who: Who) {
  edit tip = @tips[which]
  if tip.reports.is_empty() { return }

  // The latest reports are the ones that a status hangs on.
  at = max(rng.below(tip.reports.size), tip.reports.size - 1 - rng.below(4))
  was = copy tip.reports[at]
  var now = copy was
  if rng.below(2) == 0 { now.day = min(was.day + rng.below(5) - 2, -1) }
  if rng.below(3) == 0 { now.worked = not was.worked }
  if rng.below(2) == 0 { now.note += "!" }
  call = Server.reports.correct(was.id, Story {
    traveled_on: date_of(now.day),
    outcome: if now.worked { :worked } else { :failed },
    note: now.note,
  })

  is_day_taken =
    tip.reports.any(it => it.id != was.id and it.member == was.member and it.day == now.day)
  if who != was.member { expect not goes_through(@members[who], call) }
  if was.is_struck or tip.is_down or is_day_taken {
    expect not goes_through(@members[was.member], call)
  } else {
    tip.reports[at] = ModelReport { ..now, id: @members[was.member].send(call) }
  }
}

fn World.strike_or_restore(edit self, edit rng: random.Rng, which: Which, who: Who) {
  edit tip = @tips[which]
  if tip.reports.is_empty() { return }
  at = rng.below(tip.reports.size)
  edit report = tip.reports[at]
  call = if report.is_struck {
    Server.strikes.restore(report.id, Seen.of(by_admin))
  } else {
    Server.strikes.strike(report.id, "False")
  }

  expect not goes_through(@members[who], call) and goes_through(@admin, call)
  report.is_struck = not report.is_struck
}

fn World.strike_all(edit self, who: Who) {
  count = @tips.sum(it => it.counted().count(report => report.member == who))
  call = Server.strikes.strike_all(id_of(@admin, names[who]), Seen.of(count), "False")
  expect not goes_through(@members[who], call) and goes_through(@admin, call)
  for edit tip in @tips {
    for edit report in tip.reports {
      if report.member == who { report.is_struck = true }
    }
  }
}

fn World.take_down_or_put_back(edit self, which: Which) {
  edit tip = @tips[which]
  if tip.is_down {
    @admin.send(Server.takedowns.put_back(tip.id, Seen.of(by_admin)))
  } else {
    @admin.send(Server.takedowns.take_down(tip.id, Seen.of(1), "False"))
  }

  tip.is_down = not tip.is_down
}

fn World.save(edit self, which: Which, who: Who) {
  edit tip = @tips[which]
  is_saved = tip.savers.has(who) or not tip.is_down
  expect goes_through(@members[who], Server.saved.set(tip.id, true)) == is_saved
  if is_saved { _ = tip.savers.get_or_insert(who, false) }
}

fn World.unsave(edit self, which: Which, who: Who) {
  edit tip = @tips[which]
  @members[who].send(Server.saved.set(tip.id, false))
  _ = tip.savers.swap_remove(who)
  _ = tip.with_notice.swap_remove(who)
  _ = tip.death_mailed_on.swap_remove(who)
}

fn World.dismiss_warning(edit self, which: Which, who: Who) {
  edit tip = @tips[which]
  listed = @members[who].send(Server.warnings.list())
  shown = listed.first_where(it => it.tip_id == tip.id) else return
  @members[who].send(Server.warnings.dismiss(tip.id, shown.death))
  tip.savers[who] = false
  _ = tip.death_mailed_on.swap_remove(who)
}

fn World.dismiss_notice(edit self, which: Which, who: Who) {
  edit tip = @tips[which]
  listed = @members[who].send(Server.recoveries.list())
  shown = listed.first_where(it => it.tip_id == tip.id) else return
  @members[who].send(Server.recoveries.dismiss(tip.id, shown.death))
  _ = tip.with_notice.swap_remove(who)
}

fn World.switch_mail(edit self, who: Who) {
  @wants_mail[who] = not @wants_mail[who]
  @members[who].send(Server.saved.set_wants_mail(@wants_mail[who]))
}

fn World.crash_and_wait(edit self) {
  kill()
  start([])
  wait(24h * 15)
  @today += 15
  (@members, @admin) = (names.map(name => signed_in(name)), signed_in("admin"))
}

const by_admin = some(ShownRuling { by: "Admin", reason: "False" })

// Whatever brought a warning or a notice to a saver's page, they're owed mail about it, unless it
// was just a good run's return. Only a mail that they were really sent can excuse that.
fn World.review(edit self, which: Which, before: ModelTip) {
  edit tip = @tips[which]
  if tip.is_dead() and not before.is_dead() {
    for who in tip.savers.keys() { tip.savers[who] = true }
    (tip.mailed_of_death, tip.with_notice, tip.awaits_recovery) = (Set(), Set(), true)
  }

  if tip.awaits_recovery and tip.has_good_run() {
    (tip.mailed_of_recovery, tip.with_notice, tip.awaits_recovery) =
      (Set(), Set.of(tip.savers.keys()), false)
  }

  // A held-up mail is dropped by its next try, if that finds the run lost.
  if not tip.has_good_run()
      and @unsent_recovery_mail.keys().any(it => it.1 == which and tip.with_notice.has(it.0)) {
    wait(11m)
    @unsent_recovery_mail = Set.of(@unsent_recovery_mail.keys().filter(it => it.1 != which))
  }

  may_be_news = before.awaits_recovery or before.is_down
  for who in tip.savers.keys() {
    if not may_be_news or not tip.shows_notice(who) or tip.mailed_of_recovery.has(who) { continue }
    if tip.recovery_mailed_on.get(who) is some(day) and @today - day < 30 { continue }
    @unsent_recovery_mail.add((Who.of(who) else never, which))
  }

  for who in tip.savers.keys() {
    if before.shows_warning(who) or not tip.shows_warning(who) or tip.mailed_of_death.has(who) {
      continue
    }

    if tip.death_mailed_on.get(who) is some(day) and @today - day < 30 { continue }
    @unsent_death_mail.add((Who.of(who) else never, which))
  }
}

// A mail only goes out if it says what that member's page does at the time.
fn World.check_mail(edit self, since: Checkpoint) {
  for who, name in names {
    var expected = List<Text>()
    for (_, which) in @unsent_death_mail.keys().filter(it => it.0 == who) {
      edit tip = @tips[which]
      if not (@wants_mail[who] and tip.shows_warning(who)) { continue }
      tip.death_mailed_on[who] = @today
      tip.mailed_of_death.add(who)
      expected.push("{titles[which]} {date_of(turn_of(tip.counted()) else never)}")
    }

    for (_, which) in @unsent_recovery_mail.keys().filter(it => it.0 == who) {
      edit tip = @tips[which]
      if not (@wants_mail[who] and tip.shows_notice(who)) { continue }
      tip.recovery_mailed_on[who] = @today
      tip.mailed_of_recovery.add(who)
      _ = tip.death_mailed_on.swap_remove(who)
      expected.push("{titles[which]} again")
    }

    letters = letters_since(since).filter(it => it.to == name)
    expect letters.map(it => title_and_date(it.text)).sorted() == expected.sorted()
  }

  (@unsent_death_mail, @unsent_recovery_mail) = (Set(), Set())
}

fn title_and_date(letter: Str) -> Text {
  if letter.contains("working again") { return "{letter.lines()[0]} again" }
  date = letter.cut_text("stopped working on ").1 else ""
  "{letter.lines()[0]} {date.cut('.').0}"
}

fn World.check_screens(self) {
  on_board = @tips.reversed().filter(tip => not tip.is_down)
  ranked = on_board.sorted_by(tip => tip.rank(@today))
  cards = @admin.send(Server.board.page(board.Filter {}, 1)).cards
  expect cards.map(card => card.id) == ranked.map(tip => tip.id)
  for at, tip in ranked {
    Summary { status, turning_point, back_since, odds, recent, .. } = cards[at].summary
    expect status == tip.status(@today)
    expect turning_point == turn_of(tip.counted()).map(day => date_of(day))
    expect back_since == tip.back_since().map(day => date_of(day))
    expect odds.map(it => (Int(it.worked), Int(it.flyers)))
      == if status is :hit_or_miss {
        (tip.latest_who(true), Int(tip.latest_flyers().size))
      } else {
        none
      }

    expect (Int(recent.worked), Int(recent.failed)) == tip.recent(@today)
  }

  for who, member in @members[..saver_count] {
    mine = on_board.filter(tip => tip.savers.has(who))
    listed = member.send(Server.saved.list())
    expect listed.cards.map(card => (card.id, card.summary.status is :dead)).sorted()
      == mine.map(tip => (tip.id, tip.is_dead())).sorted()
    expect listed.taken_down.size == @tips.count(tip => tip.is_down and tip.savers.has(who))
    expect member.send(Server.warnings.list()).map(it => it.tip_id).sorted()
      == mine.filter(tip => tip.shows_warning(who)).map(tip => tip.id).sorted()
    expect member.send(Server.recoveries.list()).map(it => it.tip_id).sorted()
      == mine.filter(tip => tip.shows_notice(who)).map(tip => tip.id).sorted()
  }
}

test "the verdicts, the ranking, the warnings, the notices and the mail agree with a plain model" (
  seed: u16,
) with scenarios {
  set_time_limit(15m)
  play(() => {
    members = names.map(name => joined(name))
    tips = titles.map(title => ModelTip { id: posted(members[0], title) })
    var world = World { members, admin: signed_in("admin"), tips }, rng = random.new(seed)
    for edit tip in world.tips {
      for who in 0..2 {
        world.members[who].send(Server.saved.set(tip.id, true))
        tip.savers[who] = false
      }
    }

    for round in 0..69 {
      since = checkpoint()
      world.is_relay_down = round % 6 == 5
      if world.is_relay_down { scenarios.set_peer("smtp", :down, optional: true) }
      for _ in 0..if world.is_relay_down { 6 } else { 1 } {
        which: Which = if rng.below(4) == 0 { 1 } else { 0 }
        before = copy world.tips
        world.step(edit rng, which)
        world.review(0, before[0])
        world.review(1, before[1])
        wait(5s)
        world.check_screens()
      }

      if world.is_relay_down { restore_relay() }
      world.check_mail(since)
    }
  })
}
