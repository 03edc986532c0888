import random
import test_tabs { css }
import server/scenarios
import ./crew { Crew, gather }
import ./main { play }
import ./relay { stopped }
import ./tips { posted }
import ./turning_point { DrawnTrip, history }

test "failures from two members make a tip dead" {
  expect judge(history("a+ b+ c- d-")) == :dead(3)
  expect judge(history("a-,b-")) == :dead(1)
}

test "however often one member fails, the tip is only in doubt" {
  expect judge(history("a+ b+ c- c- c- c- c-")) == :in_doubt(3)
}

test "someone else's failure from before the turning point doesn't back a member up" {
  expect judge(history("b- a+ a-")) == :in_doubt(3)
}

test "a member can't kill a tip by piling failures around someone else's fluke" {
  expect judge(history("a+ b- c+ d+")) == :not_stopped
  expect judge(history("a+ b-,m- c+,m- d+,m- m- m-"))
    == :hit_or_miss(2, Odds { worked: 3, flyers: 5 })
}

test "a frequent flyer's many failures don't stop two others from confirming them" {
  expect judge(history("m- m- m- a+ c- d-")) == :dead(1)
  expect judge(history("m- m- m- a+ b+ c- d-")) == :hit_or_miss(1, Odds { worked: 2, flyers: 5 })
}

test "a tip has no turning point once its later successes match its failures" {
  expect judge(history("a+ b- c- d- e- a+")) == :dead(2)
  expect judge(history("a+ b- c- d+ e+")) == :hit_or_miss(none, Odds { worked: 3, flyers: 5 })
  expect judge(history("a+ b- c- d+ e+ f+")) == :not_stopped
}

test "a good run takes three flyers, who all flew since the turning point" {
  two = Odds { worked: 2, flyers: 2 }
  expect judge(history("a-,b- a-,b- a+,b+")) == :hit_or_miss(1, two)
  expect judge(history("c+ a-,b- a-,b- a+,b+")) == :hit_or_miss(2, Odds { worked: 3, flyers: 3 })
  expect judge(history("a-,b- a-,b- a+,b+ c+")) == :back(1, 3)
}

test "a tip is back since its first success that's dated after its last failure" {
  expect judge(history("a-,b-,c- a-,b-,c- a-,d+ a+ b+ c+")) == :back(1, 4)
}

test "one member's own failures and successes don't bring a tip back" {
  expect judge(history("a-,b-,c- a-,b-,c- m+ m+ m+")) == :dead(1)
}

// The statuses in NOTES.md, worked out by sorting and by leaving out each member in turn.
fn plain_status(trips: [Trip]) -> Str {
  members = Set.of(trips.map(it => it.member_id)).keys()
  var latest = members.filter_map(id => {
    trips.filter(it => it.member_id == id).map(it => (it.day, not it.worked)).max()
  })

  latest.sort()
  latest.reverse()
  latest.truncate(5)
  (failed, worked) = (latest.count(it => it.1), latest.count(it => not it.1))
  turn = turning_point.find(trips)
  since = turn else 0
  looks_dead = members.all(
    id => turning_point.find(trips.filter(it => it.member_id != id)) is not none
  )
    and turn is not none
    and members.count(
      id => trips.any(it => it.member_id == id and not it.worked and it.day >= since)
    ) >= 2
  wrong =
    members.count(id => trips.any(it => it.member_id == id and it.worked == (it.day >= since)))
  is_good = latest.size >= 3 and latest[..3].all(it => not it.1 and it.0 >= since)
  if looks_dead and failed >= 2 and (worked <= 1 or wrong <= 1) { return "dead" }
  if turn is not none and is_good { return "back" }
  if not is_good and (looks_dead or (failed >= 2 and worked >= 1)) { return "hit or miss" }
  if turn is none { "not stopped" } else { "in doubt" }
}

table status_of(found: Verdict) -> Str {
  :dead(_)           => "dead"
  :back(_, _)        => "back"
  :hit_or_miss(_, _) => "hit or miss"
  :in_doubt(_)       => "in doubt"
  :not_stopped       => "not stopped"
}

test "it matches the rules worked out plainly" (drawn: List<DrawnTrip>) {
  trips = drawn.map(it => it.trip())
  expect status_of(judge(trips)) == plain_status(trips)
}

// Seven members mostly fail and then mostly succeed, or the reverse, so every status comes up.
test "it matches them on tips that change, with more than five flyers" (seed: u32) {
  var rng = random.new(seed)
  (change, works_first) = (rng.below(10), rng.below(2) == 0)
  trips = List.filled_by(rng.below(20), _ => {
    day = DayNumber.of(rng.below(10)) else never
    Trip {
      member_id: "{rng.below(7)}",
      day,
      worked: ((day < change) == works_first) == (rng.below(8) > 0),
    }
  })

  expect status_of(judge(trips)) == plain_status(trips)
}

test "a clean stop is caught at the second failure" with scenarios {
  play(() => {
    var crew = gather()
    has_early_failure = each(false, true)
    crew.fly("ann+30 bo+29 cy+28")
    if has_early_failure { crew.fly("fy-40") }
    crew.fly("di-9")
    expect crew.status() == if has_early_failure { "Hit or miss 3/5" } else { "In doubt 9" }
    expect crew.news().is_empty() and crew.mail().is_empty()
    crew.fly("ed-8")
    expect crew.status() == "Dead 9" and crew.news() == ["warning"] and crew.mail() == [stopped]
  })
}

test "a patchy tip is hit or miss, and takes more failures to die" with scenarios, test_tabs {
  play(() => {
    var crew = gather()
    crew.fly("ann+30 bo+29 cy+28 fy-41 gus-40")
    expect crew.status() == "Working"
    crew.fly("di-9 ed-8")
    expect crew.status() == "Hit or miss 3/5" and crew.news().is_empty() and crew.mail().is_empty()

    // This one is dead, though it has the better score.
    desk = posted(crew.member("ann"), "Desk")
    var other = Crew { ..crew, tip: desk }
    other.fly("ann+30 bo+29 cy+28 fy+27 gus+26 di-9 ed-8")
    tab = crew.member("sam").open_tab("/")
    expect tab.texts(css(".tip-title")) == ["Gate", "Desk"]
    expect tab.texts(css(".departed a")) == ["Desk"]
    tab.click("Hit or miss 1")
    expect tab.texts(css(".tip-title, .health > *"))
      == ["Gate", "Hit or miss", "3 of the last 5 flyers"]
    tab.click("Gate")
    expect tab.texts(css(".answer h2")) == ["Sometimes. It worked for 3 of the last 5 flyers."]

    crew.fly("fy-7")
    expect crew.status() == "Hit or miss 2/5" and crew.news().is_empty() and crew.mail().is_empty()
    crew.fly("gus-6")
    expect crew.status() == "Dead 9" and crew.news() == ["warning"] and crew.mail() == [stopped]
  })
}

test "an even split on one day is still working" with scenarios {
  play(() => {
    var crew = gather()
    crew.fly("ann+3 bo+3 cy+3 di+3 ed+3 fy-3 gus-3 hal-3 ivy-3 jo-3")
    summary = crew.member("sam").send(Server.tips.get(crew.tip)).summary
    expect summary.status is :working and summary.turning_point is none
    expect summary.recent.worked == 5 and summary.recent.failed == 5
    expect crew.news().is_empty() and crew.mail(after: 1m).is_empty()
  })
}

test "one fan isn't a comeback" with scenarios {
  play(() => {
    var crew = gather()
    crew.fly("bo-20 cy-20 ed-20")
    expect crew.status() == "Dead 20"
    crew.fly("ann+3 ann+2 ann+1")
    expect crew.status() == "Hit or miss 1/4"
      and crew.news().is_empty()
      and crew.mail() == [stopped]
    expect crew.member("sam").send(Server.tips.get(crew.tip)).summary.turning_point is none
  })
}

test "a tip that's back says since when, and is unconfirmed once its successes are old"
    with scenarios, test_tabs {
  play(() => {
    var crew = gather()
    crew.fly("ann-162 ann-161 ann-160 bo-162 bo-161 bo-160 cy-162 cy-161 cy-160 ed+92 fy+91 gus+89")
    expect crew.status() == "Back 92"
    tab = crew.member("sam").open_tab("/")
    tab.click("Back 1")
    expect tab.texts(css(".health > *")) == ["Back", "Since Nov 29, 2026"]
    tab.click(css(".tip-title"))
    expect tab.texts(css(".answer h2")) == ["Yes, it's been back since November 29, 2026."]

    scenarios.move_clock(24h)
    tab.reload()
    expect tab.texts(css(".answer h2")) == ["Nobody has tried it lately."]
    tab.visit("/")
    expect tab.texts(css(".health > *")) == ["Unconfirmed", "Last worked December 2026"]
  })
}
