import calls { Seen }
import tasks
import test_tabs { css }
import server/scenarios { becomes_true, kill, start, wait }
import ./account { signed_in }
import ./crew { Crew, days_ago, gather, nine_failures }
import ./main { play }
import ./people { id_of }
import ./relay { restore_relay, stop_relay, stopped, working }
import ./reports { reported }
import ./rows { Story }
import ./strikes
import ./takedowns { put_back_as, take_down_as }
import ./tips
import ./warnings
import ./saved

// The tip has died, and one more success would bring it back.
pub fn nearly_back() -> Crew {
  var crew = gather()
  crew.fly("{nine_failures} ed+20 fy+19")
  crew
}

test "a comeback is news to those who had the tip saved, and to nobody who saves it later"
    with scenarios {
  play(() => {
    var crew = gather()
    crew.fly(nine_failures)
    expect crew.status() == "Dead 62"
    crew.save("tia")
    crew.fly("ed+20")
    expect crew.status() == "Dead 62" and crew.news() == ["warning"]
    crew.fly("fy+19")
    expect crew.status() == "Hit or miss 2/5" and crew.news().is_empty()

    crew.fly("gus+18")
    expect crew.status() == "Back 20"
    expect crew.member("sam").send(Server.tips.get(crew.tip)).summary.turning_point == days_ago(62)
    crew.save("uma")
    for trips in ["", "hal+17"] {
      crew.fly(trips)
      expect crew.news() == ["notice"] and crew.news("tia") == ["notice"]
      expect crew.news("uma").is_empty() and crew.news("gus").is_empty()
      expect crew.mail() == [stopped, working] and crew.mail("tia") == [working]
      expect crew.mail("uma").is_empty() and crew.mail("gus").is_empty()
    }
  })
}

test "a notice only lasts with its good run, and each recovery brings a new one" with scenarios {
  play(() => {
    var crew = nearly_back()
    crew.fly("gus+18 ann-10 ann-9 ann-8")
    expect crew.status() == "Hit or miss 3/5" and crew.news().is_empty()
    crew.fly("bo-7 cy-6")
    expect crew.status() == "Hit or miss 2/5" and crew.news().is_empty()
    expect crew.mail() == [stopped, working]
    crew.fly("ed-5")
    expect crew.status() == "Dead 62" and crew.news() == ["warning"]
    expect crew.mail() == [stopped, working, stopped]
    crew.fly("ed+3 fy+2 gus+1")
    expect crew.status() == "Back 3" and crew.news() == ["notice"]
    crew.fly("ann-0 bo-0 cy-0 hal-0")
    expect crew.status() == "Dead 62" and crew.news() == ["warning"]
    expect crew.mail() == [stopped, working, stopped]
  })
}

test "a failure on the same date spoils a good run, until it's withdrawn" with scenarios {
  play(() => {
    var crew = nearly_back()
    failure = crew.fly("hal-18")
    crew.fly("gus+18")
    expect crew.status() == "Hit or miss 3/5" and crew.news().is_empty()
    crew.member("hal").send(Server.reports.withdraw(failure))
    expect crew.status() == "Back 20" and crew.news() == ["notice"]
    wait(2s)
    expect crew.mail() == [stopped, working]
  })
}

test "a tip that recovers while it's down is news once it's put back" with scenarios {
  play(() => {
    var crew = gather()
    admin = signed_in("admin")
    crew.save("tia")
    crew.member("tia").send(Server.saved.set_wants_mail(false))
    false_report = crew.fly("ann+30 bo+29 cy+28 ed-9")
    crew.fly("fy-8")
    expect crew.status() == "Dead 9"
    admin.send(Server.strikes.strike(false_report, "False"))
    expect crew.status() == "In doubt 8" and crew.news().is_empty()

    take_down_as(admin, crew.tip)
    _ = admin.send(Server.strikes.strike_all(id_of(admin, "fy"), Seen.of(1), "False"))
    wait(1m)
    expect crew.news().is_empty() and crew.mail() == [stopped]
    put_back_as(admin, crew.tip)
    wait(2s)
    expect crew.status() == "Working"
      and crew.news() == ["notice"]
      and crew.mail() == [stopped, working]
    expect crew.news("tia") == ["notice"] and crew.mail("tia").is_empty()
  })
}

test "a good run is no news if the tip has never died, or has recovered already" with scenarios {
  play(() => {
    var crew = gather()
    crew.fly("ann+70 bo+70 cy+70")
    expect crew.status() == "Working" and crew.news().is_empty()
    crew.fly("{nine_failures} ed+20 fy+19 gus+18")
    crew.member("sam").send(Server.recoveries.dismiss(crew.tip, 1))
    crew.save("uma")
    crew.fly("hal-17")
    kill()
    start([])
    crew.fly("ed+3 fy+2 gus+1")
    expect crew.status() == "Back 3" and crew.news().is_empty() and crew.news("uma").is_empty()
  })
}

test "a notice shows on the board and the saved list, until it's dismissed"
    with scenarios, test_tabs {
  play(() => {
    var crew = nearly_back()
    tab = crew.member("sam").open_tab(each("/", "/saved"))
    crew.fly("gus+18")
    expect becomes_true(15s, () => tab.is_visible("A tip that you saved is working again: Gate"))
    expect tab.count(css(".notices .banner")) == 1 and tab.count(css(".warnings .banner")) == 0
    tab.click("Dismiss the notice about Gate")
    tab.reload()
    expect tab.count(css(".notices .banner")) == 0 and tab.texts(css(".tip .sign")) == ["Back"]
  })
}

test "saving again keeps a notice, and unsaving ends it for good" with scenarios {
  play(() => {
    var crew = nearly_back()
    crew.fly("gus+18")
    crew.save("sam")
    crew.member("sam").send(Server.warnings.dismiss(crew.tip, 1))
    expect crew.news() == ["notice"]
    crew.save("sam", is_saved: false)
    crew.save("sam")
    expect crew.news().is_empty()
  })
}

test "a notice can't be dismissed ahead of time, or by an old screen" with scenarios {
  play(() => {
    var crew = nearly_back()
    sam = crew.member("sam")
    sam.send(Server.recoveries.dismiss(crew.tip, each(1, 2)))
    crew.fly("gus+18")
    expect sam.send(Server.recoveries.list()).map(it => it.death) == [1]
    crew.fly("ann-10 bo-7 cy-6 ed-5 ed+3 fy+2 gus+1")
    for death in [1, 3] { sam.send(Server.recoveries.dismiss(crew.tip, death)) }
    expect sam.send(Server.recoveries.list()).map(it => it.death) == [2]

    // Dismissing its last warning late doesn't bring a notice back.
    sam.send(Server.recoveries.dismiss(crew.tip, 2))
    sam.send(Server.warnings.dismiss(crew.tip, 2))
    expect crew.news().is_empty()
  })
}

test "a notice goes once its tip has lost its good run, and no warning comes"
    with scenarios, test_tabs {
  play(() => {
    var crew = nearly_back()
    success = crew.fly("gus+18")
    tab = crew.member("sam").open_tab(each("/", "/saved"))
    expect tab.count(css(".notices .banner")) == 1
    failure = Story { traveled_on: days_ago(18), outcome: :failed, note: "" }
    _ = crew.member("gus").send(Server.reports.correct(success, failure))
    expect becomes_true(15s, () => tab.count(css(".notices .banner")) == 0)
    for trips in ["", "hal-3 ivy-2"] {
      crew.fly(trips)
      wait(1m)
      expect crew.status() == "Hit or miss 2/5" and crew.news().is_empty()
      expect tab.count(css(".notices .banner")) == 0 and tab.count(css(".warnings .banner")) == 0
      expect crew.mail() == [stopped, working]
    }
  })
}

test "when the run returns, so does a notice that wasn't dismissed, and nothing else"
    with scenarios {
  play(() => {
    var crew = gather()
    crew.save("tia")
    crew.fly("{nine_failures} ed+20 fy+19 gus+18")
    crew.member("tia").send(Server.recoveries.dismiss(crew.tip, 1))
    failure = crew.fly("hal-3")
    expect crew.status() == "Hit or miss 3/5" and crew.news().is_empty()
    crew.save("uma")
    crew.member("hal").send(Server.reports.withdraw(failure))
    wait(15m)
    expect crew.status() == "Back 20" and crew.news() == ["notice"]
    expect crew.news("tia").is_empty() and crew.news("uma").is_empty()
    expect crew.mail() == [stopped, working] and crew.mail("tia") == [stopped, working]
    expect crew.mail("uma").is_empty()
  })
}

test "a held-up mail is dropped once the run is lost, and the run's return doesn't bring it"
    with scenarios {
  play(() => {
    var crew = nearly_back()
    for name in ["gus", "hal"] { _ = crew.member(name) }
    stop_relay()
    crew.fly("gus+18")
    failure = crew.fly("hal-3")
    restore_relay()
    expect crew.mail() == [stopped]
    crew.member("hal").send(Server.reports.withdraw(failure))
    wait(30m)
    expect crew.news() == ["notice"] and crew.mail() == [stopped]
  })
}

test "a false death that's struck is only taken back once three have flown" with scenarios {
  play(() => {
    var crew = gather()
    crew.fly("ann+30 bo+29")
    (failures, admin) = ([crew.fly("di-9"), crew.fly("ed-8")], signed_in("admin"))
    expect crew.status() == "Dead 9" and crew.mail() == [stopped]
    for id in failures { admin.send(Server.strikes.strike(id, "False")) }
    expect crew.status() == "Working" and crew.news().is_empty()
    expect crew.mail(after: 15m) == [stopped]

    crew.save("tia")
    crew.fly("cy+1")
    expect crew.news() == ["notice"] and crew.mail() == [stopped, working]
    expect crew.news("tia") == ["notice"] and crew.mail("tia") == [working]
  })
}
