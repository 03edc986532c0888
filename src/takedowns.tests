import tasks
import test_tabs { css }
import server/scenarios { TestClient, wait }
import ./account { joined, signed_in }
import ./board { board_titles }
import ./crew { gather, on_the_brink }
import ./main { play }
import ./old_store { play_on }
import ./people { invited }
import ./reports { reported }
import ./saved
import ./tips { posted }

pub fn take_down_as(moderator: TestClient, tip: Str) {
  moderator.send(Server.takedowns.take_down(tip, Seen.of(1), "Spam"))
}

pub fn put_back_as(moderator: TestClient, tip: Str) {
  ruling = moderator.send(Server.tips.get(tip)).takedown
  moderator.send(Server.takedowns.put_back(tip, Seen.of(ruling)))
}

test "a moderator takes a tip down, its savers are told, and it's put back"
    with scenarios, test_tabs {
  play(() => {
    var crew = on_the_brink()
    crew.kill_tip()
    desk = signed_in("admin").open_tab("/tips/{crew.tip}")
    desk.click("Take down")
    desk.type("Reason", "This is fraud")
    desk.click("Take it down")
    expect board_titles(crew.member("sam")).is_empty()
    expect crew.member("ann")
      .open_tab("/tips/{crew.tip}")
      .is_visible("Taken down by Admin: This is fraud")

    sams = crew.member("sam").open_tab("/tips/{crew.tip}")
    expect sams.is_visible("This tip has been taken down.")
    sams.visit("/saved")
    expect sams.texts(css(".gone p")) == ["Gate"]
      and sams.count(css(".tip, .warnings .banner")) == 0

    desk.visit("/moderation")
    desk.click("Tips taken down")
    desk.click("Gate")
    desk.click("Put it back")
    sams.reload()
    expect sams.texts(css(".died .tip-title")) == ["Gate"]
      and sams.count(css(".warnings .banner")) == 1
  })
}

test "a saver who forgets a tip that's down hears no more of it" with scenarios, test_tabs {
  play(() => {
    var crew = gather()
    admin = signed_in("admin")
    take_down_as(admin, crew.tip)
    tab = crew.member("sam").open_tab("/saved")
    expect tab.texts(css("h2, .gone p, .gone button"))
      == ["Taken off the board", "Gate", "Forget it"]
    tab.click("Forget Gate")
    expect not tab.is_visible("Taken off the board")

    put_back_as(admin, crew.tip)
    crew.fly("bo-9 cy-8")
    expect crew.status() == "Dead 9" and crew.news().is_empty()
    expect crew.member("sam").send(Server.saved.list()) == saved.SavedTips {}
  })
}

test "an author can take a tip down only until others report, and can't undo a moderator"
    with scenarios {
  play(() => {
    (ann, bo, admin) = (joined("ann"), joined("bo"), signed_in("admin"))
    tip = posted(ann, "Gate")
    taking_down = Server.takedowns.take_down(tip, Seen.of(1), "Wrong")
    by_ann = Seen.of(some(ShownRuling { by: "ann", reason: "Wrong" }))
    expect bo.send(taking_down) fails e and e.kind is :forbidden
    ann.send(taking_down)
    expect admin.send(Server.takedowns.put_back(tip, by_ann)) fails e and e.kind is :forbidden
    ann.send(Server.takedowns.put_back(tip, by_ann))

    reported(bo, tip, "2027-02-01", :failed)
    expect ann.send(taking_down) fails e and e.message.contains("Others have reported")
    admin.send(taking_down)
    by_admin = Seen.of(ann.send(Server.tips.get(tip)).takedown)
    for other in [ann, bo] {
      expect other.send(Server.takedowns.put_back(tip, by_admin)) fails _
    }

    expect board_titles(admin).is_empty()
  })
}

test "a tip that's down can't be reported on or saved, and nobody is mailed about it"
    with scenarios {
  play(() => {
    var crew = on_the_brink()
    success = crew.fly("sam+9")
    crew.kill_tip()
    signed_in("admin").send(Server.takedowns.take_down(crew.tip, Seen.of(1), "Spam"))
    for member in [crew.member("ann"), crew.member("bo")] {
      expect reported(member, crew.tip, "2027-01-01", :worked) fails e
        and e.message == "This tip has been taken down."
      expect member.send(Server.saved.set(crew.tip, true)) fails _
    }

    crew.member("sam").send(Server.reports.withdraw(success))
    wait(1m)
    expect crew.all_mail().is_empty()
    crew.member("sam").send(Server.saved.set(crew.tip, false))
    expect crew.member("sam").send(Server.saved.list()).taken_down.is_empty()
  })
}

test "a tip that a moderator hid when it was their own can be put back by any moderator"
    with scenarios {
  play_on(:few_rules, () => {
    (bo, moderator) = (signed_in("bo"), signed_in(each("nan", "admin", "mo")))
    hidden = copy moderator.send(Server.takedowns.list())[0]
    expect bo.send(Server.takedowns.put_back(hidden.id, Seen.of(some(hidden.ruling)))) fails e
      and e.kind is :forbidden
    put_back_as(moderator, hidden.id)
    expect board_titles(bo).has("Gate")
  })
}

test "a moderator takes down a tip that its author has hidden, and each lifts only their own"
    with scenarios {
  play(() => {
    (ann, (mo, _), (nan, _)) =
      (joined("ann"), invited("mo", :moderator), invited("nan", :moderator))
    tip = posted(ann, "Gate")
    ann.send(Server.takedowns.take_down(tip, Seen.of(1), "Wrong"))
    take_down_as(mo, tip)
    expect ann.send(Server.tips.get(tip)).takedown == ShownRuling { by: "mo", reason: "Spam" }
    expect put_back_as(ann, tip) fails e and e.message.contains("A moderator took this tip down")

    put_back_as(nan, tip)
    expect board_titles(ann).is_empty()
    expect put_back_as(nan, tip) fails e and e.message.contains("only they can put it back")
    put_back_as(ann, tip)
    expect board_titles(ann) == ["Gate"]
  })
}

test "the page shows both takedowns, and offers to lift just the moderator's"
    with scenarios, test_tabs {
  play(() => {
    ann = joined("ann")
    tip = posted(ann, "Gate")
    ann.send(Server.takedowns.take_down(tip, Seen.of(1), "Wrong"))
    desk = signed_in("admin").open_tab("/tips/{tip}")
    desk.click("Take down")
    desk.type("Reason", "Spam")
    desk.click("Take it down")
    anns = ann.open_tab("/tips/{tip}")
    expect anns.texts(css(".alert"))
      == ["Taken down by Admin: Spam", "Also taken down by its author, ann: Wrong"]
    expect anns.count(css(".heading button")) == 0

    desk.click("Lift the moderator's takedown")
    expect desk.texts(css(".alert")) == ["Taken down by ann: Wrong"]
    anns.reload()
    anns.click("Put it back")
    expect board_titles(ann) == ["Gate"]
  })
}

test "an author who hides and shows a tip just as it's taken down is still bound" with scenarios {
  play(() => {
    (ann, admin) = (joined("ann"), signed_in("admin"))
    tip = posted(ann, "Gate")
    hiding = Server.takedowns.take_down(tip, Seen.of(1), "Wrong")
    showing =
      Server.takedowns.put_back(tip, Seen.of(some(ShownRuling { by: "ann", reason: "Wrong" })))
    ann.send(hiding)
    _ = simulate(only: [], () => tasks.map_index(2, i => if i == 0 {
      for call in [copy showing, copy hiding, copy showing] { _ = ann.post_call(call) }
    } else {
      take_down_as(admin, tip)
    }))

    expect ann.send(Server.tips.get(tip)).takedown == ShownRuling { by: "Admin", reason: "Spam" }
  })
}
