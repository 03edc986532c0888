import server/scenarios { kill, start, wait }
import ./account { signed_in }
import ./board { Filter }
import ./crew { Crew }
import ./old_store { play_on, skip_a_day }
import ./people
import ./relay { restore_relay, stop_relay, stopped, working }
import ./warnings

// Returns a crew for each of the store's tips, in the order of their titles.
fn crews() -> List<Crew> {
  skip_a_day()
  everyone = signed_in("admin").send(Server.people.list()).filter(it => it.role is :member)
  members = Map.of(everyone, it => (it.name, signed_in(it.name)))
  cards = signed_in("ann").send(Server.board.page(Filter {}, 1)).cards
  cards
    .sorted_by(card => card.wording.title[..])
    .map(card => Crew { members, tip: card.id, since: scenarios.Checkpoint {} })
}

test "the upgrade gives tips their new statuses, and tells nobody anything" with scenarios {
  play_on(:dead_tips, () => {
    if each(false, true) {
      kill()
      start([])
    }

    var tips = crews()
    wait(15m)
    for at, status in ["Hit or miss 3/5", "Back 20", "Dead 62", "Hit or miss 3/5"] {
      edit tip = tips[at]
      expect tip.status() == status and tip.news().is_empty()
      expect tip.news("tia") == if at == 2 { ["warning"] } else { [] }
    }

    expect tips[0].all_mail().is_empty()
  })
}

test "a tip that had a good run at the upgrade has recovered already" with scenarios {
  play_on(:dead_tips, () => {
    var b = copy crews()[1]
    b.fly(each("hal+17", "hal-17 ed+3 fy+2 gus+1"))
    expect b.status().starts_with("Back") and b.news().is_empty() and b.mail().is_empty()
    b.fly("ann-0 bo-0 cy-0 hal-0")
    expect b.status() == "Dead 62" and b.news() == ["warning"] and b.mail() == [stopped]
  })
}

test "a tip that the upgrade stopped calling dead can die anew" with scenarios {
  play_on(:dead_tips, () => {
    var a = copy crews()[0]
    a.fly("fy-7 gus-6")
    expect a.status() == "Dead 9" and a.news() == ["warning"] and a.mail() == [stopped]
  })
}

test "a tip that had no good run at the upgrade can recover" with scenarios {
  play_on(:dead_tips, () => {
    (at, trips) = each((2, "ed+20 fy+19 gus+18"), (0, "ann+3 bo+2 cy+1"))
    var tip = copy crews()[at]
    tip.fly(trips)
    expect tip.news() == ["notice"] and tip.news("tia") == ["notice"] and tip.mail() == [working]
  })
}

test "mail that an earlier release left waiting goes out once the relay is back" with scenarios {
  play_on(:waiting_mail, () => {
    stop_relay()
    tips = crews()
    expect tips[0].all_mail().is_empty()
    restore_relay()
    expect tips[0].all_mail() == ["sam: Desk is working again", "sam: Gate has stopped working"]
  })
}

test "a death's mail that an earlier release recorded still holds back the next" with scenarios {
  play_on(:waiting_mail, () => {
    var gate = copy crews()[2]
    gate.fly("di+7 ed+6 bo-5 cy-4 di-3 ed-3")
    expect gate.member("sam").send(Server.warnings.list()).map(it => it.death) == [2]
    expect gate.mail(after: 15m).count(it => it == stopped) == 1
  })
}

test "a recovery's mail that an earlier release sent is taken back, and holds back the next"
    with scenarios {
  play_on(:waiting_mail, () => {
    var app = copy crews()[0]
    app.fly("bo-9 cy-8 di-7 ed-7 di+3 ed+2 fy+1")
    expect app.news("tia") == ["notice"] and app.mail("tia", after: 15m) == [stopped]
  })
}
