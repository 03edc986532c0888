import server/scenarios { kill, move_clock, start, wait }
import ./account { signed_in }
import ./board { Filter }
import ./crew { Crew }
import ./main { play_on_dead_tips }
import ./relay { stopped, working }

// Returns a crew for each of the store's tips, from A to D.
fn crews() -> List<Crew> {
  // so that the store forgets the old scene's idempotency keys, which this one reuses
  move_clock(25h)
  wait(5s)
  names: [Str] = ["ann", "bo", "cy", "ed", "fy", "gus", "sam", "tia"]
  members = Map.of(names, name => (Text(name), signed_in(name)))
  cards = signed_in("ann").send(Server.board.page(Filter {}, 1)).cards
  cards
    .sorted_by(card => card.wording.title[..])
    .map(card => Crew { members, tip: card.id, since: scenarios.Checkpoint {} })
}

test "the upgrade gives tips their new statuses, and tells nobody anything" with scenarios {
  play_on_dead_tips(() => {
    if each(false, true) {
      kill()
      start([])
    }

    var tips = crews()
    wait(15m)
    for at, status in ["Hit or miss 3/5", "Back 20", "Dead 62", "Hit or miss 3/5"] {
      edit tip = tips[at]
      expect tip.status() == status and tip.news().is_empty()
      expect tip.news("tia") == if at == 2 { ["warning"] } else { [] }
    }

    expect tips[0].all_mail().is_empty()
  })
}

test "a tip that had a good run at the upgrade has recovered already" with scenarios {
  play_on_dead_tips(() => {
    var b = copy crews()[1]
    b.fly(each("hal+17", "hal-17 ed+3 fy+2 gus+1"))
    expect b.status().starts_with("Back") and b.news().is_empty() and b.mail().is_empty()
    b.fly("ann-0 bo-0 cy-0 hal-0")
    expect b.status() == "Dead 62" and b.news() == ["warning"] and b.mail() == [stopped]
  })
}

test "a tip that the upgrade stopped calling dead can die anew" with scenarios {
  play_on_dead_tips(() => {
    var a = copy crews()[0]
    a.fly("fy-7 gus-6")
    expect a.status() == "Dead 9" and a.news() == ["warning"] and a.mail() == [stopped]
  })
}

test "a tip that had no good run at the upgrade can recover" with scenarios {
  play_on_dead_tips(() => {
    (at, trips) = each((2, "ed+20 fy+19 gus+18"), (0, "ann+3 bo+2 cy+1"))
    var tip = copy crews()[at]
    tip.fly(trips)
    expect tip.news() == ["notice"] and tip.news("tia") == ["notice"] and tip.mail() == [working]
  })
}
