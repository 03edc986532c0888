import calls { Seen }
import tasks
import test_tabs { css }
import server/scenarios { TestClient, becomes_true }
import ./account { signed_in }
import ./crew { on_the_brink }
import ./main { play }
import ./reports { reported, reports_on }
import ./strikes
import ./saved

fn deaths_shown(member: TestClient) -> List<Int> {
  member.send(Server.warnings.list()).map(it => it.death)
}

test "a member is warned when a saved tip dies, and it stays flagged once they've seen that"
    with scenarios, test_tabs {
  play(() => {
    var crew = on_the_brink()
    tab = crew.member("sam").open_tab("/")
    expect tab.count(css(".warnings .banner")) == 0
    crew.kill_tip()
    expect becomes_true(
      15s,
      () => tab.is_visible("A tip that you saved stopped working on Feb 1, 2027: Gate"),
    )
    expect deaths_shown(crew.member("ann")).is_empty()

    tab.click("Saved 1")
    tab.click("Dismiss the warning about Gate")
    expect tab.count(css(".warnings .banner, .count")) == 0
    expect tab.texts(css(".died .tip-title")) == ["Gate"]
    crew.fly("ann-40")
    expect deaths_shown(crew.member("sam")).is_empty()
  })
}

test "a warning goes when the tip comes back, and an old screen can't dismiss the next"
    with scenarios {
  play(() => {
    var crew = on_the_brink()
    crew.member("bo").send(Server.reports.withdraw(crew.kill_tip()))
    expect deaths_shown(crew.member("sam")).is_empty()
    crew.kill_tip()
    crew.member("sam").send(Server.warnings.dismiss(crew.tip, each(1, 3)))
    expect deaths_shown(crew.member("sam")) == [2]
  })
}

test "withdrawing or striking a success can kill a tip, and restoring it brings it back"
    with scenarios {
  play(() => {
    var crew = on_the_brink()
    admin = signed_in("admin")
    success = crew.fly("sam+9")
    crew.kill_tip()
    expect deaths_shown(crew.member("sam")).is_empty()
    admin.send(Server.strikes.strike(success, "False"))
    expect deaths_shown(crew.member("sam")) == [1]
    admin.send(Server.strikes.restore(success, Seen.of(reports_on(admin, crew.tip)[0].strike)))
    expect deaths_shown(crew.member("sam")).is_empty()
    crew.member("sam").send(Server.reports.withdraw(success))
    expect deaths_shown(crew.member("sam")) == [2]
  })
}

test "failures that arrive together make one death, which isn't news to whoever saves it later"
    with scenarios {
  play(() => {
    var crew = on_the_brink()
    members = [crew.member("sam"), crew.member("ann"), crew.member("bo")]
    _ = simulate(
      only: [],
      () => tasks.map_index(3, i => reported(members[i], crew.tip, "2027-02-05", :failed)),
    )
    crew.member("bo").send(Server.saved.set(crew.tip, true))
    crew.member("sam").send(Server.saved.set(crew.tip, true))
    expect deaths_shown(crew.member("sam")) == [1] and deaths_shown(crew.member("bo")).is_empty()
  })
}
