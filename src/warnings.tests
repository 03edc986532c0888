import calls { Seen }
import tasks
import test_tabs { css }
import server/scenarios { TestClient, becomes_true }
import ./account { joined, signed_in }
import ./main { play }
import ./reports { reported, reports_on }
import ./strikes
import ./tips { posted }
import ./saved

// Ann has saved a tip that has failed for Bo, so a failure from Cy would kill it.
pub data Brink { ann: TestClient, bo: TestClient, cy: TestClient, tip: Text }

pub fn on_the_brink() -> Brink {
  (ann, bo, cy) = (joined("ann"), joined("bo"), joined("cy"))
  tip = posted(bo, "Gate")
  ann.send(Server.saved.set(tip, true))
  reported(bo, tip, "2027-02-01", :failed)
  Brink { ann, bo, cy, tip }
}

// Returns the id of the report that did it.
pub fn Brink.kill_tip(self) -> ignorable Text { reported(@cy, @tip, "2027-02-05", :failed) }

fn deaths_shown(member: TestClient) -> List<Int> {
  member.send(Server.warnings.list()).map(it => it.death)
}

test "a member is warned when a saved tip dies, and it stays flagged once they've seen that"
    with scenarios, test_tabs {
  play(() => {
    brink = on_the_brink()
    tab = brink.ann.open_tab("/")
    expect tab.count(css(".death-notice")) == 0
    brink.kill_tip()
    expect becomes_true(
      15s,
      () => tab.is_visible("A tip that you saved stopped working on Feb 1, 2027: Gate"),
    )
    expect deaths_shown(brink.bo).is_empty()

    tab.click("Saved 1")
    tab.click("Dismiss the warning about Gate")
    expect tab.count(css(".death-notice, .count")) == 0
    expect tab.texts(css(".died .tip-title")) == ["Gate"]
    reported(brink.bo, brink.tip, "2027-01-20", :failed)
    expect deaths_shown(brink.ann).is_empty()
  })
}

test "a warning goes when the tip comes back, and an old screen can't dismiss the next"
    with scenarios {
  play(() => {
    brink = on_the_brink()
    brink.cy.send(Server.reports.withdraw(brink.kill_tip()))
    expect deaths_shown(brink.ann).is_empty()
    brink.kill_tip()
    brink.ann.send(Server.warnings.dismiss(brink.tip, each(1, 3)))
    expect deaths_shown(brink.ann) == [2]
  })
}

test "withdrawing or striking a success can kill a tip, and restoring it brings it back"
    with scenarios {
  play(() => {
    (brink, admin) = (on_the_brink(), signed_in("admin"))
    success = reported(brink.ann, brink.tip, "2027-02-20", :worked)
    brink.kill_tip()
    expect deaths_shown(brink.ann).is_empty()
    admin.send(Server.strikes.strike(success, "False"))
    expect deaths_shown(brink.ann) == [1]
    admin.send(Server.strikes.restore(success, Seen.of(reports_on(admin, brink.tip)[0].strike)))
    expect deaths_shown(brink.ann).is_empty()
    brink.ann.send(Server.reports.withdraw(success))
    expect deaths_shown(brink.ann) == [2]
  })
}

test "failures that arrive together make one death, which isn't news to whoever saves it later"
    with scenarios {
  play(() => {
    brink = on_the_brink()
    members = [copy brink.ann, copy brink.bo, copy brink.cy]
    _ = simulate(
      only: [],
      () => tasks.map_index(3, i => reported(members[i], brink.tip, "2027-02-05", :failed)),
    )
    brink.cy.send(Server.saved.set(brink.tip, true))
    brink.ann.send(Server.saved.set(brink.tip, true))
    expect deaths_shown(brink.ann) == [1] and deaths_shown(brink.cy).is_empty()
  })
}
