import calls { ExportCall }
import tasks
import time
import server/scenarios { TestClient, wait }
import ./account { joined, signed_in }
import ./main { play }
import ./rows { Outcome }
import ./tips { posted }

pub fn filing(tip_id: Str, date: Str, outcome: Outcome, note: Str = "") -> ExportCall<Text> {
  traveled_on = time.Date.parse(date) else panic("that's a date")
  Server.reports.file(tip_id, Seen.of(1), Story { traveled_on, outcome, note })
}

// Files a report, and returns its id. A scene starts on 2027-03-01.
pub fn reported(
  member: TestClient,
  tip_id: Str,
  date: Str,
  outcome: Outcome,
  note: Str = "",
) -> ignorable Text {
  member.send(filing(tip_id, date, outcome, note))
}

pub fn reports_on(member: TestClient, tip_id: Str) -> List<ShownReport> {
  member.send(Server.tips.get(tip_id)).reports
}

test "reports are listed by travel date, and not by when they were filed" with scenarios {
  play(() => {
    ann = joined("ann")
    (tip, other) = (posted(ann, "Ask at the gate"), posted(ann, "Ask at the desk"))
    for date in ["2027-01-10", "2027-02-10", "2026-12-10"] { reported(ann, tip, date, :worked) }
    reported(ann, other, "2027-01-10", :failed)
    expect reports_on(ann, tip).map(it => "{it.story.traveled_on}")
      == ["2027-02-10", "2027-01-10", "2026-12-10"]
  })
}

test "a trip can be reported once its day has begun anywhere on earth" with scenarios {
  play(() => {
    ann = joined("ann")
    tip = posted(ann, "Ask at the gate")
    expect reported(ann, tip, each("2027-03-02", "9999-12-31"), :failed) fails e
      and e.message.contains("hasn't come yet")
    wait(1h)
    reported(ann, tip, "2027-03-02", :failed)
    expect reported(ann, "no-such-tip", "2027-03-01", :failed) fails e and e.kind is :not_found
  })
}

test "a member who files one trip from several devices at once is counted once" with scenarios {
  play(() => {
    simulate(only: [], () => {
      (ann, bo) = (joined("ann"), joined("bo"))
      tip = posted(ann, "Ask at the gate")
      members = [copy ann, copy ann, copy ann, bo]
      call = filing(tip, "2027-02-01", :failed)
      replies = tasks.map_index(members.size, i => members[i].post_call(call))
      expect replies.count(reply => reply.contains("already reported")) == 2
      expect reports_on(ann, tip).map(it => it.member).sorted() == ["ann", "bo"]
    })
  })
}

test "nobody but its member can withdraw a report, not even an admin" with scenarios {
  play(() => {
    (ann, bo) = (joined("ann"), joined("bo"))
    tip = posted(ann, "Ask at the gate")
    withdrawing = Server.reports.withdraw(reported(bo, tip, "2027-02-01", :failed))
    for other in [ann, signed_in("admin")] {
      expect not reports_on(other, tip)[0].actions.has(:withdraw)
      expect other.send(withdrawing) fails e
        and e.message == "You can only withdraw your own reports."
    }

    bo.send(withdrawing)
    expect reports_on(bo, tip).is_empty()
    expect bo.send(withdrawing) fails e
      and e.message == "That report has been withdrawn or corrected."
    reported(bo, tip, "2027-02-01", :worked)
  })
}
