import calls { Seen }
import tasks
import test_tabs { css }
import server/scenarios { TestClient, checkpoint, kill, move_clock, start, wait }
import ./account { joined, signed_in }
import ./flags
import ./main { play }
import ./old_store { play_on }
import ./reports { filing, reported, reports_on }
import ./saved
import ./strikes
import ./takedowns { take_down_as }
import ./tip_screen { report_by_form }
import ./tips { posted, worded }

const no_more_reports = "You can file 50 reports a day, and you've reached that. You can go on at 00:00 UTC on 2027-03-02."

const no_more_tips =
  "You can post 10 tips a day, and you've reached that. You can go on at 00:00 UTC on 2027-03-02."

// Files that many reports, each for its own day in that year, and returns their ids.
fn flood(member: TestClient, tip: Str, count: Int, year: Int = 2026) -> ignorable List<Text> {
  first = time.Date.parse("{year}-01-01") else never
  List.filled_by(count, i => reported(member, tip, "{first.plus_days(i) else never}", :worked))
}

fn post_tips(member: TestClient, count: Int) -> ignorable List<Text> {
  List.filled_by(count, i => posted(member, "Tip {i}"))
}

fn wait_until(time_text: Str) {
  wait((time.parse(time_text) else never) - (Moment.checked_from_ms(checkpoint().at) else never))
}

test "a member files 50 reports and posts 10 tips in a day, and nothing gives one back"
    with scenarios {
  play(() => {
    (ed, bo, admin) = (joined("ed"), joined("bo"), signed_in("admin"))
    (gate, desk) = (posted(bo, "Gate"), posted(bo, "Desk"))
    ids = flood(ed, gate, 30)
    expect reported(ed, gate, "2027-04-01", :worked) fails e and e.field == "traveled_on"
    flood(ed, desk, 20)
    one_more = filing(desk, "2027-02-01", :failed)
    expect ed.send(one_more) fails e and e.message == no_more_reports

    ed.send(Server.reports.withdraw(ids[0]))
    admin.send(Server.strikes.strike(ids[1], "False"))
    ed.send(Server.saved.set(gate, true))
    ed.send(Server.flags.raise(bo.send(one_more), "False"))
    expect posted(ed, "\u{200E}") fails e and e.field == "title"
    mine = post_tips(ed, 10)
    take_down_as(ed, mine[0])
    take_down_as(admin, gate)
    kill()
    start([])
    wait_until("2027-03-01T23:59:59Z")
    expect ed.send(one_more) fails e and e.message == no_more_reports
    expect posted(ed, "One more") fails e and e.message == no_more_tips

    wait_until("2027-03-02T00:00:00Z")
    _ = ed.send(one_more)
    _ = posted(ed, "One more")
  })
}

test "an admin has the same limits, and withdrawing yesterday's report uses none of today's"
    with scenarios {
  play(() => {
    admin = signed_in("admin")
    tip = post_tips(admin, 10)[0]
    expect posted(admin, "One more") fails e and e.message == no_more_tips
    yesterdays = reported(admin, tip, "2027-02-01", :worked)
    move_clock(24h)
    admin.send(Server.reports.withdraw(yesterdays))
    flood(admin, tip, 50)
    expect reported(admin, tip, "2027-02-01", :worked) fails e
      and e.message.ends_with("2027-03-03.")
  })
}

test "what an older release took earlier in the day counts too" with scenarios {
  play_on(:few_rules, () => {
    bo = signed_in("bo")
    tip = post_tips(bo, 9)[0]
    flood(bo, tip, 49)
    expect posted(bo, "One more") fails e and e.message == no_more_tips
    expect reported(bo, tip, "2027-02-01", :worked) fails e and e.message == no_more_reports
  })
}

test "of several devices that send the day's last at once, just one gets through" with scenarios {
  play(() => {
    ed = joined("ed")
    tip = post_tips(ed, 9)[0]
    flood(ed, tip, 49)
    replies = simulate(
      only: [],
      () => tasks.map_index(
        6,
        i => ed.post_call(
          if i < 3 {
            filing(tip, "2027-02-0{i + 1}", :worked)
          } else {
            Server.tips.post(worded("Last"))
          }
        ),
      ),
    )

    statuses = replies.map(reply => reply.status())
    expect statuses[..3].sorted() == [200, 403, 403] and statuses[3..].sorted() == [200, 403, 403]
    expect reports_on(ed, tip).size == 50
  })
}

test "a form that's refused says when to go on, and keeps what was typed until then"
    with scenarios, test_tabs {
  play(() => {
    wait_until("2027-03-01T23:58:00Z")
    ed = joined("ed")
    tip = post_tips(ed, 10)[0]
    flood(ed, tip, 50)
    (reporting, posting) = (ed.open_tab("/tips/{tip}"), ed.open_tab("/post"))
    reporting.type("What happened?", "Turned away")
    report_by_form(reporting, "2027-02-01", "It failed")
    posting.type("The tip", "Ask twice")
    posting.type("Topic", "upgrades")
    posting.click("Post it")
    expect reporting.is_visible(no_more_reports) and posting.is_visible(no_more_tips)

    wait_until("2027-03-02T00:00:00Z")
    reporting.click("Add my report")
    posting.click("Post it")
    expect reporting.texts(css(".report .note")) == ["Turned away"]
    expect posting.texts(css("h1")) == ["Ask twice"]
  })
}
