// These read a tip's screen back, and compare it with answers that were worked out by hand.
import test_tabs { BrowserTab, css }
import server/scenarios { becomes_true, wait }
import ./account { joined }
import ./crew { gather }
import ./main { play }
import ./reports { reported, reports_on }
import ./saved
import ./tips { posted }

pub fn report_by_form(tab: BrowserTab, date: Str, outcome: Str) {
  tab.click(outcome)
  tab.type("Travel date", date)
  tab.click("Add my report")
}

fn answer(tab: BrowserTab) -> Text { tab.texts(css(".answer h2")).join("") }

test "a tip goes from untried to working, in doubt and dead, and back" with scenarios, test_tabs {
  play(() => {
    (ann, bo) = (joined("ann"), joined("bo"))
    address = "/tips/{posted(ann, "Ask at the gate")}"
    (anns, bos) = (ann.open_tab(address), bo.open_tab(address))
    expect answer(anns) == "Nobody has tried it yet."
    report_by_form(anns, "2026-06-01", "It worked")
    expect answer(anns) == "Nobody has tried it lately."
    report_by_form(anns, "2027-01-05", "It worked")
    expect answer(anns) == "Yes, it still works."
    report_by_form(anns, "2027-02-20", "It failed")
    expect answer(anns) == "It may have stopped working on February 20, 2027."

    report_by_form(bos, "2027-02-10", "It failed")
    expect becomes_true(15s, () => answer(anns) == "No. It stopped working on February 10, 2027.")
    expect not anns.is_visible("Withdraw your report for Feb 10, 2027")
    bos.click("Withdraw your report for Feb 10, 2027")
    bos.click(css("dialog button", text: "Withdraw"))
    expect answer(bos) == "It may have stopped working on February 20, 2027."
  })
}

test "the figures and the list are split at the turning point" with scenarios, test_tabs {
  play(() => {
    (ann, bo, cy) = (joined("ann"), joined("bo"), joined("cy"))
    tip = posted(ann, "Ask at the gate")
    reported(cy, tip, "2027-01-10", :failed)
    reported(bo, tip, "2027-01-10", :failed)
    reported(ann, tip, "2027-01-20", :worked)
    reported(bo, tip, "2026-03-01", :failed)
    for date in ["2026-05-01", "2026-08-01"] { reported(ann, tip, date, :worked) }
    for member in [bo, cy] { reported(member, tip, "2027-02-02", :failed) }

    tab = ann.open_tab("/tips/{tip}")
    expect tab.texts(css(".figures dt"))
      == ["Before Jan 10, 2027", "From then on", "Last 90 days", "Last worked"]
    expect tab.texts(css(".figures dd")) == [
      "Worked on 2 of 3 trips",
      "Worked on 1 of 5 trips",
      "Worked for 1 of 3 flyers",
      "Jan 20, 2027",
    ]
    expect tab.texts(css(".report .date, .turn"))[3..7]
      == ["Jan 10, 2027", "Jan 10, 2027", "Turning point", "Aug 1, 2026"]
    expect tab.texts(css(".who"))[2] == "Worked for ann"
  })
}

// The first trip is 300 days before today, so with its margins the axis is 320 days long.
test "the timeline puts each trip at its date, and shows how every date fits"
    with scenarios, test_tabs {
  play(() => {
    (ann, bo) = (joined("ann"), joined("bo"))
    tip = posted(ann, "Ask at the gate")
    for date in ["2026-05-05", "2026-07-14", "2027-01-10"] { reported(ann, tip, date, :worked) }
    for date in ["2026-06-04", "2026-10-02"] { reported(bo, tip, date, :failed) }
    reported(ann, tip, "2026-10-02", :failed)

    tab = ann.open_tab("/tips/{tip}")
    expect tab.count(css(".dot.worked")) == 3 and tab.count(css(".dot.failed")) == 3
    expect tab.attribute(css(".turn-line"), "x1") == "50.00%"
    expect tab.attribute(css(".since"), "width") == "50.00%"
    expect tab.texts(css(".turn-label")) == ["Oct 2, 2026"]

    (late_success, early_failure) = (css(".dot.worked.wrong"), css(".dot.failed.wrong"))
    expect tab.attribute(late_success, "cx") == "81.25%"
      and tab.attribute(early_failure, "cx") == "12.50%"
    expect tab.attribute(early_failure, "data-tip") == "Jun 4, 2026: failed for bo"
    expect tab.attribute(css(".axis"), "y1") == "71"
    expect tab.attribute(late_success, "cy") == "56" and tab.attribute(early_failure, "cy") == "86"

    tab.click("Why this date?")
    expect tab.is_visible("Stopping on Oct 2, 2026 leaves 2 reports on the wrong side.")
    expect tab.count(css(".step")) == 6
    for at, wrong in [3, 2, 3, 2, 4, 3] {
      expect (tab.attribute(css(".step:nth-child({at + 1})"), "data-tip") else "").contains(
        "leaves {wrong} "
      )
    }
  })
}

// As above, the axis is 320 days long, and begins 310 days ago.
test "the timeline of a tip that's back is only shaded until then" with scenarios, test_tabs {
  play(() => {
    var crew = gather()
    crew.fly("ann+300 ann-230 bo-230 cy-230 di+190 ann-150 bo-150 cy-150 di+150 ed+70 bo+30")
    tab = crew.member("sam").open_tab("/tips/{crew.tip}")
    expect tab.count(css(".back-line")) == 0 and tab.count(css(".dot.wrong")) == 4

    crew.fly("cy+30")
    tab.reload()
    expect tab.texts(css(".turn-label, .back-label")) == ["Jul 14, 2026", "Back Dec 21, 2026"]
    expect tab.attribute(css(".back-line"), "x1") == "75.00%"
    expect tab.attribute(css(".since"), "x") == "25.00%"
      and tab.attribute(css(".since"), "width") == "50.00%"

    // Di's successes came before the failures were over.
    expect tab.count(css(".dot.wrong")) == 2
      and tab.count(css(".dot.wrong[data-tip$='for di']")) == 2
    tab.click("Why this date?")
    expect tab.has_text(
      css(".fit p"),
      "leaves 5 reports on the wrong side. That counts the successes since it came back",
    )
  })
}

test "the keyboard can find out how every other date fits" with scenarios, test_tabs {
  play(() => {
    ann = joined("ann")
    tip = posted(ann, "Ask at the gate")
    for date in ["2026-05-05", "2026-07-14"] { reported(ann, tip, date, :worked) }
    reported(ann, tip, "2026-10-02", :failed)

    tab = ann.open_tab("/tips/{tip}")
    tab.click("Why this date?")
    expect tab.is_visible("Stopping on Oct 2, 2026 leaves 0 reports on the wrong side.")
    tab.press_in("Try another date", "right")
    expect tab.is_visible("Not stopping at all leaves 1 report on the wrong side.")
    tab.press_in("Try another date", "home")
    expect tab.is_visible("Stopping on May 5, 2026 leaves 2 reports on the wrong side.")
  })
}

// A dot only repeats its row in the list, and the bars have a slider.
test "no screen has a tooltip that the keyboard can't reach" with scenarios, test_tabs {
  play(() => {
    ann = joined("ann")
    tip = posted(ann, "Ask at the gate")
    reported(ann, tip, "2027-01-10", :worked)
    ann.send(Server.saved.set(tip, true))
    tab = ann.open_tab(each("/", "/saved", "/logbook?show=tips", "/tips/{tip}"))
    expect tab.count(css("[data-tip]")) > 0
    expect tab.count(css("[data-tip]:not(a, button, [tabindex], .dot, .step)")) == 0
  })
}

test "a report for tomorrow, or for the same day again, is explained" with scenarios, test_tabs {
  play(() => {
    ann = joined("ann")
    tab = ann.open_tab("/tips/{posted(ann, "Ask at the gate")}")
    report_by_form(tab, "2027-03-02", "It worked")
    expect tab.is_visible("That day hasn't come yet. Report back once you've flown.")
    report_by_form(tab, "0027-03-01", "It worked")
    expect tab.is_visible("Enter the year in full.")
    report_by_form(tab, "1999-12-31", "It worked")
    expect tab.is_visible("Choose a date from the year 2000 on.")
    report_by_form(tab, "2027-03-01", "It worked")
    report_by_form(tab, "2027-03-01", "It failed")
    expect tab.is_visible("You've already reported on this tip for that day.")
  })
}

test "a report is filed once, whatever the network does" with scenarios, test_tabs {
  play(() => {
    ann = joined("ann")
    tip = posted(ann, "Ask at the gate")
    tab = ann.open_tab("/tips/{tip}")
    tab.set_network(each(:lost_request(1), :lost_reply(1), :repeat(5s)))
    report_by_form(tab, "2027-02-01", "It failed")
    wait(45s)
    expect reports_on(ann, tip).size == 1 and tab.value("Travel date") == ""
  })
}

test "a long list of reports starts with the latest, and the rest are a press away"
    with scenarios, test_tabs {
  play(() => {
    ann = joined("ann")
    tip = posted(ann, "Ask at the gate")
    for day in 1..=31 { reported(ann, tip, "2027-01-{day.zero_pad(2)}", :worked) }
    tab = ann.open_tab("/tips/{tip}")
    expect tab.count(css(".dot")) == 31 and tab.texts(css(".report .date")).last() == "Jan 2, 2027"
    tab.click("Show earlier trips (1)")
    expect tab.texts(css(".report .date")).last() == "Jan 1, 2027"
  })
}
