import test_tabs { css }
import server/scenarios
import ./account { joined, signed_in }
import ./main { play }
import ./people { invited }
import ./reports { reported, reports_on }
import ./strikes
import ./tips { posted }

test "members flag reports, and a moderator strikes one and lets one stand"
    with scenarios, test_tabs {
  play(() => {
    (ann, bo, cy) = (joined("ann"), joined("bo"), joined("cy"))
    tip = posted(ann, "Gate")
    cy.send(Server.flags.raise(reported(bo, tip, "2027-01-05", :worked), "Too lucky"))
    cy.send(Server.flags.raise(reported(bo, tip, "2027-02-01", :failed), "No such flight"))
    anns = ann.open_tab("/tips/{tip}")
    anns.click("Flag bo's report for Feb 1, 2027")
    anns.type("Reason", "It was closed")
    anns.click("Flag it")
    expect anns.count(css(".flag-sent")) == 1 and not anns.is_visible("Moderation")

    desk = signed_in("admin").open_tab("/")
    desk.click("Moderation 2")
    expect desk.texts(css(".claimed"))
      == ["Failed for bo on Feb 1, 2027", "Worked for bo on Jan 5, 2027"]
    expect desk.texts(css(".flags li"))
      == ["ann: It was closed", "cy: No such flight", "cy: Too lucky"]
    desk.click("Let bo's report for Jan 5, 2027 stand")
    desk.click("Strike bo's report for Feb 1, 2027")
    desk.type("Reason", "Made up")
    desk.click("Strike it")
    expect desk.has_text(css(".empty"), "Nothing is flagged.") and desk.is_visible("Moderation")
    expect reports_on(ann, tip).map(it => it.strike is none) == [false, true]
    desk.click("Struck reports")
    expect desk.texts(css("tbody td"))[..5] == ["Gate", "bo", "Feb 1, 2027", "Made up", "Admin"]
    expect desk.count(css("tbody tr")) == 1
  })
}

test "only another moderator sees or dismisses the flags on a report" with scenarios {
  play(() => {
    (ann, admin, (mo, _)) = (joined("ann"), signed_in("admin"), invited("mo", :moderator))
    id = reported(mo, posted(ann, "Gate"), "2027-02-01", :failed)
    expect mo.send(Server.flags.raise(id, "Oops")) fails e and e.kind is :forbidden
    ann.send(Server.flags.raise(id, "False"))
    expect ann.send(Server.flags.queue()) fails e and e.kind is :forbidden
    expect ann.send(Server.strikes.list()) fails e and e.kind is :forbidden
    expect mo.send(Server.flags.queue()).is_empty()
    dismissing = Server.flags.dismiss(id, Seen.of(admin.send(Server.flags.queue())[0].flags))
    for other in [ann, mo] {
      expect other.send(dismissing) fails e and e.kind is :forbidden
    }

    admin.send(dismissing)
  })
}

test "a flag that came in meanwhile isn't dismissed unread, and flags go with their report"
    with scenarios {
  play(() => {
    (ann, bo, cy, admin) = (joined("ann"), joined("bo"), joined("cy"), signed_in("admin"))
    id = reported(bo, posted(ann, "Gate"), "2027-02-01", :failed)
    ann.send(Server.flags.raise(id, "False"))
    dismissing = Server.flags.dismiss(id, Seen.of(admin.send(Server.flags.queue())[0].flags))
    cy.send(Server.flags.raise(id, "I was there"))
    expect admin.send(dismissing) fails e and e.code == "changed_elsewhere"
    bo.send(Server.reports.withdraw(id))
    expect admin.send(Server.flags.queue()).is_empty()
    expect admin.send(dismissing) fails e
      and e.message == "That report has been withdrawn or corrected."
  })
}

// Struck reports only pile up, so no screen that waits for all of them can be sure to open.
test "Moderation opens without the struck reports, and fetches those for their own tab"
    with scenarios, test_tabs {
  play(() => {
    (ann, bo, admin) = (joined("ann"), joined("bo"), signed_in("admin"))
    tip = posted(ann, "Gate")
    admin.send(Server.strikes.strike(reported(bo, tip, "2027-01-05", :worked), "Made up"))
    ann.send(Server.flags.raise(reported(bo, tip, "2027-02-01", :failed), "No such flight"))
    desk = admin.open_tab("/moderation")
    expect desk.texts(css(".flags li")) == ["ann: No such flight"]
    desk.click("Tips taken down")
    expect not desk.received_text().contains("Made up")
    desk.click("Struck reports")
    expect desk.received_text().contains("Made up")
    desk.reload()
    expect desk.texts(css("tbody td"))[..4] == ["Gate", "bo", "Jan 5, 2027", "Made up"]
  })
}
