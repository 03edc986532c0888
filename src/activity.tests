import calls { Seen }
import test_tabs { css }
import server/scenarios
import ./account { joined, signed_in }
import ./main { play }
import ./reports { reported }
import ./strikes
import ./takedowns
import ./tips { posted }

test "a logbook has only its member's reports and tips, even those taken down"
    with scenarios, test_tabs {
  play(() => {
    (ann, bo, admin) = (joined("ann"), joined("bo"), signed_in("admin"))
    tab = ann.open_tab("/logbook")
    expect tab.has_text(css(".empty"), "After a trip")
    tab.click("Your tips")
    expect tab.has_text(css(".empty"), "You have no tips")

    (gate, spam, desk) = (posted(ann, "Gate"), posted(ann, "Spam"), posted(bo, "Desk"))
    reported(bo, gate, "2027-02-15", :worked)
    admin.send(Server.strikes.strike(reported(ann, desk, "2027-01-01", :failed), "No flight"))
    reported(ann, spam, "2027-02-01", :worked)
    admin.send(Server.takedowns.take_down(spam, Seen.of(1), "Spam"))
    tab.reload()
    expect tab.texts(css(".tip-title")) == ["Gate"] and tab.texts(css(".gone a")) == ["Spam"]
    tab.click("Your reports")
    expect tab.texts(css("tbody td")) == [
      "Spam", "Feb 1, 2027", "Worked", "Counted", "Withdraw", "Desk", "Jan 1, 2027", "Failed",
      "Struck: No flight", "",
    ]

    tab.click("Withdraw your report for Feb 1, 2027")
    tab.click(css("dialog button", text: "Withdraw"))
    expect tab.texts(css("tbody a")) == ["Desk"]
  })
}
