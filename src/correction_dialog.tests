// The form that corrects a report, on the tip's screen and in the Logbook.
import test_tabs { BrowserTab, css }
import server/scenarios { becomes_true, wait }
import ./account { signed_in }
import ./corrections { dead_tip, gone, is_as_dead, reports_by }
import ./crew { Crew, gather }
import ./flags
import ./main { play }
import ./takedowns { put_back_as, take_down_as }

// Ed flew 8 days ago, and Di 9.
const eds_button = "Correct your report for Feb 21, 2027"
const dis_button = "Correct your report for Feb 20, 2027"

// Presses that button on the tip's screen, or in the Logbook.
fn open_form(edit crew: Crew, name: Str, button: Str, in_logbook: Bool) -> BrowserTab {
  tab = crew.member(name).open_tab(if in_logbook { "/logbook" } else { "/tips/{crew.tip}" })
  tab.click(button)
  tab
}

fn field(name: Str) -> Text { css("dialog [name={name}]") }

// The date, the outcome and the note that are in the form.
fn typed(tab: BrowserTab) -> List<Text> {
  [
    tab.value(field("traveled_on")),
    ["worked", "failed"].filter(it => tab.is_checked(css("dialog [value={it}]"))).join(" "),
    tab.value(field("note")),
  ]
}

fn notes_by(edit crew: Crew, name: Str) -> List<Text> {
  reports_by(edit crew, name).map(it => Text(it.story.note))
}

test "the form opens with the report filled in, and saving mends a typo" with scenarios, test_tabs {
  play(() => {
    var crew = dead_tip()
    tab = open_form(edit crew, "ed", eds_button, in_logbook: each(false, true))
    expect typed(tab) == ["2027-02-21", "failed", "Termnal 3"]
    tab.type(field("note"), "Terminal 3")
    tab.set_network(each(:ok, :lost_reply(1)))
    tab.click("Save")
    expect becomes_true(15s, () => tab.is_visible("Your report has been corrected."))
    expect tab.count(css("dialog")) == 0

    tab.visit("/tips/{crew.tip}")
    expect tab.count(css(".report")) == 5 and tab.texts(css(".report .note")) == ["Terminal 3"]
    expect tab.count(css("button", text: "Correct")) == 1 and is_as_dead(edit crew)
  })
}

test "a date is corrected from the Logbook" with scenarios, test_tabs {
  play(() => {
    var crew = dead_tip()
    tab = open_form(edit crew, "di", dis_button, in_logbook: true)
    tab.type("Travel date", "2027-02-17")
    tab.click("Save")
    expect tab.texts(css("tbody td"))[..4] == ["Gate", "Feb 17, 2027", "Failed", "Counted"]
    expect tab.count(css("tbody tr")) == 1 and is_as_dead(edit crew, days: 12)
  })
}

test "an outcome is corrected, and the form for a new report is left alone"
    with scenarios, test_tabs {
  play(() => {
    var crew = gather()
    crew.fly("ann+30 bo+29 cy+28 di-9 ed+8")
    tab = crew.member("ed").open_tab("/tips/{crew.tip}")
    tab.type("What happened?", "Another trip")
    tab.click(eds_button)
    expect typed(tab) == ["2027-02-21", "worked", ""]
    tab.click(css("dialog [value=failed]"))
    tab.click("Save")
    expect tab.is_visible("No. It stopped working on February 20, 2027.")
    expect tab.value("What happened?") == "Another trip"
    expect not tab.is_checked("It worked") and not tab.is_checked("It failed")
  })
}

test "a refusal says why, and the form keeps what was typed" with scenarios, test_tabs {
  play(() => {
    var crew = dead_tip()
    before = reports_by(edit crew, "ed")
    (date, note, reason) = each(
      ("1999-12-31", Text("Gate 4"), "Choose a date from the year 2000 on."),
      ("2027-02-22", "x".repeat(501), "Keep the note to 500 characters."),
      ("2027-03-03", Text("Gate 4"), "That day hasn't come yet. Report back once you've flown."),
    )

    tab = open_form(edit crew, "ed", eds_button, in_logbook: false)
    tab.type(field("traveled_on"), date)
    tab.type(field("note"), note)
    tab.click("Save")
    expect tab.texts(css("dialog .field-error")) == [reason]
    expect typed(tab) == [date, "failed", note] and reports_by(edit crew, "ed") == before
  })
}

test "nobody else is shown a Correct button" with scenarios, test_tabs {
  play(() => {
    var crew = dead_tip()
    (bos, admins) = (
      crew.member("bo").open_tab("/tips/{crew.tip}"),
      signed_in("admin").open_tab("/tips/{crew.tip}"),
    )
    expect bos.is_visible("Correct your report for Jan 31, 2027")
    expect bos.count(css("button", text: "Correct")) == 1
    expect admins.count(css(".report")) == 5 and admins.count(css("button", text: "Correct")) == 0
  })
}

test "a correction is refused while the tip is down, and the same form works once it's back"
    with scenarios, test_tabs {
  play(() => {
    var crew = dead_tip()
    admin = signed_in("admin")
    tab = open_form(edit crew, "ed", eds_button, in_logbook: each(false, true))
    tab.type(field("note"), "Terminal 3")
    take_down_as(admin, crew.tip)
    wait(each(0s, 1m))  // The screen hears of it in the longer wait.
    tab.click("Save")
    expect tab.texts(css("dialog .form-error")) == ["This tip has been taken down."]
    put_back_as(admin, crew.tip)
    expect notes_by(edit crew, "ed") == ["Termnal 3"]
    tab.click("Save")
    expect notes_by(edit crew, "ed") == ["Terminal 3"] and is_as_dead(edit crew)
  })
}

test "a second tab can't save over a correction" with scenarios, test_tabs {
  play(() => {
    var crew = dead_tip()
    first = open_form(edit crew, "ed", eds_button, in_logbook: false)
    second = open_form(edit crew, "ed", eds_button, in_logbook: each(false, true))
    second.type(field("note"), "Gate 5")
    first.type(field("note"), "Gate 4")
    first.click("Save")
    wait(each(0s, 1m))
    second.click("Save")
    expect second.texts(css("dialog .form-error")) == [gone] and typed(second)[2] == "Gate 5"
    expect notes_by(edit crew, "ed") == ["Gate 4"]
    second.click("Cancel")
    expect becomes_true(15s, () => second.is_visible(eds_button))
    second.click(eds_button)
    expect typed(second)[2] == "Gate 4"
  })
}

test "a correction can't bring back a report that was withdrawn meanwhile"
    with scenarios, test_tabs {
  play(() => {
    var crew = dead_tip()
    tab = open_form(edit crew, "di", dis_button, in_logbook: each(false, true))
    other = crew.member("di").open_tab("/logbook")
    other.click("Withdraw your report for Feb 20, 2027")
    other.click(css("dialog button", text: "Withdraw"))
    wait(each(0s, 1m))
    tab.type(field("note"), "Gate 4")
    tab.click("Save")
    expect tab.texts(css("dialog .form-error")) == [gone] and typed(tab)[2] == "Gate 4"
    expect reports_by(edit crew, "di").is_empty()
  })
}

test "cancelling, leaving or saving with nothing changed does nothing" with scenarios, test_tabs {
  play(() => {
    var crew = dead_tip()
    (before, admin) = (reports_by(edit crew, "ed"), signed_in("admin"))
    crew.member("bo").send(Server.flags.raise(before[0].id, "False"))
    tab = crew.member("ed").open_tab("/logbook")
    tab.click("Gate")
    tab.click(eds_button)
    way = each(0..4)
    if way > 0 { tab.type(field("note"), "Gate 4") }
    match way {
      0 => tab.click("Save")
      1 => tab.click("Cancel")
      2 => tab.press("escape")
      else => tab.back()
    }

    expect tab.count(css("dialog")) == 0 and not tab.is_visible("Your report has been corrected.")
    expect reports_by(edit crew, "ed") == before and admin.send(Server.flags.queue()).size == 1

    tab.click(eds_button)
    expect typed(tab) == ["2027-02-21", "failed", "Termnal 3"]
    tab.type(field("traveled_on"), "2027-02-22")
    tab.click("Save")
    expect admin.send(Server.flags.queue()).is_empty()
  })
}
