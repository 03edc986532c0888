import test_tabs { css }
import server/scenarios { TestClient, anonymous, kill, start }
import ./account { joined, signed_in }
import ./board { board_titles }
import ./main { play }
import ./old_store { OldStore, play_next_day_on }
import ./reports { reported }
import ./rows { Title }
import ./takedowns
import ./tip_screen { report_by_form }

pub fn worded(title: Title) -> Wording {
  Wording { title, details: "", topic: :lounges, airline: none, airport: none }
}

// Posts a tip, and returns its id.
pub fn posted(author: TestClient, title: Title) -> Text {
  author.send(Server.tips.post(worded(title)))
}

test "a tip is posted once, even if it's sent again after the server is killed" with scenarios {
  play(() => {
    ann = joined("ann")
    same_call = ann.with_header("idempotency-key", "k1")
    id = posted(same_call, "Ask at the gate")
    kill()
    start([])
    expect posted(same_call, "Ask at the gate") == id
    expect board_titles(ann) == ["Ask at the gate"]
    expect board_titles(anonymous()) fails e and e.kind is :signed_out
  })
}

test "a member posts a tip, after being told what's wrong with it" with scenarios, test_tabs {
  play(() => {
    tab = joined("ann").open_tab("/")
    tab.click("Post a tip")
    tab.type("The tip", "Ask at the gate")
    tab.type("Topic", "upgrades")
    tab.type("Airport", "L1R")
    tab.click("Post it")
    expect tab.is_visible("Use the airport's three letters, such as LHR.")
    tab.type("Airport", "lhr")
    tab.click("Post it")
    expect tab.texts(css("h1")) == ["Ask at the gate"]
    expect tab.texts(css(".tags > *")) == ["LHR", "Upgrades"]
  })
}

test "an author rewords a tip, until someone else reports on it" with scenarios, test_tabs {
  play(() => {
    (ann, bo) = (joined("ann"), joined("bo"))
    tip = posted(ann, "Gate")
    reported(ann, tip, "2027-02-01", :worked)
    tab = ann.open_tab("/tips/{tip}")
    tab.click("Edit")
    tab.type("The tip", "Desk")
    tab.click("Save")
    expect tab.texts(css("h1")) == ["Desk"]

    tab.click("Edit")
    tab.type("The tip", "App")
    report_by_form(bo.open_tab("/tips/{tip}"), "2027-02-02", "It worked")
    tab.click("Save")
    expect tab.has_text(css("form"), "Others have reported on this tip as it's worded")
    tab.click("Cancel")
    expect tab.texts(css("h1")) == ["Desk"] and not tab.is_visible("Edit")
  })
}

test "nobody else rewords a tip, or reports on words that they haven't read" with scenarios {
  play(() => {
    (ann, bo) = (joined("ann"), joined("bo"))
    tip = posted(ann, "Gate")
    rewording = Server.tips.reword(tip, Edit.of(worded("Gate"), worded("Desk")))
    for other in [copy bo, signed_in("admin")] {
      expect other.send(rewording) fails e and e.message == "Only its author can edit a tip."
    }

    _ = ann.send(rewording)
    expect ann.send(rewording) fails e and e.code == "changed_elsewhere"
    expect reported(bo, tip, "2027-02-01", :worked) fails e
      and e.message.contains("just been reworded")
  })
}

// Some of these look blank, and the rest have a control character.
pub const illegible: [Str] = [
  "\u{200E}",
  "\u{3000} \u{200F}",
  "\u{3164}",
  "\u{2800}",
  "\u{FE0F}",
  "a\nb",
  "a\u{0}b",
  "a\u{85}",
]

test "a title or an airline that looks blank, or has a control character, is refused"
    with scenarios {
  play(() => {
    ann = joined("ann")
    tip = posted(ann, "Gate")
    for text in illegible {
      for (field, wording) in [
        ("title", worded(text)),
        ("airline", Wording { ..worded("Gate"), airline: text }),
      ] {
        expect ann.send(Server.tips.post(wording)) fails e and e.field == field
        expect ann.send(Server.tips.reword(tip, Edit.of(worded("Gate"), wording))) fails e
          and e.field == field
      }
    }

    expect board_titles(ann) == ["Gate"]
  })
}

test "a title in any script is kept as it was typed, and details and notes can have line breaks"
    with scenarios {
  play(() => {
    ann = joined("ann")
    for text in ["\u{2708}\u{FE0F}", "ラウンジ", "LHR\u{200E}"] {
      wording = Wording { ..worded(text), details: "a\nb", airline: text }
      tip = ann.send(Server.tips.post(wording))
      reported(ann, tip, "2027-02-01", :worked, "a\nb")
      expect ann.send(Server.tips.get(tip)).wording == wording and board_titles(ann).has(text)
    }
  })
}

test "an old tip with a blank-looking title can still be edited, reported on and taken down"
    with scenarios, test_tabs {
  (store, title, airline) =
    each((OldStore.few_rules, "\u{200E}", "\u{200E}"), (:odd_spellings, "\u{2800}", "\u{3164}"))
  play_next_day_on(store, () => {
    (bo, admin) = (signed_in("bo"), signed_in("admin"))
    tip = copy bo.send(Server.board.page(board.Filter {}, 1)).cards[0].id
    tab = bo.open_tab("/tips/{tip}/edit")
    tab.type("How it's done", "Ask nicely")
    tab.click("Save")
    expect tab.texts(css(".details")) == ["Ask nicely"]

    report_by_form(admin.open_tab("/tips/{tip}"), "2027-02-02", "It worked")
    admin.send(Server.takedowns.take_down(tip, calls.Seen.of(2), "Blank"))
    page = bo.send(Server.tips.get(tip))
    expect page.wording == Wording { ..worded(title), details: "Ask nicely", airline }
    expect page.reports.size == 1 and page.takedown is not none
  })
}

test "a blank-looking title or airline gets its message at the field" with scenarios, test_tabs {
  play(() => {
    ann = joined("ann")
    (address, button) = each(("/post", "Post it"), ("/tips/{posted(ann, "Gate")}/edit", "Save"))
    (tab, label) = (ann.open_tab(address), each("The tip", "Airline"))
    tab.type("The tip", "Desk")
    tab.type("Topic", "upgrades")
    tab.type(label, "\u{200E}")
    tab.click(button)
    expect tab.has_text(css("label + .field-error"), "Type something that can be seen")
    expect tab.attribute(label, "aria-invalid") == "true"
  })
}
