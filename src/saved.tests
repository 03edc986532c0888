import test_tabs { css }
import server/scenarios { TestClient, becomes_true, kill, start, wait }
import ./account { joined }
import ./crew { gather, nine_failures }
import ./main { play }
import ./reports { reported }
import ./tips { posted }

pub fn saved_titles(member: TestClient) -> List<Text> {
  member.send(Server.saved.list()).cards.map(card => Text(card.wording.title))
}

test "a saved list flags a tip once it's dead, and not while it's in doubt"
    with scenarios, test_tabs {
  play(() => {
    (ann, bo, cy) = (joined("ann"), joined("bo"), joined("cy"))
    (gate, _, _, unsaved) =
      (posted(bo, "Gate"), posted(bo, "Desk"), posted(bo, "App"), posted(bo, "Other"))
    tab = ann.open_tab("/")
    for title in ["Gate", "Desk", "App"] { tab.click("Save {title}") }
    tab.reload()
    expect tab.count(css(".save[aria-pressed=true]")) == 3
    expect tab.attribute("Save Other", "aria-pressed") == "false"
    tab.click("Saved")
    expect tab.texts(css(".living .tip-title")) == ["App", "Desk", "Gate"]

    for tip in [copy gate, copy unsaved] { reported(bo, tip, "2027-02-01", :failed) }
    expect becomes_true(15s, () => tab.texts(css(".living .tip-title")) == ["Gate", "App", "Desk"])
    expect tab.count(css(".died")) == 0

    for tip in [gate, unsaved] { reported(cy, tip, "2027-02-03", :failed) }
    expect becomes_true(15s, () => tab.is_visible("1 tip has stopped working"))
    expect tab.texts(css(".died .tip-title, .died small")) == ["Gate", "Since Feb 1, 2027"]
    tab.click("Save Gate")
    expect tab.texts(css(".tip-title")) == ["App", "Desk"]
    expect saved_titles(bo).is_empty()
  })
}

test "a saved list goes dead, in doubt, hit or miss, and then the rest" with scenarios {
  play(() => {
    var crew = gather()
    for (title, trips) in [
      ("Dead", "bo-2 cy-1"),
      ("In doubt", "bo-1"),
      ("Hit or miss", "bo-2 cy-2 ed+1 ed+0"),
      ("Back", "{nine_failures} ed+3 bo+2 cy+1"),
      ("Working", "bo+1"),
    ] {
      crew.tip = posted(crew.member("ann"), title)
      crew.save("sam")
      crew.fly(trips)
      expect crew.status().starts_with(title)
    }

    expect saved_titles(crew.member("sam"))
      == ["Dead", "In doubt", "Hit or miss", "Working", "Back", "Gate"]
  })
}

test "a save shows at once, and goes back if the server can't be reached"
    with scenarios, test_tabs {
  play(() => {
    ann = joined("ann")
    tab = ann.open_tab("/tips/{posted(ann, "Gate")}")
    tab.set_network(:offline)
    tab.click("Save Gate")
    expect tab.attribute("Save Gate", "aria-pressed") == "true"
    wait(1m)
    expect tab.attribute("Save Gate", "aria-pressed") == "false"
    tab.set_network(:ok)
    tab.click("Save Gate")
    tab.reload()
    expect tab.attribute("Save Gate", "aria-pressed") == "true"
  })
}

test "saving twice is the same as saving once, and lasts through a restart" with scenarios {
  play(() => {
    ann = joined("ann")
    tip = posted(ann, "Gate")
    for _ in 0..2 { ann.send(Server.saved.set(tip, true)) }
    expect ann.send(Server.saved.set("no-such-tip", true)) fails e and e.kind is :not_found
    kill()
    start([])
    expect saved_titles(ann) == ["Gate"]
  })
}
