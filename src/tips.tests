import test_tabs { css }
import server/scenarios { TestClient, anonymous, kill, start }
import ./account { joined }
import ./board { board_titles }
import ./main { play }
import ./rows { Title }

pub fn worded(title: Title) -> Wording {
  Wording { title, details: "", topic: :lounges, airline: none, airport: none }
}

// Posts a tip, and returns its id.
pub fn posted(author: TestClient, title: Title) -> Text {
  author.send(Server.tips.post(worded(title)))
}

test "a tip is posted once, even if it's sent again after the server is killed" with scenarios {
  play(() => {
    ann = joined("ann")
    same_call = ann.with_header("idempotency-key", "k1")
    id = posted(same_call, "Ask at the gate")
    kill()
    start([])
    expect posted(same_call, "Ask at the gate") == id
    expect board_titles(ann) == ["Ask at the gate"]
    expect board_titles(anonymous()) fails e and e.kind is :signed_out
  })
}

test "a member posts a tip, after being told what's wrong with it" with scenarios, test_tabs {
  play(() => {
    tab = joined("ann").open_tab("/")
    tab.click("Post a tip")
    tab.type("The tip", "Ask at the gate")
    tab.type("Topic", "upgrades")
    tab.type("Airport", "L1R")
    tab.click("Post it")
    expect tab.is_visible("Use the airport's three letters, such as LHR.")
    tab.type("Airport", "lhr")
    tab.click("Post it")
    expect tab.texts(css("h1")) == ["Ask at the gate"]
    expect tab.texts(css(".tags > *")) == ["LHR", "Upgrades"]
  })
}
