import test_tabs { BrowserTab, css }
import server/scenarios { TestClient, wait }
import ./account { joined }
import ./crew { gather }
import ./main { play }
import ./reports { reported }
import ./tips { posted, worded }

pub fn board_titles(member: TestClient) -> List<Text> {
  member.send(Server.board.page(Filter {}, 1)).cards.map(card => Text(card.wording.title))
}

// Posts a tip of each status, in an order that's neither their rank nor its reverse.
fn open_full_board() -> BrowserTab {
  (ann, bo, cy) = (joined("ann"), joined("bo"), joined("cy"))
  praised = posted(ann, "Praised")
  for member in [copy ann, copy bo, copy cy] { reported(member, praised, "2025-05-01", :worked) }

  best = ann.send(Server.tips.post(Wording {
    ..worded("Best"),
    topic: :upgrades,
    airline: "Aeroméxico",
    airport: "mex",
  }))

  reported(cy, best, "2026-12-20", :failed)
  for member in [copy ann, copy bo] { reported(member, best, "2027-02-01", :worked) }
  reported(ann, best, "2026-04-30", :worked)
  reported(ann, best, "2026-03-31", :worked)

  for title, date in Map.of([("Dead", "2027-01-15"), ("Long dead", "2026-01-15")], it => it) {
    dead = posted(ann, title)
    for member in [copy bo, copy cy] { reported(member, dead, date, :failed) }
  }

  reported(bo, posted(ann, "Good"), "2026-12-03", :worked)
  reported(bo, posted(ann, "Doubted"), "2027-02-14", :failed)
  _ = posted(ann, "New")
  ann.open_tab("/")
}

test "the board ranks tips by recent success, and says how each is doing"
    with scenarios, test_tabs {
  play(() => {
    tab = open_full_board()
    expect tab.texts(css(".tip-title"))
      == ["Best", "Good", "Praised", "New", "Doubted", "Long dead", "Dead"]
    expect tab.texts(css(".rank")) == ["1", "2", "3", "4", "5", "6", "7"]
    expect tab.texts(css(".tip .sign"))
      == ["Working", "Working", "Unconfirmed", "Unconfirmed", "In doubt", "Dead", "Dead"]
    expect tab.texts(css(".health small"))[..5] == [
      "2 of 3 recent flyers",
      "1 of 1 recent flyer",
      "Last worked May 2025",
      "No reports yet",
      "Since Feb 14, 2027",
    ]
    expect tab.texts(css(".statuses button"))
      == ["All 7", "Working 2", "Back 0", "Hit or miss 0", "Unconfirmed 2", "In doubt 1", "Dead 2"]
    expect tab.texts(css(".departed a")) == ["Dead", "Long dead"]
  })
}

test "a tip's small timeline has a bar for each of the last twelve months"
    with scenarios, test_tabs {
  play(() => {
    tab = open_full_board()
    tab.type("Search", "best")
    expect tab.attribute(css(".months"), "aria-label") == "Last 12 months: 3 worked, 1 failed"
    expect tab.attribute(css(".months .worked[x='1']"), "height") == "6"    // April
    expect tab.attribute(css(".months .failed[x='65']"), "height") == "6"   // December
    expect tab.attribute(css(".months .worked[x='81']"), "height") == "12"  // February
  })
}

test "a tip sinks once its successes are no longer recent" with scenarios {
  play(() => {
    (ann, bo) = (joined("ann"), joined("bo"))
    (older, newer) = (posted(ann, "Older"), posted(ann, "Newer"))
    reported(ann, newer, "2027-02-01", :worked)
    for member in [copy ann, bo] { reported(member, older, "2026-12-02", :worked) }
    expect board_titles(ann) == ["Older", "Newer"]
    wait(24h)
    expect board_titles(ann) == ["Newer", "Older"]
  })
}

test "a member narrows the board by words, topic and status" with scenarios, test_tabs {
  play(() => {
    tab = open_full_board()
    tab.click("Dead 2")
    tab.reload()
    expect tab.texts(css(".tip-title")) == ["Long dead", "Dead"]
    tab.type("Topic", "upgrades")
    expect tab.texts(css(".statuses button"))[..2] == ["All 1", "Working 1"]
    tab.click("Show them all")
    tab.type("Search", "MEX aeromexico")
    expect tab.texts(css(".tip-title")) == ["Best"]
  })
}

test "the four latest deaths follow the topic filter, but not the status filter"
    with scenarios, test_tabs {
  play(() => {
    var crew = gather()
    for (title, days) in [("A", 30), ("B", 10), ("C", 50), ("D", 20), ("E", 40)] {
      topic: Topic = if title == "C" { :upgrades } else { :lounges }
      crew.tip = crew.member("ann").send(Server.tips.post(Wording { ..worded(title), topic }))
      crew.fly("bo-{days} cy-{days}")
    }

    tab = crew.member("sam").open_tab("/")
    expect tab.texts(css(".departed a")) == ["B", "D", "A", "E"]
    tab.click("Working 0")
    expect tab.count(css(".tip")) == 0 and tab.texts(css(".departed a")) == ["B", "D", "A", "E"]
    tab.type("Topic", "upgrades")
    expect tab.texts(css(".departed a")) == ["C"]
  })
}

test "the second page goes on from the first, and a search starts over" with scenarios, test_tabs {
  play(() => {
    ann = joined("ann")
    tab = ann.open_tab("/")
    expect tab.has_text(css(".empty"), "There are no tips yet.")
    authors = [copy ann, joined("bo"), joined("cy")]
    for number in 1..=22 { _ = posted(authors[number % 3], "Tip {number}") }
    tab.visit(each("/?page=2", "/?page=99"))
    expect tab.texts(css(".tip-title")) == ["Tip 2", "Tip 1"]
    expect tab.texts(css(".rank")) == ["21", "22"]
    tab.type("Search", "tip")
    expect tab.count(css(".tip")) == 20
  })
}

test "a whole page of text that's pasted into the search just finds nothing"
    with scenarios, test_tabs {
  play(() => {
    tab = joined("ann").open_tab("/")
    tab.type("Search", "é".repeat(1_000))
    expect tab.has_text(css(".empty"), "No tip matches that.")
  })
}
