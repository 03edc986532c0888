// Opens Moderation on the built server, after each kind of flood of reports.
import server/members { PasswordHash }
import server/saved_state { Tx }
import /src/rows { Ruling }
import ./large/filling { Unruled, add_member, add_report, add_tip }
import ./large/serving { Caller, check }

type Author = mo | max  // Mo is a moderator.
type Filer = author | crowd
type Takedown = on_board | by_author | by_admin
type Fate = struck | flagged

data Flood { author: Author, filer: Filer, takedown: Takedown, fate: Fate }

fn Flood.size(self) -> Int {
  if @filer is :crowd { 10_000 } else { 7_000 }
}

// Besides the flood, Ann has flagged a report of Bo's on her own tip.
fn Flood.add_rows(self, edit db: Unruled, edit tx: Tx, password: PasswordHash) {
  admin = add_member(edit db, edit tx, password, "admin", :admin)
  mo = add_member(edit db, edit tx, password, "mo", :moderator)
  max = add_member(edit db, edit tx, password, "max")
  ann = add_member(edit db, edit tx, password, "ann")
  bo = add_member(edit db, edit tx, password, "bo")
  doubted = add_report(edit db, edit tx, add_tip(edit db, edit tx, ann, "Desk"), bo, 1, :failed)
  db.flags.put((doubted, ann), "False")

  author = if @author is :mo { mo } else { max }
  by_admin = Ruling { by: admin, reason: "False", at: tx.now }
  tip = add_tip(edit db, edit tx, author, "Gate", takedown: match @takedown {
    :on_board => none
    :by_author => Ruling { ..by_admin, by: author }
    :by_admin => by_admin
  })

  var filers = List<Text>()
  match @filer {
    :author => filers.push(author)
    :crowd => for i in 0..200 {
      filers.push(add_member(edit db, edit tx, password, "flyer{i}"))
    }
  }

  for filer in filers {
    for days_ago in 0..@size() / filers.size {
      strike = if @fate is :struck { some(by_admin) } else { none }
      id = add_report(edit db, edit tx, tip, filer, days_ago, :worked, strike: strike)
      if @fate is :flagged { db.flags.put((id, ann), "False") }
    }
  }
}

// These are the calls of the screen and its tabs whose work a flood adds to.
fn open_moderation(flood: Flood, viewer: Caller) {
  struck = viewer.call("/_calls/strikes/list")
  flagged = viewer.call("/_calls/flags/queue")
  taken_down = viewer.call("/_calls/takedowns/list")
  masthead = viewer.call("/_calls/masthead/get")
  time = struck.time + flagged.time + taken_down.time + masthead.time
  Console.print("{flood} for {viewer.name}: {time}")

  sees_flags = flood.fate is :flagged and viewer.name != flood.author.name
  check(struck.rows().size == flood.size() * Int(flood.fate is :struck), "each strike is listed")
  check(flagged.rows().size == 1 + flood.size() * Int(sees_flags), "each flag is listed")
  check(flagged.rows().any(row => row.get("title")?.as_text() == "Desk"), "Ann's flag is listed")
  check(taken_down.rows().size == Int(flood.takedown is not :on_board), "each takedown is listed")
  for answer in [struck, flagged, taken_down, masthead] {
    check(answer.time < 1s, "each call takes under a second")
  }
}

fn main() {
  var floods = List<Flood>()
  for author in Author.all {
    for filer in Filer.all {
      for takedown in Takedown.all {
        for fate in Fate.all { floods.push(Flood { author, filer, takedown, fate }) }
      }
    }
  }

  for at, flood in floods {
    folder: Path = "flood-{at}"
    filling.fill(folder, (db, tx, password) => flood.add_rows(edit db, edit tx, password))
    serving.serve(folder, "server.log", () => {
      for name in ["admin", "mo"] { open_moderation(flood, serving.sign_in(name)) }
    })
  }
}
