// A board on which striking all of Max's reports is news to 20,000 savers.
import json
import tasks
import time
import server/members { PasswordHash }
import server/private_rows { Private }
import server/saved_state { Tx }
import /src/rows { Deaths, Save, SavedList }
import ./filling { Unruled, add_member, add_report, add_tip }
import ./serving { Caller, check }

pub const saver_count = 20_000
const tip_count = 1_000
const changed_count = 750  // The strike changes the first tips.

// What the strike does to each of those, where a saver's page hears of it, and how its mail ends.
pub table News | status: Str | list: Url                 | subject: Str {
  death        | "dead"      | "/_calls/warnings/list"   | "has stopped working"
  recovery     | "working"   | "/_calls/recoveries/list" | "is working again"
}

fn saves_of(saver: Int) -> List<Int> { List.filled_by(20, i => (saver * 7 + i * 50) % tip_count) }

// The titles of the tips that this saver should hear about, sorted.
pub fn titles_for(saver: Int) -> List<Text> {
  saves_of(saver).filter(number => number < changed_count).map(number => "Tip {number}").sorted()
}

pub data Board { max_id: Text, tip_ids: List<Text>, today: time.Date }

pub fn add_rows(edit db: Unruled, edit tx: Tx, password: PasswordHash, news: News) -> Board {
  _ = add_member(edit db, edit tx, password, "admin", :admin)
  ann = add_member(edit db, edit tx, password, "ann")
  di = add_member(edit db, edit tx, password, "di")
  ed = add_member(edit db, edit tx, password, "ed")
  max_id = add_member(edit db, edit tx, password, "max")
  var tip_ids = List<Text>()
  for number in 0..tip_count { tip_ids.push(add_tip(edit db, edit tx, ann, "Tip {number}")) }
  for tip in tip_ids[..changed_count] {
    is_death = news is :death
    for days_ago in 100..=147 { add_report(edit db, edit tx, tip, ann, days_ago, :worked) }
    add_report(edit db, edit tx, tip, max_id, 1, if is_death { :worked } else { :failed })
    add_report(edit db, edit tx, tip, di, 9, if is_death { :failed } else { :worked })
    add_report(edit db, edit tx, tip, ed, 8, if is_death { :failed } else { :worked })
    if not is_death { db.deaths.put(tip, Deaths { count: 1 }) }
  }

  for saver in 0..saver_count {
    id = add_member(edit db, edit tx, password, "saver{saver}")
    tips = Map.of(saves_of(saver), number => (tip_ids[number], Save { deaths_seen: 0 }))
    db.saved_lists.put(id, Private(id, SavedList { tips }))
  }

  Board { max_id, tip_ids, today: time.date(tx.now) }
}

// Di keeps saving a tip meanwhile, and for a second after.
pub fn Board.strike(self) {
  (admin, di) = (serving.sign_in("admin"), serving.sign_in("di"))
  striking = json.fill(`{"member_id": ?, "count": ?, "reason": "False"}`, @max_id, changed_count)
  saving = json.fill(`{"tip_id": ?, "is_saved": true}`, @tip_ids[changed_count])
  (struck, longest_save) = tasks.all(
    () => admin.call("/_calls/strikes/strike_all", striking),
    () => {
      var longest = 0s
      for _ in 0..50 {
        _ = tasks.sleep(20ms)
        longest = max(longest, di.call("/_calls/saved/set", saving).time)
      }

      longest
    },
  )

  Console.print("The strike took {struck.time}, and another member's save up to {longest_save}.")
  check(struck.body.get("struck")?.as_int() == changed_count, "each report is struck")
  check(longest_save < 2s, "another member's save isn't held up")
}

pub fn Board.check_pages(self, news: News) {
  ann = serving.sign_in("ann")
  turning_point = if news is :death { @today.plus_days(-9).map(day => "{day}") } else { none }
  for tip_id in @tip_ids[..changed_count] {
    page = ann.call("/_calls/tips/get", json.fill(`{"id": ?}`, tip_id)).body
    summary = page.get("summary") else panic("a tip has a summary")
    check(summary.get("status")?.as_text() == news.status, "each tip is {news.status}")
    check(summary.get("turning_point")?.as_text() == turning_point, "each has the right date")
  }

  for saver in [0, 1, 12_345, saver_count - 1] {
    listed = serving.sign_in("saver{saver}").call(news.list)
    titles = listed.rows().map(row => Text(row.get("title")?.as_text() else ""))
    check(titles.sorted() == titles_for(saver), "saver {saver} is told of just their own tips")
  }
}
