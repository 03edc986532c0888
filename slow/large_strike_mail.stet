// Checks that after test/large_strike.stet's strikes, each saver is mailed once about each tip.
// README.md says how to run it.
import io
import tasks
import /test/large/filling
import /test/large/saved_tips { News, saver_count, titles_for }
import /test/large/serving { check }

// The titles that each address has been mailed. In the log, a mail's first line follows its header.
fn mail_in(log: Path, news: News) -> Map<Text, List<Text>> {
  var titles = Map<Text, List<Text>>()
  text = io.read_text(log)

  // Another core can log a request between those two.
  lines = text.lines().filter(line => line.contains(" mail: "))
  for at, line in lines {
    (_, some(header)) = line.cut_text(` mail: not sent, to "`) else continue
    title = lines.get(at + 1)?.split('"').list().get(1) else break
    check(header.contains(news.subject), "each mail says that a tip {news.subject}")
    titles.get_or_insert(header.cut('"').0, []).push(title)
  }

  titles
}

fn check_mail(log: Path, news: News) {
  started = Clock.monotonic()
  var size = 0
  while tasks.sleep(5s) is :woke {
    was = replace(edit size, io.stat(log)?.size else 0)
    if size == was { break }
  }

  mailed = mail_in(log, news)
  Console.print(
    "{mailed.values().sum(it => it.size)} mails had gone within {Clock.monotonic() - started - 5s}."
  )
  check(mailed.size == saver_count, "only savers are mailed")
  for saver in 0..saver_count {
    titles = mailed.get("saver{saver}@example.com")?.sorted()
    check(titles == titles_for(saver), "saver {saver} gets one mail about each of their tips")
  }
}

fn main() {
  io.with_temp_folder(temporary => {
    for news in News.all {
      folder: Path = "{temporary}/{news.name}"
      log: Path = "{temporary}/server.log"
      board = filling.fill(
        folder,
        (db, tx, password) => saved_tips.add_rows(edit db, edit tx, password, news),
      )
      serving.serve(folder, log, () => {
        board.strike()
        check_mail(log, news)
      })
    }
  })
}
