// Strikes all of a member's reports on the built server, when that changes 750 tips that 20,000
// members have saved. slow/large_strike_mail.stet also waits for the mail.
import ./large/filling
import ./large/saved_tips { News }
import ./large/serving

fn main() {
  for news in News.all {
    folder: Path = "data-{news.name}"
    board = filling.fill(
      folder,
      (db, tx, password) => saved_tips.add_rows(edit db, edit tx, password, news),
    )
    serving.serve(folder, "server.log", () => {
      board.strike()
      board.check_pages(news)
    })
  }
}
