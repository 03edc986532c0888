// A tip's reports, latest trip first, with a line where the turning point falls.
import locale
import widgets/dialog
import ../../src/reports { ShownReport }
import ../../src/tips { TipPage }
import ./tip_parts { OutcomeLabel }

const reports_at_first = 30

pub view ReportList(tip: TipPage) {
  var limit = reports_at_first
  live turn = tip.summary.turning_point
  live last_since_turn =
    tip.reports.last_where(it => @turn is some(date) and it.story.traveled_on >= date)?.id

  <div class="stack">
    <h2>"Reports, by travel date"</h2>
    if tip.reports.is_empty() {
      <p class="empty">"No reports yet. Be the first to try it."</p>
    }
    <ol class="reports">
      for report in tip.reports[..min(@limit, tip.reports.size)] {
        <ReportRow report={report}/>
        if report.id == @last_since_turn {
          <li class="turn is-{tip.summary.status.name}">"Turning point"</li>
        }
      }
    </ol>
    if tip.reports.size > @limit {
      <button on.click={@limit += 100}>"Show earlier trips ({tip.reports.size - @limit})"</button>
    }
  </div>
}

view ReportRow(report: ShownReport) {
  live date = locale.date(report.story.traveled_on)

  <li class="report">
    <span class="date">{@date}</span>
    <div class="story">
      <p class="who">
        <OutcomeLabel outcome={report.story.outcome}/> <span class="muted">
          " for {report.member}"
        </span>
      </p>
      if not report.story.note.is_blank() { <p class="note">{report.story.note}</p> }
    </div>
    <div class="row">
      if report.actions.has(:withdraw) {
        <button
          class="ghost small"
          aria-label="Withdraw your report for {@date}"
          on.click={await withdraw(report.id, @date)}
        >
          "Withdraw"
        </button>
      }
    </div>
  </li>
}

fn withdraw(id: Text, date: Text) {
  question = "Withdraw your report for {date}?"
  if await dialog.confirm(
    question,
    detail: "It will no longer count.",
    accept: "Withdraw",
    is_destructive: true,
  ) {
    await Server.reports.withdraw(id)
  }
}
