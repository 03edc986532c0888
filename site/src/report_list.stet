// A tip's reports, latest trip first, with a line where the turning point falls.
import locale
import ../../src/reports { ShownReport }
import ../../src/tips { TipPage }
import ./report_actions { ReportActions }
import ./tip_parts { OutcomeLabel }

const reports_at_first = 30

pub view ReportList(tip: TipPage) {
  var limit = reports_at_first
  live turn = tip.summary.turning_point
  live last_since_turn =
    tip.reports.last_where(it => @turn is some(date) and it.story.traveled_on >= date)?.id

  <div class="stack">
    <h2>"Reports, by travel date"</h2>
    if tip.reports.is_empty() {
      <p class="empty">"No reports yet. Be the first to try it."</p>
    }
    <ol class="reports">
      for report in tip.reports[..min(@limit, tip.reports.size)] {
        <ReportRow report={report}/>
        if report.id == @last_since_turn {
          <li class="turn is-{tip.summary.status.name}">"Turning point"</li>
        }
      }
    </ol>
    if tip.reports.size > @limit {
      <button on.click={@limit += 100}>"Show earlier trips ({tip.reports.size - @limit})"</button>
    }
  </div>
}

view ReportRow(report: ShownReport) {
  <li class="report" class.struck={report.strike is not none}>
    <span class="date">{locale.date(report.story.traveled_on)}</span>
    <div class="story">
      <p class="who">
        <OutcomeLabel outcome={report.story.outcome}/>
        <span class="muted">" for {report.member}"</span>
      </p>
      if not report.story.note.is_blank() { <p class="note">{report.story.note}</p> }
      if report.strike is some(strike) {
        <p class="ruling">"Struck by {strike.by}: {strike.reason}"</p>
      }
    </div>
    <ReportActions report={report}/>
  </li>
}
