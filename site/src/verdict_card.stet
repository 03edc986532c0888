// Answers the question in the app's name, and shows the figures behind the answer.
import locale
import time
import ../../share/statuses { Status, recent_days }
import ../../src/reports { ShownReport }
import ../../src/summary { Summary }
import ../../src/tips { TipPage }
import ./timeline { Timeline }
import ./tip_parts { StatusSign }

pub view VerdictCard(tip: TipPage) {
  live summary = tip.summary
  live counted = tip.reports.filter(report => report.strike is none)
  live recent_flyers = @summary.recent.worked + @summary.recent.failed

  <div class="card verdict is-{@summary.status.name}">
    <div class="answer">
      <StatusSign status={@summary.status}/>
      <h2>{answer(@summary)}</h2>
      <p class="muted">{reason_for(@summary.status)}</p>
    </div>
    if not @counted.is_empty() {
      <Timeline
        reports={@counted}
        turn={@summary.turning_point}
        back={@summary.back_since}
        today={tip.today}
      />
    }
    <dl class="figures">
      if @summary.turning_point is some(turn) {
        <Figure label="Before {locale.date(turn)}">
          {worked_out_of(@counted.filter(it => it.story.traveled_on < turn))}
        </Figure>
        <Figure label="From then on">
          {worked_out_of(@counted.filter(it => it.story.traveled_on >= turn))}
        </Figure>
      } else {
        <Figure label="All time">{worked_out_of(@counted)}</Figure>
      }
      <Figure label="Last {recent_days} days">
        if @recent_flyers == 0 {
          "No reports"
        } else {
          "Worked for {@summary.recent.worked} of {@recent_flyers.with_noun("flyer", "flyers")}"
        }
      </Figure>
      <Figure label="Last worked">
        if @summary.last_worked is some(date) { {locale.date(date)} } else { "Not yet" }
      </Figure>
    </dl>
  </div>
}

view Figure(label: Str, children: view()) { <div><dt>{label}</dt><dd>children()</dd></div> }

fn worked_out_of(reports: [ShownReport]) -> Text {
  if reports.is_empty() { return "No reports" }
  worked = reports.count(report => report.story.outcome is :worked)
  "Worked on {worked} of {reports.size.with_noun("trip", "trips")}"
}

fn answer(summary: Summary) -> Text {
  since = long_date(summary.turning_point)
  match summary.status {
    :working => "Yes, it still works."
    :back => "Yes, it's been back since {long_date(summary.back_since)}."
    :hit_or_miss => "Sometimes. It worked for {summary.odds.map(tip_parts.odds_text) else ""}."
    :unconfirmed => if summary.last_worked is none {
      "Nobody has tried it yet."
    } else {
      "Nobody has tried it lately."
    }
    :in_doubt => "It may have stopped working on {since}."
    :dead => "No. It stopped working on {since}."
  }
}

fn long_date(date: time.Date?) -> Text { date.map(it => locale.date(it, :long)) else "" }

table reason_for(status: Status) -> Text {
  :working     => "It has worked lately, and there's no date since which it has mostly failed."
  :back        => "It had mostly failed after its turning point, but it worked for its three latest flyers."
  :hit_or_miss => "Its reports are too mixed to call it dead, and it isn't on a good run. That takes successes from its three latest flyers, on or after any turning point."
  :unconfirmed => "There's no report from the last {recent_days} days. If you try it, say how it went."
  :in_doubt    => "That rests on one member's reports, which is never enough to call a tip dead."
  :dead        => "It has mostly failed since then, and that doesn't rest on any one member's word."
}
