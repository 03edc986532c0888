// A tip as a row in a list.
import locale
import ../../src/cards { Card }
import ../../src/ranking { Tally }
import ../../src/summary { Summary }
import ./tip_parts { SaveButton, StatusSign, Tags }

pub view TipCard(card: Card, rank: Int? = none) {
  <li class="tip is-{card.summary.status.name}">
    if rank is some(place) { <span class="rank">"{place}"</span> }
    <div class="words">
      <a class="tip-title" href="/tips/{card.id}">{card.wording.title}</a>
      <Tags wording={card.wording}/>
    </div>
    <Months months={card.months}/>
    <div class="health">
      <StatusSign status={card.summary.status}/>
      <small>{caption(card.summary)}</small>
    </div>
    <div class="keep">
      <SaveButton tip_id={card.id} title={card.wording.title} is_saved={card.is_saved}/>
    </div>
  </li>
}

pub fn caption(summary: Summary) -> Text {
  Tally { worked, failed } = summary.recent
  if summary.odds is some(odds) { return tip_parts.odds_text(odds) }
  since = if summary.back_since is none { summary.turning_point } else { summary.back_since }
  if summary.status is not :unconfirmed and since is some(date) {
    return "Since {locale.date(date)}"
  }

  if worked > 0 {
    return "{worked} of {(worked + failed).with_noun("recent flyer", "recent flyers")}"
  }

  summary.last_worked.map(date => "Last worked {locale.date(date, :month_and_year)}")
    else "No reports yet"
}

// A small timeline, with each month's successes above the line and its failures below.
view Months(months: [Tally]) {
  // A quiet tip isn't stretched to fill the height, or it would look as busy as any other.
  live most = max(months.map(month => max(month.worked, month.failed)).max() else 0, 3)
  live label = "Last {months.size} months: {months.sum(it => it.worked)} worked, {months.sum(it => it.failed)} failed"

  <svg
    class="months"
    viewBox="0 0 96 40"
    role="img"
    aria-label={@label}
    data-tip={@label}
    tabindex="0"
  >
    <line x1="0" x2="96" y1="20" y2="20"/>
    for i, month in months key i {
      (up, down) = ((month.worked * 18).ceil_div(@most), (month.failed * 18).ceil_div(@most))
      if up > 0 {
        <rect class="worked" x={i * 8 + 1} y={19 - up} width="6" height={up} rx="1"/>
      }
      if down > 0 {
        <rect class="failed" x={i * 8 + 1} y="21" width="6" height={down} rx="1"/>
      }
    }
  </svg>
}
