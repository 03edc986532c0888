// The reports that members have flagged, for a moderator to strike or let stand.
import calls
import icons { Icon }
import locale
import ../../src/flags { Flagged }
import ./report_actions { StrikeDialog }
import ./tip_parts { OutcomeLabel }

pub view FlagQueue(queue: [Flagged]) {
  if queue.is_empty() {
    <p class="empty">"Nothing is flagged. You can also strike a report on its tip's page."</p>
  }
  <ul class="stack queue">
    for flagged in queue { <FlaggedReport flagged={flagged}/> }
  </ul>
}

view FlaggedReport(flagged: Flagged) {
  live story = flagged.report.story
  live name = report_actions.name_of(flagged.report)
  live decision = calls.deciding_on(flagged.flags)
  var is_striking = false

  <li class="card stack">
    <div>
      <a href="/tips/{flagged.tip_id}">{flagged.title}</a>
      <p class="claimed">
        <OutcomeLabel outcome={@story.outcome}/>
        " for {flagged.report.member} on {locale.date(@story.traveled_on)}"
      </p>
      if not @story.note.is_blank() { <blockquote>{@story.note}</blockquote> }
    </div>
    <ul class="flags">
      for i, flag in flagged.flags key i {
        <li><Icon name={icons.flag}/><span><strong>"{flag.by}: "</strong>{flag.reason}</span></li>
      }
    </ul>
    <div class="row">
      <button class="danger" aria-label="Strike {@name}" on.click={@is_striking = true}>
        "Strike"
      </button>
      <button
        aria-label="Let {@name} stand"
        on.click={await Server.flags.dismiss(flagged.report_id, @decision.seen)}
      >
        "Let it stand"
      </button>
    </div>
    if @is_striking {
      <StrikeDialog report={flagged.report} on.close={@is_striking = false}/>
    }
  </li>
}
