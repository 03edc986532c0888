// The pieces of a tip that several screens draw.
import icons { Icon }
import ../../share/statuses { Status }
import ../../src/rows { Outcome, Wording }

pub view Tags(wording: Wording) {
  <p class="tags">
    if wording.airport is some(airport) { <span class="airport">{airport.upper_ascii()}</span> }
    if wording.airline is some(airline) { <span>{airline}</span> }
    <span>{wording.topic.label}</span>
  </p>
}

pub view StatusSign(status: Status) { <span class="sign is-{status.name}">{status.label}</span> }

pub view OutcomeLabel(outcome: Outcome) {
  match outcome {
    :worked => <span class="outcome worked"><Icon name={icons.check}/>"Worked"</span>
    :failed => <span class="outcome failed"><Icon name={icons.x}/>"Failed"</span>
  }
}
