// The pieces of a tip that several screens draw.
import icons { Icon }
import ../../share/statuses { Status }
import ../../src/rows { Outcome, Wording }
import ../../src/saved
import ../../src/verdict { Odds }

pub view Tags(wording: Wording) {
  <p class="tags">
    if wording.airport is some(airport) { <span class="airport">{airport.upper_ascii()}</span> }
    if wording.airline is some(airline) { <span>{airline}</span> }
    <span>{wording.topic.label}</span>
  </p>
}

pub view StatusSign(status: Status) { <span class="sign is-{status.name}">{status.label}</span> }

pub fn odds_text(odds: Odds) -> Text { "{odds.worked} of the last {odds.flyers} flyers" }

pub view OutcomeLabel(outcome: Outcome) {
  match outcome {
    :worked => <span class="outcome worked"><Icon name={icons.check}/>"Worked"</span>
    :failed => <span class="outcome failed"><Icon name={icons.x}/>"Failed"</span>
  }
}

// This shows the change at once, and goes back if the server doesn't take it.
pub view SaveButton(tip_id: Text, title: Str, is_saved: Bool, has_label: Bool = false) {
  live is_pressed = Server.saved.set.pending_for(tip_id)?.is_saved else is_saved

  <button
    class="save"
    class.ghost={not has_label}
    class.icon={not has_label}
    aria-label="Save {title}"
    aria-pressed={@is_pressed}
    on.click={Server.saved.set(tip_id, not @is_pressed)}
  >
    <Icon name={icons.bookmark}/>
    if has_label {
      if @is_pressed { "Saved" } else { "Save" }
    }
  </button>
}
