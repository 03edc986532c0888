// The pieces of a tip that several screens draw.
import ../../src/rows { Wording }

pub view Tags(wording: Wording) {
  <p class="tags">
    if wording.airport is some(airport) { <span class="airport">{airport.upper_ascii()}</span> }
    if wording.airline is some(airline) { <span>{airline}</span> }
    <span>{wording.topic.label}</span>
  </p>
}
