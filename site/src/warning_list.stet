// Tells a member which of their saved tips have died since they last looked.
import icons { Icon }
import locale
import ../../src/warnings { Warning }

pub view WarningList(warnings: [Warning]) {
  if not warnings.is_empty() {
    <div class="band">
      for warning in warnings { <WarningBanner warning={warning}/> }
    </div>
  }
}

view WarningBanner(warning: Warning) {
  <div class="death-notice" role="status">
    <Icon name={icons.triangle_alert}/>
    <p>
      <strong>"A tip that you saved stopped working on {locale.date(warning.since)}: "</strong>
      <a href="/tips/{warning.tip_id}">{warning.title}</a>
    </p>
    <button
      class="small"
      aria-label="Dismiss the warning about {warning.title}"
      on.click={await Server.warnings.dismiss(warning.tip_id, warning.death)}
    >
      "Got it"
    </button>
  </div>
}
