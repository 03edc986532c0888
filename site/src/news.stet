// The banners that tell a member which of their saved tips have died, and which are working again.
import icons { Icon }
import locale
import ../../src/recoveries
import ../../src/warnings
import ./layout { Shell }

// Puts them above a screen.
pub view WithNews(children: view()) in Shell {
  live warnings = await Server.warnings.list()
  live notices = await Server.recoveries.list()

  if not @warnings.is_empty() {
    <div class="band warnings">
      for warning in @warnings {
        <Banner
          kind={:warning}
          news="stopped working on {locale.date(warning.since)}"
          tip_id={warning.tip_id}
          title={warning.title}
          on.dismiss={await Server.warnings.dismiss(warning.tip_id, warning.death)}
        />
      }
    </div>
  }
  if not @notices.is_empty() {
    <div class="band notices">
      for notice in @notices {
        <Banner
          kind={:notice}
          news="is working again"
          tip_id={notice.tip_id}
          title={notice.title}
          on.dismiss={await Server.recoveries.dismiss(notice.tip_id, notice.death)}
        />
      }
    </div>
  }
  children()
}

table Kind | button: Str {
  warning  | "Got it"
  notice   | "Good to know"
}

view Banner(kind: Kind, news: Str, tip_id: Str, title: Str, on.dismiss) {
  <div class="banner" role="status">
    <Icon name={if kind is :warning { icons.triangle_alert } else { icons.circle_check }}/>
    <p>
      <strong>"A tip that you saved {news}: "</strong>
      <a href="/tips/{tip_id}">{title}</a>
    </p>
    <button
      class="small"
      aria-label="Dismiss the {kind.name} about {title}"
      on.click={await on.dismiss()}
    >
      {kind.button}
    </button>
  </div>
}
