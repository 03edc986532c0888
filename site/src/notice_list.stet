// Tells a member which of their saved tips are working again.
import icons { Icon }
import ../../src/recoveries { Notice }

pub view NoticeList(notices: [Notice]) {
  if not notices.is_empty() {
    <div class="good-news">
      for notice in notices { <Recovered notice={notice}/> }
    </div>
  }
}

view Recovered(notice: Notice) {
  <div class="recovery-notice" role="status">
    <Icon name={icons.circle_check}/>
    <p>
      <strong>"A tip that you saved is working again: "</strong>
      <a href="/tips/{notice.tip_id}">{notice.title}</a>
    </p>
    <button
      class="small"
      aria-label="Dismiss the notice about {notice.title}"
      on.click={await Server.recoveries.dismiss(notice.tip_id, notice.death)}
    >
      "Good to know"
    </button>
  </div>
}
