// Correcting one of a member's own reports.
import locale
import router
import widgets/dialog
import widgets/toasts
import ../../src/reports
import ../../src/rows { Story }
import ./report_form { StoryFields }

// The report as it was when its form was opened.
data Original { id: Text, story: Story }

var original: Original? = none

pub view CorrectButton(id: Text, story: Story) {
  <button
    class="ghost small"
    aria-label="Correct your report for {locale.date(story.traveled_on)}"
    on.click={@original = Original { id, story }}
  >
    "Correct"
  </button>
}

// The layout draws this, so that what's typed outlasts the report's row, or its tip's screen, if a
// change that's made elsewhere takes those away.
pub view CorrectionDialog() {
  task close_on_leaving {
    restart on router.segments()

    @original = none
  }

  fn save(id: Text, story: Story) {
    new_id = await Server.reports.correct(id, story)
    if @original?.id == id { @original = none }  // They may have opened another meanwhile.
    if new_id != id {
      toasts.show("Your report has been corrected.", kind: :success)
    }
  }

  if @original is some(report) {
    <dialog.Dialog aria-label="Correct your report" on.close={@original = none}>
      // allow(unchecked-edit): an id is one version, so a save over any later one is refused.
      <form key={report.id} on.submit={await save(report.id, form)}>
        <h2>"Correct your report"</h2>
        <StoryFields filled={report.story}/>
        <footer>
          <button type="button" on.click={@original = none}>"Cancel"</button>
          <button class="primary">"Save"</button>
        </footer>
      </form>
    </dialog.Dialog>
  }
}
