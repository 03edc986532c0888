// The form on which a member says how a tip went.
import calls
import widgets/toasts
import ../../src/reports
import ../../src/rows { Story }
import ./layout { Field }

pub view ReportForm(tip_id: Str, revision: Int) {
  live decision = calls.deciding_on(revision)

  // The date has no default, since a report that's filed days after landing would be misplaced.
  <form
    class="card"
    aria-label="Report a trip"
    on.submit={
      _ = await Server.reports.file(tip_id, @decision.seen, form)
      form.reset()
      toasts.show("Thanks. Your report has been counted.", kind: :success)
    }
  >
    <h2>"Did you try it?"</h2>
    <StoryFields/>
    <button class="primary">"Add my report"</button>
  </form>
}

// They start blank, or else as `filled` says.
pub view StoryFields(filled: Story? = none) {
  <fieldset class="outcomes" aria-label="How it went">
    <label class="worked">
      <input
        type="radio"
        name="outcome"
        value="worked"
        checked={filled?.outcome == :worked}
        required
      />
      "It worked"
    </label>
    <label class="failed">
      <input
        type="radio"
        name="outcome"
        value="failed"
        checked={filled?.outcome == :failed}
        required
      />
      "It failed"
    </label>
  </fieldset>
  <Field label="Travel date" name="traveled_on" type="date" value={filled?.traveled_on} required/>
  <div>
    <label>
      "What happened?"
      <textarea
        name="note"
        value={filled?.note}
        rows="3"
        placeholder="Optional: the route, your status, what you were told"
      ></textarea>
    </label>
  </div>
}
