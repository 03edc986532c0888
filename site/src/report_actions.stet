// The buttons on a report. The server says which of them this member gets.
import calls
import locale
import time
import widgets/dialog
import ../../src/flags
import ../../src/reports { ShownReport }
import ../../src/strikes
import ./correction_dialog { CorrectButton }
import ./reason_dialog { ReasonDialog }

pub view ReportActions(report: ShownReport) {
  live name = name_of(report)
  live decision = calls.deciding_on(report.strike)
  var is_striking = false
  var is_flagging = false

  <div class="row actions">
    if report.actions.has(:correct) { <CorrectButton id={report.id} story={report.story}/> }
    if report.actions.has(:withdraw) {
      <WithdrawButton id={report.id} traveled_on={report.story.traveled_on}/>
    }
    if report.is_flagged_by_me {
      <small class="muted flag-sent">"Flagged"</small>
    } else if report.actions.has(:flag) {
      <button class="ghost small" aria-label="Flag {@name}" on.click={@is_flagging = true}>
        "Flag"
      </button>
    }
    if report.actions.has(:strike) {
      <button class="ghost small" aria-label="Strike {@name}" on.click={@is_striking = true}>
        "Strike"
      </button>
    }
    if report.actions.has(:restore) {
      <button
        class="ghost small"
        aria-label="Restore {@name}"
        on.click={await Server.strikes.restore(report.id, @decision.seen)}
      >
        "Restore"
      </button>
    }
    if @is_striking {
      <StrikeDialog report={report} on.close={@is_striking = false}/>
    }
    if @is_flagging {
      <ReasonDialog
        title="Flag {@name}?"
        accept="Flag it"
        on.send={await Server.flags.raise(report.id, value)}
        on.close={@is_flagging = false}
      >
        "Tell the moderators why it looks false. {report.member} won't see this."
      </ReasonDialog>
    }
  </div>
}

pub view WithdrawButton(id: Text, traveled_on: time.Date) {
  live label = "Withdraw your report for {locale.date(traveled_on)}"

  fn withdraw() {
    is_sure = await dialog.confirm(
      "{@label}?",
      detail: "It will no longer count.",
      accept: "Withdraw",
      is_destructive: true,
    )
    if is_sure { await Server.reports.withdraw(id) }
  }

  <button class="ghost small" aria-label={@label} on.click={await withdraw()}>"Withdraw"</button>
}

pub view StrikeDialog(report: ShownReport, on.close) {
  <ReasonDialog
    title="Strike {name_of(report)}?"
    accept="Strike it"
    on.send={await Server.strikes.strike(report.id, value)}
    on.close={on.close()}
  >
    "It will stop counting. Every member will see your name and your reason."
  </ReasonDialog>
}

pub fn name_of(report: ShownReport) -> Text {
  "{report.member}'s report for {locale.date(report.story.traveled_on)}"
}
