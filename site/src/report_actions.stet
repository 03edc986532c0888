// The buttons on a report. The server says which of them this member gets.
import calls
import locale
import widgets/dialog
import ../../src/reports { ShownReport }
import ../../src/strikes
import ./reason_dialog { ReasonDialog }

pub view ReportActions(report: ShownReport) {
  live date = locale.date(report.story.traveled_on)
  live name = "{report.member}'s report for {@date}"
  live decision = calls.deciding_on(report.strike)
  var is_striking = false

  fn withdraw() {
    is_sure = await dialog.confirm(
      "Withdraw your report for {@date}?",
      detail: "It will no longer count.",
      accept: "Withdraw",
      is_destructive: true,
    )
    if is_sure { await Server.reports.withdraw(report.id) }
  }

  <div class="row actions">
    if report.actions.has(:withdraw) {
      <button
        class="ghost small"
        aria-label="Withdraw your report for {@date}"
        on.click={await withdraw()}
      >
        "Withdraw"
      </button>
    }
    if report.actions.has(:strike) {
      <button class="ghost small" aria-label="Strike {@name}" on.click={@is_striking = true}>
        "Strike"
      </button>
    }
    if report.actions.has(:restore) {
      <button
        class="ghost small"
        aria-label="Restore {@name}"
        on.click={await Server.strikes.restore(report.id, @decision.seen)}
      >
        "Restore"
      </button>
    }
    if @is_striking {
      <ReasonDialog
        title="Strike {@name}?"
        accept="Strike it"
        on.send={await Server.strikes.strike(report.id, value)}
        on.close={@is_striking = false}
      >
        "It will stop counting. Every member will see your name and your reason."
      </ReasonDialog>
    }
  </div>
}
