// Striking all of one member's reports, to clear a flood.
import calls
import widgets/dialog
import widgets/toasts
import ../../src/people { Person }
import ../../src/rows { Reason }
import ../../src/strikes { Sweep }
import ./reason_dialog { ReasonDialog }

pub view StrikeAllDialog(person: Person, on.close) {
  live preview = Server.strikes.preview_all(person.id)

  if @preview is some(sweep) {
    <Confirmation person={person} sweep={sweep} on.close={on.close()}/>
  }
}

view Confirmation(person: Person, sweep: Sweep, on.close) {
  live decision = calls.deciding_on(sweep.struck)
  live count = sweep.struck.with_noun("report", "reports")

  fn strike_all(reason: Reason) {
    done = await Server.strikes.strike_all(person.id, @decision.seen, reason)
    toasts.show(
      "Struck {done.struck.with_noun("report", "reports")}. {left_over(done)}".trim(),
      kind: :success,
    )
  }

  if sweep.struck == 0 {
    <dialog.Dialog aria-label="Nothing to strike" on.close={on.close()}>
      <h2>"Nothing to strike"</h2>
      <p class="muted">"{person.name} has no reports that you can strike. {left_over(sweep)}"</p>
      <footer><button type="button" on.click={on.close()}>"Close"</button></footer>
    </dialog.Dialog>
  } else {
    <ReasonDialog
      title="Strike {@count} by {person.name}?"
      accept="Strike {@count}"
      on.send={await strike_all(value)}
      on.close={on.close()}
    >
      "Every member will see your name and your reason on each, and they can only be restored one at a time. {left_over(sweep)}"
    </ReasonDialog>
  }
}

fn left_over(sweep: Sweep) -> Text {
  if sweep.left == 0 { return "" }
  "That leaves {sweep.left.with_noun("report", "reports")} on your own tips, for another moderator."
}
