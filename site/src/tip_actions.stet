// The buttons beside a tip's title. The server says which of them this member gets.
import calls
import ../../src/takedowns
import ../../src/tips { TipPage }
import ./reason_dialog { ReasonDialog }
import ./tip_parts { SaveButton }

pub view TipActions(tip: TipPage) {
  live revision = calls.deciding_on(tip.revision)
  live takedown = calls.deciding_on(tip.takedown)
  var is_asking = false

  <div class="row">
    if tip.actions.has(:reword) {
      <a class="button ghost" href="/tips/{tip.id}/edit">"Edit"</a>
    }
    if tip.actions.has(:take_down) {
      <button class="ghost" on.click={@is_asking = true}>"Take down"</button>
    }
    if tip.actions.has(:put_back) {
      <button on.click={await Server.takedowns.put_back(tip.id, @takedown.seen)}>
        if tip.covered is none { "Put it back" } else { "Lift the moderator's takedown" }
      </button>
    }
    if tip.actions.has(:use) {
      <SaveButton
        tip_id={tip.id}
        title={tip.wording.title}
        is_saved={tip.is_saved}
        has_label={true}
      />
    }
    if @is_asking {
      <ReasonDialog
        title="Take this tip off the board?"
        accept="Take it down"
        on.send={await Server.takedowns.take_down(tip.id, @revision.seen, value)}
        on.close={@is_asking = false}
      >
        "Only its author and the moderators will see it, with your reason. A tip that has simply died should stay, as a warning."
      </ReasonDialog>
    }
  </div>
}
