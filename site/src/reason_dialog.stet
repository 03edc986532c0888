// Asks why, before something is done to another member's words.
import widgets/dialog
import ../../src/rows { Reason }

// `children` says what will happen. A refusal of `on.send` is shown in the dialog.
pub view ReasonDialog(title: Str, accept: Str, on.send: Reason, on.close, children: view()) {
  fn send(reason: Reason) {
    await on.send(reason)
    await on.close()
  }

  <dialog.Dialog aria-label={title} on.close={on.close()}>
    <form on.submit={await send(form)}>
      <h2>{title}</h2>
      <p class="muted">children()</p>
      <div>
        <label>"Reason" <textarea name="reason" rows="2" required autofocus></textarea></label>
      </div>
      <footer>
        <button type="button" on.click={on.close()}>"Cancel"</button>
        <button class="primary">{accept}</button>
      </footer>
    </form>
  </dialog.Dialog>
}
