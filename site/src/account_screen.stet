// A user's own account.
import ../../src/account
import ../../src/saved
import ./layout { Field, Shell }

view AccountScreen() at "/account" in Shell {
  live wants_mail = await Server.saved.wants_mail()
  var is_changed = false

  <title>"Settings"</title>
  <h1>"Settings"</h1>
  <div class="card slim stack">
    <h2>"Saved tips"</h2>
    <label>
      <input
        type="checkbox"
        role="switch"
        checked={Server.saved.set_wants_mail.pending.last()?.args.is_wanted else @wants_mail}
        on.change={Server.saved.set_wants_mail(checked)}
      />
      "Email me when a saved tip stops working, or works again"
    </label>
  </div>
  <form
    class="card slim"
    on.submit={
      @is_changed = false
      await Server.account.change_password(form)
      form.reset()
      @is_changed = true
    }
  >
    <h2>"Password"</h2>
    <Field
      label="Current password"
      name="old_password"
      type="password"
      required
      autocomplete="current-password"
    />
    <Field
      label="New password"
      name="new_password"
      type="password"
      required
      autocomplete="new-password"
    />
    <button class="primary">"Change password"</button>
    <p role="status">
      if @is_changed { "Your password has been changed." }
    </p>
  </form>
}
