// A user's own account.
import ../../src/account
import ../../src/reminders
import ./layout { Field, NarrowShell }

view AccountScreen() at "/account" in NarrowShell {
  live wants_reminders = await Server.reminders.are_on()
  var is_changed = false

  <title>"Your account"</title>
  <h1>"Your account"</h1>
  <ReminderSwitch is_saved_on={@wants_reminders}/>
  <form
    class="card"
    on.submit={
      @is_changed = false
      await Server.account.change_password(form)
      form.reset()
      @is_changed = true
    }
  >
    <h2>"Password"</h2>
    <Field
      label="Current password"
      name="old_password"
      type="password"
      required
      autocomplete="current-password"
    />
    <Field
      label="New password"
      name="new_password"
      type="password"
      required
      autocomplete="new-password"
    />
    <button class="primary">"Change password"</button>
    <p role="status">
      if @is_changed { "Your password has been changed." }
    </p>
  </form>
}

view ReminderSwitch(is_saved_on: Bool) {
  // The switch moves at once, and goes back if the change can't be saved.
  live is_on = Server.reminders.turn.pending.last()?.args.is_on else is_saved_on

  <div class="card stack">
    <h2>"Reminders"</h2>
    <label>
      <input
        type="checkbox"
        role="switch"
        checked={@is_on}
        on.change={Server.reminders.turn(checked)}
      />
      "Email me before my votes fade out"
    </label>
    <p class="muted">
      "It lists those that are down to their last two points, at most once in thirty days."
    </p>
  </div>
}
