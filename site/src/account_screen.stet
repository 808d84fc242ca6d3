// A user's own account.
import editing { Draft }
import widgets/toasts
import ../../src/account
import ./layout { Field, Shell }

view AccountScreen() at "/account" in Shell {
  live name = await Server.account.my_name()
  live wants_appeals = await Server.account.wants_appeals()
  live is_appeals_on =
    Server.account.set_appeals.pending.last()?.args.are_wanted else @wants_appeals
  var draft = Draft.of(@name)
  var is_changed = false

  <title>"Your account"</title>
  <h1>"Your account"</h1>
  <form
    class="card"
    edits={edit @draft}
    key={1}
    on.submit={
      await Server.account.rename(form)
      toasts.show("Your name is saved.", kind: :success)
    }
  >
    <Field label="Your name on the roster" value={edit @draft} required autocomplete="name"/>
    <button>"Save name"</button>
  </form>
  <div class="card appeals">
    <label>
      <input
        type="checkbox"
        role="switch"
        checked={@is_appeals_on}
        on.change={Server.account.set_appeals(checked)}
      />
      "Mail me appeals for cover"
    </label>
    <small class="muted">"Changes to your own shifts are mailed either way."</small>
  </div>
  <form
    class="card"
    on.submit={
      @is_changed = false
      await Server.account.change_password(form)
      form.reset()
      @is_changed = true
    }
  >
    <Field
      label="Current password"
      name="old_password"
      type="password"
      required
      autocomplete="current-password"
    />
    <Field
      label="New password"
      name="new_password"
      type="password"
      required
      autocomplete="new-password"
    />
    <button class="primary">"Change password"</button>
    <p role="status">
      if @is_changed { "Your password has been changed." }
    </p>
  </form>
}
