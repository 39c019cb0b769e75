// A user's own account.
import editing { Draft }
import widgets/toasts
import ../../src/account
import ../../src/phones { Phone }
import ./layout { Field, Shell }

view AccountScreen() at "/account" in Shell {
  live phone = await Server.phones.mine()

  <title>"Your account"</title>
  <h1>"Your account"</h1>
  <div class="pair"><PhoneForm phone={@phone}/><PasswordForm/></div>
}

view PhoneForm(phone: Phone?) {
  var draft = Draft.of(phone)

  <form
    class="card"
    edits={edit @draft}
    key={1}
    on.submit={
      await Server.phones.set_mine(form)
      toasts.show("Saved.", kind: :success)
    }
  >
    <Field
      label="Phone number"
      hint="A forecaster may ring you if your village hasn't acknowledged a warning. Only forecasters and coordinators see it."
      type="tel"
      autocomplete="tel"
      value={edit @draft}
    />
    <button class="primary">"Save the number"</button>
  </form>
}

view PasswordForm() {
  var is_changed = false

  <form
    class="card"
    on.submit={
      @is_changed = false
      await Server.account.change_password(form)
      form.reset()
      @is_changed = true
    }
  >
    <Field
      label="Current password"
      name="old_password"
      type="password"
      required
      autocomplete="current-password"
    />
    <Field
      label="New password"
      name="new_password"
      type="password"
      required
      autocomplete="new-password"
    />
    <button>"Change password"</button>
    <p role="status">
      if @is_changed { "Your password has been changed." }
    </p>
  </form>
}
