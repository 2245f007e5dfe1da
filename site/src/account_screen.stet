// A user's own account.
import ../../src/account
import ./layout { Field, Shell }

view AccountScreen() at "/account" in Shell {
  live name = await Server.account.my_name()

  <title>"Your account"</title>
  <h1>"Your account"</h1>
  <NameForm name={@name}/>
  <PasswordForm/>
}

view NameForm(name: Text) {
  var is_saved = false

  // allow(unchecked-edit): Only its owner can change a name, and their later save is meant to stand.
  <form
    class="card"
    on.submit={
      @is_saved = false
      await Server.account.change_name(form)
      form.reset()  // so that the field follows the saved name again
      @is_saved = true
    }
  >
    // It isn't `required`, or an empty name would get the browser's message in place of ours.
    <Field label="Name" name="name" value={name} autocomplete="name" on.input={@is_saved = false}/>
    <button class="primary">"Save name"</button>
    <p role="status">
      if @is_saved { "Your name has been saved." }
    </p>
  </form>
}

view PasswordForm() {
  var is_changed = false

  <form
    class="card"
    on.submit={
      @is_changed = false
      await Server.account.change_password(form)
      form.reset()
      @is_changed = true
    }
  >
    <Field
      label="Current password"
      name="old_password"
      type="password"
      required
      autocomplete="current-password"
    />
    <Field
      label="New password"
      name="new_password"
      type="password"
      required
      autocomplete="new-password"
    />
    <button class="primary">"Change password"</button>
    <p role="status">
      if @is_changed { "Your password has been changed." }
    </p>
  </form>
}
