// A user's own account.
import editing { Draft }
import widgets/toasts
import ../../src/account
import ../../src/note_mail
import ./layout { Field, Shell }

view AccountScreen() at "/account" in Shell {
  live me = await Server.account.me()
  live is_mail_wanted = await Server.note_mail.is_wanted()

  <title>"Your account"</title>
  <h1>"Your account"</h1>
  <label>
    <input
      type="checkbox"
      role="switch"
      checked={@is_mail_wanted}
      on.change={await Server.note_mail.set_wanted(checked)}
    />
    "Email me when I get a note or a reply"
  </label>
  <NameForm name={@me.name}/>
  <PasswordForm/>
}

view NameForm(name: account.UserName) {
  var draft = Draft.of(name)

  <form
    class="card settings"
    edits={edit @draft}
    key={1}
    on.submit={
      await Server.account.rename(form)
      toasts.show("Your name has been changed.", kind: :success)
    }
  >
    <Field label="The name that your neighbors see" value={edit @draft} required/>
    <footer><button>"Change name"</button></footer>
  </form>
}

view PasswordForm() {
  var is_changed = false

  <form
    class="card settings"
    on.submit={
      @is_changed = false
      await Server.account.change_password(form)
      form.reset()
      @is_changed = true
    }
  >
    <Field
      label="Current password"
      name="old_password"
      type="password"
      required
      autocomplete="current-password"
    />
    <Field
      label="New password"
      name="new_password"
      type="password"
      required
      autocomplete="new-password"
    />
    <footer><button>"Change password"</button></footer>
    <p role="status">
      if @is_changed { "Your password has been changed." }
    </p>
  </form>
}
