// A user's own account, and for a manager the kitchen's time zone.
import editing { Draft }
import widgets/toasts
import ../../src/account { UserName }
import ./layout { Field, Shell }
import ./zone_forms { ZoneForm }

view AccountScreen() at "/account" in Shell {
  live name = await Server.account.my_name()
  live is_manager = await Server.account.is_manager()

  <title>"Your account"</title>
  <h1>"Your account"</h1>
  <div class="columns panels">
    <NameForm name={@name}/>
    <PasswordForm/>
    if @is_manager { <ZoneForm/> }
  </div>
}

view NameForm(name: UserName) {
  var draft = Draft.of(name)

  <form
    class="card"
    edits={edit @draft}
    key={1}
    on.submit={
      await Server.account.rename(form)
      toasts.show("Your name has been saved.", kind: :success)
    }
  >
    <Field label="Your name on the list" value={edit @draft} required/>
    <button>"Save name"</button>
  </form>
}

view PasswordForm() {
  var is_changed = false

  <form
    class="card"
    on.submit={
      @is_changed = false
      await Server.account.change_password(form)
      form.reset()
      @is_changed = true
    }
  >
    <Field
      label="Current password"
      name="old_password"
      type="password"
      required
      autocomplete="current-password"
    />
    <Field
      label="New password"
      name="new_password"
      type="password"
      required
      autocomplete="new-password"
    />
    <button>"Change password"</button>
    <p role="status">
      if @is_changed { "Your password has been changed." }
    </p>
  </form>
}
