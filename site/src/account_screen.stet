// A user's own account.
import editing { Draft }
import widgets/toasts
import ../../src/account
import ./layout { Field, Shell }

view AccountScreen() at "/account" in Shell {
  live me = await Server.account.me()

  <title>"Your account"</title>
  <h1>"Your account"</h1>
  <div class="columns">
    <div>
      if @me.may_rename { <NameForm name={@me.name}/> } else { <FixedName name={@me.name}/> }
    </div>
    <div><PasswordForm/></div>
  </div>
}

view NameForm(name: account.UserName) {
  var draft = Draft.of(name)

  <form
    edits={edit @draft}
    key={1}
    class="card"
    on.submit={
      await Server.account.rename(form)
      toasts.show("Your name has been changed.", kind: :success)
    }
  >
    <Field label="Your name in the standings" value={edit @draft} required autocomplete="name"/>
    <button>"Change name"</button>
  </form>
}

view FixedName(name: Str) {
  <hgroup class="card"><h2>{name}</h2><p>"Only a studio manager can change your name."</p></hgroup>
}

view PasswordForm() {
  <form
    class="card"
    on.submit={
      await Server.account.change_password(form)
      form.reset()
      toasts.show("Your password has been changed.", kind: :success)
    }
  >
    <Field
      label="Current password"
      name="old_password"
      type="password"
      required
      autocomplete="current-password"
    />
    <Field
      label="New password"
      name="new_password"
      type="password"
      required
      autocomplete="new-password"
    />
    <button>"Change password"</button>
  </form>
}
