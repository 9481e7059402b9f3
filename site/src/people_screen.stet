// The managers' list of accounts. For anyone else the query is refused, and they get the error
// page.
import editing { Draft }
import icons { Icon }
import extra/data_table
import widgets/dialog
import widgets/menus
import widgets/toasts
import ../../src/account
import ../../src/people { Person }
import ../../src/roles { Role }
import ./layout { Field, Shell }

const roles_to_give: List<Role> = [:member, :manager, :admin]

view PeopleScreen() at "/people" in Shell {
  live everyone = await Server.people.list()
  live me = await Server.account.me()
  live newcomers = @everyone.filter(person => person.role is :waiting and not person.is_disabled)

  <title>"People"</title>
  <h1>"The studio's people"</h1>
  if not @newcomers.is_empty() { <Newcomers newcomers={@newcomers}/> }
  <PeopleTable everyone={@everyone} is_admin={@me.is_admin}/>
  <section>
    <h2>"Invite someone"</h2>
    <InviteForm is_admin={@me.is_admin}/>
  </section>
}

view Newcomers(newcomers: [Person]) {
  <div class="card stack">
    <hgroup>
      <h2>"Waiting to be let in"</h2>
      <p>
        "Let in only people you know. A potter with two accounts could measure their own bowls."
      </p>
    </hgroup>
    <ul class="list">
      for person in newcomers {
        <li>
          <div>{person.name}<small>{person.email}</small></div>
          <button
            class="primary"
            aria-label="Let {person.email} in"
            on.click={await Server.people.let_in(person.id)}
          >
            "Let in"
          </button>
        </li>
      }
    </ul>
  </div>
}

view PeopleTable(everyone: List<Person>, is_admin: Bool) {
  live columns = [
    data_table.column("name", "Name"),
    data_table.column("email", "Email"),
    data_table.column("role", "Role"),
    data_table.actions_column("Changes"),
  ]
  live table = data_table.table(everyone, person => person.id, @columns, default_sort: "name")
  var renaming_id: Text? = none

  <data_table.DataTable table={@table} label="Accounts">
    view cell(person, field) {
      match field {
        "role" => <RoleCell person={person}/>
        "actions" => if person.may_change {
          <PersonMenu person={person} is_admin={is_admin} on.rename={@renaming_id = person.id}/>
        }
        else => "{@table.cell_text(person, field)}"
      }
    }
  </data_table.DataTable>
  if everyone.first_where(person => person.id == @renaming_id) is some(person) {
    <RenameDialog person={person} on.close={@renaming_id = none}/>
  }
}

view RoleCell(person: Person) {
  <span>
    "{person.role.name} "
    if person.is_invited { <span class="badge">"invited"</span> }
    if person.is_disabled { <span class="badge danger">"disabled"</span> }
  </span>
}

view PersonMenu(person: Person, is_admin: Bool, on.rename) {
  <menus.Menu class="ghost icon" aria-label="Change {person.email}">
    view label() { <Icon name={icons.ellipsis}/> }
    <menus.MenuItem on.click={on.rename()}>"Rename"</menus.MenuItem>
    for role in roles_to_give.filter(it => is_admin and it != person.role) key role {
      <menus.MenuItem on.click={Server.people.set_role(person.id, role)}>
        "Make {role.name}"
      </menus.MenuItem>
    }
    <menus.MenuItem on.click={Server.people.set_disabled(person.id, not person.is_disabled)}>
      if person.is_disabled { "Enable" } else { "Disable" }
    </menus.MenuItem>
    if person.is_invited {
      <menus.MenuItem on.click={Server.people.withdraw(person.id)}>
        "Withdraw invitation"
      </menus.MenuItem>
    }
  </menus.Menu>
}

view RenameDialog(person: Person, on.close) {
  var draft = Draft.of(person.name)

  <dialog.Dialog aria-label="Rename someone" on.close={on.close()}>
    <form
      edits={edit @draft}
      key={person.id}
      on.submit={
        await Server.people.rename(person.id, form)
        on.close()
      }
    >
      <h2>"Rename {person.email}"</h2>
      <p class="muted">"The new name shows everywhere, even in closed contests."</p>
      <Field label="New name" value={edit @draft} required autocomplete="off" autofocus/>
      <footer>
        <button type="button" on.click={on.close()}>"Cancel"</button>
        <button class="primary">"Save"</button>
      </footer>
    </form>
  </dialog.Dialog>
}

view InviteForm(is_admin: Bool) {
  <form
    class="card"
    on.submit={
      await Server.people.invite(form)
      form.reset()
      toasts.show("The invitation is on its way.", kind: :success)
    }
  >
    <div class="fields">
      <Field label="Their name" name="name" required autocomplete="off"/>
      <Field label="Their email" name="email" type="email" required autocomplete="off"/>
      <label>
        "Their role"
        <select name="role">
          for role in roles_to_give.filter(it => is_admin or it is :member) key role {
            <option value={role}>{role.name}</option>
          }
        </select>
      </label>
    </div>
    if is_admin {
      <p class="muted">"An admin can demote or disable any other admin, including you."</p>
    }
    <footer><button>"Invite"</button></footer>
  </form>
}
