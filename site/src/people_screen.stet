// The admins' list of accounts. For anyone else the query is refused, and they get the error page.
import icons { Icon }
import extra/data_table { actions_column, column }
import widgets/menus
import widgets/toasts
import ../../share/roles { Role }
import ../../src/people { Person }
import ./forms { Field, FormButtons, FormDialog }
import ./layout { Shell }

view PeopleScreen() at "/people" in Shell {
  live everyone = await Server.people.list()
  live columns = [
    column("name", "Name"),
    column("email", "Email"),
    column("role", "Role"),
    column("status", "Status", has_data: false),
    actions_column("Manage"),
  ]
  live table = data_table.table(@everyone, person => person.id, @columns, default_sort: "name")
  var is_inviting = false

  <title>"People"</title>
  <header>
    <hgroup>
      <h1>"People"</h1>
      <p>"Developers keep the defaults and packages. Account managers keep their own clients."</p>
    </hgroup>
    <button class="primary" on.click={@is_inviting = true}>"Invite someone"</button>
  </header>
  <data_table.DataTable table={@table} label="Accounts">
    view cell(person, field) {
      match field {
        "role" => "{person.role.label}"
        "status" => <Status person={person}/>
        "actions" => if person.may_change { <PersonMenu person={person}/> }
        else => "{@table.cell_text(person, field)}"
      }
    }
  </data_table.DataTable>
  if @is_inviting { <InviteDialog on.close={@is_inviting = false}/> }
}

view Status(person: Person) {
  if person.is_disabled {
    <span class="status danger">"Disabled"</span>
  } else if person.is_invited {
    <span class="status warning">"Invited"</span>
  } else {
    <span class="status success">"Active"</span>
  }
}

view PersonMenu(person: Person) {
  <menus.Menu aria-label="Manage {person.email}" class="ghost icon small">
    view label() { <Icon name={icons.ellipsis}/> }
    for role in Role.all if role != person.role {
      <menus.MenuItem on.click={await Server.people.set_role(person.id, role)}>
        "Make {role.label.lower_ascii()}"
      </menus.MenuItem>
    }
    <menus.MenuItem on.click={await Server.people.set_disabled(person.id, not person.is_disabled)}>
      if person.is_disabled { "Enable" } else { "Disable" }
    </menus.MenuItem>
    if person.is_invited {
      <menus.MenuItem on.click={await Server.people.withdraw(person.id)}>
        "Withdraw invitation"
      </menus.MenuItem>
    }
  </menus.Menu>
}

view InviteDialog(on.close) {
  <FormDialog title="Invite a colleague" on.close={on.close()}>
    <form
      on.submit={
        _ = await Server.people.invite(form)
        toasts.show("The invitation is on its way.", kind: :success)
        on.close()
      }
    >
      <Field label="Their name" name="name" required autocomplete="off"/>
      <Field label="Their email" name="email" type="email" required autocomplete="off"/>
      <label>
        "Their role"
        <select name="role">
          for role in Role.all { <option value={role}>{role.label}</option> }
        </select>
      </label>
      <p class="muted">"An admin can demote or disable any other admin, including you."</p>
      <FormButtons save="Send invitation" on.cancel={on.close()}/>
    </form>
  </FormDialog>
}
