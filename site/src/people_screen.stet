// The officers' list of accounts. For anyone else the query is refused, and they get the error
// page.
import fields
import icons { Icon }
import extra/data_table { DataTable }
import widgets/menus
import widgets/toasts
import ../../src/account
import ../../src/people { Person }
import ../../src/roles { Role }
import ./layout { Field, Shell }

view PeopleScreen() at "/people" in Shell {
  live everyone = await Server.people.list()
  live is_admin = await Server.account.is_admin()

  <title>"People"</title>
  <hgroup>
    <h1>"People"</h1>
    <p>"Each grower's account is one vote, so invite each farm once."</p>
  </hgroup>
  <InviteForm is_admin={@is_admin}/>
  <PeopleTable everyone={@everyone} is_admin={@is_admin}/>
}

view InviteForm(is_admin: Bool) {
  <form
    class="card invite"
    on.submit={
      await Server.people.invite(form)
      form.reset()
      toasts.show("Their invitation is on its way.", kind: :success)
    }
  >
    <div class="columns">
      <Field label="Their name" name="name" required autocomplete="off"/>
      <Field label="Their email" name="email" type="email" required autocomplete="off"/>
      <label>
        "Their role"
        <select name="role">
          for role in Role.all.filter(it => is_admin or it is :grower) key role {
            <option value={role}>{role.name}</option>
          }
        </select>
      </label>
    </div>
    <div class="row">
      <button class="primary">"Invite"</button>
      if is_admin {
        <small class="muted">
          "An admin can demote or disable any other admin, including you."
        </small>
      }
    </div>
  </form>
}

pub data Line { id: Text, name: Text, email: Text, role: Text, status: Text }
pub Line is fields.Fields

fn line(person: Person) -> Line {
  status = if person.is_disabled {
    "disabled"
  } else if person.is_invited {
    "invited"
  } else {
    "active"
  }

  Line { id: person.id, name: person.name, email: person.email, role: person.role.name, status }
}

view PeopleTable(everyone: List<Person>, is_admin: Bool) {
  live columns = [
    data_table.column("name", "Name"),
    data_table.column("email", "Email"),
    data_table.column("role", "Role", filter: true),
    data_table.column("status", "Status", filter: true),
    data_table.actions_column("Actions"),
  ]
  live table = data_table.table(everyone.map(line), it => it.id, @columns, default_sort: "name")

  <DataTable table={@table} label="Accounts">
    view cell(row, field) {
      if field != "actions" {
        {@table.cell_text(row, field)}
      } else if everyone.first_where(it => it.id == row.id and it.may_change) is some(person) {
        <PersonMenu person={person} is_admin={is_admin}/>
      }
    }
  </DataTable>
}

view PersonMenu(person: Person, is_admin: Bool) {
  <menus.Menu class="ghost icon small" aria-label="Manage {person.email}">
    view label() { <Icon name={icons.ellipsis}/> }
    for role in Role.all.filter(it => is_admin and it != person.role) key role {
      <menus.MenuItem on.click={report_withdrawn(await Server.people.set_role(person.id, role))}>
        "Make {role.name}"
      </menus.MenuItem>
    }
    <menus.MenuItem
      on.click={report_withdrawn(
        await Server.people.set_disabled(person.id, not person.is_disabled)
      )}
    >
      if person.is_disabled { "Enable" } else { "Disable" }
    </menus.MenuItem>
    if person.is_invited {
      <menus.MenuItem on.click={await Server.people.withdraw(person.id)}>
        "Withdraw invitation"
      </menus.MenuItem>
    }
  </menus.Menu>
}

// This stays until it's dismissed, since those people are no longer in the table.
fn report_withdrawn(names: [Text]) {
  if names.is_empty() { return }
  listed = names.map(name => name.trim()).join(", ")
  toasts.show(
    "These invitations were withdrawn too, and can be sent again: {listed}.",
    kind: :warning,
    duration: 0s,
  )
}
