// The admins' list of accounts. For anyone else the query is refused, and they get the error page.
import fields
import icons { Icon }
import extra/data_table { DataTable }
import widgets/menus
import ../../src/people { Person }
import ../../src/roles { Role }
import ./layout { Field, Shell }
import ./parts { BackLink }

pub data PersonRow { id: Text, name: Text, email: Text, role: Text, status: Text }

pub PersonRow is fields.Fields

fn PersonRow.new(person: Person) -> PersonRow {
  status = if person.is_disabled {
    "Disabled"
  } else if person.is_invited {
    "Invited"
  } else {
    "Active"
  }

  PersonRow {
    id: person.id,
    name: person.name,
    email: person.email,
    role: person.role.name,
    status,
  }
}

view PeopleScreen() at "/people" in Shell {
  live everyone = await Server.people.list()
  live columns = [
    data_table.column("name", "Name"),
    data_table.column("email", "Email"),
    data_table.column("role", "Role", filter: true),
    data_table.column("status", "Status"),
    data_table.actions_column("Change"),
  ]
  live table = data_table.table(
    @everyone.map(person => PersonRow(person)),
    row => row.id,
    @columns,
    default_sort: "name",
  )

  <title>"People"</title>
  <BackLink href="/" label="Your classes"/>
  <hgroup>
    <h1>"People"</h1>
    <p>
      "Anyone who creates an account is a student. An admin can demote or disable any other admin, including you."
    </p>
  </hgroup>
  <InviteForm/>
  <DataTable table={@table} label="People">
    view cell(row, field) {
      if field != "actions" {
        {@table.cell_text(row, field)}
      } else if @everyone.first_where(it => it.id == row.id) is some(person) and person.may_change {
        <PersonMenu person={person}/>
      }
    }
  </DataTable>
}

view InviteForm() {
  <form
    class="card"
    on.submit={
      await Server.people.invite(form)
      form.reset()
    }
  >
    <div class="columns">
      <Field label="Their name" name="name" required autocomplete="off"/>
      <Field label="Their email" name="email" type="email" required autocomplete="off"/>
      <label>
        "Their role"
        <select name="role" value="teacher">
          for role in Role.all key role { <option value={role}>{role.name}</option> }
        </select>
      </label>
    </div>
    <button class="primary">"Invite"</button>
  </form>
}

view PersonMenu(person: Person) {
  <menus.Menu aria-label="Change {person.email}" class="icon ghost small">
    view label() { <Icon name={icons.ellipsis}/> }
    for role in Role.all if role != person.role key role {
      <menus.MenuItem on.click={Server.people.set_role(person.id, role)}>
        "Make {role.name}"
      </menus.MenuItem>
    }
    <menus.MenuItem on.click={Server.people.set_disabled(person.id, not person.is_disabled)}>
      if person.is_disabled { "Enable" } else { "Disable" }
    </menus.MenuItem>
    if person.is_invited {
      <menus.MenuItem on.click={Server.people.withdraw(person.id)}>
        "Withdraw invitation"
      </menus.MenuItem>
    }
  </menus.Menu>
}
