// The staff's list of accounts. For anyone else the query is refused, and they get the error page.
import fields
import icons { Icon }
import extra/data_table { DataTable }
import widgets/menus { Menu, MenuItem }
import ../../src/account
import ../../src/people { Person }
import ../../src/roles { Role }
import ./invite_dialog { InviteDialog }
import ./layout { Shell }

data Row { id: Text, name: Text, role: Text, email: Text, phone: Text, account: Text }

Row is fields.Fields

fn row_for(person: Person) -> Row {
  Person { id, name, email, phone, .. } = person
  standing = if person.is_disabled {
    "disabled"
  } else if person.is_invited {
    "invited"
  } else {
    "active"
  }

  Row { id, name, role: person.role.name, email, phone, account: standing }
}

view PeopleScreen() at "/people" in Shell {
  live everyone = await Server.people.list()
  live is_boss = await Server.account.is_boss()
  live columns = [
    data_table.column("name", "Name"),
    data_table.column("role", "Role", filter: true),
    data_table.column("email", "Email"),
    data_table.column("phone", "Phone"),
    data_table.column("account", "Account"),
    data_table.actions_column("Changes"),
  ]
  live table =
    data_table.table(@everyone.map(row_for), row => row.id, @columns, default_sort: "name")
  var is_inviting = false

  <title>"People"</title>
  <header>
    <h1>"People"</h1>
    <button class="primary" on.click={@is_inviting = true}>"Invite someone"</button>
  </header>
  <DataTable table={@table} label="Accounts">
    view cell(row, field) {
      if field != "actions" {
        "{@table.cell_text(row, field)}"
      } else if @everyone.first_where(it => it.id == row.id) is some(person) and person.may_change {
        <PersonMenu person={person} is_boss={@is_boss}/>
      }
    }
  </DataTable>
  if @is_inviting {
    <InviteDialog
      roles={Role.all.filter(it => @is_boss or it is :customer)}
      on.close={@is_inviting = false}
    />
  }
}

view PersonMenu(person: Person, is_boss: Bool) {
  <Menu class="ghost icon" aria-label="Change {person.email}">
    view label() { <Icon name={icons.ellipsis}/> }
    for role in Role.all.filter(it => is_boss and it != person.role) key role {
      <MenuItem on.click={Server.people.set_role(person.id, role)}>"Make {role.name}"</MenuItem>
    }
    if is_boss {
      <MenuItem on.click={Server.people.set_disabled(person.id, not person.is_disabled)}>
        if person.is_disabled { "Enable" } else { "Disable" }
      </MenuItem>
    }
    if person.is_invited {
      <MenuItem on.click={Server.people.withdraw(person.id)}>"Withdraw the invitation"</MenuItem>
    }
  </Menu>
}
