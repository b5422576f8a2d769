// The coordinators' list of accounts. For anyone else the query is refused, and they get the error
// page.
import icons { Icon }
import extra/data_table { DataTable, column }
import widgets/dialog
import widgets/menus
import ../../src/people { Person }
import ../../src/roles { Role }
import ./layout { Shell }
import ./people_dialogs { InviteDialog, RenameDialog }

view PeopleScreen() at "/people" in Shell {
  live everyone = await Server.people.list()
  live columns = [
    column("name", "Name", cell_class: "wrap"),
    column("email", "Email"),
    column("role", "Role", filter: true),
    data_table.actions_column("Changes"),
  ]
  live table = data_table.table(@everyone, it => it.id, @columns, default_sort: "-role,name")
  var is_inviting = false
  var renaming_id: Text? = none

  <title>"People"</title>
  <header>
    <hgroup>
      <h1>"People"</h1>
      <p>"Being a warden opens nothing by itself. Each owner still chooses whom to trust."</p>
    </hgroup>
    <button class="primary" on.click={@is_inviting = true}>"Invite someone"</button>
  </header>
  <DataTable table={@table} label="People">
    view cell(person, field) {
      match field {
        "name" => "{person.name}"
        "email" => "{person.email}"
        "role" => <RoleBadges person={person}/>
        else => <PersonMenu person={person} on.rename={@renaming_id = person.id}/>
      }
    }
  </DataTable>
  if @is_inviting { <InviteDialog on.close={@is_inviting = false}/> }
  if @everyone.first_where(it => it.id == @renaming_id) is some(person) {
    <RenameDialog person={person} on.close={@renaming_id = none}/>
  }
}

view RoleBadges(person: Person) {
  <span class="row">
    <span class="badge" class.primary={person.role is not :householder}>{person.role.name}</span>
    if person.is_invited { <span class="badge warning">"invited"</span> }
    if person.is_disabled { <span class="badge danger">"disabled"</span> }
  </span>
}

view PersonMenu(person: Person, on.rename) {
  fn disable() {
    id = copy person.id
    is_sure = await dialog.confirm(
      "Disable {person.name}?",
      detail: "They won't be able to sign in, and their homes won't open to any warden, until you enable them again.",
      accept: "Disable them",
      is_destructive: true,
    )

    if is_sure { await Server.people.set_disabled(id, true) }
  }

  <menus.Menu class="ghost icon small" aria-label="Change {person.email}">
    view label() { <Icon name={icons.ellipsis}/> }
    <menus.MenuItem on.click={on.rename()}>"Rename"</menus.MenuItem>
    if person.may_change {
      for role in Role.all if role != person.role {
        <menus.MenuItem on.click={await Server.people.set_role(person.id, role)}>
          "Make {role.name}"
        </menus.MenuItem>
      }
      if person.is_disabled {
        <menus.MenuItem on.click={await Server.people.set_disabled(person.id, false)}>
          "Enable"
        </menus.MenuItem>
      } else {
        <menus.MenuItem on.click={await disable()}>"Disable"</menus.MenuItem>
      }
      if person.is_invited {
        <menus.MenuItem on.click={await Server.people.withdraw(person.id)}>
          "Withdraw invitation"
        </menus.MenuItem>
      }
    }
  </menus.Menu>
}
