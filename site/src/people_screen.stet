// The superintendent's list of accounts.
import avatar { Avatar }
import icons { Icon }
import extra/data_table { DataTable }
import widgets/dialog
import widgets/menus
import ../../src/building { Home }
import ../../src/people { Person }
import ../../src/residents
import ./invite_dialog { InviteDialog }
import ./layout { Shell }

view PeopleScreen() at "/people" in Shell {
  live everyone = await Server.people.list()
  live homes = await Server.building.homes()
  live rows = @everyone.sorted_by(person => (not person.is_waiting, person.name.lower_ascii()))
  live columns = [
    data_table.column("name", "Name"),
    data_table.column("apartment", "Apartment", cell_class: "card-top"),
    data_table.column("email", "Email"),
    data_table.column("role", "Role", cell_class: "wide-only"),
    data_table.actions_column("Actions"),
  ]
  live table = data_table.table(@rows, person => person.id, @columns)
  var is_inviting = false

  <title>"People"</title>
  <header>
    <hgroup>
      <h1>"People"</h1>
      <p>"Nobody gets a note until you've given them an apartment."</p>
    </hgroup>
    <button class="primary" on.click={@is_inviting = true}>
      <Icon name={icons.user_plus}/>
      "Invite someone"
    </button>
  </header>
  <DataTable table={@table} label="People">
    view cell(person, field) {
      match field {
        "name" => <NameCell person={person}/>
        "apartment" => if not person.is_disabled { <ApartmentMenu person={person} homes={@homes}/> }
        "actions" => if person.may_change { <AccountMenu person={person}/> }
        else => "{@table.cell_text(person, field)}"
      }
    }
  </DataTable>
  if @is_inviting {
    <InviteDialog homes={@homes} on.close={@is_inviting = false}/>
  }
}

view NameCell(person: Person) {
  <span class="person">
    <Avatar name={person.name}/>
    <span>{person.name}</span>
    if person.is_waiting { <span class="badge warning">"Needs an apartment"</span> }
    if person.is_invited { <span class="badge">"Invited"</span> }
    if person.is_disabled { <span class="badge danger">"Disabled"</span> }
  </span>
}

// Unlike a plain select, this moves nobody while the arrow keys pass over an apartment.
view ApartmentMenu(person: Person, homes: List<Home>) {
  fn move_to(home_id: Text?) { Server.residents.assign(person.id, person.home_id, home_id) }

  <menus.Select class="small" aria-label="Apartment of {person.email}">
    view label() {
      if person.home_id is none { "No apartment" } else { {person.apartment} }
    }
    <menus.Option selected={person.home_id is none} on.click={move_to(none)}>"None"</menus.Option>
    for home in homes {
      <menus.Option selected={person.home_id == home.id} on.click={move_to(home.id)}>
        {home.name}
      </menus.Option>
    }
  </menus.Select>
}

view AccountMenu(person: Person) {
  action promote() {
    skip if running

    is_sure = await dialog.confirm(
      "Make {person.name} a superintendent?",
      detail: "They'll be able to read every note, and to demote or disable you.",
      accept: "Make superintendent",
    )
    if is_sure { await Server.people.set_role(person.id, :superintendent) }
  }

  <menus.Menu class="ghost icon" aria-label="Account of {person.email}">
    view label() { <Icon name={icons.ellipsis}/> }
    if person.role is :resident {
      <menus.MenuItem on.click={promote()}>"Make superintendent…"</menus.MenuItem>
    } else {
      <menus.MenuItem on.click={Server.people.set_role(person.id, :resident)}>
        "Make resident"
      </menus.MenuItem>
    }
    <menus.MenuItem on.click={Server.people.set_disabled(person.id, not person.is_disabled)}>
      if person.is_disabled { "Enable account" } else { "Disable account" }
    </menus.MenuItem>
    if person.is_invited {
      <menus.MenuItem on.click={Server.people.withdraw(person.id)}>
        "Withdraw invitation"
      </menus.MenuItem>
    }
  </menus.Menu>
}
