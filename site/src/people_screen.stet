// The managers' list of accounts. For anyone else the query is refused, and they get the error
// page.
import icons { Icon }
import text_search
import extra/data_table { DataTable }
import widgets/combobox
import widgets/dialog { Dialog }
import widgets/menus { Menu, MenuItem }
import widgets/toasts
import ../../src/account
import ../../src/building { Door }
import ../../src/people { Person }
import ../../src/residents
import ../../src/roles { Role }
import ./layout { Field, FormButtons, Shell }

view PeopleScreen() at "/people" in Shell {
  live everyone = await Server.people.list()
  live me = await Server.account.me()
  live doors = await Server.building.doors()
  live columns = [
    data_table.column("name", "Name"),
    data_table.column("email", "Email"),
    data_table.column("home", "Apartment"),
    data_table.column("role", "Role", filter: true),
    data_table.actions_column("Actions"),
  ]
  live table = data_table.table(@everyone, person => person.id, @columns, default_sort: "name")
  var is_inviting = false
  var moving_in: Person? = none

  <title>"People"</title>
  <header>
    <hgroup>
      <h1>"People"</h1>
      <p>
        "To move someone out, open their apartment on the " <a href="/building">"floor plan"</a> "."
      </p>
    </hgroup>
    <button class="primary" on.click={@is_inviting = true}>"Invite someone"</button>
  </header>
  <DataTable table={@table} label="People">
    view cell(person, field) {
      match field {
        "name" => <PersonName person={person}/>
        "home" if person.home is none => {
          <button class="small" aria-label="Move in {person.email}" on.click={@moving_in = person}>
            "Move in"
          </button>
        }
        "actions" => if person.may_change { <AccountMenu person={person} is_admin={@me.is_admin}/> }
        else => "{@table.cell_text(person, field)}"
      }
    }
  </DataTable>
  if @is_inviting {
    <InviteDialog doors={@doors} is_admin={@me.is_admin} on.close={@is_inviting = false}/>
  }
  if @moving_in is some(person) {
    <MoveInDialog person={person} doors={@doors} on.close={@moving_in = none}/>
  }
}

view PersonName(person: Person) {
  "{person.name} "
  if person.is_invited { <span class="badge">"Invited"</span> }
  if person.is_disabled { <span class="badge danger">"Disabled"</span> }
}

view AccountMenu(person: Person, is_admin: Bool) {
  fn disable() {
    await Server.people.set_disabled(person.id, true)

    // Another manager may have moved them since this row was drawn.
    everyone = await Server.people.list()
    home = everyone.first_where(it => it.id == person.id)?.home else return
    toasts.show(
      "{person.name} still lives in {home}, and their answers count until they're moved out.",
      kind: :warning,
      duration: 20s,
    )
  }

  <Menu class="ghost icon small" aria-label="Change {person.email}">
    view label() { <Icon name={icons.ellipsis}/> }
    for role in Role.all.filter(it => is_admin and it != person.role) key role {
      <MenuItem on.click={await Server.people.set_role(person.id, role)}>
        "Make {role.name}"
      </MenuItem>
    }
    if person.is_disabled {
      <MenuItem on.click={await Server.people.set_disabled(person.id, false)}>"Enable"</MenuItem>
    } else {
      <MenuItem on.click={await disable()}>"Disable"</MenuItem>
    }
    if person.is_invited {
      <MenuItem on.click={await Server.people.withdraw(person.id)}>
        "Withdraw the invitation"
      </MenuItem>
    }
  </Menu>
}

view InviteDialog(doors: [Door], is_admin: Bool, on.close) {
  <Dialog aria-label="Invite someone" on.close={on.close()}>
    // allow(unchecked-edit): This adds a resident, and replaces nothing.
    <form
      on.submit={
        await Server.people.invite(form)
        on.close()
      }
    >
      <h2>"Invite someone"</h2>
      <Field label="Their name" name="name" required autocomplete="off"/>
      <Field label="Their email" name="email" type="email" required autocomplete="off"/>
      <div class="fields">
        <ApartmentField doors={doors} placeholder="None"/>
        <label>
          "Their role"
          <select name="role">
            for role in Role.all.filter(it => is_admin or it is :resident) key role {
              <option value={role}>{role.name}</option>
            }
          </select>
        </label>
      </div>
      if is_admin {
        <p class="muted">"An admin can demote or disable any other admin, including you."</p>
      }
      <FormButtons submit="Invite" on.cancel={on.close()}/>
    </form>
  </Dialog>
}

view MoveInDialog(person: Person, doors: [Door], on.close) {
  fn move_in(apartment_id: Text) { await Server.residents.move_in(apartment_id, person.id) }

  <Dialog aria-label="Move in {person.name}" on.close={on.close()}>
    // allow(unchecked-edit): This adds a resident, and replaces nothing.
    <form
      on.submit={
        await move_in(form)
        on.close()
      }
    >
      <h2>"Move in {person.name}"</h2>
      <p class="muted">
        "Check that {person.email} is theirs, since they'll answer for the apartment."
      </p>
      <ApartmentField doors={doors} placeholder="Choose one" required={true}/>
      <FormButtons submit="Move them in" on.cancel={on.close()}/>
    </form>
  </Dialog>
}

view ApartmentField(doors: [Door], placeholder: Str, required: Bool = false) {
  var search = ""
  live options = doors
    .sorted_by(door => (door.spot.floor, door.spot.position))
    .filter(door => text_search.contains(door.label, @search))
    .map(door => combobox.Option { value: door.id, label: door.label })

  <div>
    <label>
      "Their apartment"
      <combobox.SearchableSelect
        name="apartment_id"
        options={@options}
        placeholder={placeholder}
        required={required}
        on.search={@search = value}
      />
    </label>
  </div>
}
