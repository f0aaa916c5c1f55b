// The organizers' list of accounts. For anyone else the query is refused, and they get the error
// page.
import icons { Icon }
import extra/data_table { DataTable, FilterOption, column }
import widgets/dialog { Dialog }
import widgets/menus { Menu, MenuItem }
import ../../src/account
import ../../src/people { Person }
import ../../src/roles { Role }
import ./layout { Field, Shell }

const sides: List<FilterOption> = [
  FilterOption { value: "buyer", label: "Buyer" },
  FilterOption { value: "exhibitor", label: "Exhibitor" },
]

view PeopleScreen() at "/people" in Shell {
  live everyone = await Server.people.list()
  live is_admin = await Server.account.is_admin()
  live columns = [
    column("name", "Name", also_shows: ["email"]),
    column("company", "Company"),
    column("side", "Side", filter: true, options: sides),
    column("role", "Role", filter: true),
    data_table.actions_column("Actions"),
  ]
  live table = data_table.table(@everyone, person => person.id, @columns, default_sort: "name")
  var is_inviting = false

  <title>"People"</title>
  <header>
    <hgroup>
      <h1>"People"</h1><p>"Staff and admins are organizers. Rounds skip a disabled account."</p>
    </hgroup>
    <button on.click={@is_inviting = true}><Icon name={icons.mail}/>"Invite someone"</button>
  </header>
  <DataTable table={@table} label="People">
    view cell(person, field) {
      <PersonCell person={person} field={field} is_admin={@is_admin}/>
    }
  </DataTable>
  if @is_inviting {
    <InviteDialog is_admin={@is_admin} on.close={@is_inviting = false}/>
  }
}

view PersonCell(person: Person, field: Str, is_admin: Bool) {
  match field {
    "name" => <div class="two-lines"><b>{person.name}</b><small>{person.email}</small></div>
    "company" => <span>{person.company}</span>
    "side" => match person.side {
      some(:buyer) => <span class="badge hue-1">"Buyer"</span>
      some(:exhibitor) => <span class="badge hue-3">"Exhibitor"</span>
      none => <span class="muted">"–"</span>
    }
    "role" => <span>
      {person.role.name}
      if person.is_invited { ", invited" }
      if person.is_disabled { <span class="danger">", disabled"</span> }
    </span>
    else => if person.may_change { <PersonMenu person={person} is_admin={is_admin}/> }
  }
}

view PersonMenu(person: Person, is_admin: Bool) {
  <Menu class="ghost icon" aria-label="Change {person.email}">
    view label() { <Icon name={icons.ellipsis}/> }
    for role in Role.all.filter(it => is_admin and it != person.role) key role {
      <MenuItem on.click={Server.people.set_role(person.id, role)}>"Make {role.name}"</MenuItem>
    }
    <MenuItem on.click={Server.people.set_disabled(person.id, not person.is_disabled)}>
      if person.is_disabled { "Enable" } else { "Disable" }
    </MenuItem>
    if person.is_invited {
      <MenuItem on.click={Server.people.withdraw(person.id)}>"Withdraw the invitation"</MenuItem>
    }
  </Menu>
}

view InviteDialog(is_admin: Bool, on.close) {
  <Dialog aria-label="Invite someone" on.close={on.close()}>
    <h2>"Invite someone"</h2>
    <form
      on.submit={
        await Server.people.invite(form)
        await on.close()
      }
    >
      <Field label="Their name" name="name" required autocomplete="off"/>
      <Field label="Their email" name="email" type="email" required autocomplete="off"/>
      <label>
        "Their role"
        <select name="role">
          for role in Role.all.filter(it => is_admin or it is :member) key role {
            <option value={role}>{role.name}</option>
          }
        </select>
      </label>
      if is_admin {
        <p class="muted">"An admin can demote or disable any other admin, including you."</p>
      }
      <footer>
        <button type="button" class="ghost" on.click={on.close()}>"Cancel"</button>
        <button class="primary">"Invite"</button>
      </footer>
    </form>
  </Dialog>
}
