// The admins' list of accounts. For anyone else the query is refused, and they get the error page.
import icons { Icon }
import extra/data_table { column, DataTable }
import widgets/menus { Menu, MenuItem }
import ../../src/people { Person }
import ../../src/roles { Role }
import ./layout { Field, HomeLayout }

view PeopleScreen() at "/people" in HomeLayout {
  live everyone = await Server.people.list()
  live columns = [
    column("name", "Name"),
    column("email", "Email"),
    column("role", "Role", filter: true),
    data_table.actions_column("Changes"),
  ]
  live table = data_table.table(@everyone, person => person.id, @columns, default_sort: "name")

  <title>"People"</title>
  <header><h1>"People"</h1></header>
  <DataTable table={@table} label="Accounts">
    view cell(person, field) {
      match field {
        "name" => <NameCell person={person}/>
        "actions" => if person.may_change { <PersonMenu person={person}/> }
        else => "{@table.cell_text(person, field)}"
      }
    }
  </DataTable>
  <section>
    <h2>"Invite someone"</h2>
    <InvitationForm/>
  </section>
}

view NameCell(person: Person) {
  "{person.name} "
  if person.is_invited { <span class="badge">"Invited"</span> }
  if person.is_disabled { <span class="badge danger">"Disabled"</span> }
}

view PersonMenu(person: Person) {
  <Menu class="ghost icon" aria-label="Change {person.email}">
    view label() { <Icon name={icons.ellipsis}/> }
    for role in Role.all if role != person.role {
      <MenuItem on.click={await Server.people.set_role(person.id, role)}>
        "Make {role.name}"
      </MenuItem>
    }
    <MenuItem on.click={await Server.people.set_disabled(person.id, not person.is_disabled)}>
      if person.is_disabled { "Enable" } else { "Disable" }
    </MenuItem>
    if person.is_invited {
      <MenuItem on.click={await Server.people.withdraw(person.id)}>
        "Withdraw the invitation"
      </MenuItem>
    }
  </Menu>
}

view InvitationForm() {
  <form
    class="short-form"
    on.submit={
      await Server.people.invite(form)
      form.reset()
    }
  >
    <Field label="Their name" name="name" required autocomplete="off"/>
    <Field label="Their email" name="email" type="email" required autocomplete="off"/>
    <label>
      "Their role"
      <select name="role" aria-label="Their role">
        for role in Role.all { <option value={role}>{role.name}</option> }
      </select>
      <small>
        "An instructor can make courses. An admin can also demote or disable anyone, including you."
      </small>
    </label>
    <button class="primary">"Invite"</button>
  </form>
}
