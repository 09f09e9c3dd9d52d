// The custodian's list of accounts.
import fields
import icons { Icon }
import extra/data_table { DataTable }
import widgets/menus { Menu, MenuItem }
import /src/people { Person }
import /src/roles { Role }
import ../forms { Field, FormButtons, FormDialog }
import ./frame { Setup }

// The table searches a row's fields, and not what's drawn from them.
data PersonRow { person: Person, invited: Text?, disabled: Text? }

PersonRow is fields.Fields

fn PersonRow.new(person: Person) -> PersonRow {
  PersonRow {
    person,
    invited: if person.is_invited { "Invited" } else { none },
    disabled: if person.is_disabled { "Disabled" } else { none },
  }
}

view PeopleTab() at "/setup/people" in Setup {
  live everyone = await Server.people.list()
  live columns = [
    data_table.column("person.name", "Name", cell_class: "wrap"),
    data_table.column("person.email", "Email", cell_class: "wrap"),
    data_table.column("person.role", "Role", cell_class: "card-top", also_shows: [
      "invited", "disabled",
    ]),
    data_table.column("person.inviter", "Invited by", cell_class: "wrap", also_shows: [
      "person.inviter_email",
    ]),
    data_table.actions_column("Actions"),
  ]
  live rows = @everyone.map(person => PersonRow(person))
  live table = data_table.table(@rows, row => row.person.id, @columns, default_sort: "person.name")
  var is_inviting = false

  <title>"People"</title>
  <DataTable table={@table} label="Accounts">
    view buttons() {
      <button class="primary" on.click={@is_inviting = true}>
        <Icon name={icons.plus}/>"Invite someone"
      </button>
    }
    view cell(row, field) {
      person = row.person
      match field {
        "person.role" => <Standing row={row}/>
        "person.inviter" => <Inviter person={person}/>
        "actions" => if person.may_change { <PersonMenu person={person}/> }
        else => "{@table.cell_text(row, field)}"
      }
    }
  </DataTable>
  if @is_inviting { <InvitationForm on.close={@is_inviting = false}/> }
}

view Standing(row: PersonRow) {
  <span class="row">
    {row.person.role.name}
    if row.invited is some(status) { <span class="badge">{status}</span> }
    if row.disabled is some(status) { <span class="badge danger">{status}</span> }
  </span>
}

view Inviter(person: Person) {
  if person.inviter is some(name) and person.inviter_email is some(email) {
    <span>"{name} " <small class="muted">{email}</small></span>
  }
}

view PersonMenu(person: Person) {
  <Menu class="ghost icon" aria-label="Change {person.email}">
    view label() { <Icon name={icons.ellipsis}/> }
    for role in Role.all.filter(it => it != person.role) key role {
      <MenuItem on.click={await Server.people.set_role(person.id, role)}>
        "Make {role.name}"
      </MenuItem>
    }
    <MenuItem on.click={await Server.people.set_disabled(person.id, not person.is_disabled)}>
      if person.is_disabled { "Enable" } else { "Disable" }
    </MenuItem>
    if person.is_invited {
      <MenuItem on.click={await Server.people.withdraw(person.id)}>"Withdraw invitation"</MenuItem>
    }
  </Menu>
}

view InvitationForm(on.close) {
  <FormDialog title="New invitation" on.close={on.close()}>
    <form
      on.submit={
        await Server.people.invite(form)
        on.close()
      }
    >
      <Field label="Their name" name="name" required autocomplete="off"/>
      <Field label="Their email" name="email" type="email" required autocomplete="off"/>
      <label>
        "Their role"
        <select name="role">
          for role in Role.all key role { <option value={role}>{role.name}</option> }
        </select>
      </label>
      <p class="muted">"A custodian can demote or disable any other, including you."</p>
      <FormButtons submit="Invite" on.cancel={on.close()}/>
    </form>
  </FormDialog>
}
