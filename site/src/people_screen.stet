// Everyone who has an account, for a manager.
import avatar { Avatar }
import fields
import icons { Icon }
import extra/data_table { DataTable }
import widgets/toasts
import ../../src/account
import ../../src/people { Person }
import ../../src/roles { Role }
import ./layout { Shell }
import ./parts { Field, FormButtons, FormDialog }

pub table role_label(role: Role) -> Str {
  :employee => "Employee"
  :manager  => "Office manager"
  :admin    => "Admin"
}

pub fn account_label(person: Person) -> Text {
  if person.is_disabled { return "Disabled" }
  if person.is_invited { return "Invited" }
  if person.has_left { "Left, but can sign in" } else { "Active" }
}

data Row {
  id: Text,
  name: Text,
  email: Text,
  role: Text,
  account: Text,
  holds: Int,
  to_answer: Int,
}

Row is fields.Fields

fn Row.new(person: Person) -> Row {
  Row {
    id: person.id,
    name: person.name,
    email: person.email,
    role: role_label(person.role),
    account: account_label(person),
    holds: person.held_count,
    to_answer: person.incoming_count,
  }
}

fn columns() -> List<data_table.Column> {
  [
    data_table.column("name", "Name", also_shows: ["email"]),
    data_table.column("role", "Role", filter: true),
    data_table.column("account", "Account", filter: true),
    data_table.column("holds", "Items held"),
    data_table.column("to_answer", "Offers to answer"),
  ]
}

view PeopleScreen() at "/people" in Shell {
  live me = await Server.account.me()
  live everyone = await Server.people.list()
  live rows = @everyone.map(person => Row(person))
  live table = data_table.table(@rows, row => row.id, columns(), default_sort: "name")
  var is_inviting = false

  <title>"People"</title>
  <header>
    <hgroup>
      <h1>"People"</h1><p>"You can issue equipment to someone as soon as you've invited them."</p>
    </hgroup>
    <button class="primary" on.click={@is_inviting = true}>
      <Icon name={icons.user_plus}/>"Invite someone"
    </button>
  </header>
  <DataTable table={@table} label="Staff">
    view cell(row, field) {
      if field == "name" {
        <a class="row-link with-picture" href="/people/{row.id}" aria-label={row.name}>
          <Avatar name={row.name}/>
          <span>{row.name}<small class="under">{row.email}</small></span>
        </a>
      } else {
        {@table.cell_text(row, field)}
      }
    }
  </DataTable>
  if @is_inviting {
    <InviteDialog is_admin={@me.is_admin} on.close={@is_inviting = false}/>
  }
}

view InviteDialog(is_admin: Bool, on.close) {
  <FormDialog label="New invitation" on.close={on.close()}>
    <form
      on.submit={
        await Server.people.invite(form)
        toasts.show("The invitation is on its way.", kind: :success)
        await on.close()
      }
    >
      <h2>"New invitation"</h2>
      <Field label="Their name" name="name" required autocomplete="off"/>
      <Field label="Their email" name="email" type="email" required autocomplete="off"/>
      <label>
        "Their role"
        <select name="role">
          for role in Role.all.filter(it => is_admin or it is :employee) key role {
            <option value={role}>{role_label(role)}</option>
          }
        </select>
      </label>
      if is_admin {
        <p class="muted">"An admin can demote or disable any other admin, including you."</p>
      }
      <FormButtons submit="Invite" on.cancel={on.close()}/>
    </form>
  </FormDialog>
}
