// The coordinator's list of members.
import fields
import extra/data_table { DataTable }
import widgets/dialog
import widgets/toasts
import ../../src/people { Person }
import ../../src/roles { Role }
import ./layout { Field, Office }
import ./person_menu { PersonMenu }

data Line { id: Text, name: Text, email: Text, role: Text, account: Text, past: Int, coming: Int }

Line is fields.Fields

fn Line.new(person: Person) -> Line {
  Line {
    id: person.id,
    name: person.name,
    email: person.email,
    role: title(person.role, person.is_warden),
    account: if person.is_disabled {
      "Disabled"
    } else if person.is_invited {
      "Invited"
    } else {
      "Active"
    },
    past: person.past_shifts,
    coming: person.coming_shifts,
  }
}

table title(role: Role, is_warden: Bool) -> Str {
  :coordinator | true  => "Coordinator and warden"
  :coordinator | false => "Coordinator"
  :member      | true  => "Approved warden"
  :member      | false => "Member"
}

view PeopleScreen() at "/people" in Office {
  live everyone = await Server.people.list()
  live lines = @everyone.map(person => Line(person))
  live columns = [
    data_table.column("name", "Name"),
    data_table.column("email", "Email"),
    data_table.column("role", "Role", filter: true),
    data_table.column("account", "Account", filter: true),
    data_table.column("past", "Shifts done"),
    data_table.column("coming", "To come"),
    data_table.actions_column("Actions"),
  ]
  live table = data_table.table(@lines, it => it.id, @columns, default_sort: "name")
  var is_inviting = false

  <title>"Members"</title>
  <header>
    <hgroup>
      <h1>"Members"</h1>
      <p>
        "Any member can take a shift, and so learn the way to a nest. Invite only people you trust."
      </p>
    </hgroup>
    <button class="primary" on.click={@is_inviting = true}>"Invite someone"</button>
  </header>
  <DataTable table={@table} label="All members">
    view cell(line, field) {
      if field != "actions" {
        "{@table.cell_text(line, field)}"
      } else if @everyone.first_where(it => it.id == line.id) is some(person) {
        <PersonMenu person={person}/>
      }
    }
  </DataTable>
  if @is_inviting { <InviteDialog on.close={@is_inviting = false}/> }
}

view InviteDialog(on.close) {
  <dialog.Dialog aria-label="Invitation" on.close={on.close()}>
    <form
      on.submit={
        await Server.people.invite(form)
        toasts.show("The invitation is on its way.", kind: :success)
        await on.close()
      }
    >
      <h2>"Invite someone"</h2>
      <Field label="Their name" name="name" required autocomplete="off"/>
      <Field label="Their email" name="email" type="email" required autocomplete="off"/>
      <label>
        "Their role"
        <select name="role">
          for role in Role.all { <option value={role}>{role.name}</option> }
        </select>
      </label>
      <small class="muted">
        "A coordinator sees all directions, and can demote or disable you."
      </small>
      <footer>
        <button type="button" on.click={on.close()}>"Cancel"</button>
        <button class="primary">"Invite"</button>
      </footer>
    </form>
  </dialog.Dialog>
}
