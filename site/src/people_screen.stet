// The managers' list of accounts. For anyone else the query is refused, and they get the error
// page.
import icons { Icon }
import locale
import extra/data_table
import widgets/menus
import widgets/toasts
import ../../src/people { Person }
import ./layout { Field, FormButtons, FormDialog, Shell }

view PeopleScreen() at "/people" in Shell {
  live everyone = await Server.people.list()
  live columns = [
    data_table.column("name", "Name"),
    data_table.column("email", "Email"),
    data_table.column("role", "Role"),
    data_table.actions_column("Actions"),
  ]
  live table = data_table.table(@everyone, person => person.id, @columns, default_sort: "name")
  var is_inviting = false

  <title>"Team"</title>
  <header>
    <hgroup><h1>"Team"</h1><p>"Only the people listed here can open the book."</p></hgroup>
    <button class="primary" on.click={@is_inviting = true}>"Invite someone"</button>
  </header>
  <data_table.DataTable table={@table} label="Team">
    view cell(person, field) {
      match field {
        "role" => <RoleCell person={person}/>
        "actions" => if person.may_change { <PersonMenu person={person}/> }
        else => "{@table.cell_text(person, field)}"
      }
    }
  </data_table.DataTable>
  if @is_inviting { <InviteDialog on.close={@is_inviting = false}/> }
}

view RoleCell(person: Person) {
  <span class="row">
    if person.role is :manager { "Manager" } else { "Adviser" }
    if person.is_invited { <span class="badge">"Invited"</span> }
    if person.is_disabled { <span class="badge warning">"Disabled"</span> }
  </span>
}

view PersonMenu(person: Person) {
  <menus.Menu class="ghost icon small" aria-label="Change {person.name}">
    view label() { <Icon name={icons.ellipsis}/> }
    if person.role is :manager {
      <menus.MenuItem on.click={announce_ended(await Server.people.set_role(person.id, :adviser))}>
        "Make an adviser"
      </menus.MenuItem>
    } else {
      <menus.MenuItem on.click={_ = await Server.people.set_role(person.id, :manager)}>
        "Make a manager"
      </menus.MenuItem>
    }
    <menus.MenuItem
      on.click={announce_ended(await Server.people.set_disabled(person.id, not person.is_disabled))}
    >
      if person.is_disabled { "Enable" } else { "Disable" }
    </menus.MenuItem>
    if person.is_invited {
      <menus.MenuItem on.click={await Server.people.withdraw(person.id)}>
        "Withdraw invitation"
      </menus.MenuItem>
    }
  </menus.Menu>
}

// The toast stays until it's dismissed, since some of them may need inviting again.
fn announce_ended(invited: [Text]) {
  if invited.is_empty() { return }
  whose = locale.list(invited.map(name => Text("{name}'s")))
  news = if invited.size == 1 { "invitation has ended" } else { "invitations have ended" }
  toasts.show("{whose} {news}.", kind: :warning, duration: 0s)
}

view InviteDialog(on.close) {
  <FormDialog title="Invite someone" on.close={on.close()}>
    <form
      on.submit={
        await Server.people.invite(form)
        toasts.show("The invitation is on its way.", kind: :success)
        on.close()
      }
    >
      <Field label="Their name" name="name" required autocomplete="off"/>
      <Field label="Their email" name="email" type="email" required autocomplete="off"/>
      <label>
        "Their role"
        <select name="role">
          <option value="adviser">"Adviser"</option>
          <option value="manager">"Manager"</option>
        </select>
      </label>
      <p class="muted">"A manager can demote or disable any other manager, including you."</p>
      <FormButtons submit="Invite" on.close={on.close()}/>
    </form>
  </FormDialog>
}
