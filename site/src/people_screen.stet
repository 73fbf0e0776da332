// The planners' list of accounts. For anyone else the query is refused, and they get the error
// page.
import fields
import icons { Icon }
import extra/data_table { DataTable }
import widgets/dialog
import widgets/menus
import widgets/toasts
import ../../src/account
import ../../src/people { Person }
import ../../src/roles { Role }
import ./layout { Field, Layout }
import ./reading { ResidentLine }

table role_label(role: Role) -> Str {
  :resident => "Resident"
  :planner  => "Planner"
  :lead     => "Lead planner"
}

table role_powers(role: Role) -> Str {
  :resident => "A resident sends letters, and reads only their own."
  :planner  => "A planner reads every resident's letters, and writes the responses."
  :lead     => "A lead planner reads every letter, publishes, and can demote or disable you."
}

data PersonRow { id: Text, name: Text, email: Text, role: Text, status: Text }

PersonRow is fields.Fields

fn PersonRow.new(person: Person) -> PersonRow {
  Person { id, name, email, role, is_disabled, is_invited, .. } = person
  status = if is_disabled { "Disabled" } else if is_invited { "Invited" } else { "Active" }
  PersonRow { id, name, email, role: role_label(role), status }
}

view PeopleScreen() at "/people" in Layout {
  live everyone = await Server.people.list()
  live me = await Server.account.me()
  live columns = [
    data_table.column("name", "Name"),
    data_table.column("email", "Email"),
    data_table.column("role", "Role", filter: true),
    data_table.column("status", "Status"),
    data_table.actions_column("Actions"),
  ]
  live table = data_table.table(@everyone.map(it => PersonRow(it)), row => row.id, @columns)
  var is_inviting = false

  <title>"People"</title>
  <header>
    <h1>"People"</h1>
    <button class="primary" on.click={@is_inviting = true}>"Invite someone"</button>
  </header>
  <DataTable table={@table} label="People">
    view cell(row, field) {
      if field == "name" {
        <ResidentLine text={row.name}/>
      } else if field != "actions" {
        "{@table.cell_text(row, field)}"
      } else if @everyone.first_where(it => it.id == row.id) is some(person) and person.may_change {
        <PersonMenu person={person} is_lead={@me.role is :lead}/>
      }
    }
  </DataTable>
  if @is_inviting {
    <InviteDialog is_lead={@me.role is :lead} on.close={@is_inviting = false}/>
  }
}

view PersonMenu(person: Person, is_lead: Bool) {
  action give(role: Role) {
    skip if running

    question = "Make {person.email} a {role_label(role).lower_ascii()}?"
    ending = copy person.ends_invitations
    var detail = Text(role_powers(role))
    if not ending.is_empty() { detail.add(" {withdrawal_warning(ending)}") }
    if await dialog.confirm(question, detail, accept: "Change role") {
      await Server.people.set_role(person.id, role, ending)
    }
  }

  action disable() {
    skip if running

    question = "Disable {person.email}?"
    ending = copy person.ends_invitations
    if ending.is_empty()
        or await dialog.confirm(
          question,
          withdrawal_warning(ending),
          accept: "Disable and withdraw",
          is_destructive: true,
        ) {
      await Server.people.set_disabled(person.id, true, ending)
    }
  }

  <menus.Menu aria-label="Change {person.email}" class="ghost icon small">
    view label() { <Icon name={icons.ellipsis}/> }
    for role in Role.all if is_lead and role != person.role {
      <menus.MenuItem on.click={give(role)}>"Make {role_label(role).lower_ascii()}"</menus.MenuItem>
    }
    <menus.MenuItem
      on.click={
        if person.is_disabled { Server.people.set_disabled(person.id, false) } else { disable() }
      }
    >
      if person.is_disabled { "Enable" } else { "Disable" }
    </menus.MenuItem>
    if person.is_invited {
      <menus.MenuItem on.click={Server.people.withdraw(person.id)}>
        "Withdraw invitation"
      </menus.MenuItem>
    }
  </menus.Menu>
}

fn withdrawal_warning(addresses: [Text]) -> Text {
  "This also withdraws every open invitation to be a planner or a lead: {addresses.join(", ")}."
}

view InviteDialog(is_lead: Bool, on.close) {
  var role = Role.resident

  <dialog.Dialog aria-label="Invitation" on.close={on.close()}>
    <form
      on.submit={
        await Server.people.invite(form)
        toasts.show("The invitation is on its way.", kind: :success)
        await on.close()
      }
    >
      <h2>"Invite someone"</h2>
      <Field label="Their name" name="name" required autocomplete="off"/>
      <Field label="Their email" name="email" type="email" required autocomplete="off"/>
      <label>
        "Their role"
        <select name="role" value={edit @role}>
          for choice in Role.all if is_lead or choice is :resident {
            <option value={choice}>{role_label(choice)}</option>
          }
        </select>
      </label>
      <p class="muted">{role_powers(@role)}</p>
      <footer>
        <button type="button" on.click={on.close()}>"Cancel"</button>
        <button class="primary">"Invite"</button>
      </footer>
    </form>
  </dialog.Dialog>
}
