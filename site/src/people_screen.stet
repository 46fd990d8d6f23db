// The leads' list of accounts. For anyone else the query is refused, and they get the error page.
import avatar { Avatar }
import icons { Icon }
import locale
import extra/data_table { column }
import widgets/dialog
import widgets/menus { Menu, MenuItem }
import widgets/toasts
import ../../src/account
import ../../src/people { Invitee, Person }
import ../../src/roles { Role }
import ./layout { Field, Shell }

view PeopleScreen() at "/people" in Shell {
  live everyone = await Server.people.list()
  live is_admin = await Server.account.is_admin()
  live columns = [
    column("name", "Name"),
    column("email", "Email"),
    column("role", "Role"),
    column("last_reviewer_of", "Last reviewer of", sortable: false, cell_class: "wrap"),
    data_table.actions_column("Actions"),
  ]
  live table = data_table.table(@everyone, person => person.id, @columns, default_sort: "name")

  <title>"People"</title>
  <header>
    <h1>"People"</h1>
    <div class="finder"><data_table.Search table={@table}/></div>
  </header>
  <data_table.Table table={@table} label="Accounts">
    view cell(person, field) {
      <Cell person={person} field={field} is_admin={@is_admin}/>
    }
  </data_table.Table>
  <data_table.Footer table={@table}/>
  <InvitationForm is_admin={@is_admin}/>
}

view Cell(person: Person, field: Str, is_admin: Bool) {
  match field {
    "name" => <span class="person">
      <Avatar name={person.name}/>
      {person.name}
      if person.is_invited { <span class="badge">"Invited"</span> }
      if person.is_disabled { <span class="badge danger">"Disabled"</span> }
    </span>
    "email" => "{person.email}"
    "role" => "{person.role.label}"
    "last_reviewer_of" => <div class="row">
      for code in person.last_reviewer_of {
        <a class="badge warning code" href="/items/{code}">{code}</a>
      }
    </div>
    else => if person.may_change { <AccountMenu person={person} is_admin={is_admin}/> }
  }
}

// The notice stays until it's dismissed, since nothing else says whom to invite again.
fn tell_of_withdrawn(sender: Person, invitees: [Invitee]) {
  if invitees.is_empty() { return }
  whom = locale.list(invitees.map(it => Text("{it.name} ({it.email})")))
  (noun, verb) = if invitees.size == 1 { ("invitation", "has") } else { ("invitations", "have") }
  toasts.show(
    "{sender.name}'s {noun} to {whom} {verb} been withdrawn.",
    kind: :warning,
    duration: 0s,
  )
}

view AccountMenu(person: Person, is_admin: Bool) {
  action disable() {
    skip if running

    // The row can change while the dialog is open, and its words don't.
    warned_of = person.last_reviewer_of
    detail = if warned_of.is_empty() {
      "They'll be signed out, and will stop counting as a reviewer. Their verdicts stay."
    } else {
      "Nobody will be left to review {locale.list(warned_of)} until you qualify someone else."
    }

    if await dialog.confirm(
      "Disable {person.name}?",
      detail,
      accept: "Disable their account",
      is_destructive: true,
    ) {
      tell_of_withdrawn(person, await Server.people.disable(person.id, warned_of))
    }
  }

  <Menu aria-label="Manage {person.email}" class="ghost icon">
    view label() { <Icon name={icons.ellipsis}/> }
    for role in Role.all.filter(it => is_admin and it != person.role) key role {
      <MenuItem on.click={tell_of_withdrawn(person, await Server.people.set_role(person.id, role))}>
        "Make {role.label.lower_ascii()}"
      </MenuItem>
    }
    if person.is_disabled {
      <MenuItem on.click={await Server.people.enable(person.id)}>"Enable"</MenuItem>
    } else {
      <MenuItem on.click={disable()}>"Disable"</MenuItem>
    }
    if person.is_invited {
      <MenuItem on.click={await Server.people.withdraw(person.id)}>
        "Withdraw the invitation"
      </MenuItem>
    }
  </Menu>
}

view InvitationForm(is_admin: Bool) {
  <form
    class="card form"
    on.submit={
      await Server.people.invite(form)
      form.reset()
      toasts.show("The invitation is on its way.", kind: :success)
    }
  >
    <h2>"Invite someone"</h2>
    <div class="pair">
      <Field label="Their name" name="name" required autocomplete="off"/>
      <Field label="Their email" name="email" type="email" required autocomplete="off"/>
    </div>
    <label>
      "Their role"
      <select name="role">
        for role in Role.all.filter(it => is_admin or it is :engineer) key role {
          <option value={role}>{role.label}</option>
        }
      </select>
    </label>
    <p class="muted">
      if is_admin {
        "An admin can demote or disable any other admin, including you. "
      }
      "Give each person just one account, since a second would look independent of the first."
    </p>
    <button class="primary">"Invite"</button>
  </form>
}
