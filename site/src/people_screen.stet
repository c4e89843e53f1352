// The admins' list of accounts. For anyone else the query is refused, and they get the error page.
import avatar { Avatar }
import icons { Icon }
import messages { translate }
import extra/data_table { column }
import widgets/menus
import widgets/toasts
import ../../src/people { Person }
import ../../src/roles { Role }
import ./layout { Shell }
import ./people_forms { InviteDialog, RenameDialog }
import ./words { role_name, say }

view PeopleScreen() at "/people" in Shell {
  live everyone = await Server.people.list()
  live columns = [
    column("name", translate("Person")),
    column("email", translate("Email")),
    column("role", translate("Role"), searchable: false),
    data_table.actions_column(translate("Actions")),
  ]
  live table = data_table.table(@everyone, person => person.id, @columns, default_sort: "name")
  var is_inviting = false

  <title>{translate("People")}</title>
  <header>
    <hgroup>
      <h1>{translate("People")}</h1>
      <p>
        {translate(
          "Engineers write procedures, trainers witness demonstrations, and admins can do both."
        )}
      </p>
    </hgroup>
    <button class="primary" on.click={@is_inviting = true}>
      <Icon name={icons.user_plus}/>{translate("Invite someone")}
    </button>
  </header>
  <data_table.DataTable table={@table} label={translate("People")}>
    view cell(person, field) {
      match field {
        "name" => <PersonName person={person}/>
        "email" => "{person.email}"
        "role" => "{role_name(person.role)}"
        else => <PersonMenu person={person}/>
      }
    }
  </data_table.DataTable>
  if @is_inviting { <InviteDialog on.close={@is_inviting = false}/> }
}

view PersonName(person: Person) {
  <span class="row">
    <a class="person" href="/training/{person.id}">
      <Avatar name={person.name}/><span>{person.name}</span>
    </a>
    if person.is_disabled {
      <span class="badge warning">{translate("Disabled")}</span>
    } else if person.is_invited {
      <span class="badge">{translate("No password yet")}</span>
    }
  </span>
}

view PersonMenu(person: Person) {
  var is_renaming = false

  <menus.Menu class="ghost icon" aria-label={say(:manage(person.email))}>
    view label() { <Icon name={icons.ellipsis}/> }
    <menus.MenuItem on.click={@is_renaming = true}>
      {translate("Correct their name")}
    </menus.MenuItem>
    if person.may_change {
      <hr/>
      for role in Role.all key role {
        <menus.RadioItem
          checked={role == person.role}
          on.click={Server.people.set_role(person.id, role)}
        >
          {role_name(role)}
        </menus.RadioItem>
      }
      <hr/>
      if person.is_invited {
        <menus.MenuItem on.click={invite_again(person)}>
          {translate("Send an invitation")}
        </menus.MenuItem>
        <menus.MenuItem on.click={Server.people.withdraw(person.id)}>
          {translate("Withdraw the invitation")}
        </menus.MenuItem>
      }
      <menus.MenuItem on.click={Server.people.set_disabled(person.id, not person.is_disabled)}>
        {if person.is_disabled { translate("Enable") } else { translate("Disable") }}
      </menus.MenuItem>
    }
  </menus.Menu>
  if @is_renaming {
    <RenameDialog person={person} on.close={@is_renaming = false}/>
  }
}

action invite_again(person: Person) {
  queue if running

  await Server.people.invite(person.name, person.email, person.role)
  toasts.show(translate("The invitation is on its way."), kind: :success)
}
