// The team, and where each person works. For a clerk the query is refused, and they get the error
// page.
import avatar { Avatar }
import icons { Icon }
import locale
import extra/data_table { column }
import widgets/menus { Menu, MenuItem }
import widgets/toasts
import ../../share/line { Stage, arrivals }
import ../../src/account
import ../../src/people { Person }
import ../../src/roles { Role }
import ../../src/stages
import ./invite_dialog { InviteDialog }
import ./layout { Shell }

view PeopleScreen() at "/people" in Shell {
  live everyone = await Server.people.list()
  live me = await Server.account.me()
  live named_stages = await Server.stages.list()
  live all_stages = [arrivals] + @named_stages
  live unstaffed = @all_stages.filter(stage => {
    not @everyone.any(person => person.stage_id == stage.id and not person.is_disabled)
  })

  live columns = [
    column("name", "Name", also_shows: ["email"]),
    column("role", "Role"),
    column("stage_id", "Reports for", sortable: false, has_data: false),
    data_table.actions_column("Account"),
  ]

  live table = data_table.table(@everyone, person => person.id, @columns, default_sort: "name")
  var is_inviting = false

  <title>"Team"</title>
  <header>
    <hgroup>
      <h1>"Team"</h1>
      <p>"Each person reports for the one stage that they're assigned to."</p>
    </hgroup>
    <button class="primary" on.click={@is_inviting = true}>"Invite someone"</button>
  </header>
  if not @unstaffed.is_empty() {
    <p class="alert warning">
      "Nobody is assigned to {locale.list(@unstaffed.map(stage => Text(stage.name)))}."
    </p>
  }
  <data_table.Table table={@table} label="Team">
    view cell(person, field) {
      match field {
        "name" => <NameCell person={person}/>
        "role" => <RoleCell person={person}/>
        "stage_id" => <StagePicker person={person} all_stages={@all_stages}/>
        else => if person.may_change { <AccountMenu person={person} is_admin={@me.is_admin}/> }
      }
    }
  </data_table.Table>
  <data_table.Footer table={@table}/>
  if @is_inviting {
    <InviteDialog all_stages={@all_stages} is_admin={@me.is_admin} on.close={@is_inviting = false}/>
  }
}

view NameCell(person: Person) {
  <div class="person">
    <Avatar name={person.name}/>
    <div>{person.name}<small class="muted">{person.email}</small></div>
  </div>
}

view RoleCell(person: Person) {
  <span class="role">{person.role.name}</span>
  if person.is_invited { <span class="badge">"Invited"</span> }
  if person.is_disabled { <span class="badge danger">"Disabled"</span> }
}

view StagePicker(person: Person, all_stages: List<Stage>) {
  live stage_id = if Server.people.assign.pending_for(person.id) is some(saving) {
    saving.stage_id
  } else {
    person.stage_id
  }

  <select
    aria-label="Stage of {person.name}"
    value={@stage_id}
    on.change={Server.people.assign(person.id, value)}
  >
    <option value="">"No stage"</option>
    for stage in all_stages { <option value={stage.id}>{stage.name}</option> }
  </select>
}

view AccountMenu(person: Person, is_admin: Bool) {
  fn tell_withdrawn(count: Int) {
    if count == 0 { return }
    verb = if count == 1 { "was" } else { "were" }
    invitations = count.with_noun("invitation", "invitations")
    toasts.show("{invitations} that {person.name} sent {verb} withdrawn.")
  }

  <Menu class="ghost icon" aria-label="Account of {person.name}">
    view label() { <Icon name={icons.ellipsis}/> }
    for role in Role.all.filter(it => is_admin and it != person.role) key role {
      <MenuItem on.click={tell_withdrawn(await Server.people.set_role(person.id, role))}>
        "Make {role.name}"
      </MenuItem>
    }
    <MenuItem
      on.click={tell_withdrawn(await Server.people.set_disabled(person.id, not person.is_disabled))}
    >
      if person.is_disabled { "Enable" } else { "Disable" }
    </MenuItem>
    if person.is_invited {
      <MenuItem on.click={await Server.people.withdraw(person.id)}>"Withdraw invitation"</MenuItem>
    }
  </Menu>
}
