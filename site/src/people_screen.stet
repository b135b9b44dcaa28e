// Head office's list of accounts. For anyone else the query is refused, and they get the error
// page.
import fields
import icons { Icon }
import extra/data_table { DataTable, column }
import widgets/menus
import ../../src/branches { ListedBranch }
import ../../src/people { Person }
import ./people_forms { Invitation, JobEditor }
import ./set_up { SetUp }

data Row {
  id: Text,
  name: Text,
  email: Text,
  role: Text,
  branch: Text,
  status: Text,
  inviter: Text,
  inviter_email: Text,
}

Row is fields.Fields

fn row_for(person: Person, choices: [ListedBranch]) -> Row {
  status = if person.is_disabled {
    "Disabled"
  } else if person.is_invited {
    "Invited"
  } else {
    "Active"
  }

  role = person.job.role
  own_branch = choices.first_where(it => it.id == person.job.branch_id)
  branch = if role is :manager { own_branch?.details.name else "None yet" } else { "All" }
  Row {
    id: person.id,
    name: person.name,
    email: person.email,
    role: role.label,
    branch,
    status,
    inviter: person.invited_by?.name else "Not recorded",
    inviter_email: person.invited_by?.email else "",
  }
}

view PeopleScreen() at "/set-up/people" in SetUp {
  live everyone = await Server.people.list()
  live choices = await Server.branches.list()
  live rows = @everyone.map(person => row_for(person, @choices))
  live columns = [
    column("name", "Name"),
    column("email", "Email"),
    column("role", "Role", filter: true),
    column("branch", "Branch"),
    column("status", "Status"),
    column("inviter", "Invited by", also_shows: ["inviter_email"]),
    data_table.actions_column("Changes"),
  ]
  live table = data_table.table(@rows, row => row.id, @columns, default_sort: "name")
  var is_inviting = false

  <title>"People"</title>
  <div class="row">
    <p class="muted">
      "Managers see only their own branch. Reviewers and head office see them all. "
      "Disabling someone, or moving them out of head office, withdraws their unused invitations."
    </p>
    <button class="primary end" on.click={@is_inviting = true}>"Invite someone"</button>
  </div>
  <DataTable table={@table} label="People">
    view cell(row, field) {
      if field == "inviter" {
        <div class="inviter">"{row.inviter} " <small class="muted">{row.inviter_email}</small></div>
      } else if field != "actions" {
        {@table.cell_text(row, field)}
      } else if @everyone.first_where(it => it.id == row.id and it.may_change) is some(person) {
        <PersonMenu person={person} choices={@choices}/>
      }
    }
  </DataTable>
  if @is_inviting {
    <Invitation choices={@choices} on.close={@is_inviting = false}/>
  }
}

view PersonMenu(person: Person, choices: [ListedBranch]) {
  var is_editing = false

  <menus.Menu class="ghost icon small" aria-label="Change {person.email}">
    view label() { <Icon name={icons.ellipsis}/> }
    <menus.MenuItem on.click={@is_editing = true}>"Change role or branch"</menus.MenuItem>
    <menus.MenuItem on.click={await Server.people.set_disabled(person.id, not person.is_disabled)}>
      if person.is_disabled { "Enable" } else { "Disable" }
    </menus.MenuItem>
    if person.is_invited {
      <menus.MenuItem on.click={await Server.people.withdraw(person.id)}>
        "Withdraw the invitation"
      </menus.MenuItem>
    }
  </menus.Menu>
  if @is_editing {
    <JobEditor person={person} choices={choices} on.close={@is_editing = false}/>
  }
}
