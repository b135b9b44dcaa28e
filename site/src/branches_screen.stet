// Where head office opens, renames and closes branches.
import editing { Draft }
import fields
import extra/data_table { column }
import ../../share/months { Month }
import ../../src/account
import ../../src/branches { ListedBranch }
import ./form_parts { FormButtons, FormDialog, MonthOptions }
import ./layout { Field }
import ./set_up { SetUp }

data Row { id: Text, name: Text, first_month: Month, last_month: Month? }
Row is fields.Fields

fn row_for(branch: ListedBranch) -> Row {
  details = branch.details
  Row {
    id: branch.id,
    name: details.name,
    first_month: details.first_month,
    last_month: details.last_month,
  }
}

view BranchesScreen() at "/set-up/branches" in SetUp {
  live me = await Server.account.me()
  live listed = await Server.branches.list()
  live columns = [
    column("name", "Branch"),
    column("first_month", "Reports from"),
    column("last_month", "Until"),
    data_table.actions_column("Changes", width: 170),
  ]
  live table = data_table.table(@listed.map(row_for), row => row.id, @columns, default_sort: "name")
  var is_adding = false
  var editing_id: Text? = none

  <title>"Branches"</title>
  <div class="row">
    <p class="muted">"A branch owes a return for every month from its first, until it closes."</p>
    <button class="primary end" on.click={@is_adding = true}>"Add a branch"</button>
  </div>
  <data_table.Table table={@table} label="Branches" empty="There are no branches yet.">
    view cell(row, field) {
      match field {
        "name" => <strong>{row.name}</strong>
        "first_month" => { {months.short(row.first_month)} }
        "last_month" => { {row.last_month.map(months.short) else "Still open"} }
        else => <div class="row">
          <a
            class="button small"
            aria-label="Ranges for {row.name}"
            href="/set-up/branches/{row.id}/ranges"
          >
            "Ranges"
          </a>
          <button class="small" aria-label="Edit {row.name}" on.click={@editing_id = row.id}>
            "Edit"
          </button>
        </div>
      }
    }
  </data_table.Table>
  if @table.page_count > 1 { <data_table.Footer table={@table}/> }
  if @is_adding {
    <NewBranch this_month={@me.this_month} on.close={@is_adding = false}/>
  }
  if @listed.first_where(it => it.id == @editing_id) is some(branch) {
    <BranchEditor branch={branch} this_month={@me.this_month} on.close={@editing_id = none}/>
  }
}

view NewBranch(this_month: Month, on.close) {
  <FormDialog title="Add a branch" on.close={on.close()}>
    // allow(unchecked-edit): This adds a branch, and only suggests its first month.
    <form
      on.submit={
        _ = await Server.branches.add(form)
        await on.close()
      }
    >
      <Field label="Name" name="name" required autofocus autocomplete="off"/>
      <label>
        "First return"
        <select name="first_month" value="{months.plus(this_month, -1)}">
          <MonthOptions first={months.plus(this_month, -24)} last={months.plus(this_month, 12)}/>
        </select>
      </label>
      <FormButtons submit="Add branch" on.cancel={on.close()}/>
    </form>
  </FormDialog>
}

view BranchEditor(branch: ListedBranch, this_month: Month, on.close) {
  var draft = Draft.of(branch.details)
  live earliest = min(branch.details.first_month, months.plus(this_month, -24))
  live latest = months.plus(this_month, 12)

  <FormDialog title="Edit {branch.details.name}" on.close={on.close()}>
    <form
      edits={edit @draft}
      key={branch.id}
      on.submit={
        await Server.branches.update(branch.id, form)
        await on.close()
      }
    >
      <Field label="Name" value={edit @draft.name} required autofocus/>
      <label>
        "First return"
        <select value={edit @draft.first_month}>
          <MonthOptions first={@earliest} last={@latest}/>
        </select>
      </label>
      <label>
        "Last return"
        <select value={edit @draft.last_month}>
          <option value="">"Still open"</option>
          <MonthOptions first={@earliest} last={@latest}/>
        </select>
      </label>
      <FormButtons submit="Save" on.cancel={on.close()}/>
    </form>
  </FormDialog>
}
