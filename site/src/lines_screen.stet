// Where head office chooses the lines of the return, and what's normal for each.
import calls
import fields
import icons { Icon }
import extra/data_table { column }
import widgets/menus
import ../../share/months { Month }
import ../../src/account
import ../../src/lines { Line }
import ./line_forms { NewLine, RangeEditor, Renamer }
import ./set_up { SetUp }

data Row { id: Text, name: Text }
Row is fields.Fields

view LinesScreen() at "/set-up/lines" in SetUp {
  live me = await Server.account.me()
  live listed = await Server.lines.list()
  live columns = [
    column("name", "Line"),
    column("normal", "Normal this month", has_data: false),
    column("changes", "Changes", cell_class: "wrap", has_data: false),
    data_table.actions_column("Actions"),
  ]
  live rows = @listed.map(line => Row { id: line.id, name: line.name })
  live table = data_table.table(@rows, row => row.id, @columns)
  var is_adding = false

  <title>"Lines and ranges"</title>
  <div class="row">
    <p class="muted">
      "Every branch reports these each month. A figure outside its range needs a reason. These are the firm's ranges, and a branch can have "
      <a href="/set-up/branches">"its own"</a>"."
    </p>
    <button class="primary end" on.click={@is_adding = true}>"Add a line"</button>
  </div>
  <data_table.Table
    table={@table}
    label="Lines"
    empty="There are no lines yet. Add one, such as Wages."
  >
    view cell(row, field) {
      line = @listed.first_where(it => it.id == row.id) else return
      <Cell line={line} field={field} this_month={@me.this_month}/>
    }
  </data_table.Table>
  if @table.page_count > 1 { <data_table.Footer table={@table}/> }
  if @is_adding { <NewLine on.close={@is_adding = false}/> }
}

view Cell(line: Line, field: Str, this_month: Month) {
  match field {
    "name" => {
      <strong>{line.name}</strong>
      if line.is_retired { " " <span class="badge">"Retired"</span> }
    }
    "normal" => "{line.unit.show_range(line.normal.in_month(this_month))}"
    "changes" => <Changes line={line}/>
    else => <LineMenu line={line} this_month={this_month}/>
  }
}

view Changes(line: Line) {
  if line.normal.changes.is_empty() {
    <span class="muted">"None"</span>
  } else {
    <ul class="bare muted">
      for change in line.normal.changes key "{change.start}" {
        <li>"From {months.short(change.start)}: {line.unit.show_range(change.range)}"</li>
      }
      <li>"Before that: {line.unit.show_range(line.normal.first)}"</li>
    </ul>
  }
}

view LineMenu(line: Line, this_month: Month) {
  live decision = calls.deciding_on(line)
  var is_changing_range = false
  var is_renaming = false

  <menus.Menu class="ghost icon small" aria-label="Change {line.name}">
    view label() { <Icon name={icons.ellipsis}/> }
    <menus.MenuItem on.click={@is_changing_range = true}>"Change the normal range"</menus.MenuItem>
    <menus.MenuItem on.click={@is_renaming = true}>"Rename"</menus.MenuItem>
    <menus.MenuItem on.click={await Server.lines.set_retired(@decision.seen, not line.is_retired)}>
      if line.is_retired { "Put back on new returns" } else { "Leave off new returns" }
    </menus.MenuItem>
  </menus.Menu>
  if @is_changing_range {
    <RangeEditor line={line} this_month={this_month} on.close={@is_changing_range = false}/>
  }
  if @is_renaming { <Renamer line={line} on.close={@is_renaming = false}/> }
}
