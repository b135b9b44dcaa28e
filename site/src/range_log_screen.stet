// Every change of range, for reviewers and head office. The server sends a page of them at a time.
import fields
import locale
import extra/data_table { Query, column }
import ../../share/months
import ../../src/range_log { LogEntry }
import ./layout { Shell }

data Row { number: Int }
Row is fields.Fields

view RangeLogScreen(edit page: Int = 1, edit page_size: Int = 25) at "/range-changes" in Shell {
  live listed = await Server.range_log.list(Query { page: @page, page_size: @page_size })
  live query = Query { page: @page, page_size: @page_size }
  live columns = [
    column("changed", "Changed", cell_class: "wrap", has_data: false),
    column("branch", "For", cell_class: "wrap", has_data: false),
    column("months", "Months", has_data: false),
    column("ranges", "New ranges", cell_class: "wrap", has_data: false),
    column("newly_flagged", "Newly flagged", numeric: true, has_data: false),
    column("cleared", "Flags cleared", numeric: true, has_data: false),
  ]
  live table = data_table.table(
    @listed.rows.map(entry => Row { number: entry.number }),
    row => "{row.number}",
    @columns,
    @query,
    server_total: @listed.total,
    is_loading: @listed.query != @query,
    on.query: (@page, @page_size) = (value.page, value.page_size),
  )

  <title>"Range changes"</title>
  <hgroup>
    <h1>"Range changes"</h1>
    <p>"Each change to the firm's ranges or a branch's own, newest first."</p>
  </hgroup>
  <data_table.Table table={@table} label="Range changes" empty="No changes have been recorded yet.">
    view cell(row, field) {
      entry = @listed.rows.first_where(it => it.number == row.number) else return
      <Cell entry={entry} field={field}/>
    }
  </data_table.Table>
  if @listed.total > 0 { <data_table.Footer table={@table}/> }
}

view Cell(entry: LogEntry, field: Str) {
  match field {
    "changed" => <div class="changer">
      {entry.changer}<small class="muted">{locale.date_time(entry.changed_at)}</small>
    </div>
    "branch" => if entry.branch_name is some(name) { {name} } else { <em>"The whole firm"</em> }
    "months" => "{months.span_text(entry.period.first_month, entry.period.last_month)}"
    "ranges" => <ul class="bare">
      for i, line in entry.lines key i {
        range = line.range.map(it => line.unit.show_range(it)) else "back on the firm's range"
        <li>"{line.name}: {range}"</li>
      }
    </ul>
    "newly_flagged" => "{entry.effect.newly_flagged.with_commas()}"
    else => "{entry.effect.cleared.with_commas()}"
  }
}
