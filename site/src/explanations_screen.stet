// Every explanation that the person may see. The server sends a page of them at a time.
import fields
import extra/data_table { DataTable, Query, column }
import ../../src/account
import ../../src/explanations
import ../../src/listing { Choices }
import ../../src/summaries { Stage, Summary }
import ./labels { StageBadge }
import ./layout { Shell }

data Row {
  branch_id: Text,
  number: Int,
  branch: Text,
  line: Text,
  reason: Text,
  range: Text,
  months: Text,
  stage: Stage,
}

Row is fields.Fields

fn row_for(summary: Summary) -> Row {
  Row {
    branch_id: summary.branch_id,
    number: summary.number,
    branch: summary.branch_name,
    line: summary.line_name,
    reason: summary.reason.text,
    range: summary.unit.show_range(summary.terms.range),
    months: summary.terms.months_text(),
    stage: summary.stage,
  }
}

fn columns_for(choices: Choices, sees_all_branches: Bool) -> List<data_table.Column> {
  stages = Stage.all.map(stage => data_table.FilterOption { value: stage.name, label: stage.label })
  var columns: List<data_table.Column> = [
    column("line", "Line", options: choices.lines),
    column("reason", "Reason", sortable: false, cell_class: "wrap"),
    column("range", "Range", sortable: false),
    column("last_month", "Months"),
    column("stage", "Status", options: stages),
  ]

  if sees_all_branches {
    columns.insert(1, column("branch", "Branch", options: choices.branches))
  }

  columns
}

view ExplanationsScreen(
  edit search: Text = "",
  edit filter: Text = "",
  edit sort: Text = "",
  edit page: Int = 1,
  edit page_size: Int = 25,
) at "/explanations" in Shell {
  live me = await Server.account.me()
  live listed = await Server.explanations.list(Query {
    search: @search,
    filter: @filter,
    sort: @sort,
    page: @page,
    page_size: @page_size,
  })

  live query = Query {
    search: @search,
    filter: @filter,
    sort: @sort,
    page: @page,
    page_size: @page_size,
  }

  live columns = columns_for(@listed.choices, @me.may_review)
  live table = data_table.table(
    @listed.page.rows.map(row_for),
    row => "{row.branch_id} {row.number}",
    @columns,
    @query,
    server_total: @listed.page.total,
    is_loading: @listed.page.query != @query,
    server_sorts: 4,
    on.query: (@search, @filter, @sort, @page, @page_size) = value.parts(),
  )

  <title>"Explanations"</title>
  <header><h1>"Explanations"</h1></header>
  <DataTable table={@table} label="Explanations" empty="Nothing has needed explaining yet.">
    view cell(row, field) {
      match field {
        "line" => <a class="row-link" href="/branches/{row.branch_id}/explanations/{row.number}">
          {row.line}
        </a>
        "reason" => <span class="excerpt">{row.reason}</span>
        "last_month" => "{row.months}"
        "stage" => <StageBadge stage={row.stage}/>
        else => "{@table.cell_text(row, field)}"
      }
    }
  </DataTable>
}
