// Every explanation that the person may see.
import fields
import extra/data_table { DataTable, column }
import ../../share/months { Month }
import ../../src/account
import ../../src/explanations
import ../../src/summaries { Stage, Summary }
import ./labels { StageBadge, period, stage_label }
import ./layout { Shell }

data Row {
  branch_id: Text,
  number: Int,
  branch: Text,
  line: Text,
  reason: Text,
  range: Text,
  period: Text,
  last_month: Month,
  stage: Stage,
}

Row is fields.Fields

fn row_for(summary: Summary) -> Row {
  Row {
    branch_id: summary.branch_id,
    number: summary.number,
    branch: summary.branch_name,
    line: summary.line_name,
    reason: summary.reason.text,
    range: summary.unit.show_range(summary.terms.range),
    period: period(summary.terms),
    last_month: summary.terms.last_month,
    stage: summary.stage,
  }
}

fn columns_for(sees_all_branches: Bool) -> List<data_table.Column> {
  stages =
    Stage.all.map(stage => data_table.FilterOption { value: stage.name, label: stage_label(stage) })
  var columns: List<data_table.Column> = [
    column("line", "Line", filter: true),
    column("reason", "Reason", sortable: false, cell_class: "wrap"),
    column("range", "Range", sortable: false),
    column("last_month", "Months", also_shows: ["period"]),
    column("stage", "Status", options: stages),
  ]

  if sees_all_branches { columns.insert(1, column("branch", "Branch", filter: true)) }
  columns
}

view ExplanationsScreen() at "/explanations" in Shell {
  live me = await Server.account.me()
  live listed = await Server.explanations.list()
  live columns = columns_for(@me.may_review)
  live table =
    data_table.table(@listed.map(row_for), row => "{row.branch_id} {row.number}", @columns)

  <title>"Explanations"</title>
  <header><h1>"Explanations"</h1></header>
  <DataTable table={@table} label="Explanations" empty="Nothing has needed explaining yet.">
    view cell(row, field) {
      match field {
        "line" => <a class="row-link" href="/branches/{row.branch_id}/explanations/{row.number}">
          {row.line}
        </a>
        "reason" => <span class="excerpt">{row.reason}</span>
        "last_month" => "{row.period}"
        "stage" => <StageBadge stage={row.stage}/>
        else => "{@table.cell_text(row, field)}"
      }
    }
  </DataTable>
}
