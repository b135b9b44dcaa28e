// A table of figures: one month's lines, or one line's months.
import fields
import extra/data_table { column }
import ../../share/amounts { Number }
import ../../share/months { Month }
import ../../src/readings { Reading }
import ./labels { StandingBadge, explanation_link, normal_text }

pub type Heading = line | month

data Row { position: Int, line: Text, month: Month, amount: Number }
Row is fields.Fields

pub view ReadingsTable(readings: [Reading], heading: Heading) {
  live columns = [
    column(heading.name, if heading is :line { "Line" } else { "Month" }),
    column("amount", "Figure"),
    column("normal", "Normal range", has_data: false),
    column("standing", "Status", has_data: false),
    column("explanation", "Explanation", cell_class: "wrap", has_data: false),
  ]
  live rows = List.filled_by(readings.size, position => {
    figure = readings[position].figure
    Row { position, line: readings[position].line_name, month: figure.month, amount: figure.amount }
  })

  live table = data_table.table(@rows, row => "{row.line} {row.month}", @columns)

  <data_table.Table table={@table} label="Figures" empty="No figures have been filed yet.">
    view cell(row, field) {
      if readings.get(row.position) is some(reading) { <Cell reading={reading} field={field}/> }
    }
  </data_table.Table>
  if @table.page_count > 1 { <data_table.Footer table={@table}/> }
}

view Cell(reading: Reading, field: Str) {
  figure = reading.figure

  match field {
    "line" => <a href="/branches/{figure.branch_id}/lines/{figure.line_id}">{reading.line_name}</a>
    "month" => <a href="/branches/{figure.branch_id}/returns/{figure.month}">
      {months.long(figure.month)}
    </a>
    "amount" => "{reading.unit.show(figure.amount)}"
    "normal" => <span class="muted">
      {normal_text(reading.normal, reading.unit, reading.is_own_range)}
    </span>
    "standing" => <StandingBadge standing={reading.standing}/>
    else => {
      summary = reading.explanation else return
      <a class="excerpt" href={explanation_link(summary)}>
        if summary.stage is :returned { "Returned: " }
        {summary.reason.text}
      </a>
    }
  }
}
