// A return that has been filed, with how each figure stands now.
import fields
import locale
import extra/data_table { column }
import ../../share/months { Month }
import ../../src/readings { Reading }
import ../../src/returns { Version }
import ./labels { StandingBadge, explanation_link }
import ./layout { Shell }

data Row { line_id: Text, name: Text }
Row is fields.Fields

view ReturnScreen(
  branch_id: Text,
  month: Month,
) at "/branches/{branch_id}/returns/{month}" in Shell {
  live filed = await Server.returns.show(branch_id, month)
  live flagged = @filed.readings.count(it => it.standing.is_flagged())
  live covered = @filed.readings.count(it => it.standing is :covered)
  live columns = [
    column("name", "Line"),
    column("amount", "Figure", numeric: true, has_data: false),
    column("normal", "Normal range", has_data: false),
    column("standing", "Status", has_data: false),
    column("explanation", "Explanation", cell_class: "wrap", has_data: false),
  ]
  live rows = @filed.readings.map(it => Row { line_id: it.figure.line_id, name: it.line_name })
  live table = data_table.table(@rows, row => row.line_id, @columns)

  <title>"{@filed.branch_name}, {months.long(month)}"</title>
  <header>
    <hgroup>
      <h1>"{months.long(month)} return"</h1>
      <p>
        <a href="/branches/{branch_id}">{@filed.branch_name}</a>
        " · {@flagged} flagged · {@covered} covered"
      </p>
    </hgroup>
    if @filed.may_file {
      <a class="button" href="/branches/{branch_id}/returns/{month}/file">"Correct a figure"</a>
    }
  </header>
  <data_table.Table table={@table} label="Figures">
    view cell(row, field) {
      reading = @filed.readings.first_where(it => it.figure.line_id == row.line_id) else return
      <Cell reading={reading} field={field}/>
    }
  </data_table.Table>
  if @table.page_count > 1 { <data_table.Footer table={@table}/> }
  <History versions={@filed.versions}/>
}

view Cell(reading: Reading, field: Str) {
  match field {
    "name" => <strong>{reading.line_name}</strong>
    "amount" => "{reading.unit.show(reading.figure.amount)}"
    "normal" => <span class="muted">{reading.unit.show_range(reading.normal)}</span>
    "standing" => <StandingBadge standing={reading.standing}/>
    else => {
      summary = reading.explanation else return
      <a class="excerpt" href={explanation_link(summary)}>
        if summary.stage is :returned { "Returned: " }
        {summary.reason.text}
      </a>
    }
  }
}

view History(versions: [Version]) {
  <section>
    <h2>"History"</h2>
    <ol class="list history">
      for i, version in versions key i {
        <li>
          <div>
            if i == 0 {
              "{version.filer} filed it."
            } else {
              "{version.filer} corrected {version.changes.join(", and ")}."
            }
          </div>
          <span class="muted">{locale.date_time(version.filed_at)}</span>
        </li>
      }
    </ol>
  </section>
}
