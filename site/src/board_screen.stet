// Every branch's figures for one month, for reviewers and head office.
import fields
import icons { Icon }
import extra/data_table { DataTable, column }
import ../../share/amounts { Range }
import ../../share/months { Month }
import ../../share/own_ranges { normal_range }
import ../../src/board { Board, BoardColumn, BoardRow, ReturnStatus }
import ../../src/trends { Mark }
import ./labels { StandingIcon, normal_text }
import ./layout { Shell }
import ./queue_view { TallyStats }

data Row { id: Text, name: Text, progress: Text, flags: Int? }
Row is fields.Fields

fn row_for(branch: BoardRow) -> Row {
  flags = branch.marks.count(mark => mark?.standing.is_flagged() == true)
  Row {
    id: branch.branch_id,
    name: branch.name,
    progress: status_label(branch.progress),
    flags: if branch.progress is :filed { flags } else { none },
  }
}

table status_label(status: ReturnStatus) -> Str {
  :filed    => "Filed"
  :due      => "Due"
  :not_due  => "Not due yet"
  :not_open => "Not open"
}

view BoardScreen(month: Month? = none) at "/branches" in Shell {
  live shown = await Server.board.show(month)
  live columns = [
    column("name", "Branch"),
    column("progress", "Return", filter: true),
    column("flags", "Flags"),
  ] + @shown.columns.map(it => column(it.line_id, it.name, numeric: true, has_data: false))
  live table = data_table.table(@shown.rows.map(row_for), row => row.id, @columns)

  <title>"Branches"</title>
  <Heading month={@shown.tally.month}/>
  <TallyStats tally={@shown.tally}/>
  <DataTable table={@table} label="Branches" class="pin-first" empty="There are no branches yet.">
    view cell(row, field) { <Cell board={@shown} row={row} field={field}/> }
  </DataTable>
  if @shown.rows.any(row => row.own_ranges.any(range => range is not none)) {
    <p class="muted">"An underlined figure is judged by its branch's own range."</p>
  }
}

view Heading(month: Month) {
  <header>
    <h1>"Branches in {months.long(month)}"</h1>
    <div class="row">
      <a
        class="button icon"
        aria-label="Month before"
        href="/branches?month={months.plus(month, -1)}"
      >
        <Icon name={icons.chevron_left}/>
      </a>
      <a
        class="button icon"
        aria-label="Month after"
        href="/branches?month={months.plus(month, 1)}"
      >
        <Icon name={icons.chevron_right}/>
      </a>
      <a class="button" href="/downloads/{month}" download="">
        <Icon name={icons.download}/>"Download"
      </a>
    </div>
  </header>
}

view Cell(board: Board, row: Row, field: Str) {
  branch = board.rows.first_where(it => it.branch_id == row.id) else return

  match field {
    "name" => <a href="/branches/{row.id}">{row.name}</a>
    "progress"
      if branch.progress is :filed => <a href="/branches/{row.id}/returns/{board.tally.month}">
        {row.progress}
      </a>
    "progress" => <span class="badge" class.warning={branch.progress is :due}>{row.progress}</span>
    "flags" => if row.flags is some(count) { "{count}" }
    else => {
      position = board.columns.find_where(it => it.line_id == field) else return
      mark = branch.marks[position] else return
      <FigureCell
        branch_id={row.id}
        line={board.columns[position]}
        mark={mark}
        own_range={branch.own_ranges[position]}
      />
    }
  }
}

view FigureCell(branch_id: Str, line: BoardColumn, mark: Mark, own_range: Range?) {
  is_own = own_range is not none
  normal = normal_text(normal_range(own_range, line.normal), line.unit, is_own)

  if mark.standing is :normal and is_own {
    <span class="own-range" data-tip="Normally {normal}">{line.unit.show(mark.amount)}</span>
  } else if mark.standing is :normal {
    {line.unit.show(mark.amount)}
  } else {
    <a
      class="badge tone is-{mark.standing.name}"
      class.own-range={is_own}
      href="/branches/{branch_id}/lines/{line.line_id}"
      data-tip="{mark.standing.label}. Normally {normal}"
    >
      <StandingIcon standing={mark.standing}/>
      {line.unit.show(mark.amount)}
    </a>
  }
}
