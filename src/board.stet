// Every branch's figures for one month, side by side.
import csv
import error
import server/backend { Now, User }
import server/http { Request }
import server/sheets
import ../share/amounts { Range, Unit }
import ../share/months { Month, month_of }
import ../share/own_ranges { normal_range }
import ./access
import ./inputs
import ./roles { Role }
import ./state { State, database }
import ./tallies { Tally }
import ./trends { Mark, is_true_mark, mark_at }
import ./lines

pub data Board { tally: Tally, columns: List<BoardColumn>, rows: List<BoardRow> }

// `normal` is the firm's range.
pub data BoardColumn { line_id: Text, name: Text, unit: Unit, normal: Range }

// `marks` and `own_ranges` have an item for each column.
pub data BoardRow {
  branch_id: Text,
  name: Text,
  progress: ReturnStatus,
  marks: List<Mark?>,
  own_ranges: List<Range?>,
}

// How far a branch has got with the month's return.
pub type ReturnStatus = filed | due | not_due | not_open

// The month is the one that has just ended, unless another is asked for.
export query show(user: User, db: State, now: Now, month: Month?) -> Board {
  this_month = month_of(now)
  if month is some(chosen) { inputs.check_is_near(chosen, now) }
  board_for(db, user, month else months.plus(this_month, -1), this_month)
}

fn board_for(db: State, user: User, month: Month, this_month: Month) -> Board {
  claim succeeds == (user.role >= Role.reviewer.rank())
  claim every id: Text {
    if succeeds and db.branches.row(id) is not none {
      any row in result.rows { row.branch_id == id }
    }
  }

  claim if succeeds {
    every row in result.rows {
      every i, column in result.columns {
        row.marks.get(i) is some(mark)
          and is_true_mark(mark, db, row.branch_id, column.line_id, month)
      }
    }
  }

  access.check_may_review(user)
  books = access.visible_books(db, user)
  shown = lines.all(db).filter(line => {
    not line.is_retired or books.any(book => mark_at(book, line.id, month) is not none)
  })

  Board {
    tally: tallies.across(books, month),
    columns: shown.map(line => BoardColumn {
      line_id: line.id,
      name: line.name,
      unit: line.unit,
      normal: line.normal.in_month(month),
    }),
    rows: books.map(book => BoardRow {
      branch_id: book.branch_id,
      name: book.branch.name,
      progress: return_status(
        book.returns.has(month),
        book.is_open_in(month),
        has_ended: month < this_month,
      ),
      marks: shown.map(line => mark_at(book, line.id, month)),
      own_ranges: shown.map(line => book.own_ranges.in_month(line.id, month)),
    }),
  }
}

table return_status(is_filed: Bool, is_open: Bool, has_ended: Bool) -> ReturnStatus {
  true | _     | _     => :filed
  _    | false | _     => :not_open
  _    | _     | true  => :due
  _    | _     | false => :not_due
}

// Gives the month as a spreadsheet, with a row for each figure.
pub fn download(user: User, request: Request, now: Now, month: Month) -> http.Response {
  board = database.read(request, db => {
    board_for(db, user, month, month_of(now)) catch _ {
      fail error.forbidden(code: "only_for_reviewers")
    }
  })

  var sheet = csv.Writer.for_people(',', [:words, :words, :general, :general, :general, :words])
  sheet.write_row(["Branch", "Line", "Figure", "Normal from", "Normal to", "Status"])
  for row in board.rows {
    for i, column in board.columns {
      mark = row.marks[i] else continue
      Range { low, high } = normal_range(row.own_ranges[i], column.normal)
      sheet.write_row([
        row.name,
        column.name,
        "{mark.amount}",
        "{low}",
        "{high}",
        mark.standing.label,
      ])
    }
  }

  sheets.download("returns-{month}.csv", sheet)
}
