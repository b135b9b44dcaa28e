// One branch's return for one month, to read or to fill in.
import calls
import server/backend { Now, User }
import ../share/amounts { Amount, Range, Unit }
import ../share/flags { Cover, Figure }
import ../share/months { Month, month_of }
import ./access
import ./account { name_of }
import ./book { Book }
import ./facts
import ./filing { Sheet }
import ./readings { Reading, is_listed, reading_of }
import ./records { Filing }
import ./state { State }

pub data FiledReturn {
  branch_name: Text,
  readings: List<Reading>,
  versions: List<Version>,
  may_file: Bool,
}

// One filing of a return. `changes` describes how it differs from the one before.
pub data Version { filer: Text, filed_at: Moment, changes: List<Text>, seen: List<SeenFlag> }

// A flag that the filing cleared, and who has marked that as seen.
pub data SeenFlag { line_name: Text, reviewer: Text, seen_at: Moment }

export query show(user: User, db: State, now: Now, branch_id: Text, month: Month) -> FiledReturn {
  claim every figure: Figure {
    if succeeds {
      is_listed(figure, result.readings)
        == (figure.month == month and facts.is_filed(db, branch_id, figure))
    }
  }

  claim if succeeds {
    every it in result.readings { it.standing == facts.standing(db, branch_id, it.figure) }
  }

  book = access.book(db, user, branch_id)
  latest = book.returns.get(month)
    else fail calls.not_found("{book.branch.name} hasn't filed a return for {months.long(month)}.")

  filings = access.filings(db, user, branch_id).filter(((_, it)) => it.month == month)
  FiledReturn {
    branch_name: book.branch.name,
    readings: latest.figures().map(figure => reading_of(db, book, figure, month_of(now))),
    versions: List.filled_by(filings.size, i => {
      (number, version) = filings[i]
      Version {
        filer: name_of(db, version.filer_id),
        filed_at: version.filed_at,
        changes: if i == 0 { [] } else { changes_between(book, filings[i - 1].1, version) },
        seen: seen_flags(db, book, number, version),
      }
    }),
    may_file: access.manages(db, user, branch_id),
  }
}

fn changes_between(book: Book, earlier: Filing, later: Filing) -> List<Text> {
  later.entries.filter_map(entry => {
    was = (try earlier.figure_on(entry.line_id)).amount
    if was == entry.amount { return none }
    line = book.line(entry.line_id)
    some("{line.name} from {line.unit.show(was)} to {line.unit.show(entry.amount)}")
  })
}

fn seen_flags(db: State, book: Book, number: Int, version: Filing) -> List<SeenFlag> {
  version.cleared_flags().filter_map(flag => {
    sighting = try book.sightings.get((number, flag.line_id))
    some(SeenFlag {
      line_name: book.line(flag.line_id).name,
      reviewer: name_of(db, sighting.reviewer_id),
      seen_at: sighting.seen_at,
    })
  })
}

// The form is given the ranges and the explanations, so that it can judge each figure as it's
// typed.
pub data ReturnForm {
  branch_name: Text,
  is_filed: Bool,
  sheet: Sheet,
  prompts: List<Prompt>,
  covers: List<Cover>,
}

pub data Prompt {
  line_id: Text,
  name: Text,
  unit: Unit,
  normal: Range,
  is_own_range: Bool,
  month_before: Amount?,
}

export query form_for(
  user: User,
  db: State,
  now: Now,
  branch_id: Text,
  month: Month,
) -> ReturnForm {
  book = access.own_book(db, user, branch_id)
  if filing.obstacle(book, month, month_of(now)) is some(why) { fail calls.not_found(why) }

  sheet = filing.sheet_for(book, month)
  ReturnForm {
    branch_name: book.branch.name,
    is_filed: book.returns.has(month),
    prompts: sheet.rows.map(row => prompt_for(book, row.line_id, month)),
    sheet,
    covers: book.covers,
  }
}

fn prompt_for(book: Book, line_id: Str, month: Month) -> Prompt {
  line = book.line(line_id)
  month_before = book.returns.get(months.plus(month, -1))?.figure_on(line_id)?.amount
  Prompt {
    line_id,
    name: line.name,
    unit: line.unit,
    normal: book.normal(line_id, month),
    is_own_range: book.has_own_range(line_id, month),
    month_before,
  }
}
