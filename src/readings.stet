// A figure as the page is told of it, with how it's judged and why.
import ../share/amounts { Range, Unit }
import ../share/flags { Figure, Standing }
import ../share/months { Month }
import ../share/terms { Status }
import ./book { Book }
import ./facts
import ./state { State }
import ./summaries { Summary, summarize }

pub data Reading {
  figure: Figure,
  branch_name: Text,
  line_name: Text,
  unit: Unit,
  normal: Range,
  is_own_range: Bool,
  standing: Standing,
  explanation: Summary?,  // the one that covers it, is waiting to, or was returned
}

pub fn reading_of(db: State, book: Book, figure: Figure, this_month: Month) -> Reading {
  claim result.figure == figure
  claim if book.matches(db) {
    result.standing == facts.standing(db, book.branch_id, figure)
  }

  reading = bare_reading(book, figure)
  explanation = book.explanations.last_where(
    it => it.status == status_behind(reading.standing) and it.cover().includes(figure)
  )
  Reading { ..reading, explanation: explanation.map(it => summarize(db, book, it, this_month)) }
}

// The same, without its explanation.
pub fn bare_reading(book: Book, figure: Figure) -> Reading {
  line = book.line(figure.line_id)
  Reading {
    figure,
    branch_name: book.branch.name,
    line_name: line.name,
    unit: line.unit,
    normal: book.normal(figure.line_id, figure.month),
    is_own_range: book.has_own_range(figure.line_id, figure.month),
    standing: book.standing(figure),
    explanation: none,
  }
}

pub fn unexplained(db: State, book: Book, this_month: Month) -> List<Reading> {
  claim if book.matches(db) { are_unexplained(result, db, book.branch_id) }

  book.unexplained().map(figure => reading_of(db, book, figure, this_month))
}

table status_behind(standing: Standing) -> Status? {
  :normal       => none
  :covered      => :accepted
  :in_review    => :waiting
  :needs_reason => :returned
}

pub spec fn is_listed(figure: Figure, readings: [Reading]) -> Bool {
  any reading in readings { reading.figure == figure }
}

// Whether these are just the figures that the branch owes a reason for.
pub spec fn are_unexplained(readings: [Reading], db: State, branch_id: Text) -> Bool {
  (every reading in readings { facts.is_unexplained(db, branch_id, reading.figure) })
    and every figure: Figure {
      if facts.is_unexplained(db, branch_id, figure) { is_listed(figure, readings) }
    }
}
