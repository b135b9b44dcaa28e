// One line at one branch, over the months.
import server/backend { Now, User }
import ../share/amounts { Amount, Range, Unit }
import ../share/flags { Cover, Figure, Standing }
import ../share/months { Month, month_of, plus }
import ./access
import ./book { Book }
import ./facts
import ./readings { Reading, reading_of }
import ./state { State }
import ./summaries { Summary, summarize }

// What a chart draws. `covers` are the accepted and waiting explanations that reach into its
// months.
pub data Trend {
  line_id: Text,
  line_name: Text,
  unit: Unit,
  points: List<Point>,
  covers: List<Cover>,
}

pub data Point { month: Month, normal: Range, is_own_range: Bool, mark: Mark? }
pub data Mark { amount: Amount, standing: Standing }

pub fn trend_of(book: Book, line_id: Str, first: Month, last: Month) -> Trend {
  line = book.line(line_id)
  Trend {
    line_id,
    line_name: line.name,
    unit: line.unit,
    points: first.through(last).map(month => Point {
      month,
      normal: book.normal(line_id, month),
      is_own_range: book.has_own_range(line_id, month),
      mark: mark_at(book, line_id, month),
    }),
    covers: book.covers.filter(cover => {
      cover.line_id == line_id
        and cover.status is :accepted | :waiting
        and cover.terms.first_month <= last
        and first <= cover.terms.last_month
    }),
  }
}

pub fn mark_at(book: Book, line_id: Str, month: Month) -> Mark? {
  claim every db: State {
    if book.matches(db) { is_true_mark(result, db, book.branch_id, line_id, month) }
  }

  figure = try book.returns.get(month)?.figure_on(line_id)
  Mark { amount: figure.amount, standing: book.standing(figure) }
}

// Whether this has the filed figure and its standing, or is none just when there's no such figure.
pub spec fn is_true_mark(
  mark: Mark?,
  db: State,
  branch_id: Text,
  line_id: Text,
  month: Month,
) -> Bool {
  opaque

  if mark is some(shown) {
    any it: Figure {
      facts.is_filed(db, branch_id, it)
        and (it.line_id, it.month, it.amount) == (line_id, month, shown.amount)
        and shown.standing == facts.standing(db, branch_id, it)
    }
  } else {
    every it: Figure {
      if facts.is_filed(db, branch_id, it) { (it.line_id, it.month) != (line_id, month) }
    }
  }
}

// Both lists are newest first.
pub data LineHistory {
  branch_name: Text,
  normal: Range,
  is_own_range: Bool,
  trend: Trend,
  readings: List<Reading>,
  explanations: List<Summary>,
  may_explain: Bool,
}

export query history(
  user: User,
  db: State,
  now: Now,
  branch_id: Text,
  line_id: Text,
) -> LineHistory {
  (book, this_month) = (access.book(db, user, branch_id), month_of(now))
  book.check_has_line(line_id)
  explanations = book.explanations.filter(saved => saved.line_id == line_id).reversed()
  LineHistory {
    branch_name: book.branch.name,
    normal: book.normal(line_id, this_month),
    is_own_range: book.has_own_range(line_id, this_month),
    trend: trend_of(book, line_id, plus(this_month, -13), plus(this_month, 6)),
    readings: book.figures_on(line_id).reversed().map(it => reading_of(db, book, it, this_month)),
    explanations: explanations.map(saved => summarize(db, book, saved, this_month)),
    may_explain: access.manages(db, user, branch_id),
  }
}
