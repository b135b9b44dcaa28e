// What a reviewer has to look at. A figure that's normal or covered is never listed here.
import server/backend { User }
import ../share/months { Month, plus }
import ./access
import ./cases { Case, case_for }
import ./readings { Reading }
import ./state { State }
import ./summaries { Summary }
import ./tallies { Tally }

pub data Queue {
  waiting: List<Case>,  // oldest first
  run_out: List<Summary>,
  with_branches: List<Reading>,  // flagged figures that a branch has yet to explain
  latest: Tally,
}

pub fn queue_for(db: State, user: User, this_month: Month) -> Queue {
  books = access.visible_books(db, user)
  var waiting = books.flat_map(book => {
    undecided = book.explanations.filter(saved => saved.status is :waiting)
    undecided.map(saved => case_for(db, user, book, saved, this_month))
  })

  waiting.sort_by(case => case.summary.reason.made_at)
  Queue {
    waiting,
    run_out: books.flat_map(book => summaries.just_run_out(db, book, this_month)),
    with_branches: books.flat_map(book => readings.unexplained(db, book, this_month)),
    latest: tallies.across(books, plus(this_month, -1)),
  }
}
