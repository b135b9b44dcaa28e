// How one branch stands: what it owes, and how each line has been going.
import server/backend { Now, User }
import ../share/months { Month, month_of, plus }
import ./access
import ./readings { Reading }
import ./state { State }
import ./summaries { Summary }
import ./tallies { Tally }
import ./trends { Trend, trend_of }

pub data Overview {
  branch_id: Text,
  name: Text,
  due: List<Month>,        // those that have ended with no return, earliest first
  may_file_early: Month?,  // this month, which isn't due yet
  unexplained: List<Reading>,
  run_out: List<Summary>,
  trends: List<Trend>,
  returns: List<Tally>,  // newest first
  may_file: Bool,
}

export query show(user: User, db: State, now: Now, branch_id: Text) -> Overview {
  claim if succeeds { readings.are_unexplained(result.unexplained, db, branch_id) }
  claim if succeeds {
    summaries.are_run_out(result.run_out, db, branch_id, month_of(now))
  }

  overview_for(db, user, branch_id, month_of(now))
}

pub fn overview_for(db: State, user: User, branch_id: Str, this_month: Month) -> Overview {
  claim if succeeds { readings.are_unexplained(result.unexplained, db, branch_id) }
  claim if succeeds {
    summaries.are_run_out(result.run_out, db, branch_id, this_month)
  }

  book = access.book(db, user, branch_id)
  in_use = book.lines.values().filter(line => not line.is_retired)
  Overview {
    branch_id,
    name: book.branch.name,
    due: book.branch.first_month.through(plus(this_month, -1)).filter(it => book.lacks_return(it)),
    may_file_early: if book.lacks_return(this_month) { this_month } else { none },
    unexplained: readings.unexplained(db, book, this_month),
    run_out: summaries.just_run_out(db, book, this_month),
    trends: in_use.map(line => trend_of(book, line.id, plus(this_month, -12), plus(this_month, 2))),
    returns: book.returns.keys().reversed().map(month => tallies.at_branch(book, month)),
    may_file: access.manages(db, user, branch_id),
  }
}
