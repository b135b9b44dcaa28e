// What a reviewer has to look at. A figure that's normal or covered puts nothing here, unless it
// was corrected from one that was flagged.
import server/backend { User }
import ../share/flags { Figure }
import ../share/months { Month, plus }
import ./access
import ./book { Book }
import ./cases { Case, case_for }
import ./comparisons { Survey, topics_of }
import ./corrected_away
import ./facts
import ./readings { Reading, is_listed }
import ./records { Explanation }
import ./roles { Role }
import ./state { State }
import ./summaries { Summary }
import ./tallies { Tally }
import ./unseen_corrections { Correction }

pub data Queue {
  waiting: List<Case>,          // oldest first
  corrected: List<Correction>,  // oldest first
  run_out: List<Summary>,
  with_branches: List<Reading>,  // flagged figures that a branch has yet to explain
  latest: Tally,
}

pub fn queue_for(db: State, user: User, this_month: Month) -> Queue {
  proved require user.role >= Role.reviewer.rank()
  claim succeeds and result.misses_no_flag(db, user)
  claim if succeeds { result.misses_no_ending(db, user, this_month) }
  claim if succeeds { result.has_nothing_needless(db, user, this_month) }
  claim if succeeds { are_unseen(result.corrected, db, user) }

  books = access.visible_books(db, user)
  queue = Queue {
    waiting: all_waiting(db, user, books, this_month),
    corrected: all_corrected(db, user, books),
    run_out: all_run_out(db, books, this_month),
    with_branches: all_unexplained(db, books, this_month),
    latest: tallies.across(books, plus(this_month, -1)),
  }

  proof lists_miss_no_flag(queue, db, user)
  queue
}

fn all_waiting(db: State, user: User, books: [Book], this_month: Month) -> List<Case> {
  proved require every book in books { book.matches(db) }
  proved require every book in books { access.may_see(db, user, book.branch_id) }
  proved require is_permutation(books.map(it => it.branch_id), facts.branch_ids(db))
  claim succeeds and every book in books { have_all_waiting(result, db, book.branch_id) }
  claim if succeeds {
    every case in result {
      any book in books { is_waiting(case, db, book.branch_id) }
    }
  }

  topics = books.flat_map(book => undecided(book).flat_map(saved => topics_of(book, saved)))
  survey = some(Survey.of_books(db, books, topics))
  var waiting = books.flat_map(book => waiting_cases(db, user, book, survey, this_month))
  waiting.sort_by(case => case.summary.reason.made_at)
  waiting
}

fn waiting_cases(
  db: State,
  user: User,
  book: Book,
  survey: Survey?,
  this_month: Month,
) -> List<Case> {
  proved require survey is some(counted) and counted.matches(db)
  claim if access.may_see(db, user, book.branch_id) { succeeds }
  claim if succeeds and book.matches(db) {
    have_all_waiting(result, db, book.branch_id)
      and every case in result { is_waiting(case, db, book.branch_id) }
  }

  left_behind = corrected_away.numbers_in(db, user, book)
  undecided(book).map(saved => case_for(db, user, book, left_behind, survey, saved, this_month))
}

fn undecided(book: Book) -> List<Explanation> {
  book.explanations.filter(saved => saved.status is :waiting)
}

fn all_corrected(db: State, user: User, books: [Book]) -> List<Correction> {
  proved require every book in books { book.matches(db) }
  claim every book in books {
    unseen_corrections.have_all_unseen(result, db, book.branch_id)
  }

  claim every it in result {
    it.is_unseen(db) and any book in books { book.branch_id == it.branch_id }
  }

  claim every i in 1..result.size { result[i - 1].corrected_at <= result[i].corrected_at }

  var corrected = books.flat_map(book => unseen_corrections.list(db, user, book))
  corrected.sort_by(it => it.corrected_at)
  corrected
}

fn all_run_out(db: State, books: [Book], this_month: Month) -> List<Summary> {
  proved require every book in books { book.matches(db) }
  claim every book in books {
    summaries.have_all_run_out(result, db, book.branch_id, this_month)
  }

  claim every it in result {
    any book in books { it.has_run_out(db, book.branch_id, this_month) }
  }

  books.flat_map(book => summaries.just_run_out(db, book, this_month))
}

fn all_unexplained(db: State, books: [Book], this_month: Month) -> List<Reading> {
  proved require every book in books { book.matches(db) }
  claim every book in books { have_all_unexplained(result, db, book.branch_id) }
  claim every it in result {
    any book in books { facts.is_unexplained(db, book.branch_id, it.figure) }
  }

  books.flat_map(book => readings.unexplained(db, book, this_month))
}

// ## What's proved

// Every waiting explanation is here. So is every flagged figure, beside one of those or by itself.
pub spec fn Queue.misses_no_flag(self, db: State, user: User) -> Bool {
  every branch_id: Text {
    if access.may_see(db, user, branch_id) {
      have_all_waiting(@waiting, db, branch_id) and every figure: Figure {
        if facts.is_filed(db, branch_id, figure) and facts.is_flagged(db, branch_id, figure) {
          is_listed(figure, @with_branches)
            or any case in @waiting { is_listed(figure, case.readings) }
        }
      }
    }
  }
}

// Every explanation that has just run out is here.
pub spec fn Queue.misses_no_ending(self, db: State, user: User, this_month: Month) -> Bool {
  every id: Text {
    if access.may_see(db, user, id) { summaries.have_all_run_out(@run_out, db, id, this_month) }
  }
}

// Apart from the corrections, each item is an explanation that's waiting or has just run out, or a
// flagged figure with no reason.
pub spec fn Queue.has_nothing_needless(self, db: State, user: User, this_month: Month) -> Bool {
  (every case in @waiting {
    any id: Text { access.may_see(db, user, id) and is_waiting(case, db, id) }
  })
    and (every it in @run_out {
      any id: Text {
        access.may_see(db, user, id) and it.has_run_out(db, id, this_month)
      }
    })
    and every it in @with_branches {
      any id: Text {
        access.may_see(db, user, id) and facts.is_unexplained(db, id, it.figure)
      }
    }
}

// Whether these are just the corrections that cleared a flag and haven't been seen, oldest first.
pub spec fn are_unseen(listed: [Correction], db: State, user: User) -> Bool {
  (every id: Text {
    if access.may_see(db, user, id) { unseen_corrections.have_all_unseen(listed, db, id) }
  })
    and (every it in listed { access.may_see(db, user, it.branch_id) and it.is_unseen(db) })
    and every i in 1..listed.size { listed[i - 1].corrected_at <= listed[i].corrected_at }
}

pub spec fn have_all_waiting(listed: [Case], db: State, branch_id: Text) -> Bool {
  every number: Int {
    if records.saved(db.explanations, branch_id, number) is some(saved)
        and saved.status == :waiting {
      any case in listed { case.presents(db, branch_id, saved) }
    }
  }
}

// Whether this presents one of the branch's waiting explanations, with true comparisons.
pub spec fn is_waiting(case: Case, db: State, branch_id: Text) -> Bool {
  case.compares_truly(db, branch_id) and any number: Int {
    records.saved(db.explanations, branch_id, number) is some(saved)
      and saved.status == :waiting
      and case.presents(db, branch_id, saved)
  }
}

spec fn have_all_unexplained(listed: [Reading], db: State, branch_id: Text) -> Bool {
  every figure: Figure {
    if facts.is_unexplained(db, branch_id, figure) { is_listed(figure, listed) }
  }
}

// A flagged figure either has no reason, or has one that's waiting.
proof fn lists_miss_no_flag(queue: Queue, db: State, user: User) {
  require every id: Text {
    if access.may_see(db, user, id) {
      have_all_waiting(queue.waiting, db, id) and have_all_unexplained(queue.with_branches, db, id)
    }
  }

  claim queue.misses_no_flag(db, user)
}
