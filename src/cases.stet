// An explanation, with all that someone needs in order to decide on it.
import server/backend { Now, User }
import ../share/flags { Figure, Surprise }
import ../share/months { Month, month_of, plus }
import ./access
import ./book { Book }
import ./comparisons { Comparison, Survey, topics_of }
import ./corrected_away
import ./facts
import ./readings { Reading, bare_reading, is_listed }
import ./records { Explanation }
import ./roles { Role }
import ./state { State }
import ./summaries { Summary, summarize }
import ./trends { Trend, trend_of }

// Why an explanation is waiting. Only the first three have a flagged figure behind them.
pub type Occasion = fresh | beyond | ran_out | new_terms | in_advance | figure_corrected

pub data Case {
  summary: Summary,
  occasion: Occasion?,             // none once it has been decided
  readings: List<Reading>,         // the odd figures that its terms include
  comparisons: List<Comparison>?,  // one for each reading, or none for a manager
  trend: Trend,
  earlier: Summary?,  // what was agreed before, or else the one that it revises
  later: List<Summary>,
  may_decide: Bool,
  needs_colleague: Bool,  // It's waiting, and this reviewer has had a hand in the branch's figures.
  may_change: Bool,
}

export query show(user: User, db: State, now: Now, branch_id: Text, number: Int) -> Case {
  claim if succeeds {
    if user.role >= Role.reviewer.rank() {
      result.compares_truly(db, branch_id)
    } else {
      result.comparisons is none
    }
  }

  saved = access.explanation(db, user, branch_id, number)
  book = access.book(db, user, branch_id)
  survey: Survey? = if access.may_review(user) {
    Survey.load(db, user, topics_of(book, saved))
  } else {
    none
  }

  case_for(db, user, book, corrected_away.numbers_in(db, user, book), survey, saved, month_of(now))
}

pub fn case_for(
  db: State,
  user: User,
  book: Book,
  left_behind: Set<Int>,
  survey: Survey?,
  saved: Explanation,
  this_month: Month,
) -> Case {
  claim if book.matches(db) { result.presents(db, book.branch_id, saved) }
  claim if survey is some(counted) {
    if book.matches(db) and counted.matches(db) { result.compares_truly(db, book.branch_id) }
  } else {
    result.comparisons is none
  }

  // The queue has a case for each waiting explanation. So a case mustn't grow with the others that
  // a manager sends, or repeat a reason for each figure.
  claim every it in result.trend.covers { it.status == :accepted or it.number == saved.number }
  claim every it in result.readings { it.explanation is none }

  figures = book.odd_figures_in(saved)
  flagged = figures.first_where(figure => book.standing(figure).is_flagged())
  surprise = flagged?.surprise(book.covers)
    else flags.surprise(saved.line_id, saved.terms.first_month, saved.terms.range, book.covers)
  is_waiting = saved.status is :waiting
  earlier = if is_waiting and surprise.agreed() is some(agreed) {
    some(agreed.number)
  } else {
    saved.follows
  }

  occasion: Occasion = if left_behind.has(saved.number) {
    :figure_corrected
  } else {
    occasion_of(surprise, has_flag: flagged is not none)
  }

  Case {
    summary: summarize(db, book, saved, this_month),
    occasion: if is_waiting { occasion } else { none },
    readings: figures.map(figure => bare_reading(book, figure)),
    comparisons: survey.map(it => figures.map(figure => it.compare(book, figure))),
    trend: trend_around(book, saved),
    earlier: book.explanations
      .first_where(it => it.number == earlier)
      .map(it => summarize(db, book, it, this_month)),
    later: book.explanations
      .filter(it => it.follows == saved.number)
      .map(it => summarize(db, book, it, this_month)),
    may_decide: is_waiting and access.may_decide(user, book),
    needs_colleague: is_waiting and access.may_review(user) and not access.may_decide(user, book),
    may_change: saved.status is :waiting | :accepted | :returned
      and access.manages(db, user, book.branch_id),
  }
}

fn trend_around(book: Book, saved: Explanation) -> Trend {
  (first, last) = (plus(saved.terms.first_month, -8), plus(saved.terms.last_month, 1))
  trend = trend_of(book, saved.line_id, first, last)
  covers = trend.covers.filter(it => it.status is :accepted or it.number == saved.number)
  Trend { ..trend, covers }
}

// Whether this is about that explanation, and lists just the odd figures that its terms include.
pub spec fn Case.presents(self, db: State, branch_id: Text, saved: Explanation) -> Bool {
  opaque

  @summary.is_of(saved) and every figure: Figure {
    is_listed(figure, @readings)
      == (facts.is_filed(db, branch_id, figure)
        and facts.includes(saved, figure)
        and not facts.is_normal(db, branch_id, figure))
  }
}

// Whether each figure that's listed has its comparison with the other branches.
pub spec fn Case.compares_truly(self, db: State, branch_id: Text) -> Bool {
  opaque

  @comparisons is some(all)
    and all.size == @readings.size
    and every i, reading in @readings { all[i].is_of(db, branch_id, reading.figure) }
}

// A survey only adds the comparisons. Every flag and label is the same without one.
pub proof fn comparing_changes_nothing_else(
  db: State,
  user: User,
  book: Book,
  left_behind: Set<Int>,
  survey: Survey?,
  saved: Explanation,
  this_month: Month,
) {
  claim if case_for(db, user, book, left_behind, survey, saved, this_month) returns compared
      and case_for(db, user, book, left_behind, none, saved, this_month) returns plain {
    identical(Case { ..compared, comparisons: none }, plain)
  }
}

fn occasion_of(surprise: Surprise, has_flag: Bool) -> Occasion {
  match (surprise, has_flag) {
    (:fresh, true) => :fresh
    (:beyond(_), true) => :beyond
    (:ran_out(_), true) => :ran_out
    (:fresh, false) => :in_advance
    else => :new_terms
  }
}
