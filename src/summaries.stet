// An explanation, as the page is told of it.
import ../share/amounts { Unit }
import ../share/flags { Cover }
import ../share/months { Month }
import ../share/terms { Terms }
import ./account { name_of }
import ./book { Book }
import ./facts
import ./records { Explanation }
import ./state { State }

// An explanation's status, with an accepted one placed in time.
pub table Stage    | label: Str {
  waiting          | "Waiting for review"
  returned         | "Returned"
  upcoming         | "Starts later"
  in_force         | "In force"
  run_out          | "Run out"
  withdrawn        | "Withdrawn"
  no_longer_needed | "No longer needed"
}

pub data Remark { person: Text, made_at: Moment, text: Text }

pub data Summary {
  branch_id: Text,
  branch_name: Text,
  number: Int,
  line_id: Text,
  line_name: Text,
  unit: Unit,
  terms: Terms,
  stage: Stage,
  reason: Remark,
  decision: Remark?,
}

// Whether this names that explanation, and has the line, terms and reason that it was sent with.
pub spec fn Summary.is_of(self, saved: Explanation) -> Bool {
  @branch_id == saved.branch_id
    and @number == saved.number
    and @line_id == saved.line_id
    and @terms == saved.terms
    and @reason.text == saved.reason
}

pub fn summarize(db: State, book: Book, saved: Explanation, this_month: Month) -> Summary {
  claim result.is_of(saved)

  line = book.line(saved.line_id)
  Summary {
    branch_id: saved.branch_id,
    branch_name: book.branch.name,
    number: saved.number,
    line_id: saved.line_id,
    line_name: line.name,
    unit: line.unit,
    terms: saved.terms,
    stage: stage_of(book, saved, this_month),
    reason: Remark {
      person: name_of(db, saved.author_id),
      made_at: saved.sent_at,
      text: saved.reason,
    },
    decision: saved.decision.map(it => Remark {
      person: name_of(db, it.decider_id),
      made_at: it.decided_at,
      text: it.note,
    }),
  }
}

pub fn stage_of(book: Book, saved: Explanation, this_month: Month) -> Stage {
  // A month's return comes in after it ends, so an explanation has work to do until then.
  last_month = saved.terms.last_month
  has_run_out = last_month < this_month and not book.lacks_return(last_month)
  match saved.status {
    :waiting => :waiting
    :returned => :returned
    :withdrawn => :withdrawn
    :no_longer_needed => :no_longer_needed
    :accepted if has_run_out => :run_out
    :accepted if saved.terms.first_month > this_month => :upcoming
    :accepted => :in_force
  }
}

// Gives those that have run out, and that neither a return nor another explanation has followed.
pub fn just_run_out(db: State, book: Book, this_month: Month) -> List<Summary> {
  claim if book.matches(db) { are_run_out(result, db, book.branch_id, this_month) }

  ended = book.explanations.filter(saved => has_just_run_out(book, saved, this_month))
  ended.map(saved => summarize(db, book, saved, this_month))
}

// Whether these are just the branch's explanations that have just run out.
pub spec fn are_run_out(listed: [Summary], db: State, branch_id: Text, this_month: Month) -> Bool {
  have_all_run_out(listed, db, branch_id, this_month)
    and every it in listed { it.has_run_out(db, branch_id, this_month) }
}

pub spec fn have_all_run_out(
  listed: [Summary],
  db: State,
  branch_id: Text,
  this_month: Month,
) -> Bool {
  every number: Int {
    if records.saved(db.explanations, branch_id, number) is some(ended)
        and facts.has_just_run_out(db, branch_id, ended, this_month) {
      any it in listed { it.is_of(ended) }
    }
  }
}

pub spec fn Summary.has_run_out(self, db: State, branch_id: Text, this_month: Month) -> Bool {
  any number: Int {
    records.saved(db.explanations, branch_id, number) is some(ended)
      and @is_of(ended)
      and facts.has_just_run_out(db, branch_id, ended, this_month)
  }
}

fn has_just_run_out(book: Book, ended: Explanation, this_month: Month) -> Bool {
  claim every db: State {
    if book.matches(db) {
      result == facts.has_just_run_out(db, book.branch_id, ended, this_month)
    }
  }

  if stage_of(book, ended, this_month) is not :run_out { return false }
  next = months.plus(ended.terms.last_month, 1)
  is_renewed = book.covers.any(cover => {
    cover.line_id == ended.line_id
      and cover.status is :accepted | :waiting
      and cover.terms.include_month(next)
      and carries_on_range(cover, ended)
  })

  book.lacks_return(next) and not is_renewed and not book.line(ended.line_id).is_retired
}

// A renewal may expect a somewhat different range. An earlier explanation isn't a renewal, so it
// only counts if nothing has been lost.
fn carries_on_range(cover: Cover, ended: Explanation) -> Bool {
  (range, agreed) = (cover.terms.range, ended.terms.range)
  if cover.number > ended.number { range.overlaps(agreed) } else { range.contains(agreed) }
}
