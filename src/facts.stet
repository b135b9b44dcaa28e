// The brief's words, defined on the saved rows. Only claims use these, and they spell out each
// comparison, so that a slip in the code isn't in its claim too.
import ../share/amounts { Range }
import ../share/flags { Figure, Standing }
import ../share/months { Month }
import ../share/terms { Status }
import ./records { CorrectedFlag, Explanation, Filing, is_latest, saved, saved_ranges }
import ./state { State }

// Whether the figure is on the latest filing of one of the branch's returns.
pub spec fn is_filed(db: State, branch_id: Text, figure: Figure) -> Bool {
  any filing: Filing {
    is_latest(db.filings, branch_id, filing) and is_on(filing, figure)
  }
}

pub spec fn is_on(filing: Filing, figure: Figure) -> Bool {
  figure.branch_id == filing.branch_id
    and figure.month == filing.month
    and any entry in filing.entries {
      entry.line_id == figure.line_id and entry.amount == figure.amount
    }
}

// This is the brief's rule.
pub spec fn is_flagged(db: State, branch_id: Text, figure: Figure) -> Bool {
  not is_normal(db, branch_id, figure) and not is_explained(db, branch_id, figure, :accepted)
}

pub spec fn standing(db: State, branch_id: Text, figure: Figure) -> Standing {
  if is_normal(db, branch_id, figure) { return :normal }
  if not is_flagged(db, branch_id, figure) { return :covered }
  if is_explained(db, branch_id, figure, :waiting) { :in_review } else { :needs_reason }
}

pub spec fn is_normal(db: State, branch_id: Text, figure: Figure) -> Bool {
  range = normal_range(db, branch_id, figure.line_id, figure.month) else return false
  range.low <= figure.amount <= range.high
}

// The branch's own range for that month, or the firm's if there's none.
pub spec fn normal_range(db: State, branch_id: Text, line_id: Text, month: Month) -> Range? {
  opaque

  line = try db.lines.row(line_id)
  own_range(db, branch_id, line_id, month) else line.normal.in_month(month)
}

pub spec fn own_range(db: State, branch_id: Text, line_id: Text, month: Month) -> Range? {
  saved_ranges(db.own_ranges, branch_id).in_month(line_id, month)
}

// Whether the branch has an explanation with this status that includes the figure.
pub spec fn is_explained(db: State, branch_id: Text, figure: Figure, status: Status) -> Bool {
  any number: Int {
    saved(db.explanations, branch_id, number) is some(explanation)
      and explanation.status == status
      and includes(explanation, figure)
  }
}

pub spec fn includes(explanation: Explanation, figure: Figure) -> Bool {
  terms = explanation.terms
  explanation.branch_id == figure.branch_id
    and explanation.line_id == figure.line_id
    and terms.first_month <= figure.month <= terms.last_month
    and terms.range.low <= figure.amount <= terms.range.high
}

// Whether the branch has filed this figure, and owes a reason for it.
pub spec fn is_unexplained(db: State, branch_id: Text, figure: Figure) -> Bool {
  is_filed(db, branch_id, figure) and standing(db, branch_id, figure) == :needs_reason
}

// The id of every branch, once each, whether it's open or closed.
pub spec fn branch_ids(db: State) -> [Text] { db.branches.entries().map(it => it.0) }

pub spec fn has_figure(db: State, branch_id: Text, line_id: Text, month: Month) -> Bool {
  opaque

  any it: Figure {
    is_filed(db, branch_id, it) and (it.line_id, it.month) == (line_id, month)
  }
}

// Whether the branch has such a figure, and it's above the range that's normal for that branch.
pub spec fn has_high_figure(db: State, branch_id: Text, line_id: Text, month: Month) -> Bool {
  opaque

  normal_range(db, branch_id, line_id, month) is some(range) and any it: Figure {
    is_filed(db, branch_id, it)
      and (it.line_id, it.month) == (line_id, month)
      and it.amount > range.high
  }
}

pub spec fn has_low_figure(db: State, branch_id: Text, line_id: Text, month: Month) -> Bool {
  opaque

  normal_range(db, branch_id, line_id, month) is some(range) and any it: Figure {
    is_filed(db, branch_id, it)
      and (it.line_id, it.month) == (line_id, month)
      and it.amount < range.low
  }
}

// Whether the branch is open in this month, and hasn't filed its return.
pub spec fn owes_return(db: State, branch_id: Text, month: Month) -> Bool {
  db.branches.row(branch_id) is some(branch)
    and branch.first_month <= month <= (branch.last_month else month)
    and every number: Int { saved(db.filings, branch_id, number)?.month != month }
}

// Whether an accepted explanation has ended, and nothing yet says what has become of its figure.
pub spec fn has_just_run_out(
  db: State,
  branch_id: Text,
  ended: Explanation,
  this_month: Month,
) -> Bool {
  next = ended.terms.last_month.plus_months(1) else return false
  ended.status == :accepted
    and ended.terms.last_month < this_month
    and not owes_return(db, branch_id, ended.terms.last_month)
    and owes_return(db, branch_id, next)
    and db.lines.row(ended.line_id)?.is_retired == false
    and every number: Int {
      if saved(db.explanations, branch_id, number) is some(other) {
        not takes_over(other, ended, next)
      }
    }
}

// An earlier explanation has to have all of the ended one's range, and a later one just some of it.
pub spec fn takes_over(other: Explanation, ended: Explanation, month: Month) -> Bool {
  (range, agreed) = (other.terms.range, ended.terms.range)
  other.line_id == ended.line_id
    and other.status is :accepted | :waiting
    and other.terms.first_month <= month <= other.terms.last_month
    and if other.number > ended.number {
      range.low <= agreed.high and agreed.low <= range.high
    } else {
      range.low <= agreed.low and agreed.high <= range.high
    }
}

// Whether the account has ever filed or corrected one of the branch's returns, or sent one of its
// explanations.
pub spec fn has_contributed(db: State, branch_id: Text, user_id: Str) -> Bool {
  (any number: Int { saved(db.filings, branch_id, number)?.filer_id == user_id })
    or any number: Int {
      saved(db.explanations, branch_id, number)?.author_id == user_id
    }
}

// Whether a filed figure was flagged, and the ranges in `after` make it normal.
pub spec fn is_cleared(before: State, after: State, branch_id: Text, figure: Figure) -> Bool {
  is_filed(before, branch_id, figure)
    and is_flagged(before, branch_id, figure)
    and is_normal(after, branch_id, figure)
}

// Whether the ranges in `after` clear a flag at a branch that the account has had a hand in.
pub spec fn clears_own_flag(before: State, after: State, branch_id: Text, user_id: Str) -> Bool {
  opaque

  has_contributed(before, branch_id, user_id)
    and any figure: Figure { is_cleared(before, after, branch_id, figure) }
}

// Whether new ranges clear the last flagged figure that a waiting explanation includes, and it
// doesn't run past the change's last month.
pub spec fn is_needless(
  before: State,
  after: State,
  branch_id: Text,
  waiting: Explanation,
  last_month: Month?,
) -> Bool {
  waiting.status == :waiting
    and (if last_month is some(last) { waiting.terms.last_month <= last })
    and (any it: Figure {
      includes(waiting, it) and is_cleared(before, after, branch_id, it)
    })
    and every it: Figure {
      if includes(waiting, it) and is_filed(after, branch_id, it) {
        not is_flagged(after, branch_id, it)
      }
    }
}

// Whether a filing has the same lines as the one that it corrects, if there is one.
pub spec fn keeps_lines(before: State, branch_id: Text, filing: Filing) -> Bool {
  opaque

  every corrected: Filing {
    if is_latest(before.filings, branch_id, corrected) and corrected.month == filing.month {
      filing.entries.map(it => it.line_id) == corrected.entries.map(it => it.line_id)
    }
  }
}

// Whether each of a filing's figures is on a real line, and is normal, covered or in review.
pub spec fn has_reasons(db: State, branch_id: Text, filing: Filing) -> Bool {
  opaque

  every figure: Figure {
    if is_on(filing, figure) {
      db.lines.row(figure.line_id) is not none and standing(db, branch_id, figure) != :needs_reason
    }
  }
}

// Whether a new filing records each flagged figure that it changes, and nothing else.
pub spec fn records_its_flags(before: State, branch_id: Text, filing: Filing) -> Bool {
  opaque

  filing.corrected_flags is some(recorded) and every flag: CorrectedFlag {
    recorded.has(flag) == corrects_flag(before, branch_id, filing, flag)
  }
}

pub spec fn corrects_flag(
  before: State,
  branch_id: Text,
  filing: Filing,
  flag: CorrectedFlag,
) -> Bool {
  any was: Figure {
    was.month == filing.month
      and is_filed(before, branch_id, was)
      and is_flagged(before, branch_id, was)
      and is_change_to(before, branch_id, was, filing, flag)
  }
}

// Whether the filing changes a figure as `flag` says, and whether to one that's normal or covered.
pub spec fn is_change_to(
  before: State,
  branch_id: Text,
  was: Figure,
  filing: Filing,
  flag: CorrectedFlag,
) -> Bool {
  opaque

  CorrectedFlag { line_id, now: amount, .. } = flag
  now = Figure { branch_id: filing.branch_id, line_id, month: filing.month, amount }
  (was.line_id, was.amount) == (line_id, flag.was)
    and is_on(filing, now)
    and now.amount != was.amount
    and flag.is_cleared == (not is_flagged(before, branch_id, now))
}

// Whether a filing was judged to have cleared this flag, as it was saved.
pub spec fn clears(filing: Filing, flag: CorrectedFlag) -> Bool {
  flag.is_cleared and filing.corrected_flags is some(recorded) and recorded.has(flag)
}

// Whether the branch's filing with this number cleared the flag, and nobody has marked that as
// seen.
pub spec fn is_unseen(db: State, branch_id: Text, number: Int, flag: CorrectedFlag) -> Bool {
  saved(db.filings, branch_id, number) is some(filing)
    and clears(filing, flag)
    and not is_seen(db, branch_id, number, flag.line_id)
}

pub spec fn is_seen(db: State, branch_id: Text, filing_number: Int, line_id: Str) -> Bool {
  any number: Int {
    saved(db.sightings, branch_id, number) is some(sighting)
      and sighting.filing_number == filing_number
      and sighting.line_id == line_id
  }
}

pub spec fn awaits_sighting(db: State, branch_id: Text, filing_number: Int, line_id: Str) -> Bool {
  opaque

  any flag: CorrectedFlag {
    flag.line_id == line_id and is_unseen(db, branch_id, filing_number, flag)
  }
}

// Whether every filed figure that lacks a reason after a change already lacked one before it.
pub spec fn keeps_reasons(before: State, after: State, branch_id: Text) -> Bool {
  opaque

  every figure: Figure {
    if is_unexplained(after, branch_id, figure) {
      standing(before, branch_id, figure) == :needs_reason
    }
  }
}
