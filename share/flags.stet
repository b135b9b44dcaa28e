// The rule that decides whether a figure is flagged. The server judges saved figures by it, and the
// page uses it to warn a manager as they type.
import ./amounts { Amount, Range }
import ./months { Month }
import ./terms { Status, Terms }

pub data Figure { branch_id: Text, line_id: Text, month: Month, amount: Amount }

// The part of an explanation that the rule goes by.
pub data Cover { key number: Int, branch_id: Text, line_id: Text, terms: Terms, status: Status }

// An odd figure is covered if an accepted explanation includes it, and in review if a waiting one
// does.
pub table Standing | label: Str {
  normal           | "Normal"
  covered          | "Covered"
  in_review        | "Flagged, in review"
  needs_reason     | "Flagged, needs a reason"
}

pub fn Standing.is_flagged(self) -> Bool { self is :in_review | :needs_reason }

pub fn judge(figure: Figure, normal: Range, covers: [Cover]) -> Standing {
  spec is_odd = figure.amount < normal.low or figure.amount > normal.high

  // This is the brief's rule.
  claim result.is_flagged()
    == (is_odd and every cover in covers {
      if cover.status == :accepted { misses(cover, figure) }
    })

  claim (result == :in_review)
    == (result.is_flagged()
      and any cover in covers { cover.status == :waiting and not misses(cover, figure) })
  claim (result == :normal) == (not is_odd)

  if normal.has(figure.amount) { return :normal }
  if covers.any(cover => cover.status == :accepted and cover.includes(figure)) { return :covered }
  if covers.any(cover => cover.status == :waiting and cover.includes(figure)) { return :in_review }
  :needs_reason
}

pub fn Cover.includes(self, figure: Figure) -> Bool {
  @branch_id == figure.branch_id
    and @line_id == figure.line_id
    and @terms.include(figure.month, figure.amount)
}

// Why a flagged figure isn't covered.
pub type Surprise =
  | fresh
  | beyond(agreed: Cover)   // An explanation is in force, but the figure is outside its range.
  | ran_out(agreed: Cover)  // An explanation ended the month before.

pub fn Figure.surprise(self, covers: [Cover]) -> Surprise {
  surprise(@line_id, @month, Range { low: @amount, high: @amount }, covers)
}

// Finds what was agreed before, for amounts in a range. `covers` are those of one branch.
pub fn surprise(line_id: Str, month: Month, range: Range, covers: [Cover]) -> Surprise {
  claim match result {
    :fresh => every it in covers { not is_current(it, line_id, month) }
    :beyond(it) =>
      covers.has(it) and is_current(it, line_id, month) and month <= it.terms.last_month
    :ran_out(it) =>
      covers.has(it) and is_current(it, line_id, month) and month > it.terms.last_month
  }

  // It never names one that's about other amounts, if there's one about these.
  claim if any it in covers { is_current(it, line_id, month) and shares_amounts(it, range) } {
    result.agreed() is some(named) and shares_amounts(named, range)
  }

  current = covers.filter(cover => {
    cover.status == :accepted
      and cover.line_id == line_id
      and (cover.terms.include_month(month) or cover.terms.last_month.months_until(month) == 1)
  })

  related = current.filter(cover => cover.terms.range.overlaps(range))
  nearest = if related.is_empty() { current } else { related }
  in_force = nearest.last_where(cover => cover.terms.include_month(month))
  if in_force is some(agreed) { return :beyond(agreed) }
  if nearest.last() is some(agreed) { :ran_out(agreed) } else { :fresh }
}

pub fn Surprise.agreed(self) -> Cover? {
  match self {
    :fresh => none
    :beyond(agreed) | :ran_out(agreed) => agreed
  }
}

// ## What's proved

// This spells out every comparison, so that it shares no helper with the code that it checks.
pub spec fn misses(cover: Cover, figure: Figure) -> Bool {
  cover.branch_id != figure.branch_id
    or cover.line_id != figure.line_id
    or figure.month < cover.terms.first_month
    or figure.month > cover.terms.last_month
    or figure.amount < cover.terms.range.low
    or figure.amount > cover.terms.range.high
}

// Whether it was accepted for this line, and is in force in this month or ended just before it.
pub spec fn is_current(cover: Cover, line_id: Str, month: Month) -> Bool {
  cover.status == :accepted
    and cover.line_id == line_id
    and cover.terms.first_month <= month
    and cover.terms.last_month.months_until(month) <= 1
}

pub spec fn shares_amounts(cover: Cover, range: Range) -> Bool {
  cover.terms.range.low <= range.high and range.low <= cover.terms.range.high
}

// Whatever a manager asks for, it hides no flag unless a reviewer accepts it.
pub proof fn only_acceptance_clears_a_flag(figure: Figure, normal: Range, covers: [Cover]) {
  require covers.size > 0 and covers[0].status != :accepted
  claim judge(figure, normal, covers).is_flagged()
    == judge(figure, normal, covers[1..]).is_flagged()
}

// Nobody has to explain a figure twice: no later explanation makes one that had passed a flag.
pub proof fn explained_once(figure: Figure, normal: Range, covers: [Cover], earlier: Size) {
  require earlier <= covers.size and not judge(figure, normal, covers[..earlier]).is_flagged()
  claim not judge(figure, normal, covers).is_flagged()
}
