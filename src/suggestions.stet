// Ranges that are suggested from a branch's history. Nothing here is saved.
import server/backend { Now, Staff, User }
import ../share/amounts { Amount, Number, Range }
import ../share/months { Month }
import ./access
import ./inputs
import ./state { State }

pub type Percent = Int where 1 <= it <= 100, "Choose a whole percentage from 1 to 100."
pub data Suggestion { line_id: Text, range: Range? }

const most_figures = 6
const fewest_figures = 3

// Gives an item for each line that's in use.
export query for_branch(
  staff: Staff,
  db: State,
  now: Now,
  branch_id: Text,
  first_month: Month,
  percent: Percent,
) -> List<Suggestion> {
  inputs.check_is_near(first_month, now)
  book = access.book(db, User.of_staff(staff), branch_id)
  book.lines.values().filter(line => not line.is_retired).map(line => {
    earlier = book.figures_on(line.id).filter(figure => figure.month < first_month)
    Suggestion { line_id: line.id, range: suggest(earlier.map(it => it.amount), percent) }
  })
}

// The history is earliest first.
fn suggest(history: [Amount], percent: Percent) -> Range? {
  latest = history[max(0, history.size - most_figures)..].sorted()
  if latest.size < fewest_figures { return none }
  around(latest[(latest.size - 1) / 2], latest[latest.size / 2], percent)
}

// Gives the range around the point that's midway between two amounts. That may be half a penny, so
// this counts in 200ths of one, and only rounds at the end.
fn around(one: Amount, other: Amount, percent: Percent) -> Range? {
  spec sum = one.units + other.units
  spec exact_low = min((100 - percent) * sum, (100 + percent) * sum)
  spec exact_high = max((100 - percent) * sum, (100 + percent) * sum)

  // Each end is moved outward, by less than a penny.
  claim if result is some(range) {
    0 <= exact_low - 200 * range.low.units < 200 and 0 <= 200 * range.high.units - exact_high < 200
  }

  claim (result is none)
    == (exact_low < -200 * 100_000_000_000_000 or exact_high > 200 * 100_000_000_000_000)

  doubled = one.units + other.units
  (middle, margin) = (100 * doubled, percent * doubled.abs())
  Range {
    low: try Amount.of(Number.units((middle - margin).floor_div(200))),
    high: try Amount.of(Number.units((middle + margin).ceil_div(200))),
  }
}
