import ./amounts { Number, range }
import ./months { month }

// Other tests write their periods with this.
pub fn period(first: Str, last: Str? = none) -> Period {
  Period { first_month: month(first), last_month: last.map(it => month(it)) }
}

type MonthNumber = Int where 0 <= it < 6

// With no `high`, this puts the line back on the firm's range.
data Step { is_rent: Bool, first: MonthNumber, last: MonthNumber?, high: u8? }

fn month_at(number: Int) -> Month { months.plus(month("2026-10"), number) }

test "a change overwrites just its line and months, or all later ones" (steps: List<Step>) {
  var own = OwnRanges {}, by_month = Map<(Text, Int), Range?>()
  for step in steps {
    line_id = if step.is_rent { "rent" } else { "wages" }
    last = step.last.map(it => max(step.first, it))
    new_range = step.high.map(it => range(0, Number(it)))
    changed = Period { first_month: month_at(step.first), last_month: last.map(it => month_at(it)) }
    own.set(changed, Setting { line_id, range: new_range })
    for number in step.first..=(last else 7) { by_month[(line_id, number)] = new_range }
    for id in ["rent", "wages"] {
      for number in -1..=7 {
        expect own.in_month(id, month_at(number)) == (by_month.get((id, number)) else none)
      }
    }
  }
}
