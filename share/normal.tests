import ./amounts { range }
import ./months { month }

type MonthNumber = Int where 0 <= it < 6

test "a new range applies from its month on, and earlier months keep theirs" (
  steps: List<(MonthNumber, u8)>,
) {
  first = month("2026-10")
  var normal = Normal { first: range(0, 999) }, by_month = List.filled(6, range(0, 999))
  for (start, high) in steps {
    new_range = range(0, amounts.Number(high))
    normal = normal.changed_from(months.plus(first, start), new_range)
    for number in start..6 { by_month[number] = new_range }
    for number, expected in by_month {
      expect normal.in_month(months.plus(first, number)) == expected
    }
  }
}
