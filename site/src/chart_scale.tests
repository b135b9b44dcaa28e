import ../../share/amounts { Amount, range }
import ../../share/months { month }

test "a scale has round ticks, and puts the highest at the top" {
  scale = Scale.fitting(month("2026-11"), 4, [18_000, 25_500])
  expect scale.ticks() == [18_000, 20_000, 22_000, 24_000, 26_000]
  expect (scale.x(month("2026-12")), scale.y(24_000)) == (37.5, 25.0)
  expect scale.area(range(20_000, 24_000), month("2026-01"), month("2027-01"))
    == Area { x: 0.0, y: 25.0, width: 75.0, height: 50.0 }
}

test "every amount is on the chart" (amounts: List<Amount>) {
  scale = Scale.fitting(month("2026-11"), 4, amounts.map(amount => Number(amount)))
  expect amounts.all(amount => 0.0 <= scale.y(amount) <= 100.0)
  expect 2 <= scale.ticks().size <= 6
}

test "a box for months after the chart's last has no width" {
  scale = Scale.fitting(month("2026-11"), 4, [0, 100])
  expect scale.area(range(0, 100), month("2027-06"), month("2027-06")).width == 0.0
}

test "a box is as wide as those of its months that are on the chart" {
  (start, length) = (each(-6..=8), each(1..=8))
  scale = Scale.fitting(month("2026-11"), 4, [0, 100])
  first = months.plus(scale.first_month, start)
  area = scale.area(range(0, 100), first, months.plus(first, length - 1))
  expect area.width == 25.0 * F64([0, 1, 2, 3].count(column => start <= column < start + length))
  expect 0.0 <= area.x and area.x + area.width <= 100.0
}
