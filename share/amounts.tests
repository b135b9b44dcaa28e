// Other tests write their ranges with this.
pub fn range(low: Amount, high: Amount) -> Range { Range { low, high } }

expect range(10, 20).has(10) and range(10, 20).has(20)
expect not range(10, 20).has(9.99) and not range(10, 20).has(20.01)

expect Unit.pounds.show(18_250) == "£18,250"
expect Unit.euros.show(-0.5) == "−€0.50"
expect Unit.percent.show(2.5) == "2.5%"
expect Unit.number.show(1_000.05) == "1,000.05"
expect Unit.hours.show_range(range(0, 40)) == "0 h to 40 h"
