// Other tests write their ranges with this.
pub fn range(low: Amount, high: Amount) -> Range { Range { low, high } }

expect range(10, 20).has(10) and range(10, 20).has(20)
expect not range(10, 20).has(9.99) and not range(10, 20).has(20.01)

expect Unit.pounds.show(18_250) == "£18,250"
expect Unit.euros.show(-0.5) == "−€0.50"
expect Unit.percent.show(2.5) == "2.5%"
expect Unit.number.show(1_000.05) == "1,000.05"
expect Unit.hours.show_range(range(0, 40)) == "0 h to 40 h"

expect Unit.pounds.for_field(24_000) == "24,000" and Unit.euros.for_field(-1_200.5) == "-1,200.50"
expect Unit.pounds.read(each("£-1,200.5", " -£1200.50", "−£ 1,200.50", "-１２００.5")) == -1_200.5
expect Unit.hours.read(each("7.5h", "7.5 h", "+7.50")) == 7.5
expect Unit.pounds.read(each("€700", "700£", "££7", "£", "-£-7", "7%", "", "-")) is none
expect Unit.percent.read(each("£7", "%7", "7%%")) is none

test "a comma is only for thousands, unless the person's language has it for decimals" {
  for has_comma in [false, true] {
    expect Unit.euros.read("€20,000", has_comma) == 20_000
    expect Unit.euros.read("200,50", has_comma) == if has_comma { some(200.5) } else { none }
    for slip in ["20.000", "0,500", "1234,567", "2,00,000", "20.000,50", "7.0,0"] {
      expect Unit.euros.read(slip, has_comma) is none
    }
  }
}

test "an amount reads back as it's written" (unit: Unit, amount: Amount, has_comma: Bool) {
  for text in [unit.show(amount), unit.for_field(amount), "{amount}"] {
    expect unit.read(text, has_comma) == amount
  }
}

test "no text makes reading panic" (unit: Unit, typed: Text, has_comma: Bool) {
  _ = unit.read(typed, has_comma)
}
