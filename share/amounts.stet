// A figure's amount, a range of them, and how each is written.
import json { Json }

pub type Number = Decimal(2)

// An amount may be negative, as a till's shortfall is.
pub type Amount = Number
  where -1_000_000_000_000 <= it <= 1_000_000_000_000, "That number is too large."

// Both ends are inside the range.
pub data Range { low: Amount, high: Amount }
  where low <= high, "The lowest figure can't be above the highest."

pub Range is Json

pub fn Range.has(self, amount: Amount) -> Bool { @low <= amount <= @high }
pub fn Range.contains(self, other: Range) -> Bool { @has(other.low) and @has(other.high) }
pub fn Range.overlaps(self, other: Range) -> Bool { @has(other.low) or other.has(@low) }

pub table Unit | label: Str       | prefix: Str | suffix: Str {
  pounds       | "Pounds (£)"     | "£"         | ""
  euros        | "Euros (€)"      | "€"         | ""
  dollars      | "Dollars ($)"    | "$"         | ""
  percent      | "Percent (%)"    | ""          | "%"
  hours        | "Hours"          | ""          | " h"
  number       | "A plain number" | ""          | ""
}

// Nothing is rounded, since a penny can decide whether a figure is flagged.
pub fn Unit.show(self, amount: Number) -> Text {
  hundredths = amount.units.abs()
  sign = if amount < 0 { "−" } else { "" }
  "{sign}{@prefix}{(hundredths / 100).with_commas()}{@decimals(hundredths % 100)}{@suffix}"
}

fn Unit.decimals(self, hundredths: Int) -> Text {
  if hundredths == 0 { return "" }
  is_money = self is :pounds | :euros | :dollars
  if is_money or hundredths % 10 != 0 { ".{hundredths.zero_pad(2)}" } else { ".{hundredths / 10}" }
}

pub fn Unit.show_range(self, range: Range) -> Text { "{@show(range.low)} to {@show(range.high)}" }
