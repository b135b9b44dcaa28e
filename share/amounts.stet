// A figure's amount, a range of them, and how each is written.
import json { Json }
import unicode

pub type Number = Decimal(2)

// An amount may be negative, as a till's shortfall is.
pub type Amount = Number
  where -1_000_000_000_000 <= it <= 1_000_000_000_000, "That number is too large."

// Both ends are inside the range.
pub data Range { low: Amount, high: Amount }
  where low <= high, "The lowest figure can't be above the highest."

pub Range is Json

pub fn Range.has(self, amount: Amount) -> Bool { @low <= amount <= @high }
pub fn Range.contains(self, other: Range) -> Bool { @has(other.low) and @has(other.high) }
pub fn Range.overlaps(self, other: Range) -> Bool { @has(other.low) or other.has(@low) }

pub table Unit | label: Str       | prefix: Str | suffix: Str {
  pounds       | "Pounds (£)"     | "£"         | ""
  euros        | "Euros (€)"      | "€"         | ""
  dollars      | "Dollars ($)"    | "$"         | ""
  percent      | "Percent (%)"    | ""          | "%"
  hours        | "Hours"          | ""          | " h"
  number       | "A plain number" | ""          | ""
}

// Nothing is rounded, since a penny can decide whether a figure is flagged.
pub fn Unit.show(self, amount: Number) -> Text {
  hundredths = amount.units.abs()
  sign = if amount < 0 { "−" } else { "" }
  "{sign}{@prefix}{(hundredths / 100).with_commas()}{@decimals(hundredths % 100)}{@suffix}"
}

fn Unit.decimals(self, hundredths: Int) -> Text {
  if hundredths == 0 { return "" }
  is_money = self is :pounds | :euros | :dollars
  if is_money or hundredths % 10 != 0 { ".{hundredths.zero_pad(2)}" } else { ".{hundredths / 10}" }
}

pub fn Unit.show_range(self, range: Range) -> Text { "{@show(range.low)} to {@show(range.high)}" }

// Writes an amount for a field, which has its unit beside it.
pub fn Unit.for_field(self, amount: Number) -> Text {
  sign = if amount < 0 { "-" } else { "" }
  hundredths = amount.units.abs()
  "{sign}{(hundredths / 100).with_commas()}{@decimals(hundredths % 100)}"
}

// Reads an amount as people type it, with or without this unit's sign, as in £1,200 or 12.5%.
pub fn Unit.read(self, typed: Str, may_have_decimal_comma: Bool = false) -> Number? {
  text = in_ascii_digits(unicode.trim(typed)).replace("−", "-")
  minus = if text.starts_with("-") { "-" } else { "" }
  signed = text[minus.size..]
  bare = signed.strip_prefix(@prefix) else signed
  number = unicode.trim(bare.strip_suffix(@suffix.trim()) else bare)
  is_comma_decimal = may_have_decimal_comma and number.cut_last(',').1?.size is some(1 | 2)
  (whole, fraction) = number.cut(if is_comma_decimal { ',' } else { '.' })

  // 20.000 may have been meant as twenty thousand.
  if (fraction else "").size > 2 { return none }
  Number.read("{minus}{try without_commas(whole)}{fraction.map(it => ".{it}") else ""}")
}

fn in_ascii_digits(text: Str) -> Text {
  var respelled = ""
  for char in text.chars {
    respelled.add(unicode.digit_value(char).map(digit => "{digit}") else "{char}")
  }

  respelled
}

// A comma anywhere but between thousands is a slip.
fn without_commas(whole: Str) -> Text? {
  if not whole.has(',') { return whole }
  groups = (whole.strip_prefix("-") else whole.strip_prefix("+") else whole).split(',').list()
  is_grouped = 1 <= groups[0].size <= 3
    and not groups[0].starts_with("0")
    and groups[1..].all(group => group.size == 3)

  if is_grouped { whole.replace(",", "") } else { none }
}
