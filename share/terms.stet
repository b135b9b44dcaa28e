// What a manager asks for in an explanation, and what has become of the request.
import json { Json }
import ./amounts { Amount, Range }
import ./months { Month }

pub const max_months = 24

// The range to expect, and for how long. Both months are included.
pub data Terms { range: Range, first_month: Month, last_month: Month }
  where 0 <= first_month.months_until(last_month) < max_months,
    "An explanation lasts from 1 to 24 months."

pub Terms is Json

pub fn Terms.include(self, month: Month, amount: Amount) -> Bool {
  @include_month(month) and @range.has(amount)
}

pub fn Terms.include_month(self, month: Month) -> Bool { @first_month <= month <= @last_month }

// Whether these include everything that `other` does.
pub fn Terms.contain(self, other: Terms) -> Bool {
  @include(other.first_month, other.range.low) and @include(other.last_month, other.range.high)
}

pub fn Terms.months_text(self) -> Text { months.span_text(@first_month, @last_month) }

// Every explanation starts out waiting, and then takes one of the other statuses for good.
pub type Status = waiting | accepted | returned | withdrawn | no_longer_needed
