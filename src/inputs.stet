// Checks on what people enter that several mutations share.
import calls
import unicode
import ../share/months { Month, month_of }

const max_months_away = 120

// This keeps a slip in the year from making centuries of returns due.
pub fn check_is_near(month: Month, now: Moment) {
  if month_of(now).months_until(month).abs() > max_months_away {
    fail calls.invalid("Choose a month within ten years of this one.")
  }
}

pub fn is_same_name(one: Str, other: Str) -> Bool {
  unicode.name_key(one) == unicode.name_key(other)
}
