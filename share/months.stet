// Returns, ranges and explanations all go by whole months.
import time

pub type Month = time.YearMonth

// Months change at midnight UTC, so that everyone agrees on what's due.
pub fn month_of(moment: Moment) -> Month { time.date(moment).year_month() }

// Returns the month that's `count` later, or earlier if that's negative.
pub fn plus(month: Month, count: Int) -> Month {
  month.plus_months(count) else panic("every saved month is within a few years of its saving")
}

const names: List<Text> = [
  "January", "February", "March", "April", "May", "June",
  "July", "August", "September", "October", "November", "December",
]

pub fn long(month: Month) -> Text { "{names[month.month - 1]} {month.year}" }
pub fn short(month: Month) -> Text { "{abbreviation(month)} {month.year}" }
pub fn abbreviation(month: Month) -> Text { names[month.month - 1].first_bytes(3) }

// Describes a run of months. With no first month or no last, there's no limit on that side.
pub fn span_text(first: Month?, last: Month?) -> Text {
  match (first.map(short), last.map(short)) {
    (none, none) => "Every month"
    (none, some(end)) => "Until {end}"
    (some(start), none) => "From {start}"
    (some(start), some(end)) => if start == end { "{start} only" } else { "{start} to {end}" }
  }
}
