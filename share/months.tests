// Other tests write their months with this.
pub fn month(text: Str) -> Month { time.YearMonth.parse(text) else panic("that isn't a month") }

expect plus(month("2026-12"), 1) == month("2027-01")
expect plus(month("2027-01"), -13) == month("2025-12")
expect long(month("2026-12")) == "December 2026"
expect short(month("2027-01")) == "Jan 2027"
expect span_text(month("2026-11"), month("2027-01")) == "Nov 2026 to Jan 2027"
expect span_text(month("2026-11"), month("2026-11")) == "Nov 2026 only"
