// Days, months and runs of months as the page writes them.
import time { Date }
import ../rules/period { Month, Period, day_in, month_of }

const names: List<Text> = [
  "January", "February", "March", "April", "May", "June",
  "July", "August", "September", "October", "November", "December",
]

pub fn month_name(month: Month) -> Text { names[month % 12] }

pub fn short_name(month: Month) -> Text { month_name(month)[..3] }

pub fn month_and_year(month: Month) -> Text { "{month_name(month)} {month / 12}" }

pub fn day(date: Date) -> Text { "{short_name(month_of(date))} {date.day}, {date.year}" }

// The `number`th day from the start of a month, which may be in the next one.
pub fn short_day(month: Month, number: Int) -> Text {
  date = day_in(month, 1).plus_days(number - 1) else panic("that day is off the calendar")
  "{short_name(month_of(date))} {date.day}"
}

pub fn months(period: Period) -> Text {
  last = month_and_year(period.last())
  if period.length() == 1 { return last }
  is_one_year = period.start / 12 == period.last() / 12
  first = if is_one_year { month_name(period.start) } else { month_and_year(period.start) }
  "{first} to {last}"
}

expect day(Date { year: 2026, month: 12, day: 4 }) == "Dec 4, 2026"
expect [28, 29].map(number => short_day(2026 * 12 + 1, number)) == ["Feb 28", "Mar 1"]
expect months(Period.through(2026 * 12, 2026 * 12)) == "January 2026"
expect months(Period.through(2026 * 12 + 9, 2026 * 12 + 11)) == "October to December 2026"
expect months(Period.through(2026 * 12 - 1, 2026 * 12)) == "December 2025 to January 2026"
