import time { Date }

// A month is a count from January of the year 0, so that months can be compared and subtracted.
pub type Month = Int

pub fn month_of(date: Date) -> Month {
  // The other claims all rely on this, so it's pinned to the calendar.
  claim result / 12 == date.year and result % 12 + 1 == date.month

  date.year * 12 + date.month - 1
}

// A run of whole months. It takes in `start`, and stops just before `end`.
pub data Period { start: Month, end: Month } where start < end

pub fn Period.through(first: Month, last: Month) -> Period {
  claim result.start == first and result.last() == last

  Period { start: first, end: last + 1 }
}

// All the months before `month`. The calendar begins at month 0, and a period can't be empty.
pub fn Period.before(month: Month) -> Period {
  claim result.end == month and result.start <= 0

  Period { start: min(0, month - 1), end: month }
}

pub fn Period.last(self) -> Month { @end - 1 }

pub fn Period.length(self) -> Int { @end - @start }

pub fn Period.has(self, date: Date) -> Bool { @start <= month_of(date) < @end }

pub fn Period.contains(self, other: Period) -> Bool { @start <= other.start and other.end <= @end }

// A day of a month, or its last day if it hasn't that many.
pub fn day_in(month: Month, day: Int) -> Date {
  claim month_of(result) == month
  claim result.day == day.clamp(1, time.days_in_month(result.year, result.month))

  first = Date.of(month / 12, month % 12 + 1, 1) else panic("that month is off the calendar")
  first.with_day(day)
}

// No month is longer than 31 days, so `day_in` stops at the last.
pub fn last_day_of(month: Month) -> Date {
  claim month_of(result) == month and result.day == time.days_in_month(result.year, result.month)

  day_in(month, 31)
}

test "each month's days, and no others, belong to it" {
  month = 2024 * 12 + each(0..24)
  (first, last) = (day_in(month, 1), last_day_of(month))
  expect first.through(last).all(date => month_of(date) == month)
  expect first.plus_days(-1).map(month_of) == month - 1
  expect last.plus_days(1).map(month_of) == month + 1
}

test "the months before another reach back to the calendar's first day" {
  so_far = Period.before(2026 * 12)
  expect so_far.has(day_in(0, 1)) and so_far.has(last_day_of(2026 * 12 - 1))
  expect not so_far.has(day_in(2026 * 12, 1)) and not Period.before(0).has(day_in(0, 1))
}
