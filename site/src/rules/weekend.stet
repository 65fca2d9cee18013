// The bank makes no transfers at the weekend. Days are numbered from a month's 1st, and may run
// past its last.
import time { Date }
import ./period { Month, day_in }

pub const saturday = 6
pub const sunday = 7

// From 1 for Monday to 7 for Sunday.
pub fn weekday(month: Month, day: Int) -> Int {
  // The other claims all rely on this, so it's pinned to the calendar.
  claim every date: Date {
    if time.days_between(day_in(month, 1), date) == day - 1 { result == date.weekday() }
  }

  (day_in(month, 1).weekday() + day.floor_mod(7) - 2).floor_mod(7) + 1
}

// The day that a bill or an invoice lands on, if it would have landed on `day`.
pub fn landing(month: Month, day: Int) -> Int {
  claim weekday(month, result) < saturday and day <= result <= day + 2
  claim if weekday(month, day) < saturday { result == day } else { weekday(month, result) == 1 }

  falls_on = weekday(month, day)
  if falls_on == saturday { day + 2 } else if falls_on == sunday { day + 1 } else { day }
}

test "January 2027 begins on a Friday that's a holiday, and ends on a Sunday" {
  expect [1, 2, 3, 4, 29, 30, 31, 44].map(day => landing(2027 * 12, day))
    == [1, 4, 4, 4, 29, 32, 32, 46]
}
