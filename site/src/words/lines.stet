// How the page puts a payment or a receipt of the month ahead.
import ../rules/forecast { Line }
import ../rules/period { Month }
import ../rules/weekend
import ./dates

pub fn when(line: Line, month: Month) -> Text {
  if line.item is :takings(_) { return "{dates.short_day(month, 1)}–{line.day}" }
  dates.short_day(month, line.day)
}

// What follows the line's reference, if it has one.
pub fn note(line: Line, month: Month) -> Text {
  about = about_item(line, month)
  from = line.moved_from else return about
  name = if weekend.weekday(month, from) == weekend.saturday { "Saturday" } else { "Sunday" }
  if about.is_empty() { return "moved from {name}" }
  if line.item is :bill(bill) and from < bill.day { return "moved from {name}, then {about}" }
  "{about}, moved from {name}"
}

fn about_item(line: Line, month: Month) -> Text {
  match line.item {
    :rent => "Rent"
    :wages => "Wages"
    :withdrawal => "Withdrawal"
    :bill(bill) if bill.day < line.day =>
      "put off from {unbroken(dates.short_day(month, bill.day))}"
    :bill(_) => ""
    :chased(_) => "overdue, and ticked"
    :expected(_, 0) => "usually on time"
    :expected(_, days) => "usually {days.with_noun("day", "days")} late"
    :takings(like) => "Takings as in {dates.month_and_year(like)}, arriving evenly"
  }
}

// Words that stay on one line when a note wraps.
fn unbroken(words: Str) -> Text { words.replace(" ", "\u{a0}") }
