import ../rules/bridge
import ../rules/examples { day, months, paid, record, sale, tiny_books }

fn named(reference: Str) -> Record {
  tiny_books().records.first_where(record => record.reference == reference)
    else panic("it's in the books")
}

fn told(reference: Str, period: Period) -> List<Text> {
  events(named(reference), period).map(event => "{event.when}: {event.what} {event.amount}")
}

test "a purchase's events are in order, with its use in the period as one" {
  expect told("pans", months(1, 3)) == [
    "Jan 10, 2026: Billed, to be paid by Feb 9, 2026 60000",
    "Jan 31, 2026 to Feb 1, 2026: Cost of the goods sold 35000",
    "Feb 9, 2026: Paid from Checking 45000",
  ]
  expect told("van", months(3, 3)) == ["Mar 31, 2026: Counted as wear 1000"]
}

expect told("inn 1", months(2, 2)) == ["Feb 1, 2026: Received into Checking 30000"]
expect told("draw", months(2, 2)) == ["Feb 28, 2026: Paid from Till 2500"]
expect told("saved", months(1, 1)) == ["Jan 20, 2026: Moved from Checking to Savings 80000"]

test "a lifetime runs to the last event, and stays within the span" {
  expect lifetime(named("inn 1"), months(1, 12)) == months(1, 3)
  expect lifetime(named("inn 1"), months(2, 12)) == months(2, 3)
  expect lifetime(named("inn 1"), months(4, 12)) is none
}

test "a lifetime takes in a deposit, so that brushing it closes the invoice's gap" {
  payments = [paid(day(1, 20), 2_00), paid(day(4, 1), 3_00)]
  invoice = record("inn", day(3, 1), 5_00, sale("Inn", "Cups", day(3, 31), payments))
  expect lifetime(invoice, months(1, 12)) == months(1, 4)
  expect bridge.bridge_of(invoice, months(1, 4)).gap() == 0
  expect lifetime(invoice, months(1, 2)) == months(1, 1)
}
