import ./examples { day, months, paid, record, sale, tiny_books }

fn owed(period: Period) -> List<(Cents, Int)> {
  tiny_books().records
    .filter_map(entry => debt_on(entry, period))
    .map(debt => (debt.unpaid, debt.days_overdue))
}

fn settled(period: Period) -> List<Text> {
  tiny_books().records
    .filter(entry => is_settled_within(entry, period))
    .map(entry => entry.reference)
}

test "a debt counts every payment up to the end of the period, and none after it" {
  expect owed(months(1, 1)) == [(500_01, -14)]
  expect owed(months(2, 2)) == [(200_01, 14), (90_00, 2)]
  expect owed(months(3, 3)) == [(90_00, 33)]
}

test "a sale is settled within months that take in its date and all of its payments" {
  expect settled(months(1, 2)) == ["cafe"]
  expect settled(months(2, 3)) == ["cafe"]
  expect settled(months(1, 3)) == ["inn 1", "cafe"]
}

test "only what's past its due date is overdue" {
  records = tiny_books().records.reversed()
  expect overdue(records, months(1, 1)) == []
  expect overdue(records, months(2, 2)).map(debt => debt.reference) == ["inn 1", "inn 2"]
}

test "an invoice isn't overdue on the day that it's due" {
  invoices = [record("inn", day(1, 1), 5_00, sale("Inn", "Cups", day(1, 31), []))]
  expect overdue(invoices, months(1, 1)) == []
  expect overdue(invoices, months(2, 2)).map(debt => debt.days_overdue) == [28]
}

test "the settled sales are counted for the name that's being followed" {
  (records, quarter) = (tiny_books().records, months(1, 3))
  expect settled_sales(records, quarter, none) == Tally { count: 2, total: 900_01 }
  expect settled_sales(records, quarter, Pick { facet: :customer, name: "Inn" })
    == Tally { count: 1, total: 500_01 }
  expect settled_sales(records, quarter, Pick { facet: :supplier, name: "Inn" }).count == 0
}

test "an overpaid invoice is neither settled nor a debt, and doesn't hide another's" {
  overpaid =
    record("over", day(1, 1), 5_00, sale("Inn", "Cups", day(1, 2), [paid(day(1, 2), 5_01)]))
  unpaid = record("late", day(1, 1), 1, sale("Inn", "Cups", day(1, 2), []))
  expect not is_settled_within(overpaid, months(1, 1))
  expect overdue([overpaid, unpaid], months(1, 1)).map(debt => (debt.reference, debt.unpaid))
    == [("late", 1)]
}
