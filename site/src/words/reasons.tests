import ../rules/causes
import ../rules/examples { months, tiny_books }

fn reasons(figure: Figure, period: Period) -> List<Text> {
  causes.behind(tiny_books().records, figure, period)
    .map(cause => "{who(cause.record)}: {why(cause.record, figure, period)}")
}

test "a record in the gap gives a reason for each step that it's in" {
  expect reasons(:gap, months(1, 1))
    == ["Forge: Still on the shelf · Bill not yet paid", "Inn: Unpaid, not yet overdue"]
  expect reasons(:gap, months(2, 2)) == [
    "Forge: Earlier stock sold · Earlier bill paid",
    "Inn: Earlier invoice collected",
    "Inn: Unpaid, 2 days overdue",
    "Garage: Bought, less its wear",
    "Landlord: Bill not yet paid",
    "The owner: Taken out, but not a cost",
  ]
  expect reasons(:invoices, months(1, 2))[0] == "Inn: Part paid, 14 days overdue"
  expect reasons(:equipment, months(3, 3)) == ["Garage: Wear, which costs no cash"]
}

test "profit and cash have reasons of their own" {
  expect reasons(:profit, months(2, 2)) == [
    "Forge: Cost of the goods sold",
    "Cafe: A sale",
    "Inn: A sale",
    "Garage: Wear",
    "Landlord: A running cost",
    "Staff: A running cost",
  ]
  expect reasons(:cash, months(2, 2))[..2] == ["Forge: Money paid out", "Inn: Money received"]
}
