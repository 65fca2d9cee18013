import ./examples { day, months, paid, record, tiny_books }
import ./records { Payment, Purchase }

// What's needed on March 2, beyond its wages and rent, for a bill of $100.
fn needed_for(billed: Date, due: Date, take payments: List<Payment>) -> Cents {
  purchase = Purchase { supplier: "Forge", bought: :running_cost, due, payments }
  payday = Payday { date: day(3, 2), wages: 0, rent: 0 }
  needed_by(payday, [record("bill", billed, 100_00, :purchase(purchase))], months(2, 2))
}

test needed_for {
  day(2, 1), day(3, 2), []                        => 100_00
  day(2, 1), day(3, 3), []                        => 0
  day(1, 1), day(1, 31), []                       => 100_00
  day(3, 1), day(3, 1), []                        => 0
  day(1, 1), day(3, 1), [paid(day(1, 9), 30_00)]  => 70_00
  day(2, 1), day(3, 1), [paid(day(3, 1), 100_00)] => 100_00
  day(2, 1), day(3, 1), [paid(day(2, 9), 130_00)] => 0
}

test "the wages and the rent come on top of the bills, and what customers owe doesn't help" {
  payday = Payday { date: day(3, 2), wages: 55_00, rent: 8_00 }
  expect needed_by(payday, tiny_books().records, months(2, 2)) == 55_00 + 8_00 + 150_00 + 70_00
}
