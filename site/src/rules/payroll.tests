import ./examples { day, months, paid, record, tiny_books }
import ./plan { Delay }
import ./records { Payment, Purchase }

// What's needed on March 2, beyond its wages and rent, for a bill of $100.
fn needed_for(billed: Date, due: Date, take payments: List<Payment>) -> Cents {
  purchase = Purchase { supplier: "Forge", bought: :running_cost, due, payments }
  payday = Payday { date: day(3, 2), wages: 0, rent: 0 }
  needed_by(payday, [record("bill", billed, 100_00, :purchase(purchase))], months(2, 2))
}

test needed_for {
  day(2, 1), day(3, 2), []                        => 100_00
  day(2, 1), day(3, 3), []                        => 0
  day(1, 1), day(1, 31), []                       => 100_00
  day(3, 1), day(3, 1), []                        => 0
  day(1, 1), day(3, 1), [paid(day(1, 9), 30_00)]  => 70_00
  day(2, 1), day(3, 1), [paid(day(3, 1), 100_00)] => 100_00
  day(2, 1), day(3, 1), [paid(day(2, 9), 130_00)] => 0
}

// Whether payday, on the 2nd, needs the money for a bill.
fn counts(month: Int, due: Date) -> Bool {
  purchase = Purchase { supplier: "Forge", bought: :running_cost, due, payments: [] }
  payday = Payday { date: day(month, 2), wages: 0, rent: 0 }
  bill = record("bill", day(1, 1), 100_00, :purchase(purchase))
  needed_by(payday, [bill], months(month - 1, month - 1)) == 100_00
}

// March begins on a Sunday, May on a Friday, and August on a Saturday.
test counts {
  3, day(3, 1)  => true
  5, day(5, 1)  => true
  5, day(5, 2)  => false
  5, day(4, 25) => true
  8, day(8, 1)  => false
  8, day(8, 2)  => false
  8, day(7, 31) => false
}

test "the wages and the rent come on top of the bills, and what customers owe doesn't help" {
  payday = Payday { date: day(3, 2), wages: 55_00, rent: 8_00 }
  expect needed_by(payday, tiny_books().records, months(2, 2)) == 55_00 + 8_00 + 150_00 + 70_00
}

// The tiny books end February with $470.00, of which $345.00 is in Checking. The inn is late with
// $200.01 and $90.00, and the pans and the rent, which are $150.00 and $70.00, are listed on
// Monday, March 2.
fn outlook_on(payday: Int, needed: Cents, plan: Plan) -> Outlook {
  known = prospects.after(tiny_books(), months(2, 2), "Cafe")
  outlook(known, Payday { date: day(3, payday), wages: 0, rent: 0 }, needed, plan)
}

test "only the ticked debts are collected, and a tick for one that isn't late does nothing" {
  expect outlook_on(2, 560_00, Plan { chased: Set.of(["inn 2", "hotel"]) })
    == Outlook { collected: 90_00, put_off: 0, verdict: :covered(0), to_move: 125_00 }
  expect outlook_on(2, 560_00, Plan {})
    == Outlook { collected: 0, put_off: 0, verdict: :short(90_00), to_move: none }
}

test "a bill only helps if it's put off until after payday" {
  plan = Plan { delays: Map.of(["pans"], reference => (reference, Delay.week)) }
  expect outlook_on(8, 560_00, plan)
    == Outlook { collected: 0, put_off: 150_00, verdict: :covered(60_00), to_move: 65_00 }
  expect outlook_on(9, 560_00, plan)
    == Outlook { collected: 0, put_off: 0, verdict: :short(90_00), to_move: none }
}

fn to_move_for(needed: Cents) -> Cents? { outlook_on(2, needed, Plan {}).to_move }

test to_move_for {
  344_99 => none
  345_00 => none
  345_01 => 1
  470_00 => 125_00
  470_01 => none
}
