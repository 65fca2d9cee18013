import ./examples { day, months, tiny_books }
import ./plan { Delay }

// The tiny books end February with $470.00. The forge is owed $150.00, which is past due, and the
// landlord $70.00 on Sunday, March 1. The inn is late with $200.01 and $90.00, and the cafe took
// $400.00.
fn march(plan: Plan, is_expecting: Bool = false) -> Forecast { ahead_to(3, plan, is_expecting) }

fn ahead_to(month: Int, plan: Plan, is_expecting: Bool = false) -> Forecast {
  routine = Routine {
    payday: Payday { date: day(month, 2), wages: 100_00, rent: 50_00 },
    second_payday: 17,
    withdrawal: 20_00,
    withdrawal_day: 25,
    landlord: "Landlord",
  }

  known = prospects.after(tiny_books(), months(month - 1, month - 1), "Cafe")
  build(known, routine, plan, is_expecting)
}

fn dated(lines: [Line]) -> List<(Int, Cents)> { lines.map(line => (line.day, line.amount)) }

test "a day that ends at zero isn't below it, and the earliest of the lowest days is named" {
  ahead = march(Plan {})
  expect dated(ahead.lines)
    == [(1, -50_00), (2, -100_00), (2, -150_00), (2, -70_00), (17, -100_00), (25, -20_00)]
  expect [1, 2, 16, 17, 24, 25, 31].map(number => ahead.balance_on(number))
    == [420_00, 100_00, 100_00, 0, 0, -20_00, -20_00]
  expect (ahead.first_day_below_zero(), ahead.lowest_day()) == (25, 25)
  skipped = march(Plan { skips_withdrawal: true })
  expect (skipped.first_day_below_zero(), skipped.lowest_day(), skipped.closing()) == (none, 17, 0)
}

test "the takings arrive evenly, rounded down to the cent" {
  (with_them, without) = (march(Plan {}, is_expecting: true), march(Plan {}))
  expect [1, 2, 30, 31].map(number => with_them.balance_on(number) - without.balance_on(number))
    == [12_90, 25_80, 387_09, 400_00]
}

test "a ticked invoice comes on the 1st, if it's overdue" {
  ahead = march(Plan { chased: Set.of(["inn 1", "inn 2", "cafe"]) })
  expect ahead.balance_on(1) == 710_01
  expect ahead.lines.count(line => line.item is :chased(_)) == 2
}

// July begins on a Wednesday.
test "a bill that's past due is put off from the 1st" {
  plan = Plan { delays: Map.of(["pans"], reference => (reference, Delay.month)) }
  ahead = ahead_to(7, plan)
  expect dated(ahead.lines).last() == (31, -150_00) and ahead.pushed.is_empty()
  expect ahead.closing() == ahead_to(7, Plan {}).closing()
}

// The day that the forge is paid on. Its bill is past due, so it would be listed on the 1st.
fn paid_on(month: Int, delay: Delay?) -> List<Int> {
  var plan = Plan {}
  if delay is some(one) { plan.delays["pans"] = one }
  ahead = ahead_to(month, plan)
  (ahead.lines + ahead.pushed).filter(line => line.who == "Forge").map(line => line.day)
}

// March begins on a Sunday, April on a Wednesday, May on a Friday, August on a Saturday, and
// October on a Thursday.
test paid_on {
  3, none       => [2]
  3, :week      => [9]
  3, :month     => [32]
  4, :month     => [31]
  5, none       => [1]
  5, :month     => [32]
  8, none       => [3]
  8, :fortnight => [17]
  8, :month     => [33]
  10, :month    => [33]
}
