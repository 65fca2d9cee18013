import time { Date }
import ./examples { day, months, paid, record, sale, tiny_books }
import ./records { Payment, Purchase }

// The day in March and the amount, for a bill of $100, looking ahead from February. March
// begins on a Sunday.
fn listed(billed: Date, due: Date, take payments: List<Payment>) -> List<(Int, Cents)> {
  purchase = Purchase { supplier: "Forge", bought: :running_cost, due, payments }
  bills_due([record("bill", billed, 100_00, :purchase(purchase))], months(2, 2))
    .map(bill => (bill.day, bill.unpaid))
}

test listed {
  day(2, 1), day(3, 31), []                       => [(31, 100_00)]
  day(2, 1), day(4, 1), []                        => []
  day(1, 1), day(1, 31), []                       => [(2, 100_00)]
  day(2, 1), day(3, 6), []                        => [(6, 100_00)]
  day(2, 1), day(3, 7), []                        => [(9, 100_00)]
  day(2, 1), day(3, 8), []                        => [(9, 100_00)]
  day(3, 1), day(3, 1), []                        => []
  day(1, 1), day(3, 9), [paid(day(1, 9), 30_00)]  => [(9, 70_00)]
  day(2, 1), day(3, 9), [paid(day(3, 1), 100_00)] => [(9, 100_00)]
  day(2, 1), day(3, 9), [paid(day(2, 9), 130_00)] => []
}

test "a bill that's due on the month's last weekend is left to the next month" {
  bills = [29, 30, 31].map(due => {
    purchase = Purchase { supplier: "Forge", bought: :running_cost, due: day(5, due), payments: [] }
    record("May {due}", day(4, 1), 100_00, :purchase(purchase))
  })

  expect bills_due(bills, months(4, 4)).map(bill => (bill.reference, bill.day)) == [("May 29", 29)]
}

// The day in March that the inn's open invoice is expected on. Each of its earlier ones was for
// $100, and due on January 20. The cafe is always late, which says nothing about the inn.
fn expected_on(due: Date, earlier: [List<Payment>]) -> List<Int> {
  records = earlier.map(payments => {
    record("earlier", day(1, 1), 100_00, sale("Inn", "Pans", day(1, 20), payments))
  })
    + [
      record("cafe", day(1, 1), 5_00, sale("Cafe", "Pans", day(1, 1), [paid(day(2, 20), 5_00)])),
      record("open", day(2, 1), 70_00, sale("Inn", "Pans", due, [])),
    ]
  receipts_due(records, months(2, 2)).map(receipt => receipt.day)
}

fn in_full(date: Date) -> List<Payment> { [paid(date, 100_00)] }

test expected_on {
  day(3, 10), []                                        => [10]
  day(2, 28), []                                        => [2]
  day(3, 7), []                                         => [9]
  day(3, 7), [in_full(day(1, 23))]                      => [10]
  day(3, 6), [in_full(day(1, 22))]                      => [9]
  day(2, 27), []                                        => []
  day(2, 28), [in_full(day(1, 25))]                     => [5]
  day(3, 10), [in_full(day(1, 21)), in_full(day(1, 22))] => [12]
  day(3, 10), [in_full(day(1, 30)), in_full(day(1, 16))] => [13]
  day(3, 10), [in_full(day(1, 21)), in_full(day(1, 10))] => [10]
  day(3, 10), [[paid(day(1, 27), 1_00), paid(day(1, 21), 99_00)]] => [17]
  day(3, 10), [[paid(day(1, 27), 99_99)]]               => [10]
  day(3, 10), [in_full(day(1, 22)), in_full(day(3, 1))] => [12]
  day(3, 10), [in_full(day(1, 22)) + [paid(day(3, 1), -10_00)]] => [12]
}

test "the takings are last year's once the books go back that far, and until then last month's" {
  (records, january) = (tiny_books().records, months(1, 1).start)
  expect likely_takings(records, months(1, 2), "Inn")
    == Takings { counter: "Inn", like: january + 1, total: 90_00 }
  expect likely_takings(records, months(11, 11), "Inn").like == january + 10
  expect likely_takings(records, months(12, 12), "Inn")
    == Takings { counter: "Inn", like: january, total: 500_01 }

  // A month that's in the books stands in even if the counter took nothing.
  expect likely_takings(records, months(12, 12), "Cafe")
    == Takings { counter: "Cafe", like: january, total: 0 }
}
