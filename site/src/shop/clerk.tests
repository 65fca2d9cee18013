import ../rules/bridge
import ../rules/examples { day, months }
import ../rules/period { Period }

fn order(date: Date, units: Int, take installments: List<(Int, Int)>) -> Order {
  Order { date, customer: "Inn", product: :copper, units, price: 200_01, terms: 30, installments }
}

test "a sale uses up the oldest purchase first" {
  var clerk = Clerk(day(12, 31))
  clerk.buy_stock(day(1, 2), :copper, 3)
  clerk.buy_stock(day(1, 3), :knives, 9)
  clerk.buy_stock(day(1, 4), :copper, 5)
  clerk.sell(order(day(2, 1), 4, []))
  freed = clerk.records.map(record => bridge.share(record, :stock, months(2, 2)))
  expect freed == [355_29, 0, 118_43, 0]
  expect clerk.units_in_stock(:copper) == 4
}

test "installments add up to an odd total, and one that's after today isn't made" {
  var clerk = Clerk(day(3, 31))
  clerk.buy_stock(day(1, 2), :copper, 2)
  clerk.sell(order(day(1, 10), 1, [(5, 50), (30, 100)]))
  clerk.sell(order(day(3, 10), 1, [(5, 50), (30, 100)]))
  received = clerk.records[1..].map(record => bridge.share(record, :cash, months(1, 12)))
  expect received == [200_01, 100_00]
}

test "equipment wears down to exactly nothing in five years" {
  var clerk = Clerk(Date { year: 2032, month: 12, day: 31 })
  clerk.buy_equipment(day(1, 15), "Garage", "Van", 1_000_01)
  year = months(1, 12)
  expect bridge.share(clerk.records[0], :profit, year) == -200_00
  expect bridge.share(clerk.records[0], :equipment, Period { ..year, end: year.start + 84 }) == 0
}
