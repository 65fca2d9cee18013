// A tiny set of books, small enough to work out by hand, for the tests of the rules.
import time { Date }
import ./bank { Books }
import ./period { Period, month_of }
import ./records { Account, Cents, Kind, Payment, Purchase, Record, Sale, Use }

pub fn day(month: Int, number: Int) -> Date {
  Date.of(2026, month, number) else panic("there's no such day")
}

// The months of 2026 from `first` through `last`, where January is 1.
pub fn months(first: Int, last: Int) -> Period {
  Period.through(month_of(day(first, 1)), month_of(day(last, 1)))
}

pub fn paid(date: Date, amount: Cents, account: Account = :checking) -> Payment {
  Payment { date, amount, account }
}

pub fn record(reference: Str, date: Date, total: Cents, take kind: Kind) -> Record {
  Record { reference, date, note: "", total, kind }
}

pub fn sale(customer: Str, product: Str, due: Date, take payments: List<Payment>) -> Kind {
  :sale(Sale { customer, product, due, payments })
}

pub fn tiny_books() -> Books {
  pans = Purchase {
    supplier: "Forge",
    bought: :stock("Pans", [
      Use { date: day(1, 31), amount: 200_00 },
      Use { date: day(2, 1), amount: 150_00 },
    ]),
    due: day(2, 9),
    payments: [paid(day(2, 9), 450_00)],
  }

  van = Purchase {
    supplier: "Garage",
    bought: :equipment([
      Use { date: day(2, 28), amount: 10_00 },
      Use { date: day(3, 31), amount: 10_00 },
    ]),
    due: day(2, 2),
    payments: [paid(day(2, 2), 700_00, account: :savings)],
  }

  rent = Purchase { supplier: "Landlord", bought: :running_cost, due: day(3, 1), payments: [] }
  records = [
    record("pans", day(1, 10), 600_00, :purchase(pans)),
    record("inn 1", day(1, 31), 500_01, sale("Inn", "Pans", day(2, 14), [
      paid(day(2, 1), 300_00), paid(day(3, 5), 200_01),
    ])),
    record("saved", day(1, 20), 800_00, :transfer(:checking, :savings)),
    record("cafe", day(2, 1), 400_00, sale("Cafe", "Pans", day(2, 1), [
      paid(day(2, 1), 400_00, account: :till),
    ])),
    record("inn 2", day(2, 12), 90_00, sale("Inn", "Cups", day(2, 26), [])),
    record("van", day(2, 2), 700_00, :purchase(van)),
    record("rent", day(2, 15), 70_00, :purchase(rent)),
    record("wages", day(2, 20), 55_00, :wages(:checking)),
    record("draw", day(2, 28), 25_00, :withdrawal(:till)),
    record("banked", day(2, 28), 350_00, :transfer(:till, :checking)),
  ]
  Books { opening_cash: 1_000_00, records }
}
