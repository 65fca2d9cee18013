// Compares the rules with the ledger. The claims can't notice a slip in what they share with the
// code, such as which month a date is in, which names a record has, or meaning.stet itself.
import time { Date, YearMonth }
import ../rules/bank { Books }
import ../rules/bridge { Figure }
import ../rules/causes { Facet }
import ../rules/debts
import ../rules/examples { tiny_books }
import ../rules/period { Period, month_of }
import ../rules/records { Account, Bought, Cents, Kind, Payment, Purchase, Record, Sale, Use }
import ../rules/statements
import ../shop/story
import ../words/money
import ./answers
import ./ledger { Ledger, Line, Months }

fn period_of(months: Months) -> Period {
  Period.through(month_of(months.first.first_day()), month_of(months.last.first_day()))
}

fn by_label(lines: [Line]) -> List<Line> { lines.sorted_by(line => line.label) }

fn expect_the_same_bridge(books: Books, ledger: Ledger, months: Months) {
  built = bridge.build(books, period_of(months))
  expect Figure.all.map(figure => built.amount(figure))
    == Figure.all.map(figure => ledger.figure(figure, months))
}

fn expect_the_same_details(books: Books, ledger: Ledger, months: Months) {
  period = period_of(months)
  for figure in Figure.all {
    found = causes.behind(books.records, figure, period)
    expect by_label(found.map(cause => Line {
      label: cause.record.reference,
      amount: cause.amount,
    })) == by_label(ledger.by_record(figure, months))

    for facet in Facet.all {
      parts = causes.split(found, facet).ranked()
      expect parts.map(part => Line { label: part.name, amount: part.amount })
        == ledger.by_name(facet, figure, months)
    }
  }

  for account in Account.all {
    row = statements.for_account(books, account, period)
    expect [row.opening, row.outside, row.moved, row.closing] == ledger.statement(account, months)
  }

  expect statements.transfers(books.records, period).map(record => record.total)
    == ledger.transfers(months)
  expect books.records
      .filter(record => debts.is_settled_within(record, period))
      .map(record => Line { label: record.reference, amount: record.total })
    == ledger.settled(months)
  expect debts.overdue(books.records, period)
      .map(debt => (Line { label: debt.reference, amount: debt.unpaid }, debt.days_overdue))
    == ledger.overdue(months)
}

fn expect_agreement(books: Books, all: Months) {
  ledger = Ledger(books)
  for first in all.first.through(all.last) {
    for last in first.through(all.last) {
      expect_the_same_bridge(books, ledger, Months { first, last })
      expect_the_same_details(books, ledger, Months { first, last })
    }
  }
}

test "the ledger gives the figures that were worked out by hand for the tiny books" {
  (ledger, february) = (Ledger(tiny_books()), Months("2026-02", "2026-02"))
  expect Figure.all.map(figure => ledger.figure(figure, february))
    == [205_00, 210_00, 150_00, -380_00, -690_00, -25_00, -530_00, -735_00]
  expect ledger.statement(:checking, february) == [200_00, -205_00, 350_00, 345_00]
  expect ledger.statement(none, february) == [1_000_00, -530_00, 0, 470_00]
  expect ledger.settled(february) == [Line { label: "cafe", amount: 400_00 }]
  expect ledger.overdue(february)
    == [(Line { label: "inn 1", amount: 200_01 }, 14), (Line { label: "inn 2", amount: 90_00 }, 2)]
}

test "the shop's books agree with the ledger for each of the 300 runs of months" {
  set_time_limit(120s)
  all = Months("2025-01", "2026-12")
  expect period_of(all) == story.span
  expect_agreement(story.write_books(), all)
}

fn expect_the_same_writing(amount: Cents) {
  expect [money.exact(amount), money.signed(amount), money.rounded(amount)]
    == [answers.dollars(amount), answers.change(amount), answers.roughly(amount)]
}

test "any sum of money is written as the answers write it" (cents: i32) {
  for amount in [Int(cents), Int(cents) * 100_003] { expect_the_same_writing(amount) }
}

test "so are the sums around a dollar, and around a thousand" {
  for amount in -200..=200 {
    for base in [-1_000_00, 0, 1_000_00] { expect_the_same_writing(base + amount) }
  }
}

// Made-up books of any shape, with deposits, refunds, overpayments and transfers to the same
// account. There are few days, names and amounts, so that they tie and cancel out. The days are at
// the edges of months, and take in a new year, a leap day and the calendar's end.
table Day     | text: Str {
  year_end    | "2027-12-31"
  new_year    | "2028-01-01"
  january_30  | "2028-01-30"
  january_31  | "2028-01-31"
  february_28 | "2028-02-28"
  leap_day    | "2028-02-29"
  march_1     | "2028-03-01"
  last_day    | "9999-12-31"
}

fn Day.date(self) -> Date { Date.parse(@text) else panic("it's on the calendar") }

type Name = ash | birch | cedar
type Amount = Int where -2 <= it <= 3
type Moves = List<(Day, Amount, Account)> where it.size <= 3

type Sort =
  | sale(customer: Name, product: Name, due: Day, paid: Moves)
  | stock(supplier: Name, product: Name, paid: Moves, used: Moves)
  | equipment(supplier: Name, paid: Moves, used: Moves)
  | running_cost(supplier: Name, paid: Moves)
  | wages(Account)
  | withdrawal(Account)
  | transfer(Account, Account)

fn payments(moves: Moves) -> List<Payment> {
  moves.map(((day, amount, account)) => Payment { date: day.date(), amount, account })
}

fn uses(moves: Moves) -> List<Use> {
  moves.map(((day, amount, _)) => Use { date: day.date(), amount })
}

fn purchase(supplier: Name, take bought: Bought, paid: Moves) -> Kind {
  due = Day.year_end.date()
  :purchase(Purchase { supplier: supplier.name, bought, due, payments: payments(paid) })
}

fn Sort.kind(self) -> Kind {
  match self {
    :sale(customer, product, due, paid) =>
      examples.sale(customer.name, product.name, due.date(), payments(paid))
    :stock(supplier, product, paid, used) =>
      purchase(supplier, :stock(product.name, uses(used)), paid)
    :equipment(supplier, paid, used) => purchase(supplier, :equipment(uses(used)), paid)
    :running_cost(supplier, paid) => purchase(supplier, :running_cost, paid)
    :wages(from) => :wages(from)
    :withdrawal(from) => :withdrawal(from)
    :transfer(from, to) => :transfer(from, to)
  }
}

test "any books agree with the ledger" (opening_cash: Amount, sketch: List<(Day, Amount, Sort)>) {
  var books = Books { opening_cash, records: [] }
  for at, (day, total, sort) in sketch {
    books.records.push(examples.record("R{at}", day.date(), total, sort.kind()))
  }

  expect_agreement(books, Months("2027-11", "2028-03"))
}
