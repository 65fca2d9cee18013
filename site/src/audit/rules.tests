// Compares the rules with the ledger. The claims can't notice a slip in what they share with the
// code, such as which month a date is in, which names a record has, or meaning.stet itself.
import time { Date, YearMonth }
import ../rules/bank { Books }
import ../rules/bridge { Figure }
import ../rules/causes { Facet }
import ../rules/debts
import ../rules/examples { tiny_books }
import ../rules/forecast
import ../rules/period { Period, month_of }
import ../rules/plan { Delay, Plan }
import ../rules/prospects
import ../rules/records { Account, Bought, Cents, Kind, Payment, Purchase, Record, Sale, Use }
import ../rules/statements
import ../shop/story
import ../shop/trading
import ../words/money
import ./answers
import ./diary { Entry, Intent }
import ./ledger { Ledger, Line, Months, Statement }

fn period_of(months: Months) -> Period {
  Period.through(month_of(months.first.first_day()), month_of(months.last.first_day()))
}

fn by_label(lines: [Line]) -> List<Line> { lines.sorted_by(line => line.label) }

fn expect_the_same_bridge(books: Books, ledger: Ledger, months: Months) {
  built = bridge.build(books, period_of(months))
  expect Figure.all.map(figure => built.amount(figure))
    == Figure.all.map(figure => ledger.figure(figure, months))
}

fn expect_the_same_details(books: Books, ledger: Ledger, months: Months) {
  period = period_of(months)
  for figure in Figure.all {
    found = causes.behind(books.records, figure, period)
    expect by_label(found.map(cause => Line {
      label: cause.record.reference,
      amount: cause.amount,
    })) == by_label(ledger.by_record(figure, months))

    for facet in Facet.all {
      split = causes.split(found, facet)
      expect split.names_nobody() == not ledger.has_names(facet, figure, months)
      expect split.ranked().map(part => Line { label: part.name, amount: part.amount })
        == ledger.by_name(facet, figure, months)
    }
  }

  for account in Account.all {
    row = statements.for_account(books, account, period)
    expect Statement {
      opening: row.opening,
      outside: row.outside,
      moved: row.moved,
      closing: row.closing,
    } == ledger.statement(account, months)
  }

  expect statements.transfers(books.records, period).map(record => record.total)
    == ledger.transfers(months)
  expect books.records
      .filter(record => debts.is_settled_within(record, period))
      .map(record => Line { label: record.reference, amount: record.total })
    == ledger.settled(months)
  expect debts.overdue(books.records, period)
      .map(debt => (Line { label: debt.reference, amount: debt.unpaid }, debt.days_overdue))
    == ledger.overdue(months)
}

fn expect_agreement(books: Books, all: Months) {
  ledger = Ledger(books)
  for first in all.first.through(all.last) {
    for last in first.through(all.last) {
      expect_the_same_bridge(books, ledger, Months { first, last })
      expect_the_same_details(books, ledger, Months { first, last })
    }
  }
}

test "the ledger gives the figures that were worked out by hand for the tiny books" {
  (ledger, february) = (Ledger(tiny_books()), Months("2026-02", "2026-02"))
  expect Figure.all.map(figure => ledger.figure(figure, february))
    == [205_00, 210_00, 150_00, -380_00, -690_00, -25_00, -530_00, -735_00]
  expect ledger.statement(:checking, february)
    == Statement { opening: 200_00, outside: -205_00, moved: 350_00, closing: 345_00 }
  expect ledger.statement(none, february)
    == Statement { opening: 1_000_00, outside: -530_00, moved: 0, closing: 470_00 }
  expect ledger.settled(february) == [Line { label: "cafe", amount: 400_00 }]
  expect ledger.overdue(february)
    == [(Line { label: "inn 1", amount: 200_01 }, 14), (Line { label: "inn 2", amount: 90_00 }, 2)]
}

test "the shop's books agree with the ledger for each of the 300 runs of months" {
  set_time_limit(120s)
  all = Months("2025-01", "2026-12")
  expect period_of(all) == story.span
  expect_agreement(story.write_books(), all)
}

fn expect_the_same_writing(amount: Cents) {
  expect [money.exact(amount), money.signed(amount), money.rounded(amount)]
    == [answers.dollars(amount), answers.change(amount), answers.roughly(amount)]
}

test "any sum of money is written as the answers write it" (cents: i32) {
  for amount in [Int(cents), Int(cents) * 100_003] { expect_the_same_writing(amount) }
}

test "so are the sums around a dollar, and around a thousand" {
  for amount in -200..=200 {
    for base in [-1_000_00, 0, 1_000_00] { expect_the_same_writing(base + amount) }
  }
}

// Made-up books of any shape, with deposits, refunds, overpayments and transfers to the same
// account. There are few days, names and amounts, so that they tie and cancel out. The days are at
// the edges of months, and take in a new year, a leap day, weekends and the calendar's end.
table Day     | text: Str {
  year_end    | "2027-12-31"
  new_year    | "2028-01-01"
  january_30  | "2028-01-30"
  january_31  | "2028-01-31"
  february_28 | "2028-02-28"
  leap_day    | "2028-02-29"
  march_1     | "2028-03-01"
  april_29    | "2028-04-29"
  last_day    | "9999-12-31"
}

fn Day.date(self) -> Date { Date.parse(@text) else panic("it's on the calendar") }

type Name = ash | birch | cedar
type Amount = Int where -2 <= it <= 3
type Moves = List<(Day, Amount, Account)> where it.size <= 3

type Sort =
  | sale(customer: Name, product: Name, due: Day, paid: Moves)
  | stock(supplier: Name, product: Name, due: Day, paid: Moves, used: Moves)
  | equipment(supplier: Name, due: Day, paid: Moves, used: Moves)
  | running_cost(supplier: Name, due: Day, paid: Moves)
  | wages(Account)
  | withdrawal(Account)
  | transfer(Account, Account)

fn payments(moves: Moves) -> List<Payment> {
  moves.map(((day, amount, account)) => Payment { date: day.date(), amount, account })
}

fn uses(moves: Moves) -> List<Use> {
  moves.map(((day, amount, _)) => Use { date: day.date(), amount })
}

fn purchase(supplier: Name, take bought: Bought, due: Day, paid: Moves) -> Kind {
  :purchase(Purchase { supplier: supplier.name, bought, due: due.date(), payments: payments(paid) })
}

fn Sort.kind(self) -> Kind {
  match self {
    :sale(customer, product, due, paid) =>
      examples.sale(customer.name, product.name, due.date(), payments(paid))
    :stock(supplier, product, due, paid, used) =>
      purchase(supplier, :stock(product.name, uses(used)), due, paid)
    :equipment(supplier, due, paid, used) => purchase(supplier, :equipment(uses(used)), due, paid)
    :running_cost(supplier, due, paid) => purchase(supplier, :running_cost, due, paid)
    :wages(from) => :wages(from)
    :withdrawal(from) => :withdrawal(from)
    :transfer(from, to) => :transfer(from, to)
  }
}

fn sketched(opening_cash: Cents, sketch: [(Day, Amount, Sort)]) -> Books {
  var books = Books { opening_cash, records: [] }
  for at, (day, total, sort) in sketch {
    books.records.push(examples.record("R{at}", day.date(), total, sort.kind()))
  }

  books
}

test "any books agree with the ledger" (opening_cash: Amount, sketch: List<(Day, Amount, Sort)>) {
  expect_agreement(sketched(opening_cash, sketch), Months("2027-11", "2028-03"))
}

// Deals `moves` out to the records in turn, whether or not they're listed, or even bills.
fn dealt(books: Books, moves: [(Bool, Delay?)], skips_withdrawal: Bool) -> Plan {
  var plan = Plan { skips_withdrawal }
  if moves.is_empty() { return plan }
  for at, record in books.records {
    (is_ticked, delay) = moves[at % moves.size]
    if is_ticked { plan.chased.add(record.reference) }
    if delay is some(one) { plan.delays[record.reference] = one }
  }

  plan
}

fn as_entries(lines: [forecast.Line], first: Date) -> List<Entry> {
  lines.filter_map(line => {
    label: Text = match line.item {
      :rent => "Rent"
      :wages => "Wages"
      :withdrawal => "Withdrawal"
      :bill(bill) => bill.reference
      :chased(reference) | :expected(reference, _) => reference
      :takings(_) => return none
    }

    date = try first.plus_days(line.day - 1)
    moved_from: Date? = if line.moved_from is some(day) { first.plus_days(day - 1) } else { none }
    Entry { date, label, who: line.who, amount: line.amount, moved_from }
  })
}

fn in_order(entries: [Entry]) -> List<Entry> { entries.sorted_by(one => (one.date, one.label[..])) }

fn expect_the_same_month_ahead(books: Books, last: YearMonth, counter: Str, plan: Plan) {
  period = period_of(Months { first: last, last })
  (known, routine) = (prospects.after(books, period, counter), trading.routine(period.end))
  first = routine.payday.date.with_day(1)
  for is_expecting in [false, true] {
    ahead = forecast.build(known, routine, plan, is_expecting)
    wanted = diary.write(books, last, routine.payday.wages, counter, Intent {
      ticked: books.records.map(record => record.reference).filter(one => plan.chased.has(one)),
      days_put_off: Map.of(plan.delays.keys(), one => (one, plan.delays.get(one)?.days else 0)),
      skips_withdrawal: plan.skips_withdrawal,
      is_expecting,
    })

    expect ahead.opening == wanted.opening
    expect in_order(as_entries(ahead.lines, first)) == in_order(wanted.entries)
    expect in_order(as_entries(ahead.pushed, first)) == in_order(wanted.pushed)
    expect ahead.lines.first_where(line => line.item is :takings(_))?.amount == wanted.takings
    expect ahead.balances == wanted.balances.map(((_, balance)) => balance)
    expect ahead.first_day_below_zero() == wanted.first_below_zero()?.day
    expect ahead.lowest_day() == wanted.lowest().0.day
  }
}

test "each of the shop's months looks ahead as the diary does" (
  moves: List<(Bool, Delay?)>,
  skips: Bool,
) {
  set_time_limit(120s)
  (books, all) = (story.write_books(), Months("2025-01", "2026-12"))
  for last in all.first.through(all.last) {
    expect trading.routine(period_of(Months { ..all, last }).end).payday.wages
      == diary.wages_after(books, last)
    expect_the_same_month_ahead(books, last, "Shop counter", dealt(books, moves, skips))
  }
}

// The later months are a year after the sketch's, so that its takings stand in for theirs.
test "any books look ahead as the diary does" (
  opening_cash: Amount,
  sketch: List<(Day, Amount, Sort)>,
  moves: List<(Bool, Delay?)>,
  skips: Bool,
) {
  books = sketched(opening_cash + 3_850_00, sketch)
  for months in [Months("2027-11", "2028-03"), Months("2028-10", "2029-01")] {
    for last in months.first.through(months.last) {
      expect_the_same_month_ahead(books, last, "ash", dealt(books, moves, skips))
    }
  }
}
