// A double-entry ledger, which is where the tests get their answers. It posts each record as a
// bookkeeper would, and reads every figure off the journal. It takes only types from the rules.
// Keep it that way, or one slip would be in both.
import time { Date, YearMonth }
import ../rules/bank { Books }
import ../rules/bridge { Figure }
import ../rules/causes { Facet }
import ../rules/records { Account, Cents, Record }

pub data Months { first: YearMonth, last: YearMonth }

// Reads two months such as "2026-10".
pub fn Months.new(first: Str, last: Str) -> Months {
  Months {
    first: YearMonth.parse(first) else panic("there's no such month"),
    last: YearMonth.parse(last) else panic("there's no such month"),
  }
}

type Heading = bank(Account) | debtors | stock | equipment | creditors | drawings | income | costs

// `record` is a position among the records.
type Entry { record: Int, date: Date, debit: Heading, credit: Heading, amount: Cents }

// What the entry debits to a heading, less what it credits.
fn Entry.to(self, heading: Heading) -> Cents {
  (if @debit == heading { @amount } else { 0 }) - (if @credit == heading { @amount } else { 0 })
}

fn Entry.effect(self, figure: Figure) -> Cents {
  match figure {
    :profit => -@to(:income) - @to(:costs)
    :invoices => -@to(:debtors)
    :stock => -@to(:stock)
    :bills => -@to(:creditors)
    :equipment => -@to(:equipment)
    :withdrawals => -@to(:drawings)
    :cash => @to(:bank(:checking)) + @to(:bank(:savings)) + @to(:bank(:till))
    :gap => @effect(:cash) - @effect(:profit)
  }
}

fn Entry.is_internal(self) -> Bool { @debit is :bank(_) and @credit is :bank(_) }

pub type Ledger { books: Books, journal: List<Entry> = [] }

pub fn Ledger.new(books: Books) -> Ledger {
  var ledger = Ledger { books }
  for at, record in books.records {
    (date, total) = (record.date, record.total)
    match record.kind {
      :sale(sale) => {
        ledger.post(at, date, :debtors, :income, total)
        for paid in sale.payments {
          ledger.post(at, paid.date, :bank(paid.account), :debtors, paid.amount)
        }
      }
      :purchase(purchase) => {
        asset: Heading = match purchase.bought {
          :stock(_, _) => :stock
          :equipment(_) => :equipment
          :running_cost => :costs
        }

        ledger.post(at, date, asset, :creditors, total)
        for paid in purchase.payments {
          ledger.post(at, paid.date, :creditors, :bank(paid.account), paid.amount)
        }

        if purchase.bought is :stock(_, uses) | :equipment(uses) {
          for use in uses { ledger.post(at, use.date, :costs, asset, use.amount) }
        }
      }
      :wages(from) => ledger.post(at, date, :costs, :bank(from), total)
      :withdrawal(from) => ledger.post(at, date, :drawings, :bank(from), total)
      :transfer(from, to) => ledger.post(at, date, :bank(to), :bank(from), total)
    }
  }

  ledger
}

fn Ledger.post(edit self, record: Int, date: Date, debit: Heading, credit: Heading, amount: Cents) {
  @journal.push(Entry { record, date, debit, credit, amount })
}

fn Ledger.during(self, months: Months) -> List<Entry> {
  (first, last) = (months.first.first_day(), months.last.last_day())
  @journal.filter(entry => first <= entry.date <= last)
}

pub fn Ledger.figure(self, figure: Figure, months: Months) -> Cents {
  @during(months).sum(entry => entry.effect(figure))
}

// What each record, by its position, added to a figure.
fn Ledger.effects(self, figure: Figure, months: Months) -> List<Cents> {
  var effects = List.filled(@books.records.size, 0)
  for entry in @during(months) { effects[entry.record] += entry.effect(figure) }

  effects
}

// A record or a name, and an amount that goes with it.
pub data Line { label: Text, amount: Cents }

// The customer, supplier or product to keep to.
pub type Only = (Facet, Text)?

fn names_on(record: Record) -> List<(Facet, Text)> {
  if record.kind is :sale(sale) {
    return [(:customer, sale.customer), (:product, sale.product)]
  }

  :purchase(purchase) = record.kind else return []
  :stock(product, _) = purchase.bought else return [(:supplier, purchase.supplier)]
  [(:supplier, purchase.supplier), (:product, product)]
}

fn is_kept(record: Record, only: Only) -> Bool {
  only.map(name => names_on(record).has(name)) else true
}

// Those of equal size stay in the order of the books.
fn largest_first(lines: [Line]) -> List<Line> {
  lines.filter(line => line.amount != 0).sorted_by(line => -line.amount.abs())
}

pub fn Ledger.by_record(self, figure: Figure, months: Months, only: Only = none) -> List<Line> {
  var lines = List<Line>()
  for at, amount in @effects(figure, months) {
    record = @books.records[at]
    if is_kept(record, only) { lines.push(Line { label: record.reference, amount }) }
  }

  largest_first(lines)
}

// Names of equal size come in the order of their first records that have a share.
pub fn Ledger.by_name(
  self,
  facet: Facet,
  figure: Figure,
  months: Months,
  only: Only = none,
) -> List<Line> {
  var totals = Map<Text, Cents>()
  for at, amount in @effects(figure, months) {
    record = @books.records[at]
    if amount == 0 or not is_kept(record, only) { continue }
    for (kind, name) in names_on(record) {
      if kind == facet { totals.get_or_insert(name, 0) += amount }
    }
  }

  largest_first(totals.map((label, amount) => Line { label, amount }))
}

// Whether any record that has a share names a customer, a supplier or a product.
pub fn Ledger.has_names(
  self,
  facet: Facet,
  figure: Figure,
  months: Months,
  only: Only = none,
) -> Bool {
  for at, amount in @effects(figure, months) {
    record = @books.records[at]
    is_named = names_on(record).any(((kind, _)) => kind == facet)
    if amount != 0 and is_kept(record, only) and is_named { return true }
  }

  false
}

// The sales of these months that had all been paid for in them, each with its total.
pub fn Ledger.settled(self, months: Months, only: Only = none) -> List<Line> {
  owed = @effects(:invoices, months)
  @during(months)
    .filter(entry => entry.credit == :income and owed[entry.record] == 0)
    .filter(entry => is_kept(@books.records[entry.record], only))
    .map(entry => Line { label: @books.records[entry.record].reference, amount: entry.amount })
}

// The invoices that were past their due date on the last day, with the days and what was unpaid.
pub fn Ledger.overdue(self, months: Months) -> List<(Line, Int)> {
  today = months.last.last_day()
  var late = List<(Line, Int)>()
  for at, amount in @effects(:invoices, Months {
    ..months,
    first: YearMonth { year: 0, month: 1 },
  }) {
    record = @books.records[at]
    if record.kind is :sale(sale) and amount < 0 and sale.due < today {
      late.push(
        (Line { label: record.reference, amount: -amount }, sale.due.through(today).size - 1)
      )
    }
  }

  late.sorted_by(((line, _)) => -line.amount)
}

// `outside` is what came in less what went out, and `moved` is the same for the transfers.
pub data Statement { opening: Cents, outside: Cents, moved: Cents, closing: Cents }

// With no account, it's for all of them together.
pub fn Ledger.statement(self, account: Account?, months: Months) -> Statement {
  (first, last) = (months.first.first_day(), months.last.last_day())
  capital = if account is none | some(:checking) { @books.opening_cash } else { 0 }
  var opening = capital, outside = 0, moved = 0, closing = capital
  for entry in @journal {
    amount = account.map(one => entry.to(:bank(one))) else entry.effect(:cash)
    if entry.date <= last { closing += amount }
    if entry.date < first { opening += amount }
    if first <= entry.date <= last {
      if entry.is_internal() { moved += amount } else { outside += amount }
    }
  }

  Statement { opening, outside, moved, closing }
}

// The amount of each transfer.
pub fn Ledger.transfers(self, months: Months) -> List<Cents> {
  @during(months).filter(entry => entry.is_internal()).map(entry => entry.amount)
}

// The first wages that were paid after the months, and when. It's none once the books have ended.
pub fn Ledger.next_wages(self, months: Months) -> (Date, Cents)? {
  @books.records
    .filter(record => record.kind is :wages(_) and record.date > months.last.last_day())
    .map(record => (record.date, record.total))
    .min_by(((date, _)) => date)
}

// All that left the shop's accounts after the months, up to the end of `day`, whatever it was for.
// The books pay bills at weekends too, so one of the months' bills only counts if a weekday has
// come by then. The rent isn't billed until afterward, so it always does.
pub fn Ledger.paid_out_by(self, months: Months, day: Date) -> Cents {
  today = months.last.last_day()
  @journal
    .filter(entry => today < entry.date <= day)
    .filter(entry => {
      is_bill = entry.debit is :creditors and @books.records[entry.record].date <= today
      not is_bill or entry.date.through(day).any(date => date.weekday() <= 5)
    })
    .sum(entry => max(-entry.effect(:cash), 0))
}
