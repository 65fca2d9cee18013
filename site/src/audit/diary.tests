// The look-ahead as a bookkeeper would do it, by turning the pages of a diary. It's written from
// the owner's words, and takes only types from the rules. Keep it that way, or one slip would be in
// both.
import time { Date, YearMonth }
import ../rules/bank { Books }
import ../rules/records { Cents }
import ./ledger { Ledger, Months }

pub data Intent {
  ticked: List<Text> = [],
  days_put_off: Map<Text, Int> = Map(),
  skips_withdrawal: Bool = false,
  is_expecting: Bool = true,
}

// `label` is a record's reference, or else what the payment is for. `moved_from` is the last day at
// a weekend that it would have landed on.
pub data Entry { date: Date, label: Text, who: Text, amount: Cents, moved_from: Date? = none }

// `entries` has all but the takings, and `balances` each day with what it ended at.
pub data Diary {
  opening: Cents,
  entries: List<Entry> = [],
  takings: Cents? = none,
  pushed: List<Entry> = [],
  balances: List<(Date, Cents)> = [],
}

fn later(date: Date, days: Int) -> Date { date.plus_days(days) else panic("it's weeks away") }

fn is_weekend(date: Date) -> Bool { date.weekday() > 5 }

// Turns the pages until the bank is open.
fn next_weekday(date: Date) -> Date {
  var open = date
  while is_weekend(open) { open = later(open, 1) }
  open
}

pub fn usual_lateness(books: Books, customer: Str, today: Date) -> Int {
  var days = 0, count = 0
  for record in books.records {
    :sale(sale) = record.kind else continue
    made = sale.payments.filter(payment => payment.date <= today).sorted_by(payment => payment.date)
    last = made.last() else continue
    if sale.customer != customer or record.date > today { continue }
    if made.sum(payment => payment.amount) < record.total { continue }
    days += last.date.day_number() - sale.due.day_number()
    count += 1
  }

  var rounded_up = 0
  while rounded_up * count < days { rounded_up += 1 }
  rounded_up
}

fn takings(books: Books, counter: Str, last: YearMonth, month: YearMonth) -> Cents {
  year_before = YearMonth { ..month, year: month.year - 1 }
  begun = books.records.map(record => record.date).min() else return 0
  like = if begun <= year_before.last_day() { year_before } else { last }
  books.records
    .filter(record => record.kind is :sale(sale) and sale.customer == counter)
    .sum(record => if record.date.year_month() == like { record.total } else { 0 })
}

// Looks at the month after `last`.
pub fn write(books: Books, last: YearMonth, wages: Cents, counter: Str, intent: Intent) -> Diary {
  (ledger, so_far) = (Ledger(books), Months { first: YearMonth { year: 0, month: 1 }, last })
  today = last.last_day()
  first = later(today, 1)
  month = first.year_month()
  var diary = Diary { opening: ledger.statement(none, so_far).closing }
  var entries: List<Entry> = [
    Entry { date: first, label: "Rent", who: "Market Row Estates", amount: -3_850_00 },
    Entry { date: first.with_day(2), label: "Wages", who: "Staff", amount: -wages },
    Entry { date: first.with_day(17), label: "Wages", who: "Staff", amount: -wages },
  ]
  if not intent.skips_withdrawal {
    date = first.with_day(25)
    entries.push(Entry { date, label: "Withdrawal", who: "The owner", amount: -4_500_00 })
  }

  lines = ledger.by_record(:bills, so_far) + ledger.by_record(:invoices, so_far)
  effects = Map.of(lines, line => (line.label, line.amount))
  for record in books.records {
    label = record.reference
    amount = -(effects.get(label) else continue)
    if record.kind is :purchase(bill) and amount < 0 and bill.due <= month.last_day() {
      due = if bill.due < first { first } else { bill.due }
      listed = next_weekday(due)
      if listed > month.last_day() { continue }
      put_off_to = later(listed, intent.days_put_off.get(label) else 0)
      date = next_weekday(put_off_to)
      moved_from = [due, put_off_to].last_where(is_weekend)
      entry = Entry { date, label, who: bill.supplier, amount, moved_from }
      if date <= month.last_day() { entries.push(entry) } else { diary.pushed.push(entry) }
    }

    if record.kind is :sale(sale) and amount > 0 {
      if sale.due < today {
        if intent.ticked.has(label) {
          entries.push(Entry { date: first, label, who: sale.customer, amount })
        }
      } else if intent.is_expecting {
        date = sale.due.plus_days(usual_lateness(books, sale.customer, today)) else continue
        likely = if date < first { first } else { date }
        entries.push(Entry {
          date: next_weekday(likely),
          label,
          who: sale.customer,
          amount,
          moved_from: if is_weekend(likely) { likely } else { none },
        })
      }
    }
  }

  if intent.is_expecting { diary.takings = takings(books, counter, last, month) }
  days = first.through(month.last_day())
  var running = diary.opening
  for date in days {
    for entry in entries.filter(one => one.date == date) {
      diary.entries.push(entry)
      running += entry.amount
    }

    share = ((diary.takings else 0) * date.day).floor_div(days.size)
    diary.balances.push((date, running + share))
  }

  diary
}

pub fn Diary.first_below_zero(self) -> Date? {
  @balances.filter(((_, balance)) => balance < 0).map(((date, _)) => date).min()
}

pub fn Diary.lowest(self) -> (Date, Cents) {
  @balances.sorted_by(((date, balance)) => (balance, date))[0]
}

// The wages on each payday after `last`. The books end before January 2027, which has December's.
pub fn wages_after(books: Books, last: YearMonth) -> Cents {
  paid = books.records.filter(record => record.kind is :wages(_))
  (paid.first_where(record => record.date > last.last_day()) else paid[paid.size - 1]).total
}
