// The promise that nothing dated after a period changes its look-ahead, which knows the books only
// through their prospects. None of this is built into the page.
import ./bank { Books }
import ./debts { debt_on }
import ./meaning
import ./period { Month, Period, month_of }
import ./promises { adds_one }
import ./prospects { Prospects, bill_on, settlement_of }
import ./records { Account, Payment, Record }

spec fn made_before(payments: [Payment], month: Month) -> [Payment] {
  payments.filter(payment => month_of(payment.date) < month)
}

// Whether nothing had happened to a record as `month` began.
spec fn is_later(record: Record, month: Month) -> Bool {
  month_of(record.date) >= month and match record.kind {
    :sale(sale) => sale.payments.all(payment => month_of(payment.date) >= month)
    :purchase(purchase) => purchase.payments.all(payment => month_of(payment.date) >= month)
    else => true
  }
}

// Whether two records differ only in what was paid once `month` began, and in how they were used.
spec fn stood_alike(a: Record, b: Record, month: Month) -> Bool {
  a.reference == b.reference
    and a.date == b.date
    and a.total == b.total
    and match (a.kind, b.kind) {
      (:sale(one), :sale(other)) => one.customer == other.customer
        and one.due == other.due
        and made_before(one.payments, month) == made_before(other.payments, month)
      (:purchase(one), :purchase(other)) => one.supplier == other.supplier
        and one.due == other.due
        and made_before(one.payments, month) == made_before(other.payments, month)
      else => a.kind == b.kind
    }
}

// Whether two sets of records have the same debts, bills and settled invoices as a period ends.
spec fn has_the_same_lists(a: [Record], b: [Record], period: Period) -> Bool {
  a.filter_map(record => debt_on(record, period)) == b.filter_map(record => debt_on(record, period))
    and a.filter_map(record => bill_on(record, period))
      == b.filter_map(record => bill_on(record, period))
    and a.filter_map(record => settlement_of(record, period.end))
      == b.filter_map(record => settlement_of(record, period.end))
}

// Works out the prospects of two such books. Those lists decide all but the cash and the takings.
fn prospects_of(one: Books, other: Books, period: Period, counter: Str) -> (Prospects, Prospects) {
  proved require has_the_same_lists(one.records, other.records, period)
  claim result.0.bills == result.1.bills and result.0.overdue == result.1.overdue
  claim result.0.receipts == result.1.receipts

  spec (a, b) = (one.records, other.records)
  both = (prospects.after(one, period, counter), prospects.after(other, period, counter))

  // The receipts are made from what's owed and not overdue, and from the settled invoices.
  prove identical(debts.owing(a, period, false), debts.owing(b, period, false))
  prove identical(prospects.settlements(a, period.end), prospects.settlements(b, period.end))
  both
}

// Wherever a later record is put in the books, such as a van that's bought next month.
pub fn a_later_record_changes_nothing(
  without: Books,
  having: Books,
  at: Size,
  period: Period,
  counter: Str,
) -> Bool {
  proved require adds_one(without, having, at) and without.opening_cash == having.opening_cash
  proved require is_later(having.records[at], period.end)
  claim result

  // The later record adds nothing to any account, and is no debt, bill or settled invoice.
  spec (a, b) = (without.records, having.records)
  prove every account: Account { meaning.in_account(b[at], account, period.end) == 0 }
  prove meaning.owed(b[at], period.end) == 0
  prove meaning.standing(b[at], :bills, period.end) == 0
  prove debt_on(b[at], period) is none
  prove bill_on(b[at], period) is none
  prove settlement_of(b[at], period.end) is none

  // The records on either side of it are the same, so both books have the same lists of those.
  prove b == b[..at] + [b[at]] + b[at + 1..]
  prove a == b[..at] + b[at + 1..]

  // Nor is it in the takings, which are from a month that has ended.
  (one, other) = prospects_of(without, having, period, counter)
  prove one.takings.like == other.takings.like < period.end
  prove prospects.taken(b[at], one.takings.like, counter) == 0
  prove one.takings.total == other.takings.total
  one == other
}

proof fn only_what_was_paid_counts(payments: [Payment], month: Month) {
  claim meaning.paid(payments, month) == made_before(payments, month).sum(payment => payment.amount)
  claim every account: Account {
    meaning.paid_by(payments, account, month)
      == made_before(payments, month)
        .sum(payment => if payment.account == account { payment.amount } else { 0 })
  }
}

spec fn payments_of(record: Record) -> [Payment] {
  match record.kind {
    :sale(sale) => sale.payments
    :purchase(purchase) => purchase.payments
    else => []
  }
}

proof fn alike_records_stand_alike(a: Record, b: Record, month: Month) {
  require stood_alike(a, b, month)
  claim every account: Account {
    meaning.in_account(a, account, month) == meaning.in_account(b, account, month)
  }

  claim meaning.owed(a, month) == meaning.owed(b, month)
  claim meaning.standing(a, :bills, month) == meaning.standing(b, :bills, month)

  only_what_was_paid_counts(payments_of(a), month)
  only_what_was_paid_counts(payments_of(b), month)
}

proof fn equal_pairs_give_equal_lists<T: Exact>(a: [Record], b: [Record], pick: fn(Record) -> T?) {
  require a.size == b.size and every at in 0..a.size { pick(a[at]) == pick(b[at]) }
  claim a.filter_map(pick) == b.filter_map(pick)

  if a.size > 0 {
    equal_pairs_give_equal_lists(a[..a.size - 1], b[..b.size - 1], pick)
  }
}

// Whatever is paid later on the records that are already there, and whenever.
pub fn later_payments_change_nothing(
  one: Books,
  other: Books,
  period: Period,
  counter: Str,
) -> Bool {
  proved require one.opening_cash == other.opening_cash and one.records.size == other.records.size
  proved require every at, record in one.records {
    stood_alike(record, other.records[at], period.end)
  }

  claim result

  // Working out each record's debt and bill here shows the prover that those calls return.
  (a, b) = (one.records, other.records)
  (debts_a, debts_b) =
    (a.map(record => debt_on(record, period)), b.map(record => debt_on(record, period)))
  (bills_a, bills_b) =
    (a.map(record => bill_on(record, period)), b.map(record => bill_on(record, period)))

  // Each pair of records has put the same into each account.
  prove every at in 0..a.size {
    every account: Account {
      meaning.in_account(a[at], account, period.end)
        == meaning.in_account(b[at], account, period.end)
    }
  } by {
    alike_records_stand_alike(a[at], b[at], period.end)
  }

  // Each pair is the same debt or bill, so both books have the same lists of those.
  prove every at in 0..a.size { debts_a[at] == debts_b[at] and bills_a[at] == bills_b[at] } by {
    alike_records_stand_alike(a[at], b[at], period.end)
  }

  // The same goes for the settled invoices, where it takes an induction.
  proof equal_pairs_give_equal_lists(a, b, record => settlement_of(record, period.end))

  // That leaves the cash, and the takings, which go by when a sale was made and not when it's paid.
  (first, second) = prospects_of(one, other, period, counter)
  prove first.cash == second.cash and first.checking == second.checking
  prove first.takings.like == second.takings.like
  prove every at in 0..a.size {
    prospects.taken(a[at], first.takings.like, counter)
      == prospects.taken(b[at], first.takings.like, counter)
  }

  prove first.takings.total == second.takings.total

  // The promise is `first == second`. The rest only uses what was worked out at the top.
  debts_a == debts_b and bills_a == bills_b and first == second
}
