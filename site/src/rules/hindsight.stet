// The promise that nothing dated after a period changes its look-ahead, which knows the books only
// through their prospects. None of this is built into the page.
import ./bank { Books }
import ./debts { debt_on }
import ./meaning
import ./period { Month, Period, month_of }
import ./promises { adds_one }
import ./prospects { bill_on, settlement_of }
import ./records { Account, Payment, Record }

spec fn made_before(payments: [Payment], month: Month) -> [Payment] {
  payments.filter(payment => month_of(payment.date) < month)
}

// Whether nothing had happened to a record as `month` began.
spec fn is_later(record: Record, month: Month) -> Bool {
  month_of(record.date) >= month and match record.kind {
    :sale(sale) => sale.payments.all(payment => month_of(payment.date) >= month)
    :purchase(purchase) => purchase.payments.all(payment => month_of(payment.date) >= month)
    else => true
  }
}

// Whether two records differ only in what was paid once `month` began, and in how they were used.
spec fn stood_alike(a: Record, b: Record, month: Month) -> Bool {
  a.reference == b.reference
    and a.date == b.date
    and a.total == b.total
    and match (a.kind, b.kind) {
      (:sale(one), :sale(other)) => one.customer == other.customer
        and one.due == other.due
        and made_before(one.payments, month) == made_before(other.payments, month)
      (:purchase(one), :purchase(other)) => one.supplier == other.supplier
        and one.due == other.due
        and made_before(one.payments, month) == made_before(other.payments, month)
      else => a.kind == b.kind
    }
}

// Wherever a later record is put in the books, such as a van that's bought next month.
pub fn a_later_record_changes_nothing(
  without: Books,
  having: Books,
  at: Size,
  period: Period,
  counter: Str,
) -> Bool {
  proved require adds_one(without, having, at) and without.opening_cash == having.opening_cash
  proved require is_later(having.records[at], period.end)
  claim result

  spec (a, b) = (without.records, having.records)
  prove every account: Account { meaning.in_account(b[at], account, period.end) == 0 }
  prove meaning.owed(b[at], period.end) == 0
  prove meaning.standing(b[at], :bills, period.end) == 0
  prove debt_on(b[at], period) is none
  prove bill_on(b[at], period) is none
  prove settlement_of(b[at], period.end) is none
  prove b == b[..at] + [b[at]] + b[at + 1..]
  prove a == b[..at] + b[at + 1..]
  prove a.filter_map(record => debt_on(record, period))
    == b.filter_map(record => debt_on(record, period))
  prove a.filter_map(record => bill_on(record, period))
    == b.filter_map(record => bill_on(record, period))
  prove a.filter_map(record => settlement_of(record, period.end))
    == b.filter_map(record => settlement_of(record, period.end))
  (one, other) =
    (prospects.after(without, period, counter), prospects.after(having, period, counter))
  prove one.cash == other.cash
  prove one.takings == other.takings
  prove one.bills == other.bills
  prove one.overdue == other.overdue
  prove identical(debts.owing(a, period, false), debts.owing(b, period, false))
  prove identical(prospects.settlements(a, period.end), prospects.settlements(b, period.end))
  prove one.receipts == other.receipts
  one == other
}

proof fn only_what_was_paid_counts(payments: [Payment], month: Month) {
  claim meaning.paid(payments, month) == made_before(payments, month).sum(payment => payment.amount)
  claim every account: Account {
    meaning.paid_by(payments, account, month)
      == made_before(payments, month)
        .sum(payment => if payment.account == account { payment.amount } else { 0 })
  }
}

spec fn payments_of(record: Record) -> [Payment] {
  match record.kind {
    :sale(sale) => sale.payments
    :purchase(purchase) => purchase.payments
    else => []
  }
}

proof fn alike_records_stand_alike(a: Record, b: Record, month: Month) {
  require stood_alike(a, b, month)
  claim every account: Account {
    meaning.in_account(a, account, month) == meaning.in_account(b, account, month)
  }

  claim meaning.owed(a, month) == meaning.owed(b, month)
  claim meaning.standing(a, :bills, month) == meaning.standing(b, :bills, month)

  only_what_was_paid_counts(payments_of(a), month)
  only_what_was_paid_counts(payments_of(b), month)
}

// Whatever is paid later on the records that are already there, and whenever.
pub fn later_payments_change_nothing(
  one: Books,
  other: Books,
  period: Period,
  counter: Str,
) -> Bool {
  proved require one.opening_cash == other.opening_cash and one.records.size == other.records.size
  proved require every at, record in one.records {
    stood_alike(record, other.records[at], period.end)
  }

  claim result

  // Working out each record's debt and bill here shows the prover that those calls return.
  (a, b) = (one.records, other.records)
  (debts_a, debts_b) =
    (a.map(record => debt_on(record, period)), b.map(record => debt_on(record, period)))
  (bills_a, bills_b) =
    (a.map(record => bill_on(record, period)), b.map(record => bill_on(record, period)))
  prove every at in 0..a.size {
    every account: Account {
      meaning.in_account(a[at], account, period.end)
        == meaning.in_account(b[at], account, period.end)
    }
  } by {
    alike_records_stand_alike(a[at], b[at], period.end)
  }

  prove every at in 0..a.size { debts_a[at] == debts_b[at] } by {
    alike_records_stand_alike(a[at], b[at], period.end)
  }

  prove every at in 0..a.size { bills_a[at] == bills_b[at] } by {
    alike_records_stand_alike(a[at], b[at], period.end)
  }

  prove every at in 0..a.size {
    settlement_of(a[at], period.end) == settlement_of(b[at], period.end)
  }

  prove identical(debts_a, debts_b) and identical(bills_a, bills_b)
  prove a.filter_map(record => debt_on(record, period))
    == b.filter_map(record => debt_on(record, period))
  prove a.filter_map(record => bill_on(record, period))
    == b.filter_map(record => bill_on(record, period))
  prove a.filter_map(record => settlement_of(record, period.end))
    == b.filter_map(record => settlement_of(record, period.end))
  prove every month: Int {
    every at in 0..a.size {
      prospects.taken(a[at], month, counter) == prospects.taken(b[at], month, counter)
    }
  }

  (first, second) = (prospects.after(one, period, counter), prospects.after(other, period, counter))
  prove first.cash == second.cash
  prove first.takings.like == second.takings.like
  prove a.map(record => prospects.taken(record, first.takings.like, counter))
    == b.map(record => prospects.taken(record, first.takings.like, counter))
  prove first.takings == second.takings
  prove first.bills == second.bills
  prove first.overdue == second.overdue
  prove identical(debts.owing(a, period, false), debts.owing(b, period, false))
  prove identical(prospects.settlements(a, period.end), prospects.settlements(b, period.end))
  prove first.receipts == second.receipts
  debts_a == debts_b and bills_a == bills_b and first == second
}
