// What each figure means, in exact arithmetic, for the claims to compare the code with. The code
// adds up what happened during some months. This takes the other road: it says where things stood
// at each end, as a balance sheet would, and subtracts. None of it is built into the page.
import time { Date }
import ./bridge { Figure }
import ./debts { Debt }
import ./period { Month, Period, month_of }
import ./plan { Plan }
import ./prospects { Bill }
import ./records { Account, Payment, Record, Use }

pub spec fn change(record: Record, figure: Figure, period: Period) -> Int {
  standing(record, figure, period.end) - standing(record, figure, period.start)
}

pub spec fn total_change(records: [Record], figure: Figure, period: Period) -> Int {
  records.sum(record => change(record, figure, period))
}

// Where a figure stood as `month` began, for one record. What ties up money counts as negative.
pub spec fn standing(record: Record, figure: Figure, month: Month) -> Int {
  total = dated_before(record, month)
  match (figure, record.kind) {
    (:profit, _) => earned(record, month)
    (:cash, _) => in_all_accounts(record, month)
    (:gap, _) => in_all_accounts(record, month) - earned(record, month)
    (:invoices, :sale(sale)) => paid(sale.payments, month) - total
    (:bills, :purchase(purchase)) => total - paid(purchase.payments, month)
    (:stock, :purchase(purchase)) if purchase.bought is :stock(_, uses) => used(uses, month) - total
    (:equipment, :purchase(purchase)) if purchase.bought is :equipment(uses) =>
      used(uses, month) - total
    (:withdrawals, :withdrawal(_)) => -total
    else => 0
  }
}

spec fn earned(record: Record, month: Month) -> Int {
  match record.kind {
    :sale(_) => dated_before(record, month)
    :purchase(purchase) => match purchase.bought {
      :stock(_, uses) | :equipment(uses) => -used(uses, month)
      :running_cost => -dated_before(record, month)
    }
    :wages(_) => -dated_before(record, month)
    :withdrawal(_) | :transfer(_, _) => 0
  }
}

spec fn in_all_accounts(record: Record, month: Month) -> Int {
  in_account(record, :checking, month)
    + in_account(record, :savings, month)
    + in_account(record, :till, month)
}

pub spec fn in_account(record: Record, account: Account, month: Month) -> Int {
  total = dated_before(record, month)
  match record.kind {
    :sale(sale) => paid_by(sale.payments, account, month)
    :purchase(purchase) => -paid_by(purchase.payments, account, month)
    :wages(from) | :withdrawal(from) => if from == account { -total } else { 0 }
    :transfer(from, to) =>
      (if to == account { total } else { 0 }) - (if from == account { total } else { 0 })
  }
}

pub spec fn total_in_account(records: [Record], account: Account, month: Month) -> Int {
  records.sum(record => in_account(record, account, month))
}

// What transfers put into an account during a period, less what they took out of it.
pub spec fn total_moved(records: [Record], account: Account, period: Period) -> Int {
  records.sum(record => if record.kind is :transfer(_, _) {
    in_account(record, account, period.end) - in_account(record, account, period.start)
  } else {
    0
  })
}

// What a customer still owed on a sale as `month` began. It's negative if they had paid ahead.
pub spec fn owed(record: Record, month: Month) -> Int { -standing(record, :invoices, month) }

// Whether an unpaid invoice's due date had passed on the last day before `month`. It isn't late on
// the day that it's due.
pub spec fn is_overdue(record: Record, month: Month) -> Bool {
  :sale(sale) = record.kind else return false
  due = sale.due
  is_month_end = due.day == time.days_in_month(due.year, due.month)
  owed(record, month) > 0 and month_of(due) + (if is_month_end { 1 } else { 0 }) < month
}

pub spec fn total_overdue(records: [Record], month: Month) -> Int {
  records.sum(record => if is_overdue(record, month) { owed(record, month) } else { 0 })
}

// The rest of what customers owed: what wasn't late yet, less anything that they had paid ahead.
pub spec fn total_not_overdue(records: [Record], month: Month) -> Int {
  records.sum(record => if is_overdue(record, month) { 0 } else { owed(record, month) })
}

pub spec fn total_owed(records: [Record], month: Month) -> Int {
  records.sum(record => owed(record, month))
}

// These two say again what weekend.stet works out, so that the claims can check it. `weekday`
// counts from 1 for Monday.
const saturday = 6
const sunday = 7

// How far back the last weekday is, which is the date itself unless that's at a weekend.
spec fn days_since_weekday(date: Date) -> Int {
  if date.weekday() == saturday { 1 } else if date.weekday() == sunday { 2 } else { 0 }
}

// How far ahead the next weekday is, likewise.
spec fn days_until_weekday(date: Date) -> Int {
  if date.weekday() == saturday { 2 } else if date.weekday() == sunday { 1 } else { 0 }
}

// What the shop still owed on a bill as `month` began, if it has to be paid by the end of `day`, in
// that month. It does if it's due by the month's last weekday so far, and there has been one.
// Paying ahead on one bill doesn't make up for another.
pub spec fn falling_due(record: Record, month: Month, day: Date) -> Int {
  :purchase(purchase) = record.kind else return 0
  has_had_weekday = day.day - days_since_weekday(day) >= 1
  was_due_by_then = time.days_between(purchase.due, day) >= days_since_weekday(day)
  if has_had_weekday and was_due_by_then { max(standing(record, :bills, month), 0) } else { 0 }
}

// Whether a bill was still unpaid as `month` began, and is due by that month's last weekday.
pub spec fn is_listed(record: Record, month: Month) -> Bool {
  :purchase(purchase) = record.kind else return false
  due = purchase.due
  has_weekday_left = due.day + days_until_weekday(due) <= time.days_in_month(due.year, due.month)
  standing(record, :bills, month) > 0
    and (month_of(due) < month or (month_of(due) == month and has_weekday_left))
}

// What the ticked invoices come to.
pub spec fn total_ticked(overdue: [Debt], plan: Plan) -> Int {
  overdue.sum(debt => if plan.chased.has(debt.reference) { debt.unpaid } else { 0 })
}

// What the bills come to by the end of `day`, with no plan.
pub spec fn bills_due_by(bills: [Bill], day: Int) -> Int {
  bills.sum(bill => if bill.day <= day { bill.unpaid } else { 0 })
}

// What they come to by then, once a plan has put some off.
pub spec fn bills_paid_by(bills: [Bill], plan: Plan, day: Int) -> Int {
  bills.sum(bill => if plan.day_for(bill) <= day { bill.unpaid } else { 0 })
}

spec fn dated_before(record: Record, month: Month) -> Int {
  if month_of(record.date) < month { record.total } else { 0 }
}

pub spec fn used(uses: [Use], month: Month) -> Int {
  uses.sum(use => if month_of(use.date) < month { use.amount } else { 0 })
}

pub spec fn paid(payments: [Payment], month: Month) -> Int {
  payments.sum(payment => if month_of(payment.date) < month { payment.amount } else { 0 })
}

pub spec fn paid_by(payments: [Payment], account: Account, month: Month) -> Int {
  payments.sum(payment => {
    if payment.account == account and month_of(payment.date) < month { payment.amount } else { 0 }
  })
}

pub proof fn every_payment_has_an_account(payments: [Payment], month: Month) {
  about paid(payments, month)
  claim paid(payments, month)
    == paid_by(payments, :checking, month)
      + paid_by(payments, :savings, month)
      + paid_by(payments, :till, month)
}

// Each record's profit and steps add up to the cash that it moved, so all of them together do.
pub proof fn steps_add_up(records: [Record], period: Period) {
  claim total_change(records, :cash, period)
    == total_change(records, :profit, period) + total_change(records, :gap, period)
  claim total_change(records, :gap, period)
    == total_change(records, :invoices, period)
      + total_change(records, :stock, period)
      + total_change(records, :bills, period)
      + total_change(records, :equipment, period)
      + total_change(records, :withdrawals, period)

  if records.size > 0 { steps_add_up(records[..records.size - 1], period) }
}

pub spec fn total_held(records: [Record], month: Month) -> Int {
  total_in_account(records, :checking, month)
    + total_in_account(records, :savings, month)
    + total_in_account(records, :till, month)
}

pub proof fn cash_is_in_the_accounts(records: [Record], period: Period) {
  claim total_change(records, :cash, period)
    == total_held(records, period.end) - total_held(records, period.start)

  if records.size > 0 { cash_is_in_the_accounts(records[..records.size - 1], period) }
}

pub proof fn transfers_cancel_out(records: [Record], period: Period) {
  claim total_moved(records, :checking, period)
      + total_moved(records, :savings, period)
      + total_moved(records, :till, period)
    == 0

  if records.size > 0 { transfers_cancel_out(records[..records.size - 1], period) }
}
