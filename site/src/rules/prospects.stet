// All that the books can tell about the month after a period, as they stood when it ended. Days are
// numbered from that month's 1st.
import time { Date }
import ./bank { Books }
import ./debts { Debt }
import ./meaning
import ./period { Month, Period, last_day_of, month_of }
import ./records { Cents, Record, paid_during }
import ./weekend

// It's listed on `day` of `month` with no plan, and would be on `due_day` if there were no
// weekends.
pub data Bill {
  reference: Text,
  supplier: Text,
  unpaid: Cents,
  month: Month,
  due_day: Int,
  day: Int,
} where unpaid > 0 and 1 <= due_day <= day <= 31

// An invoice that isn't overdue. It's expected on `day`, and would be on `likely_day` if there were
// no weekends.
pub data Receipt { debt: Debt, usual_lateness: Int, likely_day: Int, day: Int }
  where 1 <= likely_day <= day

// What the counter took in the month that stands in for this one.
pub data Takings { counter: Text, like: Month, total: Cents }

// `cash` is in all three accounts, and `checking` is the part that wages, rent and bills come from.
pub type Prospects {
  pub readonly month: Month,
  pub readonly cash: Cents,
  pub readonly checking: Cents,
  pub readonly bills: List<Bill>,
  pub readonly overdue: List<Debt>,
  pub readonly receipts: List<Receipt>,
  pub readonly takings: Takings,
}
  claim every bill in @bills {
    bill.month == @month and bill.day == weekend.landing(@month, bill.due_day)
  }
  claim every receipt in @receipts { receipt.day == weekend.landing(@month, receipt.likely_day) }

// `counter` is the customer that the counter's takings are written up under.
pub fn after(books: Books, period: Period, counter: Str) -> Prospects {
  // The look-ahead and the payroll check share these, so their agreeing wouldn't show a slip here.
  claim result.month == period.end
  claim result.cash == books.opening_cash + meaning.total_held(books.records, period.end)
  claim result.checking
    == books.opening_cash + meaning.total_in_account(books.records, :checking, period.end)
  claim result.bills == bills_due(books.records, period)
  claim result.overdue == debts.overdue(books.records, period)
  claim result.receipts == receipts_due(books.records, period)

  Prospects {
    month: period.end,
    cash: books.cash(period.end),
    checking: books.balance(:checking, period.end),
    bills: bills_due(books.records, period),
    overdue: debts.overdue(books.records, period),
    receipts: receipts_due(books.records, period),
    takings: likely_takings(books.records, period, counter),
  }
}

// The unpaid bills that land in the month after the period, with no plan.
pub fn bills_due(records: [Record], period: Period) -> List<Bill> {
  // Each is a real bill, with all that's unpaid on it, and none is left out.
  claim result.map(bill => (bill.reference, bill.unpaid))
    == records
      .filter(record => meaning.is_listed(record, period.end))
      .map(record => (record.reference, meaning.standing(record, :bills, period.end)))

  // Each is on one of the month's days.
  claim every bill in result {
    bill.day <= time.days_in_month(period.end / 12, period.end % 12 + 1)
  }

  // By each day of the month, they come to just what has fallen due.
  claim every date: Date {
    if month_of(date) == period.end {
      meaning.bills_due_by(result, date.day)
        == records.sum(record => meaning.falling_due(record, period.end, date))
    }
  }

  records.filter_map(record => bill_on(record, period))
}

pub fn bill_on(record: Record, period: Period) -> Bill? {
  claim every date: Date {
    if month_of(date) == period.end {
      meaning.falling_due(record, period.end, date)
        == if result is some(bill) and bill.day <= date.day { bill.unpaid } else { 0 }
    }
  }

  :purchase(purchase) = record.kind else return none
  so_far = Period.before(period.end)
  unpaid = record.total_during(so_far) - paid_during(purchase.payments, so_far)
  if unpaid <= 0 or month_of(purchase.due) > period.end { return none }
  due_day = if month_of(purchase.due) < period.end { 1 } else { purchase.due.day }
  day = weekend.landing(period.end, due_day)
  if day > last_day_of(period.end).day { return none }
  Bill {
    reference: record.reference,
    supplier: purchase.supplier,
    unpaid,
    month: period.end,
    due_day,
    day,
  }
}

// Some of these fall after the month.
fn receipts_due(records: [Record], period: Period) -> List<Receipt> {
  // An overdue invoice is never counted on, and every other one that's owed is there once.
  claim result.map(receipt => (receipt.debt.reference, receipt.debt.unpaid))
    == records
      .filter(
        record => meaning.owed(record, period.end) > 0
          and not meaning.is_overdue(record, period.end)
      )
      .map(record => (record.reference, meaning.owed(record, period.end)))

  // No money is counted on before it's due. Day 0 is the period's last.
  claim every receipt in result { receipt.day >= -receipt.debt.days_overdue }

  // The lateness is added before it's moved off a weekend.
  claim every receipt in result {
    receipt.likely_day == max(receipt.usual_lateness - receipt.debt.days_overdue, 1)
  }

  receipts_for(debts.owing(records, period, false), settlements(records, period.end), period.end)
}

pub fn receipts_for(owed: [Debt], settled: [Settlement], month: Month) -> List<Receipt> {
  owed.map(debt => receipt_for(debt, usual_lateness(settled, debt.customer), month))
}

fn receipt_for(debt: Debt, usual_lateness: Int, month: Month) -> Receipt {
  likely_day = max(usual_lateness - debt.days_overdue, 1)
  Receipt { debt, usual_lateness, likely_day, day: weekend.landing(month, likely_day) }
}

// An invoice that was paid in full. `days_late` is negative if that was before it was due.
pub data Settlement { customer: Text, days_late: Int }

pub fn settlements(records: [Record], month: Month) -> List<Settlement> {
  records.filter_map(record => settlement_of(record, month))
}

// This is none unless the record is a sale that had been raised and paid in full as `month` began.
pub fn settlement_of(record: Record, month: Month) -> Settlement? {
  :sale(sale) = record.kind else return none
  made = sale.payments.filter(payment => month_of(payment.date) < month)
  if month_of(record.date) >= month or made.sum(payment => payment.amount) < record.total {
    return none
  }

  days_late = try made.map(payment => time.days_between(sale.due, payment.date)).max()
  Settlement { customer: sale.customer, days_late }
}

fn usual_lateness(settled: [Settlement], customer: Str) -> Int {
  // It's the fewest whole days, and no fewer than none, that are at least their average.
  spec count = settled.count(one => one.customer == customer)
  spec total = settled.sum(one => if one.customer == customer { one.days_late } else { 0 })
  claim result >= 0 and result * count >= total
  claim result == 0 or (result - 1) * count < total

  theirs = settled.filter(one => one.customer == customer)
  if theirs.is_empty() { return 0 }
  max(theirs.sum(one => one.days_late).ceil_div(theirs.size), 0)
}

fn likely_takings(records: [Record], period: Period, counter: Str) -> Takings {
  year_before = period.end - 12
  goes_back = records.any(record => month_of(record.date) <= year_before)
  like = if goes_back { year_before } else { period.last() }
  Takings { counter, like, total: records.sum(record => taken(record, like, counter)) }
}

pub fn taken(record: Record, month: Month, counter: Str) -> Cents {
  :sale(sale) = record.kind else return 0
  if sale.customer == counter and month_of(record.date) == month { record.total } else { 0 }
}
