// What customers owe as a period ends.
import time
import ./period { Period, day_in }
import ./records { Cents, Record, paid_during }

// `days_overdue` is 0 or less for an invoice that isn't late yet.
pub data Debt { reference: Text, customer: Text, unpaid: Cents, days_overdue: Int } where unpaid > 0

// This is none unless the record is a sale that was still unpaid, in part or whole, at the end.
pub fn debt_on(record: Record, period: Period) -> Debt? {
  :sale(sale) = record.kind else return none
  so_far = Period { start: Int.min_value(), end: period.end }
  unpaid = record.total_during(so_far) - paid_during(sale.payments, so_far)
  if unpaid <= 0 { return none }
  days_overdue = time.days_between(sale.due, day_in(period.last(), 31))
  Debt { reference: record.reference, customer: sale.customer, unpaid, days_overdue }
}

// Whether the record is a sale that was both raised and paid within the period.
pub fn is_settled_within(record: Record, period: Period) -> Bool {
  :sale(sale) = record.kind else return false
  period.has(record.date) and paid_during(sale.payments, period) == record.total
}

// The invoices that are overdue as the period ends, largest first.
pub fn overdue(records: [Record], period: Period) -> List<Debt> {
  records
    .filter_map(record => debt_on(record, period))
    .filter(debt => debt.days_overdue > 0)
    .sorted_by(debt => -debt.unpaid)
}
