// What customers owe as a period ends.
import time
import ./bridge { Figure }
import ./causes { Pick }
import ./meaning
import ./period { Period, last_day_of }
import ./records { Cents, Record, paid_during }

// `days_overdue` is 0 or less for an invoice that isn't late yet.
pub data Debt { reference: Text, customer: Text, unpaid: Cents, days_overdue: Int } where unpaid > 0

// This is none unless the record is a sale that was still unpaid, in part or whole, at the end.
pub fn debt_on(record: Record, period: Period) -> Debt? {
  claim (result is none) == (meaning.owed(record, period.end) <= 0)
  claim if result is some(debt) {
    debt.reference == record.reference and debt.unpaid == meaning.owed(record, period.end)
  }

  claim if result is some(debt) {
    (debt.days_overdue > 0) == meaning.is_overdue(record, period.end)
  }

  :sale(sale) = record.kind else return none
  so_far = Period.before(period.end)
  unpaid = record.total_during(so_far) - paid_during(sale.payments, so_far)
  if unpaid <= 0 { return none }
  days_overdue = time.days_between(sale.due, last_day_of(period.last()))
  Debt { reference: record.reference, customer: sale.customer, unpaid, days_overdue }
}

// The invoices that are overdue as the period ends, largest first.
pub fn overdue(records: [Record], period: Period) -> List<Debt> {
  // Each is a real invoice that's late, with all that's still owed on it, and none is left out.
  claim is_permutation(
    result.map(debt => (debt.reference, debt.unpaid)),
    records
      .filter(record => meaning.is_overdue(record, period.end))
      .map(record => (record.reference, meaning.owed(record, period.end))),
  )
  claim result.sum(debt => debt.unpaid) == meaning.total_overdue(records, period.end)

  // With what isn't late yet, they come to what was owed at the start and all that the unpaid
  // invoices step absorbed.
  claim result.sum(debt => debt.unpaid) + meaning.total_not_overdue(records, period.end)
    == meaning.total_owed(records, period.start) - meaning.total_change(records, :invoices, period)

  claim every i in 1..result.size { result[i - 1].unpaid >= result[i].unpaid }

  largest_first(owing(records, period, true))
}

fn largest_first(take debts: List<Debt>) -> List<Debt> { debts.sorted_by(debt => -debt.unpaid) }

// The unpaid invoices that are overdue, or else those that aren't, in the order of the books.
pub fn owing(records: [Record], period: Period, is_late: Bool) -> List<Debt> {
  claim result == records
    .filter_map(record => debt_on(record, period))
    .filter(debt => (debt.days_overdue > 0) == is_late)
  claim result.map(debt => (debt.reference, debt.unpaid))
    == records
      .filter(
        record => meaning.owed(record, period.end) > 0
          and meaning.is_overdue(record, period.end) == is_late
      )
      .map(record => (record.reference, meaning.owed(record, period.end)))

  var found = List<Debt>()
  for record in records {
    if debt_on(record, period) is some(debt) and (debt.days_overdue > 0) == is_late {
      found.push(debt)
    }
  }

  found
}

// Whether the record is a sale that was both raised and paid within the period.
pub fn is_settled_within(record: Record, period: Period) -> Bool {
  // It's all in profit and in cash, and leaves nothing in any step.
  claim if result {
    every figure: Figure {
      meaning.change(record, figure, period)
        == if figure is :profit | :cash { record.total } else { 0 }
    }
  }

  // Each of the period's sales is either settled or in the unpaid invoices step, and never both.
  // So it takes in every invoice that promises.stet calls settled.
  claim result
    == (record.kind is :sale(_)
      and period.has(record.date)
      and meaning.change(record, :invoices, period) == 0)

  :sale(sale) = record.kind else return false
  period.has(record.date) and paid_during(sale.payments, period) == record.total
}

pub data Tally { count: Int, total: Cents }

// The sales that aren't listed behind the gap, since they were settled within the period.
pub fn settled_sales(records: [Record], period: Period, pick: Pick?) -> Tally {
  spec sales = records.filter(record => {
    causes.is_followed(record, pick)
      and record.kind is :sale(_)
      and period.has(record.date)
      and meaning.change(record, :gap, period) == 0
  })

  claim result.count == sales.size and result.total == sales.sum(sale => sale.total)

  // A sale has no step but unpaid invoices, so that's the whole of its gap.
  prove every record in records {
    record.kind is not :sale(_)
      or meaning.change(record, :gap, period) == meaning.change(record, :invoices, period)
  }

  settled =
    records.filter(record => causes.follows(record, pick) and is_settled_within(record, period))
  prove identical(settled, sales)
  Tally { count: settled.size, total: settled.sum(sale => sale.total) }
}
