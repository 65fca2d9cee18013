// Whether the cash in hand lasts through payday, and what chasing some debts would do.
import time { Date }
import ./debts { Debt }
import ./meaning
import ./period { Period }
import ./records { Cents, Record, paid_during }

// A month's first payday. The rent falls due before it, but isn't billed until the month begins.
pub data Payday { date: Date, wages: Cents, rent: Cents }

// All that the shop has to pay between the end of a period and the end of the next payday.
pub fn needed_by(payday: Payday, records: [Record], period: Period) -> Cents {
  claim result
    == payday.wages
      + payday.rent
      + records.sum(record => meaning.falling_due(record, period.end, payday.date))

  // Nothing in the books can make it less than the wages and the rent.
  claim result >= payday.wages + payday.rent

  payday.wages + payday.rent + records.sum(record => due_by(payday.date, record, period))
}

fn due_by(day: Date, record: Record, period: Period) -> Cents {
  :purchase(purchase) = record.kind else return 0
  if purchase.due > day { return 0 }
  so_far = Period { start: Int.min_value(), end: period.end }
  max(record.total_during(so_far) - paid_during(purchase.payments, so_far), 0)
}

pub type Verdict = covered(spare: Cents) | short(lacking: Cents)

// `collected` is what the ticked debts would bring in.
pub data Outlook { collected: Cents, verdict: Verdict }

pub fn verdict(cash: Cents, needed: Cents) -> Verdict {
  // The shop is never told that it can pay when it can't, nor that it's short of nothing.
  claim (result is :covered(_)) == (cash >= needed)
  claim match result {
    :covered(spare) => cash - spare == needed and spare >= 0
    :short(lacking) => cash + lacking == needed and lacking > 0
  }

  if cash < needed { :short(needed - cash) } else { :covered(cash - needed) }
}

// How payroll would stand if the debts whose references are `ticked` were paid in full.
pub fn outlook(cash: Cents, needed: Cents, late: [Debt], ticked: Set<Text>) -> Outlook {
  claim result.collected == late.filter(debt => ticked.has(debt.reference)).sum(debt => debt.unpaid)
  claim match result.verdict {
    :covered(spare) => spare == cash + result.collected - needed and spare >= 0
    :short(lacking) => lacking == needed - cash - result.collected and lacking > 0
  }

  // Chasing never makes things worse, and never counts on more than is owed.
  claim 0 <= result.collected <= late.sum(debt => debt.unpaid)

  collected = late.sum(debt => if ticked.has(debt.reference) { debt.unpaid } else { 0 })
  Outlook { collected, verdict: verdict(cash + collected, needed) }
}

test verdict {
  99_99, 100_00  => :short(1)
  100_00, 100_00 => :covered(0)
  100_01, 100_00 => :covered(1)
  -5_00, 100_00  => :short(105_00)
}

test "only the ticked debts are collected, and a tick for one that isn't late does nothing" {
  inn = Debt { reference: "inn", customer: "Inn", unpaid: 30_00, days_overdue: 1 }
  late = [inn, Debt { ..inn, reference: "cafe", unpaid: 7_00 }]
  expect outlook(70_00, 100_00, late, Set.of(["inn", "hotel"]))
    == Outlook { collected: 30_00, verdict: :covered(0) }
  expect outlook(70_00, 100_00, late, Set()) == Outlook { collected: 0, verdict: :short(30_00) }
}
