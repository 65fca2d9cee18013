// Whether the cash in hand lasts through payday, and what a plan would do about it.
import time { Date }
import ./meaning
import ./period { Period, month_of }
import ./plan { Plan }
import ./prospects { Prospects }
import ./records { Cents, Record }

// A month's first payday. The rent falls due before it, but isn't billed until the month begins.
pub data Payday { date: Date, wages: Cents, rent: Cents }

// All that the shop has to pay between the end of a period and the end of the next payday. Its
// bills are the look-ahead's, so one that waits for a Monday after payday isn't counted.
pub fn needed_by(payday: Payday, records: [Record], period: Period) -> Cents {
  require month_of(payday.date) == period.end
  claim result
    == payday.wages
      + payday.rent
      + records.sum(record => meaning.falling_due(record, period.end, payday.date))

  // Nothing in the books can make it less than the wages and the rent.
  claim result >= payday.wages + payday.rent

  bills = prospects.bills_due(records, period)
  due = bills.sum(bill => if bill.day <= payday.date.day { bill.unpaid } else { 0 })
  payday.wages + payday.rent + due
}

pub type Verdict = covered(spare: Cents) | short(lacking: Cents)

// `collected` is what the ticked debts would bring in, and `put_off` what would wait past payday.
// `to_move` has to go into Checking first, from the other accounts, for a covered payroll to be
// paid.
pub data Outlook { collected: Cents, put_off: Cents, verdict: Verdict, to_move: Cents? }

pub fn verdict(cash: Cents, needed: Cents) -> Verdict {
  // The shop is never told that it can pay when it can't, nor that it's short of nothing.
  claim (result is :covered(_)) == (cash >= needed)
  claim match result {
    :covered(spare) => cash - spare == needed and spare >= 0
    :short(lacking) => cash + lacking == needed and lacking > 0
  }

  if cash < needed { :short(needed - cash) } else { :covered(cash - needed) }
}

// How payroll would stand if the ticked debts were paid in full, and the bills were put off.
pub fn outlook(known: Prospects, payday: Payday, needed: Cents, plan: Plan) -> Outlook {
  spec due = meaning.bills_due_by(known.bills, payday.date.day)
  spec left = known.cash + result.collected + result.put_off - needed
  claim result.collected == meaning.total_ticked(known.overdue, plan)
  claim result.put_off == due - meaning.bills_paid_by(known.bills, plan, payday.date.day)
  claim match result.verdict {
    :covered(spare) => spare == left and spare >= 0
    :short(lacking) => lacking == -left and lacking > 0
  }

  // Money is moved just when payroll is covered and Checking alone can't meet what's due.
  spec left_in_checking = known.checking + result.collected + result.put_off - needed
  claim match result.to_move {
    some(amount) => left >= 0 and amount > 0 and amount == -left_in_checking
    none => left < 0 or left_in_checking >= 0
  }

  // Chasing never makes things worse, and never counts on more than is owed.
  claim 0 <= result.collected <= known.overdue.sum(debt => debt.unpaid)

  // Nor does putting off, which never frees more than the bills that were due by payday.
  claim 0 <= result.put_off <= due
  claim if plan.delays.is_empty() { result.put_off == 0 }

  collected = plan.ticked(known.overdue).sum(debt => debt.unpaid)
  put_off = plan.put_off_past(known.bills, payday.date.day)
  overall = verdict(known.cash + collected, needed - put_off)
  to_move: Cents? = match (overall, verdict(known.checking + collected, needed - put_off)) {
    (:covered(_), :short(lacking)) => lacking
    else => none
  }

  Outlook { collected, put_off, verdict: overall, to_move }
}

test verdict {
  99_99, 100_00  => :short(1)
  100_00, 100_00 => :covered(0)
  100_01, 100_00 => :covered(1)
  -5_00, 100_00  => :short(105_00)
}
