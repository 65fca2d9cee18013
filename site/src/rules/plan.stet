// What the owner means to do about next month. It only tries out an idea, and is never in the
// books.
import ./debts { Debt }
import ./prospects { Bill }
import ./records { Cents }
import ./weekend

pub table Delay | days: Int {
  week          | 7
  fortnight     | 14
  month         | 30
}

pub fn Delay.of_days(days: Int) -> Delay? { Delay.all.first_where(delay => delay.days == days) }

// `chased` has the references of the ticked overdue invoices, and `delays` those of bills.
pub data Plan {
  chased: Set<Text> = Set(),
  delays: Map<Text, Delay> = Map(),
  skips_withdrawal: Bool = false,
}

pub fn Plan.ticked(self, overdue: [Debt]) -> List<Debt> {
  overdue.filter(debt => @chased.has(debt.reference))
}

pub fn Plan.days_put_off(self, bill: Bill) -> Int {
  claim (result == 0) == not @delays.has(bill.reference)
  claim result is 0 | 7 | 14 | 30

  @delays.get(bill.reference)?.days else 0
}

// The day that a bill is paid on, which may be past its month's last.
pub fn Plan.day_for(self, bill: Bill) -> Int {
  claim (result == bill.day) == not @delays.has(bill.reference)
  claim result == bill.day or result == weekend.landing(bill.month, bill.day + @days_put_off(bill))

  days = @days_put_off(bill)
  if days == 0 { bill.day } else { weekend.landing(bill.month, bill.day + days) }
}

// What's due by the end of `day`, and is put off until after it.
pub fn Plan.put_off_past(self, bills: [Bill], day: Int) -> Cents {
  bills.sum(bill => if bill.day <= day < @day_for(bill) { bill.unpaid } else { 0 })
}
