// The cash at the end of each day of the month after a period. Days are numbered from its 1st.
import ./meaning
import ./payroll { Payday }
import ./period { Month, last_day_of }
import ./plan { Plan }
import ./prospects { Bill, Prospects, Receipt }
import ./records { Cents }
import ./weekend

// What the shop pays in a month without being billed beforehand. Every month has these days.
pub data Routine {
  payday: Payday,
  second_payday: Int,
  withdrawal: Cents,
  withdrawal_day: Int,
  landlord: Text,
} where payday.date.day < second_payday <= 28 and payday.date.day < withdrawal_day <= 28

pub fn Routine.paydays(self) -> List<Int> { [@payday.date.day, @second_payday] }

pub type Item =
  | rent
  | wages
  | withdrawal
  | bill(Bill)
  | chased(reference: Text)
  | expected(reference: Text, usual_lateness: Int)
  | takings(like: Month)

// A payment, which is negative, or a receipt. The takings' day is the last, when they've all come.
// `moved_from` is the Saturday or Sunday that it was moved off, which may be before a bill's delay.
pub data Line { day: Int, who: Text, item: Item, amount: Cents, moved_from: Int? = none }

// This is none unless the line is an invoice or a bill.
pub fn Line.reference(self) -> Text? {
  match @item {
    :bill(bill) => bill.reference
    :chased(reference) | :expected(reference, _) => reference
    :rent | :wages | :withdrawal | :takings(_) => none
  }
}

// `pushed` has the bills that the plan puts off past the month, and `balances[0]` is the 1st's.
pub data Forecast {
  month: Month,
  opening: Cents,
  lines: List<Line>,
  pushed: List<Line>,
  balances: List<Cents>,
} where balances.size > 0

// What the owner's rules make of the cash at the end of `day`, with no list of lines.
pub spec fn cash_on(
  day: Int,
  last_day: Int,
  known: Prospects,
  routine: Routine,
  plan: Plan,
  is_expecting: Bool,
) -> Int {
  expected = known.receipts.sum(receipt => if receipt.day <= day { receipt.debt.unpaid } else { 0 })
    + (known.takings.total * day).floor_div(last_day)
  known.cash
    + meaning.total_ticked(known.overdue, plan)
    + (if is_expecting { expected } else { 0 })
    - routine_by(day, routine, plan)
    - meaning.bills_paid_by(known.bills, plan, day)
}

spec fn routine_by(day: Int, routine: Routine, plan: Plan) -> Int {
  routine.payday.rent
    + (if routine.payday.date.day <= day { routine.payday.wages } else { 0 })
    + (if routine.second_payday <= day { routine.payday.wages } else { 0 })
    + (if routine.withdrawal_day <= day and not plan.skips_withdrawal {
      routine.withdrawal
    } else {
      0
    })
}

// How much of a line has been paid or received by the end of `day`.
spec fn arrived(line: Line, day: Int, last_day: Int) -> Int {
  if line.item is :takings(_) { return (line.amount * day).floor_div(last_day) }
  if line.day <= day { line.amount } else { 0 }
}

spec fn moved(lines: [Line], day: Int, last_day: Int) -> Int {
  lines.sum(line => arrived(line, day, last_day))
}

spec fn is_bill(line: Line) -> Bool { line.item is :bill(_) }

spec fn keeps_off_weekends(line: Line, month: Month) -> Bool {
  line.item is not :bill(_) | :expected(_, _) or weekend.weekday(month, line.day) < weekend.saturday
}

pub fn build(known: Prospects, routine: Routine, plan: Plan, is_expecting: Bool) -> Forecast {
  spec days = result.balances.size
  claim days == last_day_of(known.month).day and result.opening == known.cash
  claim every at, balance in result.balances {
    balance == cash_on(at + 1, days, known, routine, plan, is_expecting)
  }

  // The opening balance and the month's lines come to the closing balance, to the cent.
  claim result.opening + result.lines.sum(line => line.amount) == result.balances[days - 1]
  claim every line in result.lines { 1 <= line.day <= days }
  claim every i in 1..result.lines.size { result.lines[i - 1].day <= result.lines[i].day }

  // Each bill is there once, for all that's unpaid, either in the month or pushed past it.
  claim is_permutation(
    result.lines.filter(is_bill) + result.pushed,
    known.bills.map(bill => bill_line(bill, plan)),
  )
  claim every line in result.pushed { line.day > days }
  claim result.pushed.sum(line => -line.amount)
    == known.bills.sum(bill => bill.unpaid) - meaning.bills_paid_by(known.bills, plan, days)

  // No bill or expected invoice lands on a weekend, under any plan.
  claim every line in result.lines { keeps_off_weekends(line, known.month) }
  claim every line in result.pushed { keeps_off_weekends(line, known.month) }

  last_day = last_day_of(known.month).day
  by_date = month_lines(known, routine, plan, is_expecting, last_day).sorted_by(line => line.day)
  pushed = known.bills.map(bill => bill_line(bill, plan)).filter(line => line.day > last_day)

  // All of every line has arrived by the last day, so the lines come to the closing balance.
  prove every line in by_date { arrived(line, last_day, last_day) == line.amount }

  // Each bill is either pushed past the month or paid in it.
  prove pushed.sum(line => -line.amount) + meaning.bills_paid_by(known.bills, plan, last_day)
    == known.bills.sum(bill => bill.unpaid)
  Forecast {
    month: known.month,
    opening: known.cash,
    balances: List.filled_by(last_day, i => known.cash + moved_by(by_date, i + 1, last_day)),
    lines: by_date,
    pushed: pushed.sorted_by(line => line.day),
  }
}

fn month_lines(
  known: Prospects,
  routine: Routine,
  plan: Plan,
  is_expecting: Bool,
  last_day: Int,
) -> List<Line> {
  require 28 <= last_day <= 31
  claim every line in result { keeps_off_weekends(line, known.month) }
  claim every line in result { 1 <= line.day <= last_day }
  claim every day in 1..=last_day {
    known.cash + moved(result, day, last_day)
      == cash_on(day, last_day, known, routine, plan, is_expecting)
  }

  claim result.filter(is_bill)
    == known.bills.map(bill => bill_line(bill, plan)).filter(line => line.day <= last_day)

  expected: List<Line> = if is_expecting { expected_lines(known, last_day) } else { [] }
  (usual, chased) = (routine_lines(routine, plan), chased_lines(known, plan))
  bills = bill_lines(known.bills, plan, last_day)
  usual + bills + chased + expected
}

fn bill_lines(bills: [Bill], plan: Plan, last_day: Int) -> List<Line> {
  claim every line in result { 1 <= line.day <= last_day and line.item is :bill(_) }
  claim every day in 1..=last_day {
    moved(result, day, last_day) == -meaning.bills_paid_by(bills, plan, day)
  }

  bills.map(bill => bill_line(bill, plan)).filter(line => line.day <= last_day)
}

fn routine_lines(routine: Routine, plan: Plan) -> List<Line> {
  claim every line in result {
    1 <= line.day <= 28 and line.item is :rent | :wages | :withdrawal
  }

  claim every day in 1..=31 {
    every last_day in 28..=31 {
      moved(result, day, last_day) == -routine_by(day, routine, plan)
    }
  }

  payday = routine.payday
  var lines: List<Line> = [
    Line { day: 1, who: routine.landlord, item: :rent, amount: -payday.rent },
    Line { day: payday.date.day, who: "Staff", item: :wages, amount: -payday.wages },
    Line { day: routine.second_payday, who: "Staff", item: :wages, amount: -payday.wages },
  ]
  if not plan.skips_withdrawal {
    day = routine.withdrawal_day
    lines.push(Line { day, who: "The owner", item: :withdrawal, amount: -routine.withdrawal })
  }

  lines
}

fn bill_line(bill: Bill, plan: Plan) -> Line {
  claim result.item == :bill(bill) and result.amount == -bill.unpaid
  claim result.day == plan.day_for(bill)
  claim if weekend.weekday(bill.month, bill.day) < weekend.saturday {
    keeps_off_weekends(result, bill.month)
  }

  (day, put_off_to) = (plan.day_for(bill), bill.day + plan.days_put_off(bill))
  moved_from = left_behind(put_off_to, day) else left_behind(bill.due_day, bill.day)
  Line { day, who: bill.supplier, item: :bill(bill), amount: -bill.unpaid, moved_from }
}

// This is none if it wasn't moved.
fn left_behind(from: Int, to: Int) -> Int? {
  if from < to { from } else { none }
}

fn chased_lines(known: Prospects, plan: Plan) -> List<Line> {
  claim every line in result { line.day == 1 and line.item is :chased(_) }
  claim every day in 1..=31 {
    every last_day in 28..=31 {
      moved(result, day, last_day) == meaning.total_ticked(known.overdue, plan)
    }
  }

  plan.ticked(known.overdue).map(debt => Line {
    day: 1,
    who: debt.customer,
    item: :chased(debt.reference),
    amount: debt.unpaid,
  })
}

fn expected_lines(known: Prospects, last_day: Int) -> List<Line> {
  require last_day >= 1
  claim every line in result { keeps_off_weekends(line, known.month) }
  claim every line in result { 1 <= line.day <= last_day and line.item is not :bill(_) }
  claim every day in 1..=last_day {
    moved(result, day, last_day)
      == known.receipts.sum(receipt => if receipt.day <= day { receipt.debt.unpaid } else { 0 })
        + (known.takings.total * day).floor_div(last_day)
  }

  takings = known.takings
  known.receipts.filter(receipt => receipt.day <= last_day).map(receipt_line) + [
    Line {
      day: last_day,
      who: takings.counter,
      item: :takings(takings.like),
      amount: takings.total,
    },
  ]
}

fn receipt_line(receipt: Receipt) -> Line {
  debt = receipt.debt
  item = Item.expected(debt.reference, receipt.usual_lateness)
  moved_from = left_behind(receipt.likely_day, receipt.day)
  Line { day: receipt.day, who: debt.customer, item, amount: debt.unpaid, moved_from }
}

// What has come in, less what has gone out, by the end of `day`.
fn moved_by(lines: [Line], day: Int, last_day: Int) -> Cents {
  claim result == moved(lines, day, last_day)

  lines.sum(line => if line.item is :takings(_) {
    (line.amount * day).floor_div(last_day)
  } else if line.day <= day {
    line.amount
  } else {
    0
  })
}

pub fn Forecast.last_day(self) -> Int { @balances.size }

pub fn Forecast.balance_on(self, day: Int) -> Cents { @balances[day - 1] }

pub fn Forecast.closing(self) -> Cents { @balance_on(@last_day()) }

pub fn Forecast.pushed_total(self) -> Cents { -@pushed.sum(line => line.amount) }

pub fn Forecast.first_day_below_zero(self) -> Int? {
  claim match result {
    some(day) => @balances[day - 1] < 0 and @balances[..day - 1].all(balance => balance >= 0)
    none => @balances.all(balance => balance >= 0)
  }

  @balances.find_where(balance => balance < 0).map(at => at + 1)
}

// The earliest, if several are equally low.
pub fn Forecast.lowest_day(self) -> Int {
  claim 1 <= result <= @balances.size
  claim every balance in @balances { balance >= @balances[result - 1] }
  claim every balance in @balances[..result - 1] { balance > @balances[result - 1] }

  var lowest = 0
  for at, balance in @balances {
    if balance < @balances[lowest] { lowest = at }
  }

  lowest + 1
}
