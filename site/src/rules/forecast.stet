// The cash at the end of each day of the month after a period. Days are numbered from its 1st.
import ./payroll { Payday }
import ./period { Month, day_in }
import ./plan { Plan }
import ./prospects { Bill, Prospects, Receipt }
import ./records { Cents }

// What the shop pays in a month without being billed beforehand. Every month has these days.
pub data Routine {
  payday: Payday,
  second_payday: Int,
  withdrawal: Cents,
  withdrawal_day: Int,
  landlord: Text,
} where payday.date.day < second_payday <= 28 and payday.date.day < withdrawal_day <= 28

pub fn Routine.paydays(self) -> List<Int> { [@payday.date.day, @second_payday] }

pub type Item =
  | rent
  | wages
  | withdrawal
  | bill(Bill)
  | chased(reference: Text)
  | expected(reference: Text, usual_lateness: Int)
  | takings(like: Month)

// A payment, which is negative, or a receipt. The takings' day is the last, when they've all come.
pub data Line { day: Int, who: Text, item: Item, amount: Cents }

// This is none unless the line is an invoice or a bill.
pub fn Line.reference(self) -> Text? {
  match @item {
    :bill(bill) => bill.reference
    :chased(reference) | :expected(reference, _) => reference
    :rent | :wages | :withdrawal | :takings(_) => none
  }
}

// `pushed` has the bills that the plan puts off past the month, and `balances[0]` is the 1st's.
pub data Forecast {
  month: Month,
  opening: Cents,
  lines: List<Line>,
  pushed: List<Line>,
  balances: List<Cents>,
} where balances.size > 0

pub fn build(known: Prospects, routine: Routine, plan: Plan, is_expecting: Bool) -> Forecast {
  last_day = day_in(known.month, 31).day
  expected: List<Line> = if is_expecting { expected_lines(known, last_day) } else { [] }
  bills = known.bills.map(bill => bill_line(bill, plan))
  lines = routine_lines(routine, plan)
    + bills.filter(line => line.day <= last_day)
    + chased_lines(known, plan)
    + expected
  by_date = lines.sorted_by(line => line.day)
  Forecast {
    month: known.month,
    opening: known.cash,
    lines: by_date,
    pushed: bills.filter(line => line.day > last_day).sorted_by(line => line.day),
    balances: List.filled_by(last_day, i => known.cash + moved_by(by_date, i + 1, last_day)),
  }
}

fn routine_lines(routine: Routine, plan: Plan) -> List<Line> {
  payday = routine.payday
  var lines: List<Line> = [
    Line { day: 1, who: routine.landlord, item: :rent, amount: -payday.rent },
    Line { day: payday.date.day, who: "Staff", item: :wages, amount: -payday.wages },
    Line { day: routine.second_payday, who: "Staff", item: :wages, amount: -payday.wages },
  ]
  if not plan.skips_withdrawal {
    day = routine.withdrawal_day
    lines.push(Line { day, who: "The owner", item: :withdrawal, amount: -routine.withdrawal })
  }

  lines
}

fn bill_line(bill: Bill, plan: Plan) -> Line {
  Line { day: plan.day_for(bill), who: bill.supplier, item: :bill(bill), amount: -bill.unpaid }
}

fn chased_lines(known: Prospects, plan: Plan) -> List<Line> {
  known.overdue.filter(debt => plan.chased.has(debt.reference)).map(debt => Line {
    day: 1,
    who: debt.customer,
    item: :chased(debt.reference),
    amount: debt.unpaid,
  })
}

fn expected_lines(known: Prospects, last_day: Int) -> List<Line> {
  takings = known.takings
  known.receipts.filter(receipt => receipt.day <= last_day).map(receipt_line) + [
    Line {
      day: last_day,
      who: takings.counter,
      item: :takings(takings.like),
      amount: takings.total,
    },
  ]
}

fn receipt_line(receipt: Receipt) -> Line {
  debt = receipt.debt
  item = Item.expected(debt.reference, receipt.usual_lateness)
  Line { day: receipt.day, who: debt.customer, item, amount: debt.unpaid }
}

// What has come in, less what has gone out, by the end of `day`.
fn moved_by(lines: [Line], day: Int, last_day: Int) -> Cents {
  lines.sum(line => if line.item is :takings(_) {
    (line.amount * day).floor_div(last_day)
  } else if line.day <= day {
    line.amount
  } else {
    0
  })
}

pub fn Forecast.last_day(self) -> Int { @balances.size }

pub fn Forecast.balance_on(self, day: Int) -> Cents { @balances[day - 1] }

pub fn Forecast.closing(self) -> Cents { @balance_on(@last_day()) }

pub fn Forecast.pushed_total(self) -> Cents { -@pushed.sum(line => line.amount) }

pub fn Forecast.first_day_below_zero(self) -> Int? {
  @balances.find_where(balance => balance < 0).map(at => at + 1)
}

// The earliest, if several are equally low.
pub fn Forecast.lowest_day(self) -> Int {
  var lowest = 0
  for at, balance in @balances {
    if balance < @balances[lowest] { lowest = at }
  }

  lowest + 1
}
