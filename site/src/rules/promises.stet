// The promises that compare two sets of books, or two parts of the page. They're proved for any
// records and any months, and none of this is built into the page.
import ./bank { Books }
import ./bridge { Bridge, build, steps }
import ./forecast { Routine }
import ./meaning
import ./payroll { Outlook }
import ./period { Period, month_of }
import ./plan { Plan }
import ./prospects
import ./records { Account, Cents, Sale }
import ./statements { draw_up, for_account }

// Whether `having` is `without` with one more record, which is at `at`.
pub spec fn adds_one(without: Books, having: Books, at: Size) -> Bool {
  at < having.records.size and without.records == having.records.without(at)
}

// An invoice that's raised and paid within the months adds to profit, and to no step of the gap,
// however many payments it took and whichever accounts they went to.
pub proof fn a_settled_invoice_leaves_no_gap(
  without: Books,
  having: Books,
  at: Size,
  sale: Sale,
  period: Period,
) {
  require adds_one(without, having, at)
  require having.records[at].kind == :sale(sale) and period.has(having.records[at].date)
  require every payment in sale.payments { period.has(payment.date) }
  require sale.payments.sum(payment => payment.amount) == having.records[at].total

  spec (before, after) = (build(without, period), build(having, period))
  claim after.profit == before.profit + having.records[at].total
  claim after == Bridge { ..before, profit: after.profit }
}

// Wherever a transfer is put in the books, no figure of any bridge changes.
pub proof fn a_transfer_changes_nothing(without: Books, having: Books, at: Size, period: Period) {
  require adds_one(without, having, at) and having.records[at].kind is :transfer(_, _)
  claim build(having, period) == build(without, period)
}

// What the owner takes out never makes the shop look less profitable.
pub proof fn a_withdrawal_is_not_a_cost(without: Books, having: Books, at: Size, period: Period) {
  require adds_one(without, having, at) and having.records[at].kind is :withdrawal(_)
  claim build(having, period).profit == build(without, period).profit
}

// In the table of accounts, a transfer never shows as money in or out of any account.
pub fn a_transfer_is_never_in_or_out(
  without: Books,
  having: Books,
  at: Size,
  account: Account,
  period: Period,
) -> Bool {
  proved require adds_one(without, having, at) and having.records[at].kind is :transfer(_, _)
  claim result

  for_account(having, account, period).outside == for_account(without, account, period).outside
}

// The table's "In less out" for all accounts is where the bridge lands.
pub fn the_accounts_agree_with_the_bridge(books: Books, period: Period) -> Bool {
  claim result

  draw_up(books, period).together.outside == build(books, period).landing()
}

// A record's own bridge lists `steps`, so one that was missing there would hide part of its gap.
pub fn the_steps_make_up_the_gap(own: Bridge) -> Bool {
  claim result

  steps.sum(step => own.amount(step)) == own.gap()
}

// What the page says of the first payday. `outlook` is the payroll check's, and the balances are
// the look-ahead's, with expected money off.
data FirstPayday { outlook: Outlook, opening: Cents, closing: Cents }

fn first_payday(
  books: Books,
  period: Period,
  counter: Str,
  routine: Routine,
  plan: Plan,
) -> FirstPayday {
  proved require month_of(routine.payday.date) == period.end

  (known, payday) = (prospects.after(books, period, counter), routine.payday)
  needed = payroll.needed_by(payday, books.records, period)
  ahead = forecast.build(known, routine, plan, false)
  FirstPayday {
    outlook: payroll.outlook(known, payday, needed, plan),
    opening: ahead.opening,
    closing: ahead.balance_on(payday.date.day),
  }
}

// With expected money off, the first payday ends at just what payroll's verdict calls spare or
// short.
pub fn the_look_ahead_agrees_with_payroll(
  books: Books,
  period: Period,
  counter: Str,
  routine: Routine,
  plan: Plan,
) -> Bool {
  proved require month_of(routine.payday.date) == period.end
  claim result

  payday = first_payday(books, period, counter, routine, plan)
  match payday.outlook.verdict {
    :covered(spare) => payday.closing == spare
    :short(lacking) => payday.closing == -lacking
  }
}

// An owner who's told that payroll is covered, and moves any money that's named, never ends payday
// with Checking overdrawn. She moves no more than it takes, nor than the other two accounts hold.
pub fn checking_lasts_through_payday(
  books: Books,
  period: Period,
  counter: Str,
  routine: Routine,
  plan: Plan,
) -> Bool {
  proved require month_of(routine.payday.date) == period.end
  claim result

  // All that the look-ahead pays or collects by then goes through Checking.
  payday = first_payday(books, period, counter, routine, plan)
  left = books.balance(:checking, period.end) + payday.closing - payday.opening
  elsewhere = books.balance(:savings, period.end) + books.balance(:till, period.end)
  match payday.outlook.to_move {
    some(amount) => left + amount == 0 and 0 < amount <= elsewhere
    none => left >= 0 or payday.outlook.verdict is :short(_)
  }
}

// Putting off bills makes no money. The month closes higher by just the total that's shown as
// pushed past it, and no day ends lower.
pub fn putting_off_only_moves_money(
  books: Books,
  period: Period,
  counter: Str,
  routine: Routine,
  plan: Plan,
  is_expecting: Bool,
  day: Int,
) -> Bool {
  claim result

  (known, no_delays) = (prospects.after(books, period, counter), Plan { ..plan, delays: Map() })
  put_off = forecast.build(known, routine, plan, is_expecting)
  on_time = forecast.build(known, routine, no_delays, is_expecting)

  // The two differ only in the bills that are paid by each day. With no delays, that's all of them
  // by the month's end, so what the plan leaves unpaid is what it pushes past.
  spec last = put_off.balances.size
  prove every bill in known.bills { no_delays.day_for(bill) == bill.day <= last }
  prove meaning.bills_paid_by(known.bills, no_delays, last) == known.bills.sum(bill => bill.unpaid)

  // A delay never has a bill paid sooner, so no day ends lower.
  prove meaning.bills_paid_by(known.bills, plan, day)
    <= meaning.bills_paid_by(known.bills, no_delays, day)
  put_off.closing() == on_time.closing() + put_off.pushed_total()
    and put_off.balance_on(day) >= on_time.balance_on(day)
}
