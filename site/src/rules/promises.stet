// The promises that compare two sets of books, or two parts of the page. They're proved for any
// records and any months, and none of this is built into the page.
import ./bank { Books }
import ./bridge { Bridge, build, steps }
import ./period { Period }
import ./records { Account, Sale }
import ./statements { draw_up, for_account }

// Whether `having` is `without` with one more record, which is at `at`.
spec fn adds_one(without: Books, having: Books, at: Size) -> Bool {
  at < having.records.size and without.records == having.records.without(at)
}

// An invoice that's raised and paid within the months adds to profit, and to no step of the gap,
// however many payments it took and whichever accounts they went to.
pub proof fn a_settled_invoice_leaves_no_gap(
  without: Books,
  having: Books,
  at: Size,
  sale: Sale,
  period: Period,
) {
  require adds_one(without, having, at)
  require having.records[at].kind == :sale(sale) and period.has(having.records[at].date)
  require every payment in sale.payments { period.has(payment.date) }
  require sale.payments.sum(payment => payment.amount) == having.records[at].total

  spec (before, after) = (build(without, period), build(having, period))
  claim after.profit == before.profit + having.records[at].total
  claim after == Bridge { ..before, profit: after.profit }
}

// Wherever a transfer is put in the books, no figure of any bridge changes.
pub proof fn a_transfer_changes_nothing(without: Books, having: Books, at: Size, period: Period) {
  require adds_one(without, having, at) and having.records[at].kind is :transfer(_, _)
  claim build(having, period) == build(without, period)
}

// What the owner takes out never makes the shop look less profitable.
pub proof fn a_withdrawal_is_not_a_cost(without: Books, having: Books, at: Size, period: Period) {
  require adds_one(without, having, at) and having.records[at].kind is :withdrawal(_)
  claim build(having, period).profit == build(without, period).profit
}

// In the table of accounts, a transfer never shows as money in or out of any account.
pub fn a_transfer_is_never_in_or_out(
  without: Books,
  having: Books,
  at: Size,
  account: Account,
  period: Period,
) -> Bool {
  proved require adds_one(without, having, at) and having.records[at].kind is :transfer(_, _)
  claim result

  for_account(having, account, period).outside == for_account(without, account, period).outside
}

// The table's "In less out" for all accounts is where the bridge lands.
pub fn the_accounts_agree_with_the_bridge(books: Books, period: Period) -> Bool {
  claim result

  draw_up(books, period).together.outside == build(books, period).landing()
}

// A record's own bridge lists `steps`, so one that was missing there would hide part of its gap.
pub fn the_steps_make_up_the_gap(own: Bridge) -> Bool {
  claim result

  steps.sum(step => own.amount(step)) == own.gap()
}
