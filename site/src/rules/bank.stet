// The balances, as the bank would add them up. Nothing here knows about profit or the bridge, which
// is what makes it worth proving that the bridge lands on them.
import ./meaning
import ./period { Month, Period }
import ./records { Account, Cents, Payment, Record }

// `opening_cash` is what the checking account held before the first record.
pub data Books { opening_cash: Cents, records: List<Record> }

// What an account held as `month` began.
pub fn Books.balance(self, account: Account, month: Month) -> Cents {
  claim result == @opening(account) + meaning.total_in_account(@records, account, month)

  @opening(account) + @records.sum(record => banked(record, account, month))
}

fn Books.opening(self, account: Account) -> Cents {
  if account == :checking { @opening_cash } else { 0 }
}

// What all of the shop's accounts held as `month` began.
pub fn Books.cash(self, month: Month) -> Cents {
  // The opening cash is counted once. The bridge wouldn't notice, but the payroll check would.
  claim result == @opening_cash + meaning.total_held(@records, month)

  @balance(:checking, month) + @balance(:savings, month) + @balance(:till, month)
}

// What a record had put into an account, less what it had taken out, before `month`.
fn banked(record: Record, account: Account, month: Month) -> Cents {
  claim result == meaning.in_account(record, account, month)

  so_far = Period.before(month)
  total = record.total_during(so_far)
  match record.kind {
    :sale(sale) => passed_through(sale.payments, account, so_far)
    :purchase(purchase) => -passed_through(purchase.payments, account, so_far)
    :wages(from) | :withdrawal(from) => if from == account { -total } else { 0 }
    :transfer(from, to) => {
      arrived = if to == account { total } else { 0 }
      left = if from == account { total } else { 0 }
      arrived - left
    }
  }
}

fn passed_through(payments: [Payment], account: Account, period: Period) -> Cents {
  payments.sum(payment => {
    if payment.account == account and period.has(payment.date) { payment.amount } else { 0 }
  })
}
