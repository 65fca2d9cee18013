// What a set of books is made of. Each record keeps its whole life together: when it was written,
// when it was paid and, for a purchase, when it was used up.
import time { Date }
import ./meaning
import ./period { Period }

pub type Cents = Int

pub table Account | title: Str {
  checking        | "Checking"
  savings         | "Savings"
  till            | "Till"
}

// Money that came into an account for a sale, or left one for a purchase.
pub data Payment { date: Date, amount: Cents, account: Account }

// The part of a purchase's price that became a cost on some day, as goods sold or equipment wore.
pub data Use { date: Date, amount: Cents }

pub data Sale { customer: Text, product: Text, due: Date, payments: List<Payment> }

// A running cost, such as rent, is used up on the day of its bill.
pub type Bought = stock(product: Text, uses: List<Use>) | equipment(uses: List<Use>) | running_cost

pub data Purchase { supplier: Text, bought: Bought, due: Date, payments: List<Payment> }

pub type Kind =
  | sale(Sale)
  | purchase(Purchase)
  | wages(from: Account)
  | withdrawal(from: Account)
  | transfer(from: Account, to: Account)

pub data Record { reference: Text, date: Date, note: Text, total: Cents, kind: Kind }

pub fn paid_during(payments: [Payment], period: Period) -> Cents {
  claim result == meaning.paid(payments, period.end) - meaning.paid(payments, period.start)

  payments.sum(payment => if period.has(payment.date) { payment.amount } else { 0 })
}

pub fn used_during(uses: [Use], period: Period) -> Cents {
  claim result == meaning.used(uses, period.end) - meaning.used(uses, period.start)

  uses.sum(use => if period.has(use.date) { use.amount } else { 0 })
}

pub fn Record.total_during(self, period: Period) -> Cents {
  if period.has(@date) { @total } else { 0 }
}
