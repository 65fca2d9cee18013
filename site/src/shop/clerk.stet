// Writes up the made-up books. It numbers each record, and keeps track of which purchase the goods
// on the shelves came from, so that each sale uses up the oldest first.
import time { Date }
import ../rules/period { last_day_of, month_of }
import ../rules/records { Account, Bought, Cents, Kind, Payment, Purchase, Record, Sale, Use }
import ./cast { Product }

// What's left of one purchase of stock. `record` is its position among the records.
type Lot { record: Int, product: Product, units: Int }

// The books are written up to `today`, so whatever would be paid or used later is left out.
pub type Clerk {
  today: Date,
  records: List<Record> = [],
  lots: List<Lot> = [],
  last_numbers: Map<Text, Int> = Map(),
}

pub fn Clerk.new(today: Date) -> Clerk { Clerk { today } }

pub fn Clerk.records_by_date(self) -> List<Record> { @records.sorted_by(record => record.date) }

pub fn Clerk.write(edit self, prefix: Str, date: Date, note: Str, total: Cents, take kind: Kind) {
  edit number = @last_numbers.get_or_insert(prefix, 1000)
  number += 1
  @records.push(Record { reference: "{prefix}-{number}", date, note, total, kind })
}

pub fn Clerk.units_in_stock(self, product: Product) -> Int {
  @lots.sum(lot => if lot.product == product { lot.units } else { 0 })
}

pub fn Clerk.buy_stock(edit self, date: Date, product: Product, units: Int) {
  @lots.push(Lot { record: @records.size, product, units })
  bought = Bought.stock(product.title, [])
  total = units * product.cost
  @bill(date, product.supplier, goods(product, units), total, bought, product.days_to_pay)
}

// Equipment wears out in equal parts over five years, starting with the month it's bought in.
pub fn Clerk.buy_equipment(edit self, date: Date, supplier: Str, note: Str, total: Cents) {
  life = 60
  age = min(month_of(@today) - month_of(date) + 1, life)
  uses = List.filled_by(age, month => Use {
    date: last_day_of(month_of(date) + month),
    amount: total * (month + 1) / life - total * month / life,
  })

  @bill(date, supplier, note, total, :equipment(uses), 7)
}

// The shop pays each bill on the day that it's due.
pub fn Clerk.bill(
  edit self,
  date: Date,
  supplier: Str,
  note: Str,
  total: Cents,
  take bought: Bought,
  days_to_pay: Int,
) {
  due = later(date, days_to_pay)
  payments = @made_so_far([Payment { date: due, amount: total, account: :checking }])
  @write("BILL", date, note, total, :purchase(Purchase { supplier, bought, due, payments }))
}

// Goods that go to a customer. Each of `installments` is a number of days until a payment, and the
// percentage of the total that has been paid once it's made.
pub data Order {
  date: Date,
  customer: Text,
  product: Product,
  units: Int,
  price: Cents,
  terms: Int,
  installments: List<(Int, Int)>,
  account: Account = :checking,
}

pub fn Clerk.sell(edit self, order: Order) {
  @take_from_stock(order.date, order.product, order.units)
  total = order.units * order.price
  sale = Sale {
    customer: order.customer,
    product: order.product.title,
    due: later(order.date, order.terms),
    payments: @made_so_far(payments_for(order, total)),
  }

  prefix = if order.account == :till { "TILL" } else { "INV" }
  @write(prefix, order.date, goods(order.product, order.units), total, :sale(sale))
}

fn payments_for(order: Order, total: Cents) -> List<Payment> {
  var payments = List<Payment>()
  for (days, percent) in order.installments {
    amount = total * percent / 100 - payments.sum(payment => payment.amount)
    payments.push(Payment { date: later(order.date, days), amount, account: order.account })
  }

  payments
}

fn Clerk.take_from_stock(edit self, date: Date, product: Product, units: Int) {
  var wanted = units
  for edit lot in @lots {
    if lot.product != product or wanted == 0 { continue }
    taken = min(wanted, lot.units)
    lot.units -= taken
    wanted -= taken
    if edit @records[lot.record].kind is :purchase(purchase) {
      if edit purchase.bought is :stock(_, uses) {
        uses.push(Use { date, amount: taken * product.cost })
      }
    }
  }

  if wanted > 0 { panic("the shop sold goods that it didn't have") }
  @lots.retain(lot => lot.units > 0)
}

fn Clerk.made_so_far(self, payments: [Payment]) -> List<Payment> {
  payments.filter(payment => payment.date <= @today)
}

fn goods(product: Product, units: Int) -> Text { "{product.title} × {units}" }

fn later(date: Date, days: Int) -> Date { date.plus_days(days) else panic("it's weeks away") }
