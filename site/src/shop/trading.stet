// An ordinary month at the made-up shop.
import random { Rng }
import time { Date }
import ../rules/forecast { Routine }
import ../rules/payroll { Payday }
import ../rules/period { Month, day_in, last_day_of }
import ../rules/records { Cents }
import ./cast { Customer, Product, seasons, trade_percent }
import ./clerk { Clerk, Order }

pub const counter = "Shop counter"

// The counter's takings are written up once a month for each product.
pub fn counter_sales(edit rng: Rng, month: Month) -> List<Order> {
  var orders = List<Order>()
  for product in Product.all {
    orders.push(Order {
      date: last_day_of(month),
      customer: counter,
      product,
      units: expected_units(product, month) * rng.between(88, 112) / 100,
      price: product.price,
      terms: 0,
      installments: [(0, 100)],
      account: :till,
    })
  }

  orders
}

pub fn trade_sales(edit rng: Rng, month: Month) -> List<Order> {
  var orders = List<Order>()
  for customer in Customer.all {
    for _ in 0..rng.between(1, 2) {
      product = Product.all[rng.below(Product.all.size)]
      value = customer.usual_order * busyness(month) / 100 * rng.between(60, 140) / 100
      days = customer.usual_days + rng.between(-6, 9)
      installments: List<(Int, Int)> = if rng.chance(0.2) {
        [(days / 2, 50), (days + 10, 100)]
      } else {
        [(days, 100)]
      }

      date = day_in(month, rng.between(3, 27))
      orders.push(trade_order(date, customer, product, value / product.price + 1, installments))
    }
  }

  orders
}

pub fn trade_order(
  date: Date,
  customer: Customer,
  product: Product,
  units: Int,
  take installments: List<(Int, Int)>,
) -> Order {
  price = product.price * trade_percent / 100
  Order {
    date,
    customer: customer.title,
    product,
    units,
    price,
    terms: customer.terms,
    installments,
  }
}

// Buys enough for this month's orders, and for the counter's next month.
pub fn restock(edit clerk: Clerk, month: Month, orders: [Order]) {
  for product in Product.all {
    ordered = orders.sum(order => if order.product == product { order.units } else { 0 })
    lacking = ordered + expected_units(product, month + 1) - clerk.units_in_stock(product)
    if lacking > 0 {
      clerk.buy_stock(day_in(month, 2), product, lacking.ceil_div(5) * 5)
    }
  }
}

pub fn pay_running_costs(edit clerk: Clerk, edit rng: Rng, month: Month) {
  clerk.bill(day_in(month, 1), landlord, "Rent", rent, :running_cost, 0)
  power = rng.between(480_00, 790_00)
  clerk.bill(day_in(month, 24), "City Power & Water", "Utilities", power, :running_cost, 21)
  advertising = rng.between(500_00, 900_00) * busyness(month) / 100
  clerk.bill(day_in(month, 12), "Paper Kite Studio", "Advertising", advertising, :running_cost, 30)
  for day in paydays {
    clerk.write("PAY", day_in(month, day), "Payroll", wages(month), :wages(:checking))
  }
}

const landlord = "Market Row Estates"
const rent = 3_850_00
const paydays = [2, 17]
pub const withdrawal = 4_500_00
pub const withdrawal_day = 25

pub fn first_payday(month: Month) -> Payday {
  Payday { date: day_in(month, paydays[0]), wages: wages(month), rent }
}

pub fn routine(month: Month) -> Routine {
  Routine {
    payday: first_payday(month),
    second_payday: paydays[1],
    withdrawal,
    withdrawal_day,
    landlord,
  }
}

// The shop's second year brought a raise, and its last autumn another pair of hands.
fn wages(month: Month) -> Cents {
  if month >= 2026 * 12 + 9 { 7_284_60 } else if month >= 2026 * 12 { 5_462_15 } else { 4_918_40 }
}

pub fn bank_takings(edit clerk: Clerk, month: Month, takings: Cents) {
  clerk.write("MOVE", last_day_of(month), "Takings banked", takings, :transfer(:till, :checking))
}

fn expected_units(product: Product, month: Month) -> Int { product.monthly * busyness(month) / 100 }

// Trade follows the seasons, and grows by about 1% a month.
fn busyness(month: Month) -> Int { seasons[month % 12] * (100 + month - 2025 * 12) / 100 }
