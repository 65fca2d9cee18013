// Two years of made-up books for Quince & Copper, a kitchen shop. They come from a fixed seed, so
// they're the same at each visit.
import random
import time { Date }
import ../rules/bank { Books }
import ../rules/period { Month, Period, day_in, last_day_of, month_of }
import ./clerk { Clerk, Order }
import ./trading { trade_order }

pub const name = "Quince & Copper"

// The months that the page shows.
pub const span = Period { start: 2025 * 12, end: 2027 * 12 }

pub const best_quarter = Period { start: span.end - 3, end: span.end }

// The books begin a little earlier, so that the first month shown has stock and debts to start
// with.
const first_month = span.start - 4

pub fn write_books() -> Books {
  var clerk = Clerk(last_day_of(span.last())), rng = random.new(7)
  for month in first_month..span.end {
    counter = trading.counter_sales(edit rng, month)
    special = big_orders().filter(order => month_of(order.date) == month)
    orders =
      (trading.trade_sales(edit rng, month) + special + counter).sorted_by(order => order.date)
    trading.restock(edit clerk, month, orders)
    for order in orders { clerk.sell(order) }
    trading.pay_running_costs(edit clerk, edit rng, month)
    write_one_offs(edit clerk, month)
    pay_the_owner(edit clerk, month)
    trading.bank_takings(
      edit clerk,
      month,
      counter.sum(order => order.units * order.price) - till_spare,
    )
  }

  Books { opening_cash: 38_500_00, records: clerk.records_by_date() }
}

// What's left in the till each month when the takings are banked.
const till_spare = 20_00

// The hotel refits its kitchen and dining room, and is in no hurry to pay.
fn big_orders() -> List<Order> {
  [
    trade_order(on(2025, 5, 9), :caterer, :glassware, 620, [(47, 100)]),
    trade_order(on(2025, 11, 14), :hotel, :linen, 340, [(66, 100)]),
    trade_order(on(2025, 12, 4), :school, :knives, 70, [(40, 100)]),
    trade_order(on(2026, 10, 13), :hotel, :copper, 64, [(45, 30)]),
    trade_order(on(2026, 11, 6), :hotel, :stoneware, 540, []),
    trade_order(on(2026, 11, 19), :caterer, :glassware, 450, [(20, 25)]),
    trade_order(on(2026, 12, 8), :hotel, :linen, 210, []),
  ]
}

fn write_one_offs(edit clerk: Clerk, month: Month) {
  match (month / 12, month % 12 + 1) {
    (2024, 9) =>
      clerk.buy_equipment(day_in(month, 5), "Stout Shopfitters", "Shelving and counter", 8_940_00)
    (2025, 6) =>
      clerk.buy_equipment(day_in(month, 11), "Heron Blade Co.", "Sharpening wheel", 3_275_50)
    (2025, 8) => clerk.buy_stock(day_in(month, 18), :iron, 140)
    (2026, 3) =>
      clerk.buy_equipment(day_in(month, 16), "Stout Shopfitters", "Demonstration kitchen", 6_480_00)
    (2026, 10) => {
      clerk.buy_equipment(day_in(month, 20), "Northside Motors", "Delivery van", 18_650_00)
      clerk.write(
        "MOVE",
        day_in(month, 26),
        "Savings toward the van",
        9_000_00,
        :transfer(:savings, :checking),
      )
    }
    (2026, 12) => {
      clerk.buy_stock(day_in(month, 4), :copper, 165)
      clerk.buy_stock(day_in(month, 10), :knives, 180)
      clerk.write(
        "DRAW",
        day_in(month, 18),
        "Year-end withdrawal",
        6_000_00,
        :withdrawal(:checking),
      )
      clerk.write(
        "MOVE",
        day_in(month, 15),
        "Savings to cover wages",
        3_000_00,
        :transfer(:savings, :checking),
      )
    }
    else => {}
  }
}

fn pay_the_owner(edit clerk: Clerk, month: Month) {
  date = day_in(month, trading.withdrawal_day)
  clerk.write("DRAW", date, "Monthly withdrawal", trading.withdrawal, :withdrawal(:checking))
  if month < month_of(on(2026, 10, 1)) {
    clerk.write(
      "MOVE",
      day_in(month, 26),
      "Put by for a rainy day",
      500_00,
      :transfer(:checking, :savings),
    )
  }
}

fn on(year: Int, month: Int, day: Int) -> Date {
  Date.of(year, month, day) else panic("there's no such day")
}
