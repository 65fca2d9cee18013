import ../rules/bridge
import ../rules/records { Account, Record }
import ./cast { Product }

test "the last quarter is the shop's best, and leaves too little for payroll" {
  books = write_books()
  best = bridge.build(books, best_quarter)
  for start in span.start..best_quarter.start {
    expect bridge.build(books, Period { start, end: start + 3 }).profit < best.profit
  }

  expect best.landing() < 0
  expect books.cash(span.end) < trading.first_payday(span.end).wages
}

test "no account is overdrawn at the end of a month, and only the last ends with less than the wages" {
  books = write_books()
  for month in span.start..=span.end {
    expect Account.all.all(account => books.balance(account, month) >= 0)
    expect month == span.end or books.cash(month) >= trading.first_payday(month).wages
  }
}

test "nothing is overpaid, used more than once, or paid before it's written" {
  for record in write_books().records {
    payments = match record.kind {
      :sale(sale) => sale.payments
      :purchase(purchase) => purchase.payments
      else => continue
    }

    expect payments.sum(payment => payment.amount) <= record.total
    expect payments.all(
      payment => payment.amount > 0 and record.date <= payment.date <= on(2026, 12, 31)
    )
    if record.kind is :purchase(purchase)
        and purchase.bought is :stock(_, uses) | :equipment(uses) {
      expect uses.sum(use => use.amount) <= record.total
      expect uses.all(use => use.amount > 0 and record.date <= use.date <= on(2026, 12, 31))
    }
  }
}

test "each record has its own reference" {
  records = write_books().records
  expect Set.of(records.map(record => record.reference)).size == records.size
}

test "the bridge lands for each of the 300 runs of months that can be brushed" {
  books = write_books()
  cash = List.filled_by(span.length() + 1, i => books.cash(span.start + i))
  for first in 0..span.length() {
    for end in first + 1..=span.length() {
      period = Period { start: span.start + first, end: span.start + end }
      expect bridge.build(books, period).landing() == cash[end] - cash[first]
    }
  }
}

// A record's note ends with how many of the goods it's for.
fn units(record: Record) -> Int {
  (record.note.cut_text(" × ").1 else "").to_int() else panic("it's for goods")
}

// The ledger takes each purchase's uses as given, so this works them out again from the sales.
test "each unit that's sold uses up the oldest one on the shelf, on that day and at its cost" {
  records = write_books().records
  for product in Product.all {
    // The day that each unit was sold, in order.
    var sold = List<Date>()
    for record in records {
      if record.kind is :sale(sale) and sale.product == product.title {
        sold.grow_by(units(record), record.date)
      }
    }

    var used = List<Date>()
    for record in records {
      :purchase(purchase) = record.kind else continue
      :stock(title, uses) = purchase.bought else continue
      if title != product.title { continue }
      expect record.total == units(record) * product.cost
      expect uses.sum(use => use.amount) == min(units(record), sold.size - used.size) * product.cost
      for use in uses { used.grow_by(use.amount / product.cost, use.date) }
    }

    expect not sold.is_empty() and used == sold
  }
}
