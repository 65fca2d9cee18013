import ./examples { months, tiny_books }

test "January's profit is all in an unpaid invoice, and its stock hasn't been paid for" {
  bridge = build(tiny_books(), months(1, 1))
  expect bridge == Bridge { profit: 300_01, invoices: -500_01, stock: -400_00, bills: 600_00 }
  expect bridge.landing() == 0
}

test "February passes through every step" {
  bridge = build(tiny_books(), months(2, 2))
  expect bridge == Bridge {
    profit: 205_00,
    invoices: 210_00,
    stock: 150_00,
    bills: -380_00,
    equipment: -690_00,
    withdrawals: -25_00,
  }

  expect bridge.landing() == -530_00
}

test "an invoice drops out of the gap once the months take in its last payment" {
  expect build(tiny_books(), months(1, 2)).invoices == -290_01
  expect build(tiny_books(), months(1, 3)).invoices == -90_00
}

expect build(tiny_books(), months(4, 12)) == Bridge {}
