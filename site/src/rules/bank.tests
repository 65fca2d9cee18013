import ./examples { months, tiny_books }

test "a transfer moves money between accounts, and leaves their total alone" {
  (books, month) = (tiny_books(), months(1, 1).end)
  expect Account.all.map(account => books.balance(account, month)) == [200_00, 800_00, 0]
  expect books.cash(month) == 1_000_00
}

test "each payment lands in its own account" {
  (books, month) = (tiny_books(), months(2, 2).end)
  expect Account.all.map(account => books.balance(account, month)) == [345_00, 100_00, 25_00]
  expect books.cash(month) == 470_00
}
