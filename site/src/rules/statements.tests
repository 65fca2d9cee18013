import ./examples { months, tiny_books }

test "transfers are kept apart from what was received and paid, and cancel out" {
  february = draw_up(tiny_books(), months(2, 2))
  expect february.rows == [
    Statement { opening: 200_00, outside: -205_00, moved: 350_00, closing: 345_00 },
    Statement { opening: 800_00, outside: -700_00, moved: 0, closing: 100_00 },
    Statement { opening: 0, outside: 375_00, moved: -350_00, closing: 25_00 },
  ]
  expect february.together
    == Statement { opening: 1_000_00, outside: -530_00, moved: 0, closing: 470_00 }
}

expect transfers(tiny_books().records, months(2, 2)).map(record => record.reference) == ["banked"]
