fn parts(count: Int) -> List<Part> {
  List.filled_by(count, at => Part { name: "{at + 1}", amount: 100 - at })
}

fn names(listed: [Part]) -> Text { listed.map(part => part.name).join(" ") }

test "five names fit, and a sixth folds the last two" {
  expect not is_long(parts(5)) and is_long(parts(6))
  expect names(lay_out(parts(5), none, false).shown) == "1 2 3 4 5"
  rows = lay_out(parts(6), none, false)
  expect (names(rows.shown), names(rows.folded), rows.rest, rows.total)
    == ("1 2 3 4", "5 6", 191, 585)
}

test "a picked name is taken out of the fold" {
  rows = lay_out(parts(7), "6", false)
  expect (names(rows.shown), names(rows.folded), rows.rest) == ("1 2 3 4 6", "5 7", 190)
}

expect names(lay_out(parts(7), "6", true).shown) == "1 2 3 4 5 6 7"
expect lay_out([], none, false) == Rows { total: 0, shown: [], folded: [], rest: 0 }
