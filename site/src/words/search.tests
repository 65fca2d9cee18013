import ../audit/answers

fn finds_the_van(search: Str) -> Bool {
  words = search.words().list().map(word => Text(word))
  finds(words, "BILL-1263 Delivery van", [18_650_00, -17_717_50], dated: "2026-10-20")
}

test finds_the_van {
  ""                => true
  "18650"           => true
  "18,650.00"       => true
  "18650."          => true
  "1,8,6$"          => true
  "+$17,717.5"      => true
  "$-17717"         => true
  "−18650"          => true
  "van 18650 17717" => true
  "1,263 18650"     => true
  ",1263"           => true
  ",1263 18650"     => true
  "2,026-10"        => true
  ",2026"           => false
  "8650"            => false
  "1865000"         => false
  "18650.000"       => false
  "018650"          => false
  "18.650"          => false
  "--18650"         => false
  "18650-"          => false
  "$"               => false
  "+"               => false
  "$,"              => false
  "18650 truck"     => false
  "18650 650"       => false
  "12,63 18650"     => false
}

test "less than a dollar begins with its zero" {
  expect finds(["0.07"], "", [-7]) and not finds(["7"], "", [-7]) and not finds([".07"], "", [-7])
}

test "an amount is found as it's typed, with or without its marks" (cents: i32, is_plain: Bool) {
  size = Int(cents).abs()
  written = if is_plain { "{size / 100}.{(size % 100).zero_pad(2)}" } else { answers.change(cents) }
  var typed = ""
  for char in written.chars {
    typed.push_char(char)
    expect finds([typed], "", [cents]) == typed.bytes.any(byte => byte.is_digit())
  }
}

type Small = Int where -1_200_00 <= it <= 1_200_00

test "dollars and cents find no other amount" (searched: Small, offset: i8) {
  for amount in [searched + offset, searched * 10, searched / 10, searched + 1_000_00, -searched] {
    expect finds([answers.dollars(searched)], "", [amount]) == (amount.abs() == searched.abs())
  }
}
