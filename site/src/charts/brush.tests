const span = Period { start: 100, end: 110 }
const brushed = Period { start: 103, end: 106 }

fn dragged(grip: Grip, fraction: F64) -> (Month, Month) {
  after = drag(brushed, grip, spot_at(fraction, span), span)
  (after.start, after.end)
}

test "a fresh brush takes in both the month pressed and the one under the pointer" {
  expect dragged(:fresh(104), 0.49) == (104, 105)
  expect dragged(:fresh(104), 0.71) == (104, 108)
  expect dragged(:fresh(104), 0.19) == (101, 105)
  expect dragged(:fresh(104), 3.0) == (104, 110)
  expect dragged(:fresh(104), -3.0) == (100, 105)
}

test "an edge goes to the nearest gap between months, and can't pass the other edge" {
  expect dragged(:start, 0.16) == (102, 106)
  expect dragged(:start, 0.9) == (105, 106)
  expect dragged(:end, 0.84) == (103, 108)
  expect dragged(:end, 0.0) == (103, 104)
}

test "the whole brush keeps its length at either end" {
  expect dragged(:whole(104), 0.65) == (105, 108)
  expect dragged(:whole(104), 1.0) == (107, 110)
  expect dragged(:whole(104), 0.0) == (100, 103)
}
