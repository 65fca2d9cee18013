const span = Period { start: 100, end: 110 }
const brushed = Period { start: 103, end: 106 }

fn dragged(grip: Grip, to: F64, from: F64 = 0.45) -> (Month, Month) {
  after = drag(brushed, grip, spot_at(to, to - from, span), span)
  (after.start, after.end)
}

test "a fresh brush takes in both the month pressed and the one under the pointer" {
  expect dragged(:fresh(104), 0.49) == (104, 105)
  expect dragged(:fresh(104), 0.71) == (104, 108)
  expect dragged(:fresh(104), 0.19) == (101, 105)
  expect dragged(:fresh(104), 3.0) == (104, 110)
  expect dragged(:fresh(104), -3.0) == (100, 105)
}

test "an edge moves as far as it's dragged, and can't pass the other edge or the timeline's end" {
  off_center = each(0.0, -0.09, 0.09)
  (start, end) = (0.3 + off_center, 0.6 + off_center)
  expect dragged(:start, start, from: start) == (103, 106)
  expect dragged(:start, start - 0.14, from: start) == (102, 106)
  expect dragged(:start, start + 0.6, from: start) == (105, 106)
  expect dragged(:start, -3.0, from: start) == (100, 106)
  expect dragged(:end, end + 0.24, from: end) == (103, 108)
  expect dragged(:end, end - 0.6, from: end) == (103, 104)
  expect dragged(:end, 3.0, from: end) == (103, 110)
}

test "the whole brush keeps its length at either end" {
  expect dragged(:whole(104), 0.65) == (105, 108)
  expect dragged(:whole(104), 1.0) == (107, 110)
  expect dragged(:whole(104), 0.0) == (100, 103)
}
