import test_tabs { BoundingBox, css, open_tab, wait }

with test_tabs

fn middle(box: BoundingBox) -> (F64, F64) { (box.x + box.width / 2.0, box.y + box.height / 2.0) }

// The axis runs from Jan 17's −$1,368.61 to Jan 1's $15,221.30.
test "the chart draws each day from zero, and marks both paydays and the lowest" {
  tab = open_tab("/?chase=INV-1238_INV-1233")
  wait(1s)
  (plot, days) = (tab.bounding_box(css(".days")), tab.bounding_boxes(css(".day")))
  dollar = plot.height / (15_221.30 + 1_368.61)
  zero = plot.y + 15_221.30 * dollar
  expect days.size == 31 and tab.count(css(".day.is-absorbed")) == 1
  expect tab.texts(css(".daily .zero")) == ["$0"]
  expect (tab.bounding_box(css(".daily .zero")).y + 1.0 - zero).abs() < 1.0
  for (day, balance) in [(2, 8_425.56), (17, -1_368.61), (31, 5_198.30)] {
    expect (days[day - 1].y - min(zero, zero - balance * dollar)).abs() < 1.0
    expect (days[day - 1].height - balance.abs() * dollar).abs() < 1.0
  }

  expect tab.texts(css(".payday, .lowest")) == ["Payday, Jan 2", "Payday, Jan 17", "Lowest, Jan 17"]
  paydays = tab.bounding_boxes(css(".payday"))
  for at, day in [2, 17] { expect (paydays[at].x - middle(days[day - 1]).0).abs() < 1.0 }
  (x, y) = middle(tab.bounding_box(css(".lowest .dot")))
  expect (x - middle(days[16]).0).abs() < 1.0 and (y - plot.y - plot.height).abs() < 1.0
}

// These are lowest on the 17th, the 25th and the 2nd, and are all below zero or all above it.
test "the chart's labels are inside the panel and clear of each other, on a phone too" {
  set_time_limit(120s)
  tab = open_tab(each("/", "/?expected=off", "/?from=2025-01&to=2025-01"))
  for width in [320, 390, 820, 1120] {
    tab.resize(width, 800)
    inside = tab.bounding_box(css(".overview"))
    labels = tab.bounding_boxes(css(".daily small, .ends span"))
    for at, label in labels {
      expect inside.x <= label.x and label.x + label.width <= inside.x + inside.width + 0.5
      expect not labels[..at].any(other => other.overlaps(label))
    }
  }
}
