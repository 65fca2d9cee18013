// What the timeline draws, and its buttons. The brush is in month_brush.tests and touch.tests.
import test_tabs { css, open_tab }
import ../helpers/tabs { brushed }

with test_tabs

test "the winter makes a loss while the cash comes in" {
  tab = open_tab("/")
  tab.click("Winter loss")
  expect brushed(tab) == "January to February 2026"
  expect tab.texts(css("h1")) == ["The shop lost $6,907, yet cash rose by $7,266."]
  expect tab.texts(css(".culprits button"))
    == ["the owner’s withdrawals", "the loss itself", "extra stock"]
  for (preset, months) in [
    ("2025", "January to December 2025"),
    ("2026", "January to December 2026"),
    ("All", "January 2025 to December 2026"),
  ] {
    tab.click(preset)
    expect brushed(tab) == months
  }
}

test "the timeline draws each month's profit and the balance at its end" {
  tab = open_tab("/")
  expect tab.attribute(css(".month:nth-of-type(22)"), "data-tip")
    == "October 2026: profit $10,468, closing cash $22,943"

  // The axis runs from the loss of January 2026 up to that month's closing cash.
  (low, high) = (-3_956.0, 48_447.0)
  (plot, bar) = (
    tab.bounding_box(css(".month:nth-of-type(22) .plot")),
    tab.bounding_box(css(".month:nth-of-type(22) .bar")),
  )
  expect (bar.height - plot.height * 10_468.0 / (high - low)).abs() < 0.5
  expect tab.texts(css(".gridlines span")) == ["$20,000", "$40,000"]
  for i, line in tab.bounding_boxes(css(".gridlines span")) {
    level = plot.y + plot.height * (high - 20_000.0 * F64(i + 1)) / (high - low)
    expect (line.y + line.height - level).abs() < 1.0
  }

  points = (tab.attribute(css("polyline"), "points") else "").split(' ').list()
  expect points.size == 25 and points[13] == "13,0.00" and points[24] == "24,83.07"
}

test "the amounts on the axis aren't over the spring of 2025" {
  tab = open_tab("/")
  april = tab.bounding_box(css(".month:nth-of-type(4)"))
  expect not tab.bounding_boxes(css(".gridlines small")).any(label => label.overlaps(april))
}

// With every month brushed, there's a handle at each end of the chart.
test "at every width, each amount is beside its line, in the panel, and clear of all that's drawn" {
  set_time_limit(120s)
  tab = open_tab("/?from=2025-01&to=2026-12")
  for rems in 20..=90 {
    tab.resize(rems * 16, 800)
    panel = tab.bounding_box(css("[aria-label=Months]"))
    drawn = tab.bounding_boxes(css(".month, polyline, .edge"))
    lines = tab.bounding_boxes(css(".gridlines span"))
    for i, label in tab.bounding_boxes(css(".gridlines small")) {
      expect drawn.filter(box => box.overlaps(label)) == []
      expect panel.x < label.x and lines[i].x - label.x - label.width < 16.0
      expect (label.y + label.height / 2.0 - lines[i].y).abs() < 1.5
    }
  }
}
