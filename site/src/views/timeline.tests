import test_tabs { BrowserTab, css, open_tab, wait }
import ../helpers/pointers {
  Point, Pointer, finger, mouse, on_track, over, rims, sweep, track, width_of,
}
import ../helpers/tabs { brushed, open_with }

with test_tabs

test "brushing months, in either direction, rebuilds the bridge" {
  tab = open_tab("/")
  sweep(tab, 5.5, 2.5)
  expect brushed(tab) == "March to June 2025"
  expect tab.texts(css(".step .amount")) == [
    "$25,575.06", "−$7,671.87", "−$1,111.08", "+$3,476.88", "−$2,624.91", "−$18,000.00", "−$355.92",
  ]
  expect tab.texts(css(".bank-check b")) == ["$20,599.91", "$20,243.99", "−$355.92"]
  expect tab.texts(css(".is-brushed")) == ["Mar", "Apr", "May", "Jun"]
  sweep(tab, 11.5, 40.0)
  expect brushed(tab) == "December 2025 to December 2026"
}

test "a click chooses one month, and moving on afterward changes nothing" {
  tab = open_tab("/")
  sweep(tab, 22.5, 22.5)
  mouse.move(tab, over(tab, 3.5))
  expect brushed(tab) == "November 2026"
}

test "a right click brushes nothing" {
  tab = open_tab("/")
  tab.right_click(css(".track"))
  expect brushed(tab) == "October to December 2026"
}

test "an edge can be dragged, and so can the whole brush" {
  tab = open_tab("/")
  sweep(tab, 21.0, 18.1, y: 70.0)
  expect brushed(tab) == "July to December 2026"
  sweep(tab, 19.5, 7.5, y: 8.0)
  expect brushed(tab) == "July to December 2025"
  sweep(tab, 12.0, 1.0, y: 70.0)
  expect brushed(tab) == "July 2025"
  (whole, box) = (track(tab), tab.bounding_box(css(".brush")))
  expect (box.x - whole.x - width_of(tab, 6.0)).abs() < 1.0
    and (box.width - width_of(tab, 1.0)).abs() < 1.0
}

test "Escape puts back what was brushed before the drag" {
  tab = open_tab("/")
  mouse.press(tab, over(tab, 0.5))
  mouse.move(tab, over(tab, 1.5))
  expect brushed(tab) == "January to February 2025"
  tab.press("escape")
  mouse.move(tab, over(tab, 4.5))
  mouse.lift(tab)
  expect brushed(tab) == "October to December 2026"
}

test "a second finger is ignored, and an interrupted touch is undone" {
  tab = open_tab("/")
  finger.press(tab, over(tab, 2.5))
  expect brushed(tab) == "October to December 2026"
  finger.move(tab, over(tab, 6.5))
  tab.finger_down(css(".track"), width_of(tab, 15.5), 30.0, finger: 2)
  tab.finger_up(finger: 2)
  expect brushed(tab) == "March to July 2025"
  tab.cancel_touch()
  expect brushed(tab) == "October to December 2026"
}

test "the keys move each part of the brush, and stop at the ends" {
  tab = open_tab("/")
  tab.press_in("Last month", "right")
  tab.press_in("First month", "left")
  expect brushed(tab) == "September to December 2026"
  tab.press_in("Chosen months", "home")
  tab.press_in("Last month", "left")
  expect brushed(tab) == "January to March 2025"
  tab.press_in("First month", "end")
  expect tab.attribute("First month", "aria-valuetext") == "March 2025"
  expect brushed(tab) == "March 2025"
}

test "the page keys move a quarter, and a browser's shortcut moves nothing" {
  tab = open_tab("/?from=2025-07&to=2025-08")
  tab.press_in("Chosen months", "PageUp")
  expect brushed(tab) == "October to November 2025"
  tab.press_in("First month", "PageDown")
  for key in ["alt", "ctrl", "meta"] { tab.press_in("Last month", "{key}+up") }
  expect brushed(tab) == "July to November 2025"
}

test "the winter makes a loss while the cash comes in" {
  tab = open_tab("/")
  tab.click("Winter loss")
  expect brushed(tab) == "January to February 2026"
  expect tab.texts(css("h1")) == ["The shop lost $6,907, yet cash rose by $7,266."]
  expect tab.texts(css(".culprits button"))
    == ["the owner’s withdrawals", "the loss itself", "extra stock"]
  for (preset, months) in [
    ("2025", "January to December 2025"),
    ("2026", "January to December 2026"),
    ("All", "January 2025 to December 2026"),
  ] {
    tab.click(preset)
    expect brushed(tab) == months
  }
}

test "the timeline draws each month's profit and the balance at its end" {
  tab = open_tab("/")
  expect tab.attribute(css(".month:nth-of-type(22)"), "data-tip")
    == "October 2026: profit $10,468, closing cash $22,943"

  // The axis runs from the loss of January 2026 up to that month's closing cash.
  (low, high) = (-3_956.0, 48_447.0)
  (plot, bar) = (
    tab.bounding_box(css(".month:nth-of-type(22) .plot")),
    tab.bounding_box(css(".month:nth-of-type(22) .bar")),
  )
  expect (bar.height - plot.height * 10_468.0 / (high - low)).abs() < 0.5
  expect tab.texts(css(".gridlines span")) == ["$20,000", "$40,000"]
  for i, line in tab.bounding_boxes(css(".gridlines span")) {
    level = plot.y + plot.height * (high - 20_000.0 * F64(i + 1)) / (high - low)
    expect (line.y + line.height - level).abs() < 1.0
  }

  points = (tab.attribute(css("polyline"), "points") else "").split(' ').list()
  expect points.size == 25 and points[13] == "13,0.00" and points[24] == "24,83.07"
}

test "the amounts on the axis aren't over the spring of 2025" {
  tab = open_tab("/")
  april = tab.bounding_box(css(".month:nth-of-type(4)"))
  expect not tab.bounding_boxes(css(".gridlines small")).any(label => label.overlaps(april))
}

// With every month brushed, there's a handle at each end of the chart.
test "at every width, each amount is beside its line, in the panel, and clear of all that's drawn" {
  set_time_limit(120s)
  tab = open_tab("/?from=2025-01&to=2026-12")
  for rems in 20..=90 {
    tab.resize(rems * 16, 800)
    panel = tab.bounding_box(css("[aria-label=Months]"))
    drawn = tab.bounding_boxes(css(".month, polyline, .edge"))
    lines = tab.bounding_boxes(css(".gridlines span"))
    for i, label in tab.bounding_boxes(css(".gridlines small")) {
      expect drawn.filter(box => box.overlaps(label)) == []
      expect panel.x < label.x and lines[i].x - label.x - label.width < 16.0
      expect (label.y + label.height / 2.0 - lines[i].y).abs() < 1.5
    }
  }
}

const second_half = "/?from=2025-07&to=2025-12"

test "on a phone, a tap on either rim of a handle changes nothing" {
  tab = open_with(second_half, window: (each(390, 320), 800))
  for rim in rims(tab, "First month") + rims(tab, "Last month") {
    finger.press(tab, rim)
    finger.lift(tab)
    expect (brushed(tab), tab.address()) == ("July to December 2025", second_half)
  }
}

test "on a phone, an edge that's dragged a month by either rim moves a month" {
  tab = open_with(second_half, window: (each(390, 320), 800))
  finger.slide(tab, rims(tab, "First month")[each(0, 1)], width_of(tab, 1.0))
  finger.lift(tab)
  expect brushed(tab) == "August to December 2025"
}

// Five points, evenly spread from one of a handle's rims to the other.
fn holds(tab: BrowserTab, handle: Str) -> List<Point> {
  [left, right] = rims(tab, handle) else panic("a handle has two rims")
  List.filled_by(5, i => (left.0 + (right.0 - left.0) * F64(i) / 4.0, left.1))
}

test "a press anywhere on any handle changes no months, and leaves nothing for Back to undo" {
  set_time_limit(120s)
  (tab, pointer) = (open_with(second_half, window: (each(320, 1280), 800)), each(Pointer.all))
  tab.click("Winter loss")
  wait(200ms)
  for handle in ["First month", "Last month", "Chosen months"] {
    for hold in holds(tab, handle) {
      pointer.press(tab, hold)
      expect brushed(tab) == "January to February 2026"
      pointer.lift(tab)
      expect brushed(tab) == "January to February 2026"
    }
  }

  tab.back()
  expect tab.address() == second_half
}

// The first and the last month, counted from January 2025.
fn edges(tab: BrowserTab) -> List<Int?> {
  ["First month", "Last month"].map(handle => {
    (try (try tab.attribute(handle, "aria-valuenow")).to_int()) - 2025 * 12
  })
}

test "an edge moves by the nearest whole number of months, wherever its handle is held" {
  set_time_limit(120s)
  (tab, pointer) = (open_with(second_half, window: (each(320, 1280), 800)), each(Pointer.all))
  month = width_of(tab, 1.0)
  for handle in ["First month", "Last month"] {
    for hold in holds(tab, handle) {
      pointer.press(tab, hold)
      for (distance, months) in [(2.4, 2), (0.6, 1), (-0.4, 0), (-1.6, -2), (0.4, 0)] {
        pointer.move(tab, (hold.0 + distance * month, hold.1))
        expect edges(tab)
          == if handle == "First month" { [6 + months, 11] } else { [6, 11 + months] }
      }

      pointer.lift(tab)
      expect tab.address() == second_half
      wait(200ms)
    }
  }
}

test "a finger that's starting to scroll shows no other month" {
  tab = open_with("/", window: (390, 800))
  finger.slide(tab, over(tab, 3.5), 1.0, down: 6.0)
  expect brushed(tab) == "October to December 2026"
  finger.lift(tab)
  expect (brushed(tab), tab.address()) == ("October to December 2026", "/")
}

test "a tap chooses a month, and a level drag previews months until it's let go" {
  tab = open_with("/", window: (390, 800))
  april = over(tab, 3.5)
  finger.press(tab, april)
  finger.lift(tab)
  expect (brushed(tab), tab.address()) == ("April 2025", "/?from=2025-04&to=2025-04&step=gap")
  tab.back()
  wait(200ms)
  finger.slide(tab, april, width_of(tab, 3.0))
  expect (brushed(tab), tab.address()) == ("April to July 2025", "/")
  finger.lift(tab)
  expect tab.address() == "/?from=2025-04&to=2025-07&step=gap"
}

// Where a finger lands: a pixel or two short of May 2025, so that a slip to the right is over it.
// It's on a whole pixel of the window, so that each slide is exact.
fn end_of_april(tab: BrowserTab, y: F64) -> Point {
  box = track(tab)
  on_track(tab, (box.x + width_of(tab, 4.0)).floor() - 1.0, (box.y + y).floor())
}

const slides: List<(Int, Int)> =
  [-6, -4, 0, 3, 4, 5, 6].flat_map(right => { [-7, 0, 4, 5, 6].map(down => (right, down)) })

fn is_a_drag(right: Int, down: Int) -> Bool { right.abs() >= 5 and right.abs() > down.abs() }

test "whichever way a finger slides, only a drag shows months, and only a drag or a tap chooses" {
  set_time_limit(120s)
  (tab, before) = (open_with("/", window: (390, 800)), "October to December 2026")
  landing = end_of_april(tab, 30.0)
  for (right, down) in slides {
    dragged = if right > 0 { "April to May 2025" } else { "April 2025" }
    previewed: Text = if is_a_drag(right, down) { dragged } else { before }
    is_a_tap = not is_a_drag(right, down) and right * right + down * down <= 25
    finger.slide(tab, landing, F64(right), down: F64(down))
    expect (right, down, brushed(tab)) == (right, down, previewed)
    finger.lift(tab)
    expect (right, down, brushed(tab))
      == (right, down, if is_a_tap { "April 2025" } else { previewed })
    if is_a_tap or is_a_drag(right, down) { tab.back() }
    wait(200ms)
    expect tab.address() == "/"
  }
}

test "a finger that never begins a drag doesn't move a handle, however narrow the months" {
  set_time_limit(120s)
  address = "/?from=2025-02&to=2025-08"
  tab = open_with(address, window: (320, 800))
  landing = each(rims(tab, "First month")[0], rims(tab, "Last month")[1], end_of_april(tab, 8.0))
  for (right, down) in [(4.9, 0.0), (-4.9, 0.0), (4.0, 4.0), (7.0, 8.0), (-7.0, -8.0)] {
    finger.slide(tab, landing, right, down: down)
    expect brushed(tab) == "February to August 2025"
    finger.lift(tab)
    expect tab.address() == address
  }
}

test "a finger's drag goes on once it's begun, wherever the finger then goes" {
  tab = open_with("/", window: (390, 800))
  (x, y) = over(tab, 3.5)
  finger.slide(tab, (x, y), width_of(tab, 3.0))
  finger.move(tab, (x + width_of(tab, 1.0), y + 40.0))
  expect brushed(tab) == "April to May 2025"
  finger.move(tab, (x, y + 40.0))
  finger.lift(tab)
  expect brushed(tab) == "April 2025"
}

const all_charts = "customer supplier product"

fn unfold(tab: BrowserTab, charts: Str) {
  for facet in charts.words() { tab.click(css("#by-{facet} .more")) }
}

// Scrolls until the page's top is this many pixels above the window's.
fn scroll_to(tab: BrowserTab, down: F64) {
  tab.scroll_by(css(".track"), 0.0, down + tab.bounding_box(css(".page")).y)
  wait(1s)
}

// Presses on January 2025, drags over the months, and leaves the pointer down. It aims by January's
// label, since pointing at the track would scroll all of that into view.
fn expect_a_still_drag(tab: BrowserTab, months: [Int]) {
  before = track(tab)
  for at, month in months {
    tab.point_at(css(".month:first-of-type .label"), width_of(tab, F64(month) + 0.5), 5.0)
    if at == 0 { tab.pointer_down() }
    now = track(tab)
    expect (month, now.x, (now.y - before.y).round().abs()) == (month, before.x, 0.0)
  }
}

test "on a laptop, with charts unfolded and the page scrolled, the timeline holds still in a drag" {
  set_time_limit(120s)
  (size, unfolded, down) = each(
    ((1366, 768), "supplier", 300.0),
    ((1440, 900), "supplier", 300.0),
    ((1366, 768), all_charts, 360.0),
  )
  tab = open_with("/", window: size)
  unfold(tab, unfolded)
  scroll_to(tab, down)
  expect tab.bounding_box(css(".page")).y == -down
  expect_a_still_drag(tab, List.filled_by(12, month => month))
  followed = tab.texts(css(".step, .chart"))
  mouse.lift(tab)
  expect (brushed(tab), tab.address())
    == ("January to December 2025", "/?from=2025-01&to=2025-12&step=gap")
  expect tab.texts(css(".step, .chart")) == followed
}

// The best quarter's charts mostly shrink in a drag, and those of spring 2025 grow. The tall window
// reaches the page's foot, and the narrow one has the charts under the bridge.
test "in any window, and wherever it's scrolled with the timeline in sight, a drag never moves it" {
  set_time_limit(240s)
  size = each((1366, 768), (1120, 600), (1366, 2800), (660, 800))
  (address, unfolded) = each(("/", all_charts), ("/?from=2025-04&to=2025-04", "supplier"))
  tab = open_with(address, window: size)
  unfold(tab, unfolded)
  scroll_to(tab, 0.0)
  loop {
    (before, top) = (track(tab), tab.bounding_box(css(".page")).y)
    expect_a_still_drag(tab, [0, 2, 11, 21, 23])
    tab.press("escape")
    mouse.lift(tab)
    expect track(tab) == before

    scroll_to(tab, 80.0 - top)
    if tab.bounding_box(css(".page")).y == top or track(tab).y < -60.0 { break }
  }
}
