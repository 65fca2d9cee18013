// The brush under a mouse and the keys, and what a finger does just as a mouse does.
import test_tabs { BrowserTab, css, open_tab, wait }
import ../helpers/pointers { Point, Pointer, mouse, over, rims, sweep, track, width_of }
import ../helpers/tabs { brushed, open_with }

with test_tabs

test "brushing months, in either direction, rebuilds the bridge" {
  tab = open_tab("/")
  sweep(tab, 5.5, 2.5)
  expect brushed(tab) == "March to June 2025"
  expect tab.texts(css(".step .amount")) == [
    "$25,575.06", "−$7,671.87", "−$1,111.08", "+$3,476.88", "−$2,624.91", "−$18,000.00", "−$355.92",
  ]
  expect tab.texts(css(".bank-check b")) == ["$20,599.91", "$20,243.99", "−$355.92"]
  expect tab.texts(css(".is-brushed")) == ["Mar", "Apr", "May", "Jun"]
  sweep(tab, 11.5, 40.0)
  expect brushed(tab) == "December 2025 to December 2026"
}

test "a click chooses one month, and moving on afterward changes nothing" {
  tab = open_tab("/")
  sweep(tab, 22.5, 22.5)
  mouse.move(tab, over(tab, 3.5))
  expect brushed(tab) == "November 2026"
}

test "a right click brushes nothing" {
  tab = open_tab("/")
  tab.right_click(css(".track"))
  expect brushed(tab) == "October to December 2026"
}

test "an edge can be dragged, and so can the whole brush" {
  tab = open_tab("/")
  sweep(tab, 21.0, 18.1, y: 70.0)
  expect brushed(tab) == "July to December 2026"
  sweep(tab, 19.5, 7.5, y: 8.0)
  expect brushed(tab) == "July to December 2025"
  sweep(tab, 12.0, 1.0, y: 70.0)
  expect brushed(tab) == "July 2025"
  (whole, box) = (track(tab), tab.bounding_box(css(".brush")))
  expect (box.x - whole.x - width_of(tab, 6.0)).abs() < 1.0
    and (box.width - width_of(tab, 1.0)).abs() < 1.0
}

test "Escape puts back what was brushed before the drag" {
  tab = open_tab("/")
  mouse.press(tab, over(tab, 0.5))
  mouse.move(tab, over(tab, 1.5))
  expect brushed(tab) == "January to February 2025"
  tab.press("escape")
  mouse.move(tab, over(tab, 4.5))
  mouse.lift(tab)
  expect brushed(tab) == "October to December 2026"
}

test "the keys move each part of the brush, and stop at the ends" {
  tab = open_tab("/")
  tab.press_in("Last month", "right")
  tab.press_in("First month", "left")
  expect brushed(tab) == "September to December 2026"
  tab.press_in("Chosen months", "home")
  tab.press_in("Last month", "left")
  expect brushed(tab) == "January to March 2025"
  tab.press_in("First month", "end")
  expect tab.attribute("First month", "aria-valuetext") == "March 2025"
  expect brushed(tab) == "March 2025"
}

test "the page keys move a quarter, and a browser's shortcut moves nothing" {
  tab = open_tab("/?from=2025-07&to=2025-08")
  tab.press_in("Chosen months", "PageUp")
  expect brushed(tab) == "October to November 2025"
  tab.press_in("First month", "PageDown")
  for key in ["alt", "ctrl", "meta"] { tab.press_in("Last month", "{key}+up") }
  expect brushed(tab) == "July to November 2025"
}

const second_half = "/?from=2025-07&to=2025-12"

// Five points, evenly spread from one of a handle's rims to the other.
fn grips(tab: BrowserTab, handle: Str) -> List<Point> {
  [left, right] = rims(tab, handle) else panic("a handle has two rims")
  List.filled_by(5, i => (left.0 + (right.0 - left.0) * F64(i) / 4.0, left.1))
}

test "a press anywhere on any handle changes no months, and leaves nothing for Back to undo" {
  set_time_limit(120s)
  (tab, pointer) = (open_with(second_half, window: (each(320, 1280), 800)), each(Pointer.all))
  tab.click("Winter loss")
  wait(200ms)
  for handle in ["First month", "Last month", "Chosen months"] {
    for grip in grips(tab, handle) {
      pointer.press(tab, grip)
      expect brushed(tab) == "January to February 2026"
      pointer.lift(tab)
      expect brushed(tab) == "January to February 2026"
    }
  }

  tab.back()
  expect tab.address() == second_half
}

// The first and the last month, counted from January 2025.
fn edges(tab: BrowserTab) -> List<Int?> {
  ["First month", "Last month"].map(handle => {
    (try (try tab.attribute(handle, "aria-valuenow")).to_int()) - 2025 * 12
  })
}

test "an edge moves by the nearest whole number of months, wherever its handle is held" {
  set_time_limit(120s)
  (tab, pointer) = (open_with(second_half, window: (each(320, 1280), 800)), each(Pointer.all))
  month = width_of(tab, 1.0)
  for handle in ["First month", "Last month"] {
    for grip in grips(tab, handle) {
      pointer.press(tab, grip)
      for (distance, months) in [(2.4, 2), (0.6, 1), (-0.4, 0), (-1.6, -2), (0.4, 0)] {
        pointer.move(tab, (grip.0 + distance * month, grip.1))
        expect edges(tab)
          == if handle == "First month" { [6 + months, 11] } else { [6, 11 + months] }
      }

      pointer.lift(tab)
      expect tab.address() == second_half
      wait(200ms)
    }
  }
}
