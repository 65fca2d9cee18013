// The brush under a finger, which may be tapping, dragging or scrolling.
import test_tabs { BrowserTab, css, open_tab, wait }
import ../helpers/pointers { Point, finger, on_track, over, rims, track, width_of }
import ../helpers/tabs { brushed, open_with }

with test_tabs

test "a second finger is ignored, and an interrupted touch is undone" {
  tab = open_tab("/")
  finger.press(tab, over(tab, 2.5))
  expect brushed(tab) == "October to December 2026"
  finger.move(tab, over(tab, 6.5))
  tab.finger_down(css(".track"), width_of(tab, 15.5), 30.0, finger: 2)
  tab.finger_up(finger: 2)
  expect brushed(tab) == "March to July 2025"
  tab.cancel_touch()
  expect brushed(tab) == "October to December 2026"
}

const second_half = "/?from=2025-07&to=2025-12"

test "on a phone, a tap on either rim of a handle changes nothing" {
  tab = open_with(second_half, window: (each(390, 320), 800))
  for rim in rims(tab, "First month") + rims(tab, "Last month") {
    finger.press(tab, rim)
    finger.lift(tab)
    expect (brushed(tab), tab.address()) == ("July to December 2025", second_half)
  }
}

test "on a phone, an edge that's dragged a month by either rim moves a month" {
  tab = open_with(second_half, window: (each(390, 320), 800))
  finger.slide(tab, rims(tab, "First month")[each(0, 1)], width_of(tab, 1.0))
  finger.lift(tab)
  expect brushed(tab) == "August to December 2025"
}

test "a finger that's starting to scroll shows no other month" {
  tab = open_with("/", window: (390, 800))
  finger.slide(tab, over(tab, 3.5), 1.0, down: 6.0)
  expect brushed(tab) == "October to December 2026"
  finger.lift(tab)
  expect (brushed(tab), tab.address()) == ("October to December 2026", "/")
}

test "a tap chooses a month, and a level drag previews months until it's let go" {
  tab = open_with("/", window: (390, 800))
  april = over(tab, 3.5)
  finger.press(tab, april)
  finger.lift(tab)
  expect (brushed(tab), tab.address()) == ("April 2025", "/?from=2025-04&to=2025-04&step=gap")
  tab.back()
  wait(200ms)
  finger.slide(tab, april, width_of(tab, 3.0))
  expect (brushed(tab), tab.address()) == ("April to July 2025", "/")
  finger.lift(tab)
  expect tab.address() == "/?from=2025-04&to=2025-07&step=gap"
}

// Where a finger lands: a pixel or two short of May 2025, so that a slip to the right is over it.
// It's on a whole pixel of the window, so that each slide is exact.
fn end_of_april(tab: BrowserTab, y: F64) -> Point {
  box = track(tab)
  on_track(tab, (box.x + width_of(tab, 4.0)).floor() - 1.0, (box.y + y).floor())
}

const slides: List<(Int, Int)> =
  [-6, -4, 0, 3, 4, 5, 6].flat_map(right => { [-7, 0, 4, 5, 6].map(down => (right, down)) })

fn is_a_drag(right: Int, down: Int) -> Bool { right.abs() >= 5 and right.abs() > down.abs() }

test "whichever way a finger slides, only a drag shows months, and only a drag or a tap chooses" {
  set_time_limit(120s)
  (tab, before) = (open_with("/", window: (390, 800)), "October to December 2026")
  landing = end_of_april(tab, 30.0)
  for (right, down) in slides {
    dragged = if right > 0 { "April to May 2025" } else { "April 2025" }
    previewed: Text = if is_a_drag(right, down) { dragged } else { before }
    is_a_tap = not is_a_drag(right, down) and right * right + down * down <= 25
    finger.slide(tab, landing, F64(right), down: F64(down))
    expect (right, down, brushed(tab)) == (right, down, previewed)
    finger.lift(tab)
    expect (right, down, brushed(tab))
      == (right, down, if is_a_tap { "April 2025" } else { previewed })
    if is_a_tap or is_a_drag(right, down) { tab.back() }
    wait(200ms)
    expect tab.address() == "/"
  }
}

test "a finger that never begins a drag doesn't move a handle, however narrow the months" {
  set_time_limit(120s)
  address = "/?from=2025-02&to=2025-08"
  tab = open_with(address, window: (320, 800))
  landing = each(rims(tab, "First month")[0], rims(tab, "Last month")[1], end_of_april(tab, 8.0))
  for (right, down) in [(4.9, 0.0), (-4.9, 0.0), (4.0, 4.0), (7.0, 8.0), (-7.0, -8.0)] {
    finger.slide(tab, landing, right, down: down)
    expect brushed(tab) == "February to August 2025"
    finger.lift(tab)
    expect tab.address() == address
  }
}

test "a finger's drag goes on once it's begun, wherever the finger then goes" {
  tab = open_with("/", window: (390, 800))
  (x, y) = over(tab, 3.5)
  finger.slide(tab, (x, y), width_of(tab, 3.0))
  finger.move(tab, (x + width_of(tab, 1.0), y + 40.0))
  expect brushed(tab) == "April to May 2025"
  finger.move(tab, (x, y + 40.0))
  finger.lift(tab)
  expect brushed(tab) == "April 2025"
}
