// How the page tests press, drag and let go on the timeline.
import test_tabs { BoundingBox, BrowserTab, css, wait }

// Pixels from the top left of the timeline's track, which stays put while a handle moves.
pub type Point = (F64, F64)

pub fn track(tab: BrowserTab) -> BoundingBox { tab.bounding_box(css(".track")) }

pub fn width_of(tab: BrowserTab, months: F64) -> F64 { track(tab).width * months / 24.0 }

// The point that's a number of months from the timeline's left edge.
pub fn over(tab: BrowserTab, months: F64, y: F64 = 30.0) -> Point { (width_of(tab, months), y) }

// Takes a point in the window.
pub fn on_track(tab: BrowserTab, x: F64, y: F64) -> Point {
  box = track(tab)
  (x - box.x, y - box.y)
}

// The points 1 pixel inside a handle's left rim and its right rim.
pub fn rims(tab: BrowserTab, handle: Str) -> List<Point> {
  box = tab.bounding_box(handle)
  [1.0, box.width - 1.0].map(inside => on_track(tab, box.x + inside, box.y + box.height / 2.0))
}

pub type Pointer = mouse | finger

pub const mouse = Pointer.mouse
pub const finger = Pointer.finger

pub fn Pointer.press(self, tab: BrowserTab, at: Point) {
  if self == :finger { return tab.finger_down(css(".track"), at.0, at.1) }
  @move(tab, at)
  tab.pointer_down()
}

pub fn Pointer.move(self, tab: BrowserTab, to: Point) {
  match self {
    :mouse => tab.point_at(css(".track"), to.0, to.1)
    :finger => tab.finger_move(css(".track"), to.0, to.1)
  }
}

pub fn Pointer.lift(self, tab: BrowserTab) {
  if self == :finger { tab.finger_up() } else { tab.pointer_up() }
}

// Presses on a point, moves by some pixels, and stays down.
pub fn Pointer.slide(self, tab: BrowserTab, from: Point, right: F64, down: F64 = 0.0) {
  @press(tab, from)
  if (right, down) != (0.0, 0.0) { @move(tab, (from.0 + right, from.1 + down)) }
}

// A whole drag with the mouse, from one number of months to another.
pub fn sweep(tab: BrowserTab, from: F64, to: F64, y: F64 = 30.0) {
  mouse.press(tab, over(tab, from, y: y))
  mouse.move(tab, over(tab, to, y: y))
  mouse.lift(tab)
  wait(1s)
}
