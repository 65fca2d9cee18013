import test_tabs { BrowserTab, css, open_tab, wait }
import ./helpers/tabs { verdict }

with test_tabs

fn shown(tab: BrowserTab) -> List<Text> { tab.texts(css(".months, .chip")) }

test "the address brings back the months, the step and the name" {
  tab = open_tab("/")
  tab.click("Winter loss")
  tab.click(css("#step-stock"))
  tab.click(css("#by-supplier .more"))
  tab.click(css(".part", showing: "Flax & Loom"))
  expect tab.address() == "/?from=2026-01&to=2026-02&step=stock&by=supplier&name=Flax%20%26%20Loom"
  expect shown(open_tab(tab.address())) == ["January to February 2026", "Stock", "Flax & Loom"]
}

test "Back undoes a click, and then a whole drag" {
  tab = open_tab("/")
  tab.point_at(css(".track"), 15.0, 30.0)
  tab.pointer_down()
  for x in [45.0, 75.0, 105.0] { tab.point_at(css(".track"), x, 30.0) }
  tab.pointer_up()
  tab.click(css("#step-stock"))
  expect shown(tab) == ["January to April 2025", "Stock"]
  tab.back()
  expect shown(tab) == ["January to April 2025"]
  tab.back()
  expect shown(tab) == ["October to December 2026"]
}

test "Back undoes just the last months that were chosen with the keyboard" {
  tab = open_tab("/")
  tab.press_in("Winter loss", "enter")
  tab.press_in("All", "enter")
  tab.back()
  expect shown(tab) == ["January to February 2026"]
}

test "scrolling with a finger that lands on the timeline leaves nothing for Back to undo" {
  tab = open_tab("/")
  tab.click("Winter loss")
  tab.finger_down(css(".track"), 15.0, 90.0)
  tab.finger_move(css(".track"), 17.0, -60.0)
  tab.finger_up()
  expect shown(tab) == ["January to February 2026"]
  tab.back()
  expect shown(tab) == ["October to December 2026"]
}

// The first three change nothing.
type Move = drag_and_return | escape | scroll | click | enter | arrow | step | drag

// Each `turn` drags over other months, so that making the same move twice chooses something new.
fn make(tab: BrowserTab, move: Move, turn: Int) {
  track = css(".track")
  x = 135.0 + 30.0 * F64(turn)
  preset = if shown(tab)[0] == "January to February 2026" { "Best quarter" } else { "Winter loss" }
  match move {
    :click => tab.click(preset)
    :enter => tab.press_in(preset, "enter")
    :arrow => tab.press_in("First month", "left")
    :step => tab.press_in(css("#step-stock"), "enter")
    :drag | :escape => {
      tab.point_at(track, x, 30.0)
      tab.pointer_down()
      tab.point_at(track, x + 60.0, 30.0)
      if move == :escape { tab.press("escape") }
      tab.pointer_up()
    }
    :drag_and_return => {
      wait(200ms)
      (box, left) = (tab.bounding_box(css(".whole")), tab.bounding_box(track).x)
      tab.point_at(track, box.x - left + 10.0, 8.0)
      tab.pointer_down()
      for to in [300.0, box.x - left + 10.0] { tab.point_at(track, to, 8.0) }
      tab.pointer_up()
    }
    :scroll => {
      tab.finger_down(track, x + 60.0, 90.0)
      tab.finger_move(track, x + 62.0, 50.0)
      tab.finger_up()
    }
  }
}

test "whichever move follows which, Back goes through just what they changed, one at a time" {
  set_time_limit(120s)
  one = each(Move.all)
  tab = open_tab("/?from=2026-05&to=2026-06")
  var earlier = List<List<Text>>()
  for turn, move in [one] + Move.all[Int(one)..].flat_map(other => [other, one]) {
    before = shown(tab)
    make(tab, move, turn)
    expect (shown(tab) == before) == (move is :drag_and_return | :escape | :scroll)
    if shown(tab) != before { earlier.push(before) }
  }

  for wanted in earlier.reversed() {
    tab.back()
    expect shown(tab) == wanted
  }
}

test "a move that chooses nothing leaves the whole page as it was" {
  tab = open_tab("/?step=invoices")
  tab.click(css("#by-customer .more"))
  tab.type("Search the records", "INV")
  tab.click("Next page")
  tab.click("Collect INV-1233 from Grand Alder Hotel")
  tab.click("Best quarter")
  before = tab.screen()
  for move in [Move.drag_and_return, :escape, :scroll] {
    make(tab, move, 0)
    expect tab.screen() == before
  }
}

test "an address that makes no sense shows the best quarter" {
  query = each(
    "from=2026-05&to=2026-04",
    "from=2024-12&to=2025-03",
    "from=2026-12&to=2027-01",
    "from=2026-13&to=soon&step=magic&by=color&name=red",
    "from=2025-01&by=customer",
    "by=customer&name=",
    "by=customer&name=Copper%20pans",
    "by=customer&name=Grand%20Alder",
  )
  expect shown(open_tab("/?{query}")) == ["October to December 2026"]
}

const hotel = "Collect INV-1233 from Grand Alder Hotel"

test "the ticks are in the address, and Back undoes one" {
  tab = open_tab("/")
  tab.click(hotel)
  tab.click("Collect INV-1238 from Grand Alder Hotel")
  expect tab.address() == "/?from=2026-10&to=2026-12&step=gap&chase=INV-1233_INV-1238"
  expect verdict(open_tab(tab.address()))
    == "With another $20,572.40, payroll would be covered, with $7,447.84 to spare."
  tab.back()
  expect verdict(tab) == "With another $9,329.60, payroll would be $3,794.96 short."
  expect tab.count(css(".late :checked")) == 1
  tab.back()
  expect not tab.is_checked(hotel)
}

test "a tick that names no overdue invoice is ignored, and a repeat counts once" {
  tab = open_tab("/?chase=INV-1252_INV-1233__BILL-1285_INV-123_INV-1233")
  expect verdict(tab) == "With another $9,329.60, payroll would be $3,794.96 short."
  tab.click(hotel)
  expect tab.address() == "/?from=2026-10&to=2026-12&step=gap"
}

test "a drag over another last month shows it with no plan, and canceling brings the plan back" {
  tab = open_tab("/?chase=INV-1233")
  tab.point_at(css(".edge.end"), 4.0, 40.0)
  tab.pointer_down()
  tab.point_at(css(".month:nth-of-type(23)"), 25.0, 40.0)
  expect shown(tab) == ["October to November 2026"] and not tab.is_checked(hotel)
  tab.press("escape")
  tab.pointer_up()
  expect shown(tab) == ["October to December 2026"] and tab.is_checked(hotel)
}
