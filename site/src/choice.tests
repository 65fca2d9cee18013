import test_tabs { BrowserTab, css, open_tab, wait }
import ./helpers/pointers { finger, mouse, over, rims }
import ./helpers/tabs { verdict }

with test_tabs

fn shown(tab: BrowserTab) -> List<Text> { tab.texts(css(".months, .chip")) }

test "the address brings back the months, the step and the name" {
  tab = open_tab("/")
  tab.click("Winter loss")
  tab.click(css("#step-stock"))
  tab.click(css("#by-supplier .more"))
  tab.click(css(".part", showing: "Flax & Loom"))
  expect tab.address() == "/?from=2026-01&to=2026-02&step=stock&by=supplier&name=Flax%20%26%20Loom"
  expect shown(open_tab(tab.address())) == ["January to February 2026", "Stock", "Flax & Loom"]
}

test "Back undoes a click, and then a whole drag" {
  tab = open_tab("/")
  mouse.press(tab, over(tab, 0.5))
  for months in [1.5, 2.5, 3.5] { mouse.move(tab, over(tab, months)) }
  mouse.lift(tab)
  tab.click(css("#step-stock"))
  expect shown(tab) == ["January to April 2025", "Stock"]
  tab.back()
  expect shown(tab) == ["January to April 2025"]
  tab.back()
  expect shown(tab) == ["October to December 2026"]
}

test "Back undoes just the last months that were chosen with the keyboard" {
  tab = open_tab("/")
  tab.press_in("Winter loss", "enter")
  tab.press_in("All", "enter")
  tab.back()
  expect shown(tab) == ["January to February 2026"]
}

test "scrolling with a finger that lands on the timeline leaves nothing for Back to undo" {
  tab = open_tab("/")
  tab.click("Winter loss")
  finger.slide(tab, over(tab, 0.5, y: 90.0), 2.0, down: -150.0)
  finger.lift(tab)
  expect shown(tab) == ["January to February 2026"]
  tab.back()
  expect shown(tab) == ["October to December 2026"]
}

// The first three change nothing.
type Move = drag_and_return | escape | scroll | click | enter | arrow | step | drag

// Each `turn` drags over other months, so that making the same move twice chooses something new.
fn make(tab: BrowserTab, move: Move, turn: Int) {
  (first, last) = (4.5 + F64(turn), 6.5 + F64(turn))
  preset = if shown(tab)[0] == "January to February 2026" { "Best quarter" } else { "Winter loss" }
  match move {
    :click => tab.click(preset)
    :enter => tab.press_in(preset, "enter")
    :arrow => tab.press_in("First month", "left")
    :step => tab.press_in(css("#step-stock"), "enter")
    :drag | :escape => {
      mouse.press(tab, over(tab, first))
      mouse.move(tab, over(tab, last))
      if move == :escape { tab.press("escape") }
      mouse.lift(tab)
    }
    :drag_and_return => {
      wait(200ms)
      top_bar = (rims(tab, "Chosen months")[0].0 + 9.0, 8.0)
      mouse.press(tab, top_bar)
      for to in [over(tab, 10.5, y: 8.0), top_bar] { mouse.move(tab, to) }
      mouse.lift(tab)
    }
    :scroll => {
      finger.slide(tab, over(tab, last, y: 90.0), 2.0, down: -40.0)
      finger.lift(tab)
    }
  }
}

test "whichever move follows which, Back goes through just what they changed, one at a time" {
  set_time_limit(120s)
  one = each(Move.all)
  tab = open_tab("/?from=2026-05&to=2026-06")
  var earlier = List<List<Text>>()
  for turn, move in [one] + Move.all[Int(one)..].flat_map(other => [other, one]) {
    before = shown(tab)
    make(tab, move, turn)
    expect (shown(tab) == before) == (move is :drag_and_return | :escape | :scroll)
    if shown(tab) != before { earlier.push(before) }
  }

  for wanted in earlier.reversed() {
    tab.back()
    expect shown(tab) == wanted
  }
}

test "a move that chooses nothing leaves the whole page as it was" {
  tab = open_tab("/?step=invoices")
  tab.click(css("#by-customer .more"))
  tab.type("Search the records", "INV")
  tab.click("Next page")
  tab.click("Collect INV-1233 from Grand Alder Hotel")
  tab.click("Best quarter")
  before = tab.screen()
  for move in [Move.drag_and_return, :escape, :scroll] {
    make(tab, move, 0)
    expect tab.screen() == before
  }
}

test "an address that makes no sense shows the best quarter" {
  query = each(
    "from=2026-05&to=2026-04",
    "from=2024-12&to=2025-03",
    "from=2026-12&to=2027-01",
    "from=2026-13&to=soon&step=magic&by=color&name=red",
    "from=2025-01&by=customer",
    "by=customer&name=",
    "by=customer&name=Copper%20pans",
    "by=customer&name=Grand%20Alder",
  )
  expect shown(open_tab("/?{query}")) == ["October to December 2026"]
}

test "a parameter that's given twice takes its first value" {
  tab = open_tab("/?from=2025-03&from=2025-05&to=2025-06&step=stock&step=bills")
  expect shown(tab) == ["March to June 2025", "Stock"]
  expect tab.texts(css(".step[aria-pressed=true] .amount")) == ["−$1,111.08"]
}

const hotel = "Collect INV-1233 from Grand Alder Hotel"

test "the ticks are in the address, and Back undoes one" {
  tab = open_tab("/")
  tab.click(hotel)
  tab.click("Collect INV-1238 from Grand Alder Hotel")
  expect tab.address() == "/?from=2026-10&to=2026-12&step=gap&chase=INV-1233_INV-1238"
  expect verdict(open_tab(tab.address()))
    == "With another $20,572.40, payroll would be covered, with $7,447.84 to spare."
  tab.back()
  expect verdict(tab) == "With another $9,329.60, payroll would be $3,794.96 short."
  expect tab.count(css(".late :checked")) == 1
  tab.back()
  expect not tab.is_checked(hotel)
}

test "a tick that names no overdue invoice is ignored, and a repeat counts once" {
  tab = open_tab("/?chase=INV-1252_INV-1233__BILL-1285_INV-123_INV-1233")
  expect verdict(tab) == "With another $9,329.60, payroll would be $3,794.96 short."
  tab.click(hotel)
  expect tab.address() == "/?from=2026-10&to=2026-12&step=gap"
}

test "a drag over another last month shows it with no plan, and canceling brings the plan back" {
  tab = open_tab("/?chase=INV-1233")
  mouse.press(tab, rims(tab, "Last month")[0])
  mouse.move(tab, over(tab, 22.5))
  expect shown(tab) == ["October to November 2026"] and not tab.is_checked(hotel)
  tab.press("escape")
  mouse.lift(tab)
  expect shown(tab) == ["October to December 2026"] and tab.is_checked(hotel)
}
