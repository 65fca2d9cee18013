import test_tabs { BrowserTab, css, open_tab }

with test_tabs

fn shown(tab: BrowserTab) -> List<Text> { tab.texts(css(".months, .chip")) }

test "the address brings back the months, the step and the name" {
  tab = open_tab("/")
  tab.click("Winter loss")
  tab.click(css("#step-stock"))
  tab.click(css("#by-supplier .more"))
  tab.click(css(".part", showing: "Flax & Loom"))
  expect tab.address() == "/?from=2026-01&to=2026-02&step=stock&by=supplier&name=Flax%20%26%20Loom"
  expect shown(open_tab(tab.address())) == ["January to February 2026", "Stock", "Flax & Loom"]
}

test "Back undoes a click, and then a whole drag" {
  tab = open_tab("/")
  tab.point_at(css(".track"), 15.0, 30.0)
  tab.pointer_down()
  for x in [45.0, 75.0, 105.0] { tab.point_at(css(".track"), x, 30.0) }
  tab.pointer_up()
  tab.click(css("#step-stock"))
  expect shown(tab) == ["January to April 2025", "Stock"]
  tab.back()
  expect shown(tab) == ["January to April 2025"]
  tab.back()
  expect shown(tab) == ["October to December 2026"]
}

test "Back undoes just the last months that were chosen with the keyboard" {
  tab = open_tab("/")
  tab.press_in("Winter loss", "enter")
  tab.press_in("All", "enter")
  tab.back()
  expect shown(tab) == ["January to February 2026"]
}

test "scrolling with a finger that lands on the timeline leaves nothing for Back to undo" {
  tab = open_tab("/")
  tab.click("Winter loss")
  tab.finger_down(css(".track"), 15.0, 90.0)
  tab.finger_move(css(".track"), 17.0, -60.0)
  tab.finger_up()
  expect shown(tab) == ["January to February 2026"]
  tab.back()
  expect shown(tab) == ["October to December 2026"]
}

test "an address that makes no sense shows the best quarter" {
  query = each(
    "from=2026-05&to=2026-04",
    "from=2024-12&to=2025-03",
    "from=2026-12&to=2027-01",
    "from=2026-13&to=soon&step=magic&by=color&name=red",
    "from=2025-01&by=customer",
  )
  expect shown(open_tab("/?{query}")) == ["October to December 2026"]
}
