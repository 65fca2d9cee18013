// That the timeline stays where it is while the months change. test/scrollbar.mjs has one more.
import test_tabs { BrowserTab, css, open_tab, wait }
import ../helpers/pointers { finger, mouse, over, track, width_of }
import ../helpers/tabs { brushed, open_with }

with test_tabs

test "the page fits each screen, and the timeline holds still while the words above it change" {
  set_time_limit(120s)
  tab = open_with("/", window: (each(320, 360, 390, 820, 1280), 800))
  top = track(tab).y
  for preset in ["Winter loss", "2025", "2026", "All"] {
    tab.click(preset)
    expect track(tab).y == top
    expect not tab.overflows_horizontally(css("html"))
  }
}

test "at every width, the longest sentence doesn't push the timeline down" {
  set_time_limit(120s)
  (usual, longest) = (open_tab("/"), open_tab("/?from=2025-05&to=2026-07"))
  expect longest.texts(css(".culprits button"))
    == ["the owner’s withdrawals", "new equipment less wear", "paying off supplier bills"]
  for rems in 20..=90 {
    for tab in [usual, longest] { tab.resize(rems * 16, 800) }
    expect track(longest).y == track(usual).y
  }
}

// From May 2025, the drag passes over the longest headline and sentence.
test "on a small tablet the timeline is close under the sentence, and holds still in a drag" {
  set_time_limit(120s)
  tab = open_with("/", window: (each(672, 712), 800), has_touch_screen: true)
  (sentence, top) = (tab.bounding_box(css(".culprits")), track(tab).y)
  expect tab.bounding_boxes(css(".panel"))[0].y - (sentence.y + sentence.height) < 20.0

  finger.press(tab, over(tab, 4.5, y: 60.0))
  for month in 0..24 {
    finger.move(tab, over(tab, F64(month) + 0.5, y: 60.0))
    expect track(tab).y == top
  }

  expect brushed(tab) == "May 2025 to December 2026"
  finger.lift(tab)

  // This sentence takes only one line.
  tab.visit("/?from=2025-10&to=2026-02")
  expect track(tab).y == top
}

const all_charts = "customer supplier product"

fn unfold(tab: BrowserTab, charts: Str) {
  for facet in charts.words() { tab.click(css("#by-{facet} .more")) }
}

// Scrolls until the page's top is this many pixels above the window's.
fn scroll_to(tab: BrowserTab, down: F64) {
  tab.scroll_by(css(".track"), 0.0, down + tab.bounding_box(css(".page")).y)
  wait(1s)
}

// Presses on January 2025, drags over the months, and leaves the pointer down. It aims by January's
// label, since pointing at the track would scroll all of that into view.
fn expect_a_still_drag(tab: BrowserTab, months: [Int]) {
  before = track(tab)
  for at, month in months {
    tab.point_at(css(".month:first-of-type .label"), width_of(tab, F64(month) + 0.5), 5.0)
    if at == 0 { tab.pointer_down() }
    now = track(tab)
    expect (month, now.x, (now.y - before.y).round().abs()) == (month, before.x, 0.0)
  }
}

test "on a laptop, with charts unfolded and the page scrolled, the timeline holds still in a drag" {
  set_time_limit(120s)
  (size, unfolded, down) = each(
    ((1366, 768), "supplier", 300.0),
    ((1440, 900), "supplier", 300.0),
    ((1366, 768), all_charts, 360.0),
  )
  tab = open_with("/", window: size)
  unfold(tab, unfolded)
  scroll_to(tab, down)
  expect tab.bounding_box(css(".page")).y == -down
  expect_a_still_drag(tab, List.filled_by(12, month => month))
  followed = tab.texts(css(".step, .chart"))
  mouse.lift(tab)
  expect (brushed(tab), tab.address())
    == ("January to December 2025", "/?from=2025-01&to=2025-12&step=gap")
  expect tab.texts(css(".step, .chart")) == followed
}

// The best quarter's charts mostly shrink in a drag, and those of spring 2025 grow. The tall window
// reaches the page's foot, and the narrow one has the charts under the bridge.
test "in any window, and wherever it's scrolled with the timeline in sight, a drag never moves it" {
  set_time_limit(240s)
  size = each((1366, 768), (1120, 600), (1366, 2800), (660, 800))
  (address, unfolded) = each(("/", all_charts), ("/?from=2025-04&to=2025-04", "supplier"))
  tab = open_with(address, window: size)
  unfold(tab, unfolded)
  scroll_to(tab, 0.0)
  loop {
    (before, top) = (track(tab), tab.bounding_box(css(".page")).y)
    expect_a_still_drag(tab, [0, 2, 11, 21, 23])
    tab.press("escape")
    mouse.lift(tab)
    expect track(tab) == before

    scroll_to(tab, 80.0 - top)
    if tab.bounding_box(css(".page")).y == top or track(tab).y < -60.0 { break }
  }
}
