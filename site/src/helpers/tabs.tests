// How the page tests set up a tab, and read what several of them look at.
import test_tabs { BrowserTab, css, open_blank_tab, wait }

// Opens the page on a device that `open_tab` doesn't have. `window` is its width and its height.
pub fn open_with(
  address: Str,
  window: (Int, Int)? = none,
  has_touch_screen: Bool = false,
  language: Str? = none,
) -> BrowserTab {
  // Each language has a browser of its own, so that two can be open at once.
  tab = open_blank_tab(browser: language else "tab")
  if language is some(spoken) { tab.set_language(spoken) }
  if has_touch_screen { tab.add_touch_screen() }
  tab.visit(address)
  if window is some((width, height)) {
    tab.resize(width, height)
    wait(200ms)
  }

  tab
}

// The months that the page shows.
pub fn brushed(tab: BrowserTab) -> Text { tab.texts(css(".months")).join("") }

// Payroll's verdict, and any sentence under it.
pub fn verdict(tab: BrowserTab) -> Text { tab.texts(css(".verdict, .verdict + p")).join(" ") }

// How many records are listed, and what they come to.
pub fn tally(tab: BrowserTab) -> Text { tab.texts(css(".tally")).join("") }

// The references of the records on the list's current page.
pub fn listed(tab: BrowserTab) -> List<Text> { tab.texts(css("#records .row-link")) }
