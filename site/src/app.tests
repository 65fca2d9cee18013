// The figures that the page tests spell out come from the double-entry ledger in audit/. The top of
// audit/answers.tests says how to print them again.
import test_tabs { css, open_tab }
import ./helpers/tabs { brushed, open_with }
import ./rules/bridge { Figure }

with test_tabs

test "the page opens on the best quarter, and says where its money went" {
  tab = open_tab("/")
  expect brushed(tab) == "October to December 2026"
  expect tab.texts(css("h1")) == ["The shop made $55,820 in profit, yet cash fell by $40,255."]
  expect tab.texts(css(".culprits")) == [
    "The three things that absorbed the most money were unpaid invoices ($46,576), extra stock ($22,357) and the owner’s withdrawals ($19,500).",
  ]
}

test "the sentence gives the van's step, and says that it's less wear" {
  tab = open_tab("/?from=2026-10&to=2026-10")
  expect tab.texts(css(".culprits")) == [
    "The three things that absorbed the most money were new equipment less wear ($18,028), unpaid invoices ($9,969) and the owner’s withdrawals ($4,500).",
  ]
}

test "the bridge lands on the change in the accounts" {
  tab = open_tab("/")
  expect tab.texts(css(".step")) == [
    "Profit $55,819.88 on paper",
    "Unpaid invoices −$46,576.21 customers owe more",
    "Stock −$22,357.20 more on the shelves",
    "Supplier bills +$9,141.62 the shop owes more",
    "Equipment −$16,782.72 bought, less wear",
    "Withdrawals −$19,500.00 taken by the owner",
    "Change in cash −$40,254.63 in the bank",
  ]
  expect tab.texts(css(".bank-check")) == [
    "The accounts held $45,172.17 on Oct 1, 2026 and $4,917.54 on Dec 31, 2026, a change of −$40,254.63.",
  ]
}

test "each bar is drawn between the running totals on either side of it" {
  tab = open_tab("/")
  plot = tab.bounding_box(css("#step-profit .plot"))
  levels = [0.0, 55_819.88, 9_243.67, -13_113.53, -3_971.91, -20_754.63, -40_254.63, 0.0]
  heights = levels.map(level => plot.y + plot.height * (55_819.88 - level) / 96_074.51)
  bars = tab.bounding_boxes(css(".step .bar"))
  expect bars.size == 7
  for i, bar in bars {
    expect (bar.y - min(heights[i], heights[i + 1])).abs() < 1.0
    expect (bar.height - (heights[i] - heights[i + 1]).abs()).abs() < 1.0
  }
}

test "a step's color, its caption and the line that leads on all follow the way it went" {
  tab = open_tab("/")
  expect tab.texts(css(".step.is-freed .name")) == ["Supplier bills"]
  expect tab.has_text(css("#step-invoices.is-absorbed"), "customers owe more")

  // The invoices end at $9,243.67, on an axis from −$40,254.63 to $55,819.88.
  expect (tab.attribute(css("#step-invoices"), "style") else "").contains("--level: 51.52")
  tab.click("Winter loss")
  expect tab.texts(css(".step.is-freed .name")) == ["Unpaid invoices", "Equipment"]
  expect tab.texts(css(".step .caption")) == [
    "a loss, on paper",
    "customers caught up",
    "more on the shelves",
    "bills were paid down",
    "wear costs no cash",
    "taken by the owner",
    "in the bank",
  ]
}

test "a step can be chosen on the bridge or in the sentence, and choosing it again lets it go" {
  tab = open_tab("/")
  chosen = css(".step[aria-pressed=true] .name")
  tab.click(css("#step-equipment"))
  expect tab.texts(chosen) == ["Equipment"]
  tab.click("extra stock")
  expect tab.texts(chosen) == ["Stock"]
  tab.click(css("#step-stock"))
  expect tab.texts(chosen) == []
}

test "the bridge doesn't run into the records where the charts first fit beside it" {
  tab = open_with("/", window: (1120, 800))
  expect not tab.bounding_box(css(".bank-check")).overlaps(tab.bounding_box(css("#records")))
}

// The layout changes at whole rems, so this tries each one from a small phone up.
test "at every width the page fits, and no panel lies over another" {
  set_time_limit(120s)
  tab = open_tab("/")
  for rems in 20..=90 {
    tab.resize(rems * 16, 800)
    expect not tab.overflows_horizontally(css("html, .panel > header"))
    panels = tab.bounding_boxes(css(".headline, .panel"))
    for at, panel in panels { expect not panels[..at].any(other => other.overlaps(panel)) }
  }
}

// A month's tooltip is let off, since brushing that month with the keys shows the same figures.
test "whatever has a tooltip can be reached with the keyboard" {
  tab = open_tab("/?step={each(Figure.all).name}")
  expect tab.count(css(".month[data-tip]")) == 24
  expect tab.texts(css(`:is([data-tip], [title]):not(.month, button, input, [tabindex="0"])`)) == []
}

test "clicking and typing at random breaks nothing" {
  set_time_limit(120s)
  open_tab("/").run_random_steps(80)
}

// The columns are narrowest just above 712 pixels, and just above 1120, where the charts join them.
test "at every width, each step's name fits in its own column" {
  set_time_limit(120s)
  tab = open_tab("/")
  for width in List.filled_by(20, i => 704 + 2 * i) + List.filled_by(71, i => 320 + 16 * i) {
    tab.resize(width, 800)
    expect (width, tab.overflows_horizontally(css(".step .name"))) == (width, false)
  }
}
