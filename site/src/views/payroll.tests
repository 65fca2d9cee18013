import test_tabs { BrowserTab, css, open_tab, wait }
import ../helpers/pointers { finger, mouse, over }
import ../helpers/tabs { brushed, verdict }

with test_tabs

test "the best quarter ends short of payroll, and the first year doesn't" {
  tab = open_tab("/")
  tab.click("Next payroll is $13,124.56 short")
  expect tab.is_focused(css("#payroll"))

  // The books end before this payday. They have $6,907.50 of bills that are due by it.
  expect tab.is_visible(
    "Wages of $7,284.60 are due on Jan 2, 2027, and $10,757.50 of rent and bills by then. The shop has $4,917.54."
  )
  expect verdict(tab) == "Payroll is $13,124.56 short."
  expect tab.count(css(".payroll-badge.is-absorbed, .verdict.is-absorbed")) == 2
  tab.click("2025")
  expect tab.count(css(".payroll-badge.is-freed, .verdict.is-freed")) == 2
  expect tab.is_visible("Next payroll is covered, with $19,884.52 to spare")
  expect tab.texts(css(".late label")) == [
    "Grand Alder Hotel INV-1127, 17 days overdue $9,248.00",
    "Grand Alder Hotel INV-1129, 13 days overdue $1,270.02",
    "Marigold Catering INV-1132, 4 days overdue $1,114.12",
  ]
}

// November ends with $18,222.71. The rent takes $3,850.00 of it, and suppliers $15,734.55.
test "money that rent and bills take by payday doesn't cover payroll" {
  tab = open_tab("/?from=2026-11&to=2026-11")
  expect verdict(tab) == "Payroll is $8,646.44 short."
  expect tab.texts(css(".payroll-badge")) == ["Next payroll is $8,646.44 short"]
}

// February 2025 begins on a Saturday, with $4,561.75 of bills due. They're paid on the 3rd.
test "bills that wait for a Monday after payday aren't needed by it, as the look-ahead has it" {
  tab = open_tab("/?from=2025-01&to=2025-01&expected=off")
  expect tab.is_visible(
    "Wages of $4,918.40 are due on Feb 2, 2025, and $3,850.00 of rent and bills by then. The shop has $31,734.27."
  )
  expect tab.texts(css(".payroll-badge")) == ["Next payroll is covered, with $22,965.87 to spare"]
  expect tab.texts(css(".balances dd"))[1] == "$22,965.87"
  tab.type("Put off BILL-1043", "Put off 7 days")
  expect verdict(tab) == "Payroll is covered, with $22,965.87 to spare."
}

test "ticking overdue invoices tries out collecting them, and leaves the bridge alone" {
  tab = open_tab("/")
  tab.click("Collect INV-1241 from Marigold Catering")
  expect verdict(tab) == "With another $1,496.00, payroll would be $11,628.56 short."
  tab.click("Collect INV-1233 from Grand Alder Hotel")
  tab.click("Collect INV-1241 from Marigold Catering")
  expect verdict(tab) == "With another $9,329.60, payroll would be $3,794.96 short."
  tab.click("Collect INV-1238 from Grand Alder Hotel")
  expect verdict(tab)
    == "With another $20,572.40, payroll would be covered, with $7,447.84 to spare."
  expect tab.count(css(".payroll-badge.is-absorbed, .verdict.is-freed")) == 2
  expect tab.texts(css("#step-cash .amount")) == ["−$40,254.63"]

  wait(1s)
  dollar = tab.bounding_box(css(".meter")).width / 25_489.94
  for (part, amount) in [
    (".in-hand", 4_917.54), (".collected", 20_572.40), (".needed", 18_042.10),
  ] {
    expect (tab.bounding_box(css(part)).width - amount * dollar).abs() < 1.0
  }
}

test "the ticks are forgotten when the months end somewhere else" {
  tab = open_tab("/")
  tab.click("Collect INV-1233 from Grand Alder Hotel")
  tab.click("2026")
  expect tab.is_checked("Collect INV-1233 from Grand Alder Hotel")
  tab.press_in("Last month", "left")
  expect not tab.is_checked("Collect INV-1233 from Grand Alder Hotel")
}

test "the ticks are kept when a finger scrolls from the timeline" {
  tab = open_tab("/")
  tab.click("Collect INV-1233 from Grand Alder Hotel")
  tab.click("Best quarter")
  finger.slide(tab, over(tab, 0.5), 2.0, down: 70.0)
  finger.lift(tab)
  expect tab.is_checked("Collect INV-1233 from Grand Alder Hotel")
}

// The warning sign is drawn in three strokes, and the check mark in one.
fn strokes_in_badge(tab: BrowserTab) -> Int {
  (tab.attribute(css(".payroll-badge path"), "d") else "").bytes.count(command => command == 'M')
}

test "the badge has a warning sign only when payroll is short" {
  tab = open_tab("/")
  expect strokes_in_badge(tab) == 3
  tab.click("2025")
  expect strokes_in_badge(tab) == 1
}

test "a bill that's put off past payday moves the verdict and the meter, and nothing above them" {
  tab = open_tab("/")
  above = tab.texts(css(".payroll-badge, #payroll > p:first-of-type"))
  tab.type("Put off BILL-1285", "Put off 7 days")
  expect verdict(tab) == "Payroll is $13,124.56 short."
  tab.type("Put off BILL-1276", "Put off 7 days")
  expect verdict(tab) == "With $3,138.60 of bills put off, payroll would be $9,985.96 short."
  tab.click("Collect INV-1238 from Grand Alder Hotel")
  expect tab.texts(css(".payroll-badge, #payroll > p:first-of-type")) == above

  wait(1s)
  dollar = tab.bounding_box(css(".meter")).width / 16_160.34
  for (part, amount) in [
    (".in-hand", 4_917.54), (".collected", 11_242.80), (".needed", 14_903.50),
  ] {
    expect (tab.bounding_box(css(part)).width - amount * dollar).abs() < 1.0
  }
}

test "what has to be moved into Checking follows the ticks and the delays, and nothing else" {
  tab = open_tab("/?from=2025-09&to=2025-09{each("", "&withdrawal=skip", "&expected=off")}")
  expect verdict(tab)
    == "Payroll is covered, with $733.79 to spare. Move $6,026.21 into Checking first."
  tab.click(css(`[aria-label^="Collect INV-1098"]`))
  expect verdict(tab)
    == "With another $2,499.00, payroll would be covered, with $3,232.79 to spare. Move $3,527.21 into Checking first."
  tab.type("Put off BILL-1125", "Put off 7 days")
  expect verdict(tab)
    == "With another $2,499.00, and $3,138.60 of bills put off, payroll would be covered, with $6,371.39 to spare. Move $388.61 into Checking first."
  tab.type("Put off BILL-1127", "Put off 7 days")
  expect verdict(tab)
    == "With another $2,499.00, and $4,602.40 of bills put off, payroll would be covered, with $7,835.19 to spare."
  expect tab.texts(css(".payroll-badge")) == ["Next payroll is covered, with $733.79 to spare"]
}

test "nothing is to be moved when payroll is short, or when Checking can pay" {
  tab = open_tab("/")
  expect verdict(tab) == "Payroll is $13,124.56 short."
  tab.visit("/?chase=INV-1233_INV-1242")
  expect verdict(tab)
    == "With another $13,416.73, payroll would be covered, with $292.17 to spare. Move $767.83 into Checking first."
  tab.visit("/?chase=INV-1233_INV-1238")
  expect verdict(tab)
    == "With another $20,572.40, payroll would be covered, with $7,447.84 to spare."
  tab.visit("/?from=2025-07&to=2025-07")
  expect verdict(tab) == "Payroll is covered, with $6,043.88 to spare."
  tab.visit("/?from=2026-10&to=2026-10")
  expect verdict(tab)
    == "Payroll is covered, with $445.04 to spare. Move $3,574.96 into Checking first."
}

test "ticking enough invoices leaves nothing to move" {
  tab = open_tab("/?from=2025-11&to=2025-11&chase=INV-1120")
  expect verdict(tab)
    == "With another $3,079.80, payroll would be covered, with $5,838.28 to spare. Move $1,961.72 into Checking first."
  tab.click("Collect INV-1122 from Marigold Catering")
  tab.click("Collect INV-1123 from Grand Alder Hotel")
  expect verdict(tab)
    == "With another $5,207.35, payroll would be covered, with $7,965.83 to spare."
}

test "the verdict and the money to move follow a press, and come back when it's canceled" {
  address = "/?from=2025-09&to=2025-09&chase=INV-1098"
  tab = open_tab(address)
  mouse.press(tab, over(tab, 10.5))
  expect verdict(tab)
    == "Payroll is covered, with $2,758.48 to spare. Move $5,041.52 into Checking first."
  tab.press("escape")
  mouse.lift(tab)
  expect (brushed(tab), tab.address()) == ("September 2025", address)
  expect verdict(tab)
    == "With another $2,499.00, payroll would be covered, with $3,232.79 to spare. Move $3,527.21 into Checking first."
}
