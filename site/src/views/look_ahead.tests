// The figures here are the owner's own.
import test_tabs { BrowserTab, css, open_tab }
import ../helpers/tabs { open_with, verdict }

with test_tabs

fn warning(tab: BrowserTab) -> Text { tab.texts(css(".warning-ahead")).join("") }

// The opening balance, each payday's and the closing one.
fn balances(tab: BrowserTab) -> List<Text> { tab.texts(css(".balances dd")) }

fn chase_the_hotel(tab: BrowserTab) {
  for invoice in ["INV-1238", "INV-1233"] { tab.click("Collect {invoice} from Grand Alder Hotel") }
}

fn expect_january_with_no_plan(tab: BrowserTab) {
  expect warning(tab)
    == "Cash is first below zero on Jan 1. The lowest balance is −$21,941.01, on Jan 17."
  expect balances(tab) == ["$4,917.54", "−$12,146.84", "−$21,941.01", "−$15,374.10"]
}

fn expect_january_with_nothing_expected(tab: BrowserTab) {
  expect not tab.is_checked("Count expected money")
  expect warning(tab)
    == "Cash is first below zero on Jan 1. The lowest balance is −$40,689.42, on Jan 25."
  expect balances(tab)[1..] == ["−$13,124.56", "−$31,501.17", "−$40,689.42"]
  expect verdict(tab) == "Payroll is $13,124.56 short."
}

test "January runs out on its first day" {
  tab = open_tab("/")
  expect tab.texts(css("#look-ahead > header > *"))
    == ["Looking ahead to January 2027", "New orders and new invoices aren’t counted."]
  expect tab.texts(css(".balances dt")) == ["Opening", "Payday, Jan 2", "Payday, Jan 17", "Closing"]
  expect tab.is_checked("Count expected money")
  expect_january_with_no_plan(tab)
}

test "with expected money off, the first payday ends at what payroll is short" {
  tab = open_tab("/")
  tab.click("Count expected money")
  expect_january_with_nothing_expected(tab)
  expect_january_with_nothing_expected(open_tab(tab.address()))
  tab.back()
  expect_january_with_no_plan(tab)
}

test "chasing two invoices covers the first payday, and not the second" {
  tab = open_tab("/")
  chase_the_hotel(tab)
  expect verdict(tab).ends_with("payroll would be covered, with $7,447.84 to spare.")
  expect warning(tab)
    == "Cash is first below zero on Jan 17. The lowest balance is −$1,368.61, on Jan 17."
  expect balances(tab) == ["$4,917.54", "$8,425.56", "−$1,368.61", "$5,198.30"]
  expect tab.texts(css(".balances .is-absorbed dt")) == ["Payday, Jan 17"]
}

// The 1st's bills wait until Monday the 3rd, by when another day's takings have come.
test "February 2025 has no February before it in the books" {
  tab = open_tab("/?from=2025-01&to=2025-01")
  expect warning(tab) == "No day ends below zero. The lowest balance is $19,908.64, on Feb 3."
  expect (balances(tab)[0], balances(tab)[3]) == ("$31,734.27", "$23,093.99")
  expect lines(tab).last()
    == "Feb 1–28 Shop counter Takings as in January 2025, arriving evenly +$14,042.25"
}

test "October 2026 is looked at as it stood in September" {
  tab = open_tab("/?from=2026-07&to=2026-09")
  expect warning(tab) == "No day ends below zero. The lowest balance is $27,023.61, on Oct 2."
  expect balances(tab) == ["$45,172.17", "$27,023.61", "$33,520.12", "$43,076.61"]
}

fn lines(tab: BrowserTab) -> List<Text> {
  tab.texts(css(".lines :is(.when, .party, .sum)")).chunks(3).map(cells => cells.join(" "))
}

fn days_of(tab: BrowserTab, what: Str) -> List<Text> {
  lines(tab).filter(line => line.contains(what)).map(line => line.words().list()[..2].join(" "))
}

// The seven bills come to $22,687.76. INV-1252 is due on Jan 7, but the hotel is usually 27 days
// late.
test "January's payments and receipts are listed by date" {
  tab = open_tab("/")
  expect lines(tab) == [
    "Jan 1 Market Row Estates Rent −$3,850.00",
    "Jan 1 Dunmore Foundry BILL-1275 −$1,235.40",
    "Jan 1 Heron Blade Co. BILL-1276 −$3,138.60",
    "Jan 1 Clearwater Glass BILL-1278 −$2,533.50",
    "Jan 2 Staff Wages −$7,284.60",
    "Jan 6 Bistro Lune INV-1256 usually 1 day late +$1,249.50",
    "Jan 11 Heron Blade Co. BILL-1285 moved from Saturday −$9,415.80",
    "Jan 11 Paper Kite Studio BILL-1283 −$1,089.64",
    "Jan 14 City Power & Water BILL-1282 −$586.57",
    "Jan 17 Staff Wages −$7,284.60",
    "Jan 18 Kiln Lane Pottery BILL-1277 moved from Saturday −$4,688.25",
    "Jan 18 Marigold Catering INV-1249 usually 12 days late, moved from Sunday +$2,196.40",
    "Jan 18 Marigold Catering INV-1251 usually 12 days late +$3,475.57",
    "Jan 18 Saffron Cook School INV-1255 usually on time +$2,336.40",
    "Jan 19 The Ferry Inn INV-1253 usually 7 days late +$902.70",
    "Jan 25 The owner Withdrawal −$4,500.00",
    "Jan 1–31 Shop counter Takings as in January 2026, arriving evenly +$15,154.75",
  ]
}

test "October's lines have its own wages and takings, and no van" {
  tab = open_tab("/?from=2026-07&to=2026-09")
  expect lines(tab).filter(line => line.contains("Wages"))
    == ["Oct 2 Staff Wages −$7,284.60", "Oct 17 Staff Wages −$7,284.60"]
  expect lines(tab).reversed()[..2] == [
    "Oct 1–31 Shop counter Takings as in October 2025, arriving evenly +$29,242.15",
    "Oct 26 Marigold Catering INV-1224 usually 12 days late, moved from Sunday +$2,230.40",
  ]
  expect ["INV-1219", "BILL-1246", "INV-1226", "Withdrawal"].map(what => days_of(tab, what))
    == [["Oct 5"], ["Oct 19"], [], ["Oct 25"]]
  expect not lines(tab).any(line => line.contains("Northside Motors"))
}

// INV-1122 and INV-1124 would both come on Saturday, November 29.
test "an invoice whose Monday is in the next month is left out, and isn't called pushed" {
  tab = open_tab("/?from=2025-10&to=2025-10")
  expect ["INV-1122", "INV-1124"].flat_map(invoice => days_of(tab, invoice)) == []
  expect tab.count(css(".pushed")) == 0
  expect warning(tab) == "No day ends below zero. The lowest balance is $4,708.19, on Nov 3."
  expect (balances(tab)[0], balances(tab)[3]) == ("$18,157.48", "$21,842.79")
}

test "the rent and a ticked invoice stay on a Sunday, and the bills wait" {
  tab = open_tab("/?from=2026-10&to=2026-10&chase=INV-1223")
  expect lines(tab).filter(line => line.starts_with("Nov 1 ")) == [
    "Nov 1 Market Row Estates Rent −$3,850.00",
    "Nov 1 Grand Alder Hotel INV-1223 overdue, and ticked +$1,874.25",
  ]
  expect ["BILL-1254", "BILL-1255", "BILL-1257", "BILL-1261"].flat_map(bill => days_of(tab, bill))
    == ["Nov 2", "Nov 2", "Nov 2", "Nov 16"]
  expect warning(tab) == "No day ends below zero. The lowest balance is $4,786.67, on Nov 2."
  expect balances(tab)[3] == "$25,103.86"
}

test "an invoice or a bill in the list opens its record" {
  tab = open_tab("/?chase=INV-1238")
  expect lines(tab).has("Jan 1 Grand Alder Hotel INV-1238 overdue, and ticked +$11,242.80")
  for reference in ["INV-1238", "INV-1249", "BILL-1285"] {
    tab.click("Open {reference}")
    expect tab.attribute(css("dialog"), "aria-label") == reference
    tab.click("Close")
  }
}

test "putting off a bill moves it, and one that's pushed past the month can be brought back" {
  tab = open_tab("/")
  chase_the_hotel(tab)
  for (days, date) in [(7, "Jan 18"), (14, "Jan 25")] {
    tab.type("Put off BILL-1285", "Put off {days} days")
    expect lines(tab).filter(line => line.contains("BILL-1285")) == [
      "{date} Heron Blade Co. BILL-1285 moved from Saturday, then put off from Jan 11 −$9,415.80",
    ]
    expect warning(tab) == "No day ends below zero. The lowest balance is $2,265.12, on Jan 25."
    expect balances(tab)[2..] == ["$8,047.19", "$5,198.30"] and tab.count(css(".pushed")) == 0
  }

  tab.type("Put off BILL-1285", "Put off 30 days")
  expect lines(tab).filter(line => line.contains("BILL-1285")) == [
    "Feb 10 Heron Blade Co. BILL-1285 moved from Saturday, then put off from Jan 11, and not counted −$9,415.80",
  ]
  expect tab.texts(css(".pushed")) == ["$9,415.80 is pushed past January, and is still to pay."]
  expect warning(tab) == "No day ends below zero. The lowest balance is $8,047.19, on Jan 17."
  expect balances(tab)[3] == "$14,614.10"

  tab.type("Put off BILL-1285", "Not put off")
  expect balances(tab) == ["$4,917.54", "$8,425.56", "−$1,368.61", "$5,198.30"]
  expect tab.count(css(".pushed")) == 0
}

test "a delay that ends on a weekend moves on to the Monday, and is still shown as chosen" {
  tab = open_tab("/")
  tab.type("Put off BILL-1282", "Put off 30 days")
  expect lines(tab).last()
    == "Feb 15 City Power & Water BILL-1282 put off from Jan 14, moved from Saturday, and not counted −$586.57"
  expect tab.value("Put off BILL-1282") == "30"
  expect tab.texts(css(".pushed b")) == ["$586.57"] and balances(tab)[3] == "−$14,787.53"
}

test "the keys stay with a bill as it moves down the list and back" {
  tab = open_tab("/")
  tab.focus("Put off BILL-1285")
  for key in ["down", "down", "down", "up", "up"] {
    tab.press(key)
    expect tab.is_focused("Put off BILL-1285")
  }

  expect tab.bounding_box("Put off BILL-1285").y > tab.bounding_box("Put off BILL-1282").y
  expect tab.address().ends_with("&delay=BILL-1285.7")
  tab.back()
  expect tab.value("Put off BILL-1285") == "14"
}

test "a tick or a delay that names nothing is ignored" {
  query = each(
    "chase=INV-1252&delay=BILL-1285.9",
    "delay=BILL-1285_BILL-1285._BILL-1285.0_BILL-1285.-7_BILL-1285.7.7_.7&expected=maybe",
    "delay=BILL-1284.7_BILL-9999.7_INV-1249.7_Rent.7",
  )
  tab = open_tab("/?{query}")
  expect_january_with_no_plan(tab)
  tab.click(css("#step-stock"))
  expect tab.address() == "/?from=2026-10&to=2026-12&step=stock"
}

test "a bill that's named twice is put off once" {
  tab = open_tab("/?delay=BILL-1285.9_BILL-1285.14_BILL-1285.14_BILL-1285.30")
  expect lines(tab).filter(line => line.contains("BILL-1285"))
    == ["Jan 25 Heron Blade Co. BILL-1285 moved from Saturday, then put off from Jan 11 −$9,415.80"]
}

fn make_the_whole_plan(tab: BrowserTab) {
  chase_the_hotel(tab)
  for days in [14, 30] { tab.type("Put off BILL-1285", "Put off {days} days") }
  tab.click("Skip my withdrawal")
}

fn the_books(tab: BrowserTab) -> List<Text> {
  tab.texts(css(".headline, .step, .bank-check, #breakdown, #records, #accounts"))
}

test "skipping the withdrawal raises the close, and no plan changes the badge, bridge or accounts" {
  tab = open_tab("/")
  before = the_books(tab)
  make_the_whole_plan(tab)
  expect warning(tab) == "No day ends below zero. The lowest balance is $8,047.19, on Jan 17."
  expect balances(tab)[3] == "$19,114.10"
  expect not lines(tab).any(line => line.contains("Withdrawal"))
  expect tab.texts(css(".payroll-badge, #step-cash .amount"))
    == ["Next payroll is $13,124.56 short", "−$40,254.63"]
  expect the_books(tab) == before
}

test "the plan can be sent on, and lasts until the months end somewhere else" {
  set_time_limit(120s)
  tab = open_tab("/")
  make_the_whole_plan(tab)
  expect tab.address()
    == "/?from=2026-10&to=2026-12&step=gap&chase=INV-1238_INV-1233&delay=BILL-1285.30&withdrawal=skip"
  sent = open_tab(tab.address())
  expect sent.screen() == tab.screen()
  expect sent.is_checked("Skip my withdrawal") and sent.value("Put off BILL-1285") == "30"

  tab.back()
  expect balances(tab)[3] == "$14,614.10"
  for choice in [css("#step-stock"), "2026", css(".part", showing: "Copper pans"), "Best quarter"] {
    tab.click(choice)
    expect balances(tab)[3] == "$14,614.10"
  }

  tab.press_in("Last month", "left")
  expect tab.address() == "/?from=2026-10&to=2026-11&step=stock&by=product&name=Copper%20pans"
  expect tab.is_disabled("Clear the plan")
  tab.back()
  expect balances(tab)[3] == "$14,614.10"
}

test "a different last month doesn't skip the withdrawal, and leaves the switch alone" {
  tab = open_tab("/?withdrawal=skip&expected=off")
  tab.click("2025")
  expect not tab.is_checked("Skip my withdrawal") and not tab.is_checked("Count expected money")
}

test "putting off two bills covers payroll, and clearing the plan leaves the switch alone" {
  tab = open_tab("/")
  expect tab.is_disabled("Clear the plan")
  tab.click("Count expected money")
  tab.click("Collect INV-1238 from Grand Alder Hotel")
  tab.type("Put off BILL-1276", "Put off 30 days")
  tab.type("Put off BILL-1278", "Put off 7 days")
  expect verdict(tab)
    == "With another $11,242.80, and $5,672.10 of bills put off, payroll would be covered, with $3,790.34 to spare."
  expect balances(tab)[1] == "$3,790.34"
  expect warning(tab)
    == "Cash is first below zero on Jan 11. The lowest balance is −$26,308.02, on Jan 25."
  expect lines(tab).last()
    == "Feb 1 Heron Blade Co. BILL-1276 put off from Jan 1, moved from Sunday, and not counted −$3,138.60"
  expect tab.texts(css(".pushed b")) == ["$3,138.60"] and balances(tab)[3] == "−$26,308.02"

  tab.click("Skip my withdrawal")
  tab.click("Clear the plan")
  expect_january_with_nothing_expected(tab)
  expect tab.value("Put off BILL-1276") == "0" and tab.count(css(".late :checked")) == 0
  tab.back()
  expect balances(tab)[1] == "$3,790.34" and tab.is_checked("Skip my withdrawal")
}

test "the list and the plan's controls fit the panel, on a phone too" {
  set_time_limit(120s)
  address = "/?chase=INV-1238&delay=BILL-1285.30_BILL-1276.7"
  tab = open_with(address, has_touch_screen: each(false, true))
  for width in [320, 390, 520, 768, 769, 1119, 1120, 1440] {
    tab.resize(width, 800)
    inside = tab.bounding_box(css("#look-ahead > header"))
    parts = tab.bounding_boxes(css("#look-ahead :is(.when, .party, .sum, select, label, dd)"))
    for at, part in parts {
      expect inside.x <= part.x and part.x + part.width <= inside.x + inside.width + 0.5
      expect not parts[..at].any(other => other.overlaps(part))
    }

    expect not tab.overflows_horizontally(css(".balances dd"))
  }
}
