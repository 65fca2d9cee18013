import test_tabs { css, open_tab }
import ../helpers/tabs { brushed, tally }

with test_tabs

test "a record opens to show what happened to it, and its own bridge" {
  tab = open_tab("/")
  tab.click("INV-1233")
  expect tab.texts(css("dialog h2")) == ["Copper pans × 64"]
  expect tab.texts(css(".events li")) == [
    "Sold, to be paid by Nov 12, 2026 Oct 13, 2026 $13,328.00",
    "Received into Checking Nov 27, 2026 $3,998.40",
  ]
  expect tab.texts(css("dialog dl > div"))
    == ["Profit $13,328.00", "Unpaid invoices −$9,329.60", "Change in cash +$3,998.40"]
  expect tab.count(css(".widen")) == 0
  tab.press("escape")
  expect tab.count(css("dialog")) == 0
}

test "wages are one event, and leave no gap" {
  tab = open_tab("/?step=cash")
  tab.type("Search the records", "payroll")
  expect tally(tab) == "Change in cash: 6 records found, coming to −$43,707.60"
  tab.click("PAY-1056")
  expect tab.texts(css(".events li")) == ["Paid from Checking Dec 17, 2026 $7,284.60"]
  expect tab.texts(css("dialog dl > div")) == ["Profit −$7,284.60", "Change in cash −$7,284.60"]
  expect tab.texts(css(".no-gap")) == ["It leaves no gap between profit and cash."]
}

test "brushing an invoice's whole life closes its gap" {
  tab = open_tab("/")
  tab.click("2025")
  tab.type("Search the records", "linen 340")
  tab.click(css(".row-link", showing: "INV-"))
  expect tab.texts(css("dialog h3"))
    == ["January to December 2025", "After", "Its part in the bridge"]
  expect tab.count(css(".no-gap")) == 0
  tab.click("Brush November 2025 to January 2026")
  expect tab.texts(css("dialog dl > div")) == ["Profit $9,248.00", "Change in cash +$9,248.00"]
  expect tab.texts(css(".no-gap")) == ["It leaves no gap between profit and cash."]
  tab.click("Close")
  expect brushed(tab) == "November 2025 to January 2026"
}

test "equipment from before the first month is brushed only as far back as the timeline goes" {
  tab = open_tab("/")
  tab.click(css("#step-equipment"))
  tab.click("BILL-1011")
  expect tab.texts(css("dialog h3"))[0] == "Before"
  expect tab.texts(css(".brushed li")) == ["Counted as wear Oct 31, 2026 to Dec 31, 2026 $447.00"]
  tab.click("Brush January 2025 to December 2026")
  expect tab.texts(css("dialog dl > div"))
    == ["Profit −$3,576.00", "Equipment +$3,576.00", "Change in cash $0.00"]
}
