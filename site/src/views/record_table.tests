import test_tabs { BrowserTab, css, open_tab }

with test_tabs

fn rows(tab: BrowserTab) -> List<Text> { tab.texts(css("#records tbody tr")) }

fn tally(tab: BrowserTab) -> Text { tab.texts(css(".tally")).join("") }

test "the records behind the gap come largest first, and add up to it" {
  tab = open_tab("/")
  expect tally(tab) == "The whole gap: 50 records, coming to −$96,074.51"
  expect rows(tab)[..4] == [
    "BILL-1284 Dec 4, 2026 Brindle Copperworks Copper pans × 165 Still on the shelf $19,540.95 −$19,540.95",
    "BILL-1263 Oct 20, 2026 Northside Motors Delivery van Bought, less its wear $18,650.00 −$17,717.50",
    "INV-1238 Nov 6, 2026 Grand Alder Hotel Stoneware × 540 Unpaid, 25 days overdue $11,242.80 −$11,242.80",
    "INV-1233 Oct 13, 2026 Grand Alder Hotel Copper pans × 64 Part paid, 49 days overdue $13,328.00 −$9,329.60",
  ]
}

test "the records add up to whichever step is chosen" {
  tab = open_tab("/")
  for step in ["profit", "invoices", "stock", "bills", "equipment", "withdrawals", "cash"] {
    tab.click(css("#step-{step}"))
    expect tab.texts(css(".tally b")) == tab.texts(css("#step-{step} .amount"))
  }
}

test "a name and a search each narrow the records and their total" {
  tab = open_tab("/")
  tab.click("unpaid invoices")
  tab.click(css(".part", showing: "Grand Alder Hotel"))
  expect tally(tab) == "Unpaid invoices, Grand Alder Hotel: 9 records, coming to −$33,427.07"
  tab.type("Search the records", "collected")
  expect tally(tab) == "Unpaid invoices, Grand Alder Hotel: 3 records found, coming to +$6,440.85"
  tab.type("Search the records", "giraffe")
  expect tally(tab) == "Unpaid invoices, Grand Alder Hotel: 0 records found, coming to $0.00"
}

test "an invoice leaves the list once the months take in its payment" {
  tab = open_tab("/")
  tab.click("2025")
  tab.type("Search the records", "linen 340")
  expect rows(tab).count(row => row.ends_with("Unpaid, 17 days overdue $9,248.00 −$9,248.00")) == 1
  tab.press_in("Last month", "right")
  expect tally(tab) == "The whole gap: 0 records found, coming to $0.00"
}

test "the sales that leave no gap are counted under the list" {
  tab = open_tab("/")
  expect tab.has_text(css(".settled"), "Not listed: 37 sales worth $148,543.46.")
  tab.click(css(".part", showing: "Bistro Lune"))
  expect tab.has_text(css(".settled"), "Not listed: 5 sales worth $5,865.47.")
  tab.click(css("#step-stock"))
  expect tab.count(css(".settled")) == 0
}

test "a new question starts from the first page" {
  tab = open_tab("/")
  tab.click("Next page")
  expect not rows(tab)[0].starts_with("BILL-1284")
  tab.click(css("#step-stock"))
  expect rows(tab)[0].starts_with("BILL-1284")
}
