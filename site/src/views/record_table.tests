import test_tabs { BrowserTab, css, open_tab }
import ../helpers/tabs { listed, open_with, tally }

with test_tabs

fn rows(tab: BrowserTab) -> List<Text> { tab.texts(css("#records tbody tr")) }

test "the records behind the gap come largest first, and add up to it" {
  tab = open_tab("/")
  expect tally(tab) == "The whole gap: 50 records, coming to −$96,074.51"
  expect rows(tab)[..4] == [
    "BILL-1284 Dec 4, 2026 Brindle Copperworks Copper pans × 165 Still on the shelf $19,540.95 −$19,540.95",
    "BILL-1263 Oct 20, 2026 Northside Motors Delivery van Bought, less its wear $18,650.00 −$17,717.50",
    "INV-1238 Nov 6, 2026 Grand Alder Hotel Stoneware × 540 Unpaid, 25 days overdue $11,242.80 −$11,242.80",
    "INV-1233 Oct 13, 2026 Grand Alder Hotel Copper pans × 64 Part paid, 49 days overdue $13,328.00 −$9,329.60",
  ]
}

test "the records add up to whichever step is chosen" {
  tab = open_tab("/")
  for step in ["profit", "invoices", "stock", "bills", "equipment", "withdrawals", "cash"] {
    tab.click(css("#step-{step}"))
    expect tab.texts(css(".tally b")) == tab.texts(css("#step-{step} .amount"))
  }
}

test "a heading sorts the records, and leaves their total alone" {
  (by_date, by_effect) = (open_tab("/"), open_tab("/"))
  by_date.click("Dated")
  expect listed(by_date)[..4] == ["BILL-1011", "BILL-1102", "BILL-1192", "BILL-1239"]
  for _ in 0..2 { by_effect.click("Effect") }
  expect listed(by_effect)[..3] == ["BILL-1277", "INV-1216", "BILL-1243"]
  for tab in [by_date, by_effect] {
    expect tally(tab) == "The whole gap: 50 records, coming to −$96,074.51"
  }
}

test "a name and a search each narrow the records and their total" {
  tab = open_tab("/")
  tab.click("unpaid invoices")
  tab.click(css(".part", showing: "Grand Alder Hotel"))
  expect tally(tab) == "Unpaid invoices, Grand Alder Hotel: 9 records, coming to −$33,427.07"
  tab.type("Search the records", "collected")
  expect tally(tab) == "Unpaid invoices, Grand Alder Hotel: 3 records found, coming to +$6,440.85"
  tab.type("Search the records", "giraffe")
  expect tally(tab) == "Unpaid invoices, Grand Alder Hotel: 0 records found, coming to $0.00"
}

// The references of the records that a search finds, on the first page.
fn found(tab: BrowserTab, search: Str) -> List<Text> {
  tab.type("Search the records", search)
  listed(tab)
}

test "a search is kept through a sort, and through a change of months" {
  tab = open_tab("/")
  tab.type("Search the records", "alder")
  tab.click("Dated")
  expect tally(tab) == "The whole gap: 9 records found, coming to −$33,427.07"
  expect (listed(tab).first(), listed(tab).last()) == ("INV-1212", "INV-1257")
  tab.click("2025")
  expect tab.value("Search the records") == "alder"
  expect tally(tab) == "The whole gap: 5 records found, coming to −$11,831.49"
}

test "a search finds the start of a full amount or an effect, on a phone too" {
  tab = open_with("/", window: (each(390, 1280), 800))
  for search in ["19,540.95", "19540.95", "-$19,540.9", "−$19,540.95"] {
    expect found(tab, search) == ["BILL-1284"]
  }

  for search in ["18650", "17,717.50"] { expect found(tab, search) == ["BILL-1263"] }
  expect found(tab, "540.95") == []
  expect tab.is_visible("Clear filters")
}

test "every word has to match, by an amount or by the text" {
  tab = open_tab("/")
  expect found(tab, "4913") == ["INV-1257", "INV-1243"]
  expect tally(tab) == "The whole gap: 2 records found, coming to −$9,826.52"
  expect found(tab, "4913 oak") == ["INV-1243"]
  expect found(tab, "4913 913") == []
  expect found(tab, "$4,500") == ["DRAW-1026", "DRAW-1027", "DRAW-1029"]
  expect tally(tab) == "The whole gap: 3 records found, coming to −$13,500.00"
}

test "a number is still found in the text, as well as in the amounts" {
  tab = open_tab("/")
  expect found(tab, "1,284") == ["BILL-1284"]
  expect found(tab, "540") == ["INV-1238"]
  expect found(tab, "1,249") == ["INV-1249", "BILL-1249", "INV-1256"]  // The last is $1,249.50.
}

test "a date is found as it's shown, in a British, an Australian or an Indian browser too" {
  tab = open_with("/", language: each("en-US", "en-GB", "en-AU", "en-IN"))
  expect found(tab, "Oct 20, 2026") == ["BILL-1263"]
  expect tally(tab) == "The whole gap: 1 record found, coming to −$17,717.50"
  expect found(tab, "Dec 4, 2026")
    == ["BILL-1284", "INV-1257", "DRAW-1029", "BILL-1277", "BILL-1282"]
  expect tally(tab) == "The whole gap: 5 records found, coming to −$25,031.84"
}

// These differ in how they write dates, numbers, digits and capitals.
const languages: List<Text> = ["en-GB", "en-AU", "en-IN", "en-DE", "en-CH", "de", "tr", "ar-EG"]

// Each month of the year has a record on this first page.
test "in any language, a record is found by all that its row shows" {
  set_time_limit(120s)
  tab = open_with("/?from=2026-01&to=2026-12&step=withdrawals", language: each(languages))
  tab.type("Rows per page", "25")
  shown = rows(tab)
  expect shown.size == 13
  for row in shown {
    expect (row, found(tab, row).has(row.cut(' ').0)) == (row, true)
  }
}

test "in any language, a search finds what it does in an American browser" {
  set_time_limit(120s)
  address = "/?from=2026-09&to=2026-12"
  american = open_with(address, language: "en-US")
  tab = open_with(address, language: each(languages))
  searches = [
    "sep", "sept", "20 oct", "20.", "4,", "okt", "2026-10-20", "20/10", "1,284", "1.284", "1’284",
    "12,84", "١٢٨٤", "4,500.00", "4.500,00", "BILL", "ınv",
  ]

  for search in searches {
    expect (search, found(tab, search), tally(tab))
      == (search, found(american, search), tally(american))
  }
}

test "these words find the copper pans' bill and those don't, with or without its amount" {
  set_time_limit(120s)
  tab = open_tab("/?step=stock&by=product&name=Copper%20pans")
  these = [
    "BILL-1284", "bill−1,284", "1.284", ",284", "2,026-12", "2026-12-04", "DÉC", "4,", "brindle",
    "×", "165", "shelf", "-",
  ]
  those = [
    "12,84", "1,284,", "1284.0", "12/4", "copperworkscopper", "oak", "540", "9,540", "1954095", "$",
    ".", "+",
  ]

  for word in these[..] + those {
    for search in [word, "{word} 19,540.95"] {
      expect (search, found(tab, search).has("BILL-1284")) == (search, these.has(word))
    }
  }
}

test "a search starts from the first page, and clearing it keeps the order and gives back the focus" {
  tab = open_tab("/")
  tab.click("Dated")
  first_page = listed(tab)
  tab.click("Next page")
  expect found(tab, "bill")[0] == "BILL-1011"
  expect found(tab, "giraffe") == []
  tab.click("Clear filters")
  expect listed(tab) == first_page
  expect tab.value("Search the records") == "" and tab.is_focused("Search the records")
}

test "spaces alone aren't a search, and stay in the box" {
  tab = open_tab("/?from=2025-01&to=2025-01&by=supplier&name=Northside%20Motors")
  nothing = "No record has a part in this during these months."
  tab.type("Search the records", "van")
  expect not tab.is_visible(nothing)
  tab.type("Search the records", "  ")
  expect tab.is_visible(nothing) and tab.value("Search the records") == "  "
}

test "an invoice leaves the list once the months take in its payment" {
  tab = open_tab("/")
  tab.click("2025")
  tab.type("Search the records", "linen 340")
  expect rows(tab).count(row => row.ends_with("Unpaid, 17 days overdue $9,248.00 −$9,248.00")) == 1
  tab.press_in("Last month", "right")
  expect tally(tab) == "The whole gap: 0 records found, coming to $0.00"
}

test "the sales that leave no gap are counted under the list" {
  tab = open_tab("/")
  expect tab.has_text(css(".settled"), "Not listed: 37 sales worth $148,543.46.")
  tab.click(css(".part", showing: "Bistro Lune"))
  expect tab.has_text(css(".settled"), "Not listed: 5 sales worth $5,865.47.")
  tab.click(css("#step-stock"))
  expect tab.count(css(".settled")) == 0
}

test "a new question starts from the first page" {
  tab = open_tab("/")
  tab.click("Next page")
  expect not rows(tab)[0].starts_with("BILL-1284")
  tab.click(css("#step-stock"))
  expect rows(tab)[0].starts_with("BILL-1284")
}

// These addresses have long names and descriptions. The cards end at 768 pixels, and a touch screen
// has larger text.
test "at every width, the effects are inside the panel and each reference is on one line" {
  set_time_limit(120s)
  tab = open_with(each("/", "/?from=2025-01&to=2026-12"), has_touch_screen: each(false, true))
  for width in [320, 390, 769, 820, 850, 900] + List.filled_by(28, i => 704 + 16 * i) {
    tab.resize(width, 800)
    inside = tab.bounding_box(css("#records > header"))
    effects = tab.bounding_boxes(css("#records .effect"))
    expect not effects.is_empty()
    expect (width, effects.filter(box => box.x + box.width > inside.x + inside.width + 0.5))
      == (width, [])
    expect (width, tab.bounding_boxes(css("#records .row-link")).filter(box => box.height > 30.0))
      == (width, [])
  }
}

test "where the words wrap, each × stays on one line with its number" {
  tab = open_with("/", has_touch_screen: each(false, true))
  expect tab.texts(css("#records .units")) == ["× 165", "× 540", "× 64", "× 210", "× 236", "× 85"]
  for width in [320, 769, 800, 820, 850, 900] {
    tab.resize(width, 800)
    expect (width, tab.bounding_boxes(css("#records .units")).filter(box => box.height > 25.0))
      == (width, [])
  }
}

test "a change of plan leaves the list on its page" {
  tab = open_tab("/")
  tab.click("Next page")
  second_page = rows(tab)
  tab.click("Collect INV-1233 from Grand Alder Hotel")
  expect rows(tab) == second_page
}
