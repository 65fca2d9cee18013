// The figures here are the owner's own.
import test_tabs { BrowserTab, css, open_tab }

with test_tabs

fn warning(tab: BrowserTab) -> Text { tab.texts(css(".warning-ahead")).join("") }

// The opening balance, each payday's and the closing one.
fn balances(tab: BrowserTab) -> List<Text> { tab.texts(css(".balances dd")) }

fn verdict(tab: BrowserTab) -> Text { tab.texts(css(".verdict")).join("") }

fn chase_the_hotel(tab: BrowserTab) {
  for invoice in ["INV-1238", "INV-1233"] { tab.click("Collect {invoice} from Grand Alder Hotel") }
}

fn expect_january_with_no_plan(tab: BrowserTab) {
  expect warning(tab)
    == "Cash is first below zero on Jan 1. The lowest balance is −$24,432.86, on Jan 17."
  expect balances(tab) == ["$4,917.54", "−$12,146.84", "−$24,432.86", "−$15,374.10"]
}

fn expect_january_with_nothing_expected(tab: BrowserTab) {
  expect not tab.is_checked("Count expected money")
  expect warning(tab)
    == "Cash is first below zero on Jan 1. The lowest balance is −$40,689.42, on Jan 25."
  expect (balances(tab)[1], balances(tab)[3]) == ("−$13,124.56", "−$40,689.42")
  expect verdict(tab) == "Payroll is $13,124.56 short."
}

test "January runs out on its first day" {
  tab = open_tab("/")
  expect tab.texts(css("#look-ahead > header > *"))
    == ["Looking ahead to January 2027", "New orders and new invoices aren’t counted."]
  expect tab.texts(css(".balances dt")) == ["Opening", "Payday, Jan 2", "Payday, Jan 17", "Closing"]
  expect tab.is_checked("Count expected money")
  expect_january_with_no_plan(tab)
}

test "with expected money off, the first payday ends at what payroll is short" {
  tab = open_tab("/")
  tab.click("Count expected money")
  expect_january_with_nothing_expected(tab)
  expect_january_with_nothing_expected(open_tab(tab.address()))
  tab.back()
  expect_january_with_no_plan(tab)
}

test "chasing two invoices covers the first payday, and not the second" {
  tab = open_tab("/")
  chase_the_hotel(tab)
  expect verdict(tab).ends_with("payroll would be covered, with $7,447.84 to spare.")
  expect warning(tab)
    == "Cash is first below zero on Jan 17. The lowest balance is −$3,860.46, on Jan 17."
  expect balances(tab) == ["$4,917.54", "$8,425.56", "−$3,860.46", "$5,198.30"]
  expect tab.texts(css(".balances .is-absorbed dt")) == ["Payday, Jan 17"]
}

test "February 2025 has no February before it in the books" {
  tab = open_tab("/?from=2025-01&to=2025-01")
  expect warning(tab) == "No day ends below zero. The lowest balance is $19,407.13, on Feb 2."
  expect (balances(tab)[0], balances(tab)[3]) == ("$31,734.27", "$23,093.99")
}

test "October 2026 is looked at as it stood in September" {
  tab = open_tab("/?from=2026-07&to=2026-09")
  expect warning(tab) == "No day ends below zero. The lowest balance is $27,023.61, on Oct 2."
  expect (balances(tab)[0], balances(tab)[3]) == ("$45,172.17", "$44,258.11")
}
