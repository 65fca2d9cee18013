import test_tabs { css, open_tab }

test "the transfers cancel out, and the rest is the bridge's change in cash" with test_tabs {
  tab = open_tab("/")
  expect tab.texts(css("#accounts tbody tr")) == [
    "Checking $32,172.17 −$168,128.23 +$139,813.60 $3,857.54",
    "Savings $12,500.00 $0.00 −$12,000.00 $500.00",
    "Till $500.00 +$127,873.60 −$127,813.60 $560.00",
    "All accounts $45,172.17 −$40,254.63 $0.00 $4,917.54",
  ]
  expect tab.has_text(css(".moved"), "$139,813.60 moved between them, in 5 transfers.")
  tab.click("Winter loss")
  expect tab.texts(css("#accounts tbody tr"))[3]
    == "All accounts $37,221.47 +$7,265.83 $0.00 $44,487.30"
}
