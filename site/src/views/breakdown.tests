import test_tabs { BrowserTab, css, open_tab, wait }
import ../helpers/tabs { open_with, tally }
import ../rules/bridge { Figure }

with test_tabs

fn chart(tab: BrowserTab, facet: Str) -> List<Text> { tab.texts(css("#by-{facet} > *")) }

fn click_name(tab: BrowserTab, name: Str) { tab.click(css(".part", showing: name)) }

test "the whole gap is split three ways, with the smallest names folded into one row" {
  tab = open_tab("/")
  expect tab.texts(css("#breakdown h2")) == ["The whole gap −$96,074.51"]
  expect chart(tab, "customer") == [
    "Customers −$46,576.21",
    "Grand Alder Hotel −$33,427.07",
    "Marigold Catering −$10,268.85",
    "Saffron Cook School −$1,316.22",
    "Bistro Lune −$1,249.50",
    "2 more −$314.57",
    "No customer −$49,498.30",
  ]
  expect chart(tab, "supplier")[..3]
    == ["Suppliers −$29,998.30", "Brindle Copperworks −$18,593.51", "Northside Motors −$17,717.50"]
  expect chart(tab, "product")[..2] == ["Products −$60,079.51", "Copper pans −$27,298.36"]
}

// A chart's first line and its last.
fn ends(tab: BrowserTab, facet: Str) -> List<Text> {
  lines = chart(tab, facet)
  [lines[0], lines[lines.size - 1]]
}

// What someone would get by adding up the amounts that they can read under a chart's heading.
fn added_up(tab: BrowserTab, facet: Str) -> Int {
  tab.texts(css("#by-{facet} .amount")).sum(amount => {
    cents = amount.replace("−", "-").replace("$", "").replace(",", "").replace(".", "")
    cents.to_int() else panic("it's an amount")
  })
}

test "each chart ends with what it leaves out, and adds up whether it's folded or not" {
  tab = open_with("/", window: (each(390, 1280), 800))
  for _ in ["folded", "unfolded"] {
    expect ends(tab, "customer") == ["Customers −$46,576.21", "No customer −$49,498.30"]
    expect ends(tab, "supplier") == ["Suppliers −$29,998.30", "No supplier −$66,076.21"]
    expect ends(tab, "product") == ["Products −$60,079.51", "No product −$35,995.00"]
    for facet in ["customer", "supplier", "product"] {
      expect added_up(tab, facet) == -96_074_51
      tab.click(css("#by-{facet} .more"))
    }
  }
}

test "a remainder can't be followed, and no tooltip repeats it" {
  tab = open_tab("/")
  tab.click(css("#by-customer .remainder"))
  expect tab.address() == "/"
  expect tab.count(css("#breakdown :is([data-tip], [tabindex], button.remainder)")) == 0
}

test "with a name followed, the other charts' remainders cover just its records" {
  tab = open_tab("/")
  click_name(tab, "Copper pans")
  expect ends(tab, "customer") == ["Customers −$8,704.85", "No customer −$18,593.51"]
  expect ends(tab, "supplier") == ["Suppliers −$18,593.51", "No supplier −$8,704.85"]
  expect ends(tab, "product") == ["Products −$60,079.51", "No product −$35,995.00"]
  expect ["customer", "supplier", "product"].map(facet => added_up(tab, facet))
    == [-27_298_36, -27_298_36, -96_074_51]
}

test "a chart has no remainder when that's zero, or when it has no names" {
  tab = open_tab("/?step=bills")
  expect tab.texts(css(".remainder")) == ["No product +$287.72"]
  expect added_up(tab, "supplier") == 9_141_62
  expect ends(tab, "product") == ["Products +$8,853.90", "No product +$287.72"]
  expect chart(tab, "customer") == ["Customers", "No customer has a part in this."]
}

test "a name stays under the pointer when following it takes another chart's remainder away" {
  tab = open_tab("/")
  row = css(".part", showing: "Brindle Copperworks")
  below_top = tab.bounding_box(row).y - tab.bounding_box(css("#breakdown")).y
  tab.click(row)
  expect tab.count(css("#by-customer .remainder")) == 0
  expect tab.bounding_box(row).y - tab.bounding_box(css("#breakdown")).y == below_top
}

test "clicking a step filters all three charts" {
  tab = open_tab("/")
  tab.click(css("#step-stock"))
  expect tab.texts(css("#breakdown h2")) == ["Stock −$22,357.20"]
  expect chart(tab, "customer") == ["Customers", "No customer has a part in this."]
  expect chart(tab, "supplier")[..3]
    == ["Suppliers −$22,357.20", "Brindle Copperworks −$18,593.51", "Heron Blade Co. −$8,160.36"]
  expect chart(tab, "product")[..3]
    == ["Products −$22,357.20", "Copper pans −$18,593.51", "Chef’s knives −$8,160.36"]
  tab.click("Stop filtering by Stock")
  expect tab.texts(css("#breakdown h2")) == ["The whole gap −$96,074.51"]
}

test "a name narrows the other charts and not its own, until another step is chosen" {
  tab = open_tab("/")
  tab.click(css("#step-invoices"))
  customers = chart(tab, "customer")
  click_name(tab, "Grand Alder Hotel")
  expect chart(tab, "customer") == customers
  expect chart(tab, "product") == [
    "Products −$33,427.07",
    "Stoneware −$16,156.32",
    "Oak boards −$8,670.00",
    "Copper pans −$7,455.35",
    "Table linen −$5,712.00",
    "Chef’s knives +$4,566.60",
  ]
  tab.click(css("#step-stock"))
  expect tab.texts(css(".chip")) == ["Stock"]
}

test "a picked name stays in sight when its chart is folded, and is counted once" {
  (tab, remainder) = (open_tab("/"), "No customer −$49,498.30")
  tab.click(css("#by-customer .more"))
  expect chart(tab, "customer")[5..]
    == ["Pike Street Bakery −$593.37", "The Ferry Inn +$278.80", "Show fewer", remainder]
  click_name(tab, "The Ferry Inn")
  tab.click("Show fewer")
  expect chart(tab, "customer")[5..] == ["The Ferry Inn +$278.80", "1 more −$593.37", remainder]
}

test "a name can still be let go in months that it has no part in" {
  tab = open_tab("/")
  click_name(tab, "Northside Motors")
  tab.click("2025")
  expect chart(tab, "product") == ["Products", "No product has a part in this."]
  tab.click("Stop filtering by Northside Motors")
  expect tab.count(css("#by-product .part")) == 4
}

test "a chart whose names all cancel out says so, and one that has no names says that" {
  tab = open_tab("/?from=2026-10&to=2026-11&by=product&name=Cast-iron%20pots")
  expect chart(tab, "supplier") == ["Suppliers", "Each supplier’s records cancel out."]
  expect tally(tab) == "The whole gap, Cast-iron pots: 5 records, coming to −$1,417.80"

  tab.visit("/?from=2025-12&to=2026-11&step=stock&by=product&name=Copper%20pans")
  expect chart(tab, "supplier") == ["Suppliers", "Each supplier’s records cancel out."]
  expect chart(tab, "customer") == ["Customers", "No customer has a part in this."]
  expect tab.texts(css("#records .row-link, #records .effect"))
    == ["BILL-1142", "+$3,434.47", "BILL-1264", "−$3,434.47"]
}

test "a supplier's bills can cancel out in the chart of products" {
  tab = open_tab("/?from=2025-01&to=2025-01&step=stock&by=supplier&name=Two%20Oaks%20Workshop")
  expect chart(tab, "product") == ["Products", "Each product’s records cancel out."]
  expect chart(tab, "customer") == ["Customers", "No customer has a part in this."]
  expect tab.texts(css("#records .row-link, #records .effect"))
    == ["BILL-1048", "−$697.75", "BILL-1038", "+$669.84", "BILL-1028", "+$27.91"]
  expect tally(tab) == "Stock, Two Oaks Workshop: 3 records, coming to $0.00"
}

test "bars share one scale, and run left for money absorbed and right for money freed" {
  tab = open_tab("/")
  wait(1s)
  hotel = tab.bounding_boxes(css("#by-customer .bar"))[0]
  suppliers = tab.bounding_boxes(css("#by-supplier .bar"))
  (copperworks, pottery, zero) = (suppliers[0], suppliers[2], hotel.x + hotel.width)
  expect (copperworks.width - hotel.width * 18_593.51 / 33_427.07).abs() < 0.5
  expect (copperworks.x + copperworks.width - zero).abs() < 0.5
  expect (pottery.x - zero).abs() < 0.5
}

test "withdrawals have no names, so their records are charted" {
  tab = open_tab("/?step=withdrawals")
  expect chart(tab, "record")[1..] == [
    "Dec 18, 2026 −$6,000.00",
    "Oct 25, 2026 −$4,500.00",
    "Nov 25, 2026 −$4,500.00",
    "Dec 25, 2026 −$4,500.00",
  ]
  tab.click("All")
  expect chart(tab, "record")[16..] == ["The list below has 10 more."]
  click_name(tab, "Dec 18, 2026")
  expect tab.texts(css("dialog h2")) == ["Year-end withdrawal"]
}

test "at 820 pixels, the withdrawals' chart fills its panel" {
  tab = open_with("/?step=withdrawals", window: (820, 800))
  expect tab.bounding_box(css("#by-record")).width == tab.bounding_box(css(".summary")).width
}

// The widths are those on each side of every change in the panel's layout.
test "whichever step is chosen, its charts reach from one side of the panel to the other" {
  set_time_limit(120s)
  tab = open_tab("/")
  for figure in Figure.all {
    tab.visit("/?step={figure.name}")
    for width in [320, 735, 736, 1119, 1120, 1440] {
      tab.resize(width, 800)
      (inside, charts) = (tab.bounding_box(css(".summary")), tab.bounding_boxes(css(".chart")))
      short_by = charts.map(box => inside.x + inside.width - box.x - box.width)
      expect (figure, width, charts[0].x == inside.x and short_by.any(gap => gap.abs() < 1.0))
        == (figure, width, true)
    }
  }
}
