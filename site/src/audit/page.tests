// Reads the page back, and compares it with the ledger. No figure is spelled out here, so these
// tests need no mending when the made-up books change.
import test_tabs { BrowserTab, css, open_tab }
import ../helpers/tabs { listed, tally }
import ../rules/bridge { Figure }
import ../rules/causes { Facet }
import ../shop/story
import ./answers
import ./diary { Diary, Intent }
import ./ledger { Ledger, Months, Only }

with test_tabs

fn address(months: Months) -> Text { "/?from={months.first}&to={months.last}" }

// Each row of a list, as the texts of two of its parts.
fn pairs(tab: BrowserTab, left: Str, right: Str) -> List<Text> {
  (lefts, rights) = (tab.texts(css(left)), tab.texts(css(right)))
  expect lefts.size == rights.size
  List.filled_by(lefts.size, at => "{lefts[at]} {rights[at]}")
}

fn expect_the_totals(tab: BrowserTab, ledger: Ledger, months: Months) {
  expect tab.texts(css(".step .amount")) == answers.bridge(ledger, months)
  expect tab.texts(css(".bank-check b")) == answers.bank_check(ledger, months)
  expect tab.texts(css("h1 strong")) == answers.headline(ledger, months)
  expect tab.texts(css(".culprits")) == [answers.culprits(ledger, months)]
  expect tab.texts(css("#accounts tbody tr")) == answers.accounts(ledger, months)
  expect tab.texts(css(".moved"))[0].starts_with(answers.transfers(ledger, months))
  expect pairs(tab, ".late small", ".late .amount") == answers.overdue(ledger, months)
  if answers.payroll(ledger, months) is some([sentence, verdict]) {
    hint: List<Text> = if ledger.overdue(months).is_empty() {
      ["No invoice is overdue."]
    } else {
      []
    }

    expect tab.texts(css("#payroll > p, .verdict")) == [sentence, "Payroll is {verdict}."] + hint
    expect tab.texts(css(".payroll-badge")) == ["Next payroll is {verdict}"]
  }
}

fn expect_the_details(tab: BrowserTab, ledger: Ledger, figure: Figure, months: Months, only: Only) {
  // The heading is the whole step, whichever name is being followed.
  expect tab.texts(css("#breakdown h2"))
    == ["{figure.title} {answers.of_figure(figure, ledger.figure(figure, months))}"]
  for facet in Facet.all {
    chart = "#by-{facet.name}"
    wanted = answers.chart(ledger, facet, figure, months, only)

    // Records are charted in place of three empty charts.
    if tab.count(css("#by-record")) > 0 {
      expect wanted == [facet.title, "No {facet.name} has a part in this."]
      continue
    }

    fold = css("{chart} .more[aria-expanded=false]")
    if tab.count(fold) > 0 { tab.click(fold) }
    expect tab.texts(css("{chart} :is(h3, .part, .remainder, .nothing)")) == wanted
  }

  expect tally(tab) == answers.tally(ledger, figure, months, only)
  records = answers.records(ledger, figure, months, only)
  expect pairs(tab, "#records .row-link", "#records .effect") == records[..min(records.size, 10)]
  note = if figure is :gap | :invoices { answers.not_listed(ledger, months, only) } else { none }
  expect tab.texts(css(".settled")).first().map(text => "{text.cut_text(" A sale").0}") == note
}

test "each month, and the months up to it, are as the ledger has them" {
  set_time_limit(480s)
  (ledger, all) = (Ledger(story.write_books()), Months("2025-01", "2026-12"))
  tab = open_tab("/")
  for month in all.first.through(all.last) {
    for months in [Months { first: month, last: month }, Months { ..all, last: month }] {
      tab.visit(address(months))
      expect_the_totals(tab, ledger, months)
      expect_the_details(tab, ledger, :gap, months, none)
    }
  }
}

test "each step, and the smallest name in each of its charts, is as the ledger has it" {
  set_time_limit(120s)
  ledger = Ledger(story.write_books())
  months = each(Months("2026-10", "2026-12"), Months("2025-11", "2026-02"))
  tab = open_tab(address(months))
  for figure in Figure.all {
    // The whole gap has no bar, and comes back when the last one is clicked again.
    tab.click(css("#step-{if figure == :gap { "cash" } else { figure.name }}"))
    expect_the_details(tab, ledger, figure, months, none)
    for facet in Facet.all {
      line = ledger.by_name(facet, figure, months).last() else continue
      tab.click(css("#by-{facet.name} .part", showing: line.label))
      expect_the_details(tab, ledger, figure, months, (facet, line.label))
      tab.click("Stop filtering by {line.label}")
    }
  }
}

test "searching for a record's effect lists just the records that have that amount" {
  set_time_limit(120s)
  (books, months) = (story.write_books(), Months("2025-01", "2026-12"))
  lines = Ledger(books).by_record(:profit, months)
  totals = Map.of(books.records, record => (record.reference, record.total))
  tab = open_tab("{address(months)}&step=profit")
  for at in 0..lines.size by 20 {
    size = lines[at].amount.abs()
    same = lines.filter(line => line.amount.abs() == size or totals.get(line.label) == size)
    tab.type("Search the records", answers.change(lines[at].amount))
    expect listed(tab) == same[..min(same.size, 10)].map(line => line.label)
    expect tab.texts(css(".tally b")) == [answers.dollars(same.sum(line => line.amount))]
  }
}

test "the timeline is as the ledger has it" {
  tab = open_tab("/")
  tips =
    List.filled_by(24, at => tab.attribute(css(".month:nth-of-type({at + 1})"), "data-tip") else "")
  expect tips == answers.timeline(Ledger(story.write_books()), Months("2025-01", "2026-12"))
}

test "the largest record of each step opens to its own bridge" {
  (books, months) = (story.write_books(), Months("2026-10", "2026-12"))
  (ledger, tab) = (Ledger(books), open_tab(address(months)))
  for figure in answers.bars {
    reference = ledger.by_record(figure, months)[0].label
    record = books.records.first_where(one => one.reference == reference) else panic("it's listed")
    tab.click(css("#step-{figure.name}"))
    tab.click(reference)
    expect tab.texts(css("dialog dl > div")) == answers.own_bridge(record, months)
    is_gap = ledger.by_record(:gap, months).any(line => line.label == reference)
    expect tab.count(css(".no-gap")) == if is_gap { 0 } else { 1 }
    tab.click("Close")
  }
}

fn expect_the_month_ahead(tab: BrowserTab, wanted: Diary) {
  expect tab.texts(css(".warning-ahead, .balances dd, .pushed b")) == answers.month_ahead(wanted)
  expect tab.count(css(".day")) == wanted.balances.size
  (rows, sums) = (pairs(tab, ".lines .when", ".lines .party"), tab.texts(css(".lines .sum")))
  var lines = answers.lines_ahead(wanted)
  if wanted.takings is some(total) {
    lines.push(("Shop counter Takings", answers.change(total), none))
  }

  expect rows.size == lines.size and tab.count(css(".lines s")) == wanted.pushed.size
  for (start, amount, moved_from) in lines {
    at = rows.find_where(row => row.contains(start))
    expect (start, at.map(row => sums[row])) == (start, amount)
    expect (start, at.map(row => rows[row].contains("moved"))) == (start, moved_from is not none)
    if moved_from is some(day) and at is some(row) { expect rows[row].contains("moved from {day}") }
  }
}

// The address ticks every invoice in the books and puts off every bill, listed or not.
test "each month looks ahead as the diary does, with no plan and with the largest" {
  set_time_limit(120s)
  (books, all) = (story.write_books(), Months("2025-01", "2026-12"))
  ticked = books.records.filter(record => record.kind is :sale(_)).map(record => record.reference)
  var days_put_off = Map<Text, Int>()
  for at, record in books.records {
    if record.kind is :purchase(_) { days_put_off[record.reference] = [7, 14, 30][at % 3] }
  }

  delays = days_put_off.map((reference, days) => "{reference}.{days}")
  largest = "&chase={ticked.join("_")}&delay={delays.join("_")}"
  (query, intent) = each(
    ("", Intent {}),
    (largest, Intent { ticked, days_put_off }),
    (
      "{largest}&withdrawal=skip&expected=off",
      Intent { ticked, days_put_off, skips_withdrawal: true, is_expecting: false },
    ),
  )
  (ledger, tab) = (Ledger(books), open_tab("/"))
  for last in all.first.through(all.last) {
    tab.visit("{address(Months { ..all, last })}{query}")
    wanted = diary.write(books, last, diary.wages_after(books, last), "Shop counter", intent)
    expect_the_month_ahead(tab, wanted)
    unhelped = Intent { ..intent, is_expecting: false }
    payday = diary.write(books, last, diary.wages_after(books, last), "", unhelped).balances[1]
    expect tab.texts(css(".to-move")) == answers.to_move(ledger, Months { ..all, last }, payday.1)
    if not intent.is_expecting {
      left = wanted.balances[1].1
      spare = answers.dollars(left.abs())
      expect tab.texts(css(".verdict b"))
        == [if left < 0 { "{spare} short" } else { "covered, with {spare} to spare" }]
    }
  }
}
