// What the page should say, worked out from the ledger and written without the page's own formats.
// When the made-up books change, this prints the figures for the tests that spell theirs out:
//
//     stet eval -v site/src/audit/answers.tests 'print("2026-10", "2026-12")'
//     stet eval -v site/src/audit/answers.tests \
//       'print("2025-01", "2025-12", figure: :stock, only: (:product, "Glassware"))'
import time { Date }
import ../rules/bank { Books }
import ../rules/bridge { Figure }
import ../rules/causes { Facet }
import ../rules/records { Account, Cents, Record }
import ../shop/story
import ./diary { Diary }
import ./ledger { Ledger, Line, Months, Only }

pub fn dollars(amount: Cents, plus: Str = "") -> Text {
  digits = amount.abs().zero_pad(3)
  var text: Text = if amount < 0 { "−$" } else if amount > 0 { "{plus}$" } else { "$" }
  for at in 0..digits.size {
    left = digits.size - at
    if left == 2 { text.add(".") } else if at > 0 and left % 3 == 2 { text.add(",") }
    text.push(digits[at])
  }

  text
}

pub fn change(amount: Cents) -> Text { dollars(amount, plus: "+") }

// To the nearest dollar, with halves going away from zero, unless it's less than one.
pub fn roughly(amount: Cents) -> Text {
  if -100 < amount < 100 { return dollars(amount) }
  nudged = dollars(amount + if amount < 0 { -50 } else { 50 })
  nudged[..nudged.size - 3]
}

pub fn of_figure(figure: Figure, amount: Cents) -> Text {
  if figure == :profit { dollars(amount) } else { change(amount) }
}

fn total(lines: [Line]) -> Cents { lines.sum(line => line.amount) }

pub const bars: List<Figure> = [:profit, :invoices, :stock, :bills, :equipment, :withdrawals, :cash]

pub fn bridge(ledger: Ledger, months: Months) -> List<Text> {
  bars.map(figure => of_figure(figure, ledger.figure(figure, months)))
}

pub fn bank_check(ledger: Ledger, months: Months) -> List<Text> {
  row = ledger.statement(none, months)
  [dollars(row.opening), dollars(row.closing), change(row.closing - row.opening)]
}

// The headline's two phrases.
pub fn headline(ledger: Ledger, months: Months) -> List<Text> {
  (profit, cash) = (ledger.figure(:profit, months), ledger.figure(:cash, months))
  [
    if profit < 0 { "lost {roughly(-profit)}" } else { "made {roughly(profit)} in profit" },
    if cash < 0 { "cash fell by {roughly(-cash)}" } else { "cash rose by {roughly(cash)}" },
  ]
}

const suspects: List<(Figure, Text)> = [
  (:profit, "the loss itself"),
  (:invoices, "unpaid invoices"),
  (:stock, "extra stock"),
  (:bills, "paying off supplier bills"),
  (:equipment, "new equipment less wear"),
  (:withdrawals, "the owner’s withdrawals"),
]

pub fn culprits(ledger: Ledger, months: Months) -> Text {
  named = suspects
    .map(((figure, name)) => Line { label: name, amount: ledger.figure(figure, months) })
    .filter(line => line.amount < 0)
    .sorted_by(line => line.amount)
    .map(line => "{line.label} ({roughly(-line.amount)})")
  match named {
    [] => "Nothing absorbed any money."
    [a] => "Only one thing absorbed money: {a}."
    [a, b] => "Only two things absorbed money: {a} and {b}."
    [a, b, c, ..] => "The three things that absorbed the most money were {a}, {b} and {c}."
  }
}

// Each month's tooltip on the timeline.
pub fn timeline(ledger: Ledger, months: Months) -> List<Text> {
  months.first.through(months.last).map(month => {
    one = Months { first: month, last: month }
    (profit, cash) = (ledger.figure(:profit, one), ledger.statement(none, one).closing)
    name = "{time.month_names[month.month - 1]} {month.year}"
    "{name}: profit {roughly(profit)}, closing cash {roughly(cash)}"
  })
}

// The bridge in a record's sheet, which leaves out the steps that it has no part in.
pub fn own_bridge(record: Record, months: Months) -> List<Text> {
  own = Ledger(Books { opening_cash: 0, records: [record] })
  bars
    .filter(figure => figure is :profit | :cash or own.figure(figure, months) != 0)
    .map(figure => "{figure.title} {of_figure(figure, own.figure(figure, months))}")
}

pub fn accounts(ledger: Ledger, months: Months) -> List<Text> {
  rows: List<Account?> = [:checking, :savings, :till, none]
  rows.map(account => {
    row = ledger.statement(account, months)
    title = account?.title else "All accounts"
    changes = "{change(row.outside)} {change(row.moved)}"
    "{title} {dollars(row.opening)} {changes} {dollars(row.closing)}"
  })
}

pub fn transfers(ledger: Ledger, months: Months) -> Text {
  moved = ledger.transfers(months)
  "{dollars(moved.sum())} moved between them, in {moved.size.with_noun("transfer", "transfers")}."
}

// The sentence on the next payroll, and its verdict. That goes by what the books show was really
// paid out by the end of payday.
pub fn payroll(ledger: Ledger, months: Months) -> List<Text>? {
  (date, wages) = try ledger.next_wages(months)
  cash = ledger.statement(none, months).closing
  day = "{time.month_names[date.month - 1][..3]} {date.day}, {date.year}"
  paid = ledger.paid_out_by(months, date)
  verdict = if cash >= paid {
    "covered, with {dollars(cash - paid)} to spare"
  } else {
    "{dollars(paid - cash)} short"
  }

  due = "Wages of {dollars(wages)} are due on {day}, and {dollars(paid - wages)} of rent and bills"
  ["{due} by then. The shop has {dollars(cash)}.", verdict]
}

// Any sentence on moving money, given what all three accounts would end payday with. All that's
// paid or collected by then goes through Checking, so the other two still have their closing
// balances.
pub fn to_move(ledger: Ledger, months: Months, left: Cents) -> List<Text> {
  checking =
    left - ledger.statement(:savings, months).closing - ledger.statement(:till, months).closing
  if checking < 0 <= left { ["Move {dollars(-checking)} into Checking first."] } else { [] }
}

pub fn overdue(ledger: Ledger, months: Months) -> List<Text> {
  ledger.overdue(months).map(((line, days)) => {
    "{line.label}, {days.with_noun("day", "days")} overdue {dollars(line.amount)}"
  })
}

// A name doesn't narrow its own chart.
fn narrowing(facet: Facet, only: Only) -> Only {
  if only is some((kind, _)) and kind == facet { none } else { only }
}

// A chart's heading, all of its rows, and the part of the figure that none of them has.
pub fn chart(
  ledger: Ledger,
  facet: Facet,
  figure: Figure,
  months: Months,
  only: Only,
) -> List<Text> {
  kept = narrowing(facet, only)
  lines = ledger.by_name(facet, figure, months, only: kept)
  if not ledger.has_names(facet, figure, months, only: kept) {
    return [facet.title, "No {facet.name} has a part in this."]
  }

  if lines.is_empty() {
    return [facet.title, "Each {facet.name}’s records cancel out."]
  }

  var rows = lines.map(line => "{line.label} {change(line.amount)}")
  rest = total(ledger.by_record(figure, months, only: kept)) - total(lines)
  if rest != 0 { rows.push("No {facet.name} {change(rest)}") }
  ["{facet.title} {change(total(lines))}"] + rows
}

pub fn tally(ledger: Ledger, figure: Figure, months: Months, only: Only) -> Text {
  lines = ledger.by_record(figure, months, only: only)
  name = only.map(((_, picked)) => ", {picked}") else ""
  count = lines.size.with_noun("record", "records")
  "{figure.title}{name}: {count}, coming to {of_figure(figure, total(lines))}"
}

pub fn records(ledger: Ledger, figure: Figure, months: Months, only: Only) -> List<Text> {
  ledger.by_record(figure, months, only: only).map(line => "{line.label} {change(line.amount)}")
}

pub fn not_listed(ledger: Ledger, months: Months, only: Only) -> Text? {
  sales = ledger.settled(months, only: only)
  if sales.is_empty() { return none }
  "Not listed: {sales.size.with_noun("sale", "sales")} worth {dollars(total(sales))}."
}

fn short_day(date: Date) -> Text { "{time.month_names[date.month - 1][..3]} {date.day}" }

// The look-ahead's sentence, its four balances, and any total that's pushed past the month.
pub fn month_ahead(diary: Diary) -> List<Text> {
  (day, lowest) = diary.lowest()
  start = diary.first_below_zero().map(date => "Cash is first below zero on {short_day(date)}.")
    else "No day ends below zero."
  closing = diary.balances[diary.balances.size - 1].1
  pushed = -diary.pushed.sum(entry => entry.amount)
  ["{start} The lowest balance is {dollars(lowest)}, on {short_day(day)}."]
    + [diary.opening, diary.balances[1].1, diary.balances[16].1, closing].map(one => dollars(one))
    + if pushed > 0 { [dollars(pushed)] } else { [] }
}

const weekend_days: List<Text> = ["Saturday", "Sunday"]

// Each line of the look-ahead but the takings, as its date and who, its amount, and the day of the
// week that it was moved from.
pub fn lines_ahead(diary: Diary) -> List<(Text, Text, Text?)> {
  (diary.entries + diary.pushed).map(entry => {
    moved_from: Text? = entry.moved_from.map(date => weekend_days[date.weekday() - 6])
    ("{short_day(entry.date)} {entry.who} {entry.label}", change(entry.amount), moved_from)
  })
}

pub fn print(first: Str, last: Str, figure: Figure = :gap, only: Only = none) {
  (ledger, months) = (Ledger(story.write_books()), Months(first, last))
  for at, amount in bridge(ledger, months) { Console.print("{bars[at].title} {amount}") }
  print_part(headline(ledger, months) + [culprits(ledger, months)])
  print_part(timeline(ledger, months))
  for facet in Facet.all { print_part(chart(ledger, facet, figure, months, only)) }
  print_part([tally(ledger, figure, months, only)] + records(ledger, figure, months, only))
  if not_listed(ledger, months, only) is some(sentence) { print_part([sentence]) }
  print_part(accounts(ledger, months) + [transfers(ledger, months)])
  print_part((payroll(ledger, months) else []) + overdue(ledger, months))
}

fn print_part(lines: [Text]) {
  Console.print("")
  for line in lines { Console.print(line) }
}
