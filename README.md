# Profit Without the Cash

A kitchen shop has just had its best quarter, and can't make payroll. This page explains why. From
two years of made-up books, it builds a bridge from profit to the change in cash, through unpaid
invoices, stock, supplier bills, equipment and the owner's withdrawals.

Drag across the months to rebuild the bridge. Click a step, and then a customer, supplier or product,
to reach the records responsible. Open a record to see its history and its own small bridge. Further
down, the page checks the next payroll and looks a month ahead, and you can try a plan: chase
invoices, put off bills, or skip the withdrawal.

## Running it

The page is written in Stet, has no server, and stores nothing. With Node 22.15 or later, run:

    stet run --watch

Then open <http://127.0.0.1:8080/?from=2026-10&to=2026-12>, which is the best quarter. It says:

> The shop made $55,820 in profit, yet cash fell by $40,255.
>
> The three things that absorbed the most money were unpaid invoices ($46,576), extra stock
> ($22,357) and the owner’s withdrawals ($19,500).

`stet prove` proves the claims, `stet test --scripts` runs the tests, which need Chromium, and
`stet release` writes the site to site/dist.

## What's proved, and what's only tested

These are **proved** for any books, months and plan, unless a sum is too large for 64 bits of cents,
where the code stops with an error.

- The bridge lands on the change in the three accounts' balances, to the cent. No step is a balancing
  figure, since each is the change in what it stands for.
- An invoice that's raised and paid within the months adds its total to profit, and leaves no gap.
- Moving money between the shop's own accounts changes no bridge, and no account's "In less out". A
  withdrawal never changes profit.
- The records, the charts, the overdue invoices and the table of accounts add up as the rules below say,
  and lose no record, name or cent. A chart never denies a name, the bridge's bars join up, and the
  sentence links to the things that absorbed the most.
- Payroll's verdict and the move into Checking follow their rules to the cent. With expected money off,
  the look-ahead ends the first payday at just what the verdict calls spare or short.
- The look-ahead's lines add up to each day's balance, and its lowest day and its first below zero are
  those of its balances. It moves lines as the weekend rule says, expects only what's owed and not
  overdue, and is changed by nothing that's dated after the months.
- Putting off a bill never loses it or counts it twice. No day ends lower, and the month closes higher
  by just the total that's pushed past it.
- The brush stays on the timeline and is never empty. A new brush, a dragged edge, a tap and a finger's
  first move follow the rules below.
- An address can only follow a name that's in the books, tick an overdue invoice and put off a listed bill.

The proofs stop at the functions that work the figures out, and the rest is **only tested**.

- No claim says that the page passes them the right months, or draws what they answer. None covers the
  words, the search, the address's format, Back, where the pointer is, or the timeline's stillness.
- The proofs take a delay's length and an invoice's expected day as given, so the balances are proved to
  add up, but not that those lines are on the right days.
- They also take as given the made-up books, the names on each record, the next wages, rent and
  withdrawal, and the takings that stand in.
- Only tests check a record's history and its reason for being listed, how many days late an invoice is,
  the count and total of the transfers, when the plan is cleared, and that a plan changes no bridge or
  account.

Where they aren't proved, a few things are **checked at run time**: a run of months isn't empty, the
brush is given months on the timeline, the first payday is in the month after them, and the second
payday and the withdrawal come after it.

## The rules

### The bridge

- A sale is profit on its date. Stock becomes a cost as it's sold, oldest purchase first, and
  equipment as it wears, evenly over five years. There's no tax, and there are no loans.
- The equipment step is what was bought, less wear, so it's positive when nothing was bought. An unpaid
  bill is in the supplier bills step, whatever it was for. Each bar starts where the last one ended.
- The sentence names the three things that absorbed the most, largest first, or fewer if fewer absorbed
  any. It ranks each by its step, and calls equipment "new equipment less wear". A loss can be one.
- The headline and its sentence are rounded to dollars. The bridge, charts and tables are exact.
- Each row of the table of accounts runs from its opening balance to its closing one, and the last row
  is the sum of the others. Its transfers come to zero, and its "In less out" is the change in cash.

### The charts and the records

- The records behind a figure are those with a share in it, largest first. Following a name keeps just
  its records, which come to its bar. Under the gap, each of the months' sales is either listed, or leaves
  no gap and is counted as "Not listed".
- Brushing a paid invoice's whole life closes its gap, unless it was raised before the timeline begins.
- A chart has each name once, largest first, in its own row or folded into the "more" row. A followed
  name is never folded.
- An invoice has a customer and a product, a purchase has a supplier, and stock has a product too. Wages
  and withdrawals name nobody. So a chart's total is that of its names, and it ends with the exact
  remainder of the step, such as "No customer". That line is never folded and can't be followed, and it's
  absent when it's zero or the chart has no names.
- While a name is followed, the other two charts and their remainders cover just its records.
- A name whose records cancel out has no row. If that empties a chart, it says "Each supplier’s records
  cancel out." It says "No supplier has a part in this." only when no record names one. The same goes
  for customers and products.
- A search finds a record when every word matches it, whatever the browser's language. A word matches
  any part of its reference, its words or its date, as that's shown or as 2026-10-20. A number may have
  its thousands marked, so "1,284" finds BILL-1284.
- A word with a digit also matches the start of the record's full amount or effect, in dollars and
  cents, even where a phone hides the full amount. Dollar signs, commas and a leading +, - or − are
  ignored for that.

### Payroll

- The check compares the closing balance of all three accounts with what's due by the end of the next
  payday. That's the wages, and before them the rent and the bills that the look-ahead lists by then with
  no plan, so it leaves out a bill that waits for a later Monday. Exactly enough is covered, and no
  expected money is counted.
- The verdict and the meter follow the plan, and the first sentence and the badge don't. A tick adds
  what's unpaid on its invoice, and putting off a bill helps only if that takes it past payday.
- An invoice is overdue once it's unpaid after its due date, and not on that day. The overdue ones are
  listed largest first, each with what's still owed. All that customers owe at the end, overdue or not and
  less any deposits, is what they owed at the start plus what the unpaid invoices step absorbed.
- Wages, rent and bills are paid from Checking, and a ticked invoice is paid into it. Just when the
  verdict is covered but Checking would end payday overdrawn, a sentence says how much to move into it
  first. That leaves Checking at exactly zero, and is never more than the other two accounts hold.

### The look-ahead

The look-ahead is the cash at the end of each day of the month after the brushed ones. It opens at the
closing balance of all three accounts, and leaves out new orders, new invoices and whatever falls after
its month.

- The rent goes out on the 1st, wages on the 2nd and 17th, and the $4,500 withdrawal on the 25th. What's
  unpaid on each bill goes out on its due date, or on the 1st if that's past.
- Unless the switch is off, it expects the counter's takings, and what's owed on each invoice that isn't
  overdue. That comes on its due date plus its customer's usual lateness, and no earlier than the 1st.
- Usual lateness is the average of the days from due date to last payment, over the customer's invoices
  that were paid in full by the months' end, with early ones negative. It's rounded up, and it's zero if
  it's negative or there are none.
- The takings are those of the same month a year before, or of the last brushed month if the books,
  which begin in September 2024, don't go back that far. By day d of n, d/n of them have come, rounded
  down to the cent.
- **The weekend rule** is that a bill or an expected invoice that would land on a Saturday or Sunday,
  after any lateness or delay, lands on the Monday after, for the same amount. Its line says so, even
  once it's been put off from there. Nothing else moves, and holidays are ordinary days. The books keep
  their dates, so a weekend changes neither what's overdue nor usual lateness.
- Only balances at a day's end count, so the opening balance is never the lowest. Zero isn't below zero,
  and of equally low days the earliest is named.

### The plan

- A ticked overdue invoice comes in on the 1st, whether or not the switch is on.
- A listed bill can be put off by 7, 14 or 30 days, from the day that it's listed on with no plan. One
  that a delay pushes past the month stays in sight, and isn't counted.
- The withdrawal can be skipped. Wages and rent can't be moved.
- Choosing a different last month clears the plan, and a drag that's over one shows it with no plan.
  Clearing the plan, in either way, leaves the switch alone.

### The address

- The months, the step, the name, the plan and the switch are in the address, so shared links work. Back
  undoes one change, which is a click, a key or a whole drag.
- A whole plan reads `chase=INV-1238_INV-1233&delay=BILL-1285.14_BILL-1276.30&withdrawal=skip`, and the
  switch reads `expected=off`.
- A part that names no overdue invoice, listed bill or delay is ignored, and a repeat counts once. A bill
  that's given two delays takes the first, and so does a parameter that's given twice.

### The brush and the screen

- A new brush takes in the months from the one pressed to the pointer's. Its edges and its top bar can be
  dragged, or moved with the arrow keys, and a tap or a click on them changes nothing.
- While there's room, an edge moves by the distance dragged, to the nearest month, wherever its handle was
  taken hold of. The top bar moves a month each time that the pointer crosses into another. Escape cancels
  a drag.
- A finger begins a drag only once it's at least 5 pixels sideways, and further sideways than up or down.
  Away from the handles, one that's lifted within 5 pixels of where it landed chooses the month that it
  landed on. Any other touch changes nothing. A pen works as a mouse does.
- The timeline stays put from the press until it's let go, however the page is scrolled and whichever
  charts are unfolded. The rest of the page follows the drag.
- In high contrast, the charts keep their shapes and take the theme's colors. Bars have its highlight,
  and those that are passed over have its color for disabled text. A chosen step or name is outlined.

### The made-up books

Nothing is overpaid, each record has its own reference, and no account is overdrawn at a month's end.
Nothing is paid before it's billed either, and the list would call a deposit an "earlier invoice
collected".

The counter's takings arrive on a month's last day, so the books are overdrawn within 13 of the 24
months, by $49,579.36 at worst. The page only shows their balances at months' ends. The look-ahead's
days aren't the books' days, even in a month that has passed.

## Known limits

- A canceled drag can lose the records' page.
- The timeline can shift once a drag is let go.
- Back doesn't close a record, and after many held keys it can undo several changes.
- A printout has no bars without background graphics.
- Payroll doesn't mention the bills that wait for the Monday after it.
- The look-ahead leaves out the month's new bills, so it can be far too hopeful.
- Stet's pages are experimental, and this one has only been tried in Chromium. High contrast was
  emulated there, and not tried on Windows.

## The code

| In site/src | What it holds |
|-|-|
| rules/ | The books, the bridge, payroll and the look-ahead. meaning.stet says what each figure means, for the claims, and promises.stet and hindsight.stet compare two sets of books, or two parts of the page |
| shop/ | The made-up books, from a fixed seed |
| words/, charts/ | Sentences, formats and the search, the charts' rows and geometry, and the brush's rules |
| choice.stet, dashboard.stet | What's chosen, and what follows from it |
| views/ | The page, with each view's styles and tests beside it. stillness.stet keeps the timeline in place |
| helpers/ | How the page tests open a tab, read it and drag on it |
| audit/ | A double-entry ledger and a day-by-day diary, which share no arithmetic with the rules |

The rules are compared with the ledger for all 300 runs of the shop's months, with the diary for all 24
months, and with both on generated books and plans. The page is read back against them too. The scripts
in test/ drive Chromium themselves, since a page test can't force colors or show a scrollbar.

The other page tests spell out their figures. If the books change, this prints most of them again:

    stet eval -v site/src/audit/answers.tests 'print("2026-10", "2026-12")'

It leaves out a record's own dates and amounts, which are in the books, January 2027's wages and rent,
which are in shop/trading.stet, and the look-ahead, whose tests have the owner's own figures.

The page uses Stet's look, data tables, sheet, tooltips and icons, and leaves three parts. The data
table's search can't find the start of an amount, so the records have a plain box. widgets/range_slider
can't be swept out over a chart or slid as a whole, and would read out numbers in place of months.
extra/gestures pans and zooms, where the brush needs the month under the pointer.
