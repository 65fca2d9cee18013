# Profit Without the Cash

A kitchen shop has just had its best quarter, and can't make payroll. This page explains why. From
two years of made-up books, it builds a bridge from profit to the change in cash, through unpaid
invoices, stock, supplier bills, equipment and the owner's withdrawals.

- **Drag across the months** to rebuild the bridge. The brush's edges and its top bar can be dragged
  too, or moved with the arrow keys. Escape cancels a drag.
- **Click a step** to filter the charts of customers, suppliers and products, and **click a name** to
  follow it down to the invoices and purchases responsible.
- **Open a record** to see its history and its own small bridge. Brush its whole life, and a paid
  invoice's gap closes, unless it was raised before the timeline begins.
- **Tick overdue invoices** to see whether chasing them would cover payroll.
- **Look a month ahead,** day by day, and **try a plan:** chase invoices, put off bills, or skip the
  owner's withdrawal.

The months, the step, the name, the plan and the switch for expected money are in the address, so
shared links work, and Back undoes one change: a click, a key or a whole drag.

In high contrast, the charts keep their shapes and take the theme's colors. Bars have its highlight, and
those that are passed over its color for disabled text. A chosen step or name is outlined.

It's written in Stet, whose pages are experimental, and it has only been tried in Chromium. It has no
server and stores nothing. Its tests and `stet run` need Node 22.15 or later.

    stet run --watch       # serves it at http://127.0.0.1:8080
    stet test --scripts    # runs the tests, and the scripts in test/, which drive Chromium
    stet prove             # proves the claims
    stet release           # writes the site to site/dist

## The rules that it keeps

These are **proved**, for any books and any run of months. They don't cover a sum that's too large
for 64 bits of cents, where the code stops with an error.

- **The bridge lands on the change in cash, to the cent.** That's the change in the three accounts'
  balances, which are added up apart from the bridge, and count the opening cash once.
- **No step is a balancing figure.** Each is the change in what it stands for, such as what customers
  owe, or the cost of what's on the shelves.
- **An invoice that's raised and paid within the months leaves no gap.** It adds its total to profit,
  and changes no step. The "Not listed" sales are just those of the months that leave no gap, so each
  of the months' sales is either counted there or listed.
- **Moving money between the shop's own accounts is never income or spending.** It changes no figure
  of any bridge, and no account's "In less out". A withdrawal never changes profit.
- **The table of accounts adds up.** Each row runs from its opening balance to its closing one, and
  the last is the sum of the others. Its transfers come to zero, and its "In less out" is the bridge's
  change in cash.
- **The records behind a figure** are just those with a share in it, largest first, and they add up
  to it. Following a name keeps just that name's records, and they come to its bar.
- **A chart loses no name and no cent.** Each name whose records don't cancel out is there once, with
  their total, in its own row or folded into the "more" row. The largest come first, and a followed name
  is never folded. A chart's lines come to the step. While a name is followed, the other two charts'
  lines come to that name's bar.
- **A chart counts as having nobody just when none of its records names anybody,** so a name whose records
  cancel out is never denied.
- **The sentence links to the three things that absorbed the most,** largest first, or to fewer if
  fewer absorbed any.
- **Payroll is called covered just when the cash meets all that's due by payday,** and what's spare
  or short is the difference. What's due is the wages, the rent, and what's unpaid on the bills that the
  shop had at the months' end. A bill that's due at a weekend counts as due on the Monday, so it's left
  out if that's after payday. Ticking an invoice adds just what's unpaid on it, and putting off a bill
  helps only if that takes it past payday.
- **Moving the amount that's named leaves Checking at exactly zero at the end of payday,** under any plan,
  and it's never more than the other two accounts hold. An amount is named just when payroll is covered and
  Checking would otherwise end payday overdrawn. That takes all that's paid or collected by then to go
  through Checking, and counts on no expected money.
- **The look-ahead adds up.** It opens at the three accounts' closing balance, and that and the month's
  lines come to its own closing balance, to the cent. Each day ends at what has come in and gone out by
  then. The first day below zero and the lowest day, the earliest on a tie, are those of its balances.
- **Putting off a bill never loses it or counts it twice.** Each unpaid bill that's due by the month's
  last weekday is there once, in the month or pushed past it. The month closes higher by just the total
  that's pushed past, and no day ends lower.
- **No bill or expected invoice lands on a Saturday or Sunday,** under any plan. One that would is moved
  to the Monday after, for the same amount, and one that would land on a weekday isn't moved. If that
  Monday is in the next month, it isn't counted, and it's only shown if a delay pushed it there.
- **With expected money off, the first payday ends at just what payroll's verdict calls spare or
  short,** under any plan.
- **Nothing that's dated after the months changes the look-ahead,** whether it's a new record, a payment,
  or stock or equipment being used up.
- **Only invoices that are owed and not overdue are expected,** each for just what's owed.
- **The overdue invoices** are just those that are unpaid after their due dates, largest first, each
  with what's still owed. They agree with the bridge: all that customers owe at the end, overdue or not
  and less any deposits, is what they owed at the start plus what the unpaid invoices step absorbed.
- **Each step's bar starts where the last one ended.**
- **The brush stays on the timeline, and is never empty,** even if the address is edited. A new brush
  takes in just the months from the one pressed to the pointer's, and an edge moves as far as it's
  dragged while there's room.
- **Pressing a handle and letting go without moving chooses nothing.** A finger shows no months until
  it's 5 pixels sideways, and further sideways than up or down. Short of that, it chooses only by a tap
  away from the handles, and then just the month that it landed on.
- An address can only follow a customer, supplier or product that's in the books, tick an overdue
  invoice, and put off a listed bill.

**Two things that set the look-ahead's dates are only tested:** that a bill is put off by the number of
days that was chosen, and the day that an invoice is expected on, which comes from its due date and its
customer's usual lateness. The rules above take both as given. So the balances are proved to add up, but
not that those lines are on the right days.

The proofs also stop at the functions that work the figures out. No claim says that the page passes them
the right months, or draws what they answer. These are **only tested** too:

- All that the page draws and says, including the sentence's words, a line's "moved from Saturday", how
  money is written, the search, reading and writing the address, what Back undoes, which month or handle
  the pointer is over, and how far it's been dragged, in pixels and in months.
- That the timeline stays put in a drag, that the search is the same in other languages, and that the
  charts can be seen in high contrast. That was tried with Chromium's emulated dark and light themes, and
  not on Windows.
- Which customer, supplier or product a record names. The proofs only show that each invoice has a
  customer and a product, each purchase in a step a supplier, and all stock a product.
- Which month's takings stand in and their total, when the plan is cleared, and that a plan changes no
  bridge or account.
- Which wages, rent and withdrawal are due next and when, how many days late an invoice is and whose
  it is, the count and total of the transfers, and a record's history and the reason that it's listed.
- That the made-up books are sensible: nothing is overpaid, no account is overdrawn at a month's end,
  each record has its own reference, stock is used oldest first, and equipment wears evenly. The proofs
  take the books as given. The reasons in the list also count on nothing being paid before it's
  billed, and would call a deposit an "earlier invoice collected".

That a run of months isn't empty, that the brush is given months on the timeline, that the first payday
is in the month after them, and that the second payday and the withdrawal come after it, is **checked
at run time** wherever it isn't proved.

### Where the tests' figures come from

site/src/audit has a double-entry ledger, which shares no arithmetic with the page. The rules are
compared with it for all 300 runs of the shop's months, and on generated books that have deposits,
refunds and ties. The page is read back against it for each single month and each run from the first,
and for every step in two runs of months. Those tests spell out none of the shop's figures.

Beside it is a diary, which looks ahead a day at a time. The look-ahead is compared with it for all 24
months and on generated books, under generated plans. The page is read back against it for each month,
with no plan and with the largest, and so is the money to move into Checking.

The other page tests do spell out figures, so that they tell the shop's story. If the made-up books
change, the ledger prints them again, and the top of audit/answers.tests shows how to pick a step or a
name:

    stet eval -v site/src/audit/answers.tests 'print("2026-10", "2026-12")'

It doesn't print a record's own dates and amounts, which are in the books, or the payroll verdict
for January 2027, which comes after the books end. Its wages and rent are in shop/trading.stet. Nor
does it print the look-ahead, whose tests have the owner's own figures.

## How it counts

- A sale is profit on its date. Stock becomes a cost as it's sold, oldest purchase first, and
  equipment as it wears, evenly over five years. There's no tax, and there are no loans.
- The equipment step is what was bought, less wear, so it's positive when nothing was bought. A bill
  that's unpaid is in the supplier bills step, whatever it was for.
- The sentence ranks each thing by its step, so that it agrees with the bridge, and calls equipment
  "new equipment less wear". A loss absorbs money too, so it can be one of the three things.
- Sales have a customer, and purchases a supplier, but wages and withdrawals have neither. So a chart's
  total is that of its names, and it ends with the exact remainder, as "No customer", "No supplier" or
  "No product". That line is never folded and can't be followed. It's absent when it's zero, or the
  chart has no names. When a name is followed, the other two remainders cover just its records.
- A name whose records cancel out has no row. If that leaves a chart empty, it says "Each supplier’s records
  cancel out.", and likewise for a customer or a product. "No supplier has a part in this." is only for a
  chart where no record names one.
- The payroll check compares the balance at the months' end, in all three accounts, with what's due
  by the end of the next payday. Rent and bills that are due by then come before wages, and a bill is
  due on the day that the look-ahead lists it on with no plan. It counts on no expected money. Exactly
  enough is covered. Its verdict and meter follow the plan, and its first sentence and the badge don't.
- The payroll check waits for Monday, as the look-ahead does. When the 1st or the 2nd is a Saturday, a
  bill that waits until after payday isn't due by it, in the first sentence, the badge, the verdict or
  the meter.
- Wages, rent and bills are paid from Checking. When the verdict is covered but Checking alone can't meet
  what's due by payday, a sentence under it says how much to move into Checking first. That's what's
  due, less Checking's balance at the months' end. It follows the plan as the verdict does, with a ticked
  invoice paid into Checking, and counts on no expected money. There's no such sentence when payroll is
  short, or when Checking has exactly enough or more.
- An invoice isn't overdue on the day that it's due.
- The headline and its sentence are rounded to dollars. The bridge, charts and tables are exact.

One limit of the made-up books is that the counter's takings arrive on a month's last day, so the books
can be overdrawn within a month. They are in 13 of the 24, by $49,579.36 at worst. The page only shows
the books' balances at months' ends. The look-ahead spreads the takings evenly, so its days aren't the
books' days, even in a month that has passed.

## How it looks ahead

The look-ahead is the cash at the end of each day of the month after the brushed ones, starting from
all three accounts' closing balance. Nothing in the books that's dated after the brushed months
changes it. Whatever falls after its month is left out, and so are new orders and new invoices.

- **Going out** are the rent on the 1st, wages on the 2nd and 17th, the $4,500 withdrawal on the 25th,
  and what's unpaid on each bill, on its due date, or the 1st if that's past.
- **Expected in,** unless the switch is off, are the counter's takings and what's owed on each invoice
  that isn't overdue. That comes on its due date plus its customer's usual lateness, and no earlier
  than the 1st.
- Usual lateness is the average of the days from due date to last payment, over the customer's
  invoices that were paid in full by the months' end, with early ones negative. It's rounded up, and
  it's zero if it's negative or there are none.
- **A bill or an expected invoice that would land on a Saturday or Sunday lands on the Monday after,**
  and its line says so, even once it's been put off from there. For an invoice, the lateness is added
  first. If that Monday is after the month, it's left out, like anything else that falls there, unless
  a delay pushed it there. **Holidays are ordinary days.**
- The rent, the wages, the withdrawal, the takings and a ticked invoice stay on their days, weekend or
  not. The books keep their dates, so a weekend changes neither what's overdue nor usual lateness.
- The takings are those of the same month a year before, or of the last brushed month if the books,
  which begin in September 2024, don't go back that far. By day d of n, d/n of them have come, rounded
  down to the cent.
- Only balances at a day's end count, so the opening balance is never the lowest. Zero isn't below
  zero, and of equally low days the earliest is named.

**The plan** changes no bridge and no account.

- A ticked overdue invoice comes in on the 1st, whether or not the switch is on.
- A listed bill can be put off by 7, 14 or 30 days, counted from the day that it's listed on with no
  plan, which may be a Monday that it was moved to. If the delay ends on a weekend, it moves on to the
  Monday after. One that's pushed past the month stays in sight, and isn't counted.
- The withdrawal can be skipped. Wages and rent can't be moved.
- Clearing the plan leaves the switch alone, and so does choosing a different last month, which also
  clears it. While a drag is over a different last month, the page shows that month with no plan.
- In an address, a part that names no overdue invoice, listed bill or delay is ignored, and a repeat
  counts once. A bill that's given two delays takes the first, and so does a parameter that's given
  twice. A whole plan reads
  `chase=INV-1238_INV-1233&delay=BILL-1285.14_BILL-1276.30&withdrawal=skip`, and the switch
  `expected=off`.

## How it brushes and searches

- The timeline stays put from the press until it's let go, however the page is scrolled and whichever
  charts are unfolded. The rest of the page follows the drag.
- A tap or a click on an edge's handle, or on the top bar, changes nothing. A dragged edge moves by the
  distance dragged, to the nearest month, wherever its handle was taken hold of. The top bar moves a
  month each time that the pointer crosses into another.
- A finger begins a drag only once it's at least 5 pixels sideways from where it landed, and further
  sideways than up or down. Away from the handles, one that's lifted within 5 pixels of where it
  landed chooses the month that it landed on. Any other touch that never became a drag changes nothing.
  A pen works as a mouse does.
- A record is found when every searched word matches it. A word matches any part of its reference,
  date or words. One that has a digit also matches if the record's full amount or effect, in dollars
  and cents, begins with it, even where a phone hides the full amount. For that, dollar signs, commas
  and a leading +, - or − are ignored. A date matches as it's shown, or as 2026-10-20, and the browser's
  language makes no difference.

## The code

| In site/src | |
|-|-|
| rules/ | The books, the bridge and the look-ahead, which is prospects.stet, weekend.stet, plan.stet and forecast.stet. meaning.stet says what each figure means, for the claims, and promises.stet and hindsight.stet have the claims that compare two sets of books, or two parts of the page |
| shop/ | The made-up books, from a fixed seed |
| words/, charts/ | Sentences, formats and the search, the charts' rows and geometry, and the brush's rules |
| audit/ | The ledger and the diary, and the tests that compare the rules and the page with them |
| choice.stet, dashboard.stet | What's chosen, and what follows from it |
| views/ | The page, with each view's styles and tests beside it |

The scripts in test/ drive Chromium themselves, since a page test can't force colors or show a scrollbar.

It uses Stet's look, data tables, sheet, tooltips and icons. Two parts were left. widgets/range_slider
can't be swept out over a chart or slid as a whole, and would read out numbers in place of months.
extra/gestures pans and zooms, where the brush needs the month under the pointer.
