# Profit Without the Cash

A kitchen shop has just had its best quarter, and can't make payroll. This page explains why. From
two years of made-up books, it builds a bridge from profit to the change in cash, through unpaid
invoices, stock, supplier bills, equipment and the owner's withdrawals.

- **Drag across the months** to rebuild the bridge. The brush's edges and its top bar can be dragged
  too, or moved with the arrow keys. Escape cancels a drag.
- **Click a step** to filter the charts of customers, suppliers and products, and **click a name** to
  follow it down to the invoices and purchases responsible.
- **Open a record** to see its history and its own small bridge. Brush its whole life, and a paid
  invoice's gap closes.
- **Tick overdue invoices** to see whether chasing them would cover payroll.

The months, the step and the name are in the address, so Back and shared links work.

It's written in Stet, whose pages are experimental, and it has only been tried in Chromium. It has no
server and stores nothing. Its tests and `stet run` need Node 22.15 or later.

    stet run --watch    # serves it at http://127.0.0.1:8080
    stet test           # runs the tests
    stet prove          # proves the claims
    stet release        # writes the site to site/dist

## The rules that it keeps

These are **proved**, for any books and any run of months. They don't cover a sum that's too large
for 64 bits of cents, where the code stops with an error.

- **The bridge lands on the change in cash, to the cent.** That's the change in the three accounts'
  balances, which are added up apart from the bridge.
- **No step is a balancing figure.** Each is the change in what it stands for, such as what customers
  owe, or the cost of what's on the shelves.
- **An invoice that's raised and paid within the months leaves no gap.** It adds its total to profit,
  and changes no step.
- **Moving money between the shop's own accounts is never income or spending.** It changes no figure
  of any bridge. A withdrawal never changes profit.
- The records that are found behind a figure are just those with a share in it, and they add up to
  it. Splitting them by customer, supplier or product loses no cent, and gives each name its own
  records' total.
- The things picked for the sentence are the three that absorbed the most, largest first, or fewer if
  fewer absorbed any.
- Each step's bar starts at the amount where the last one ended. Moving the brush never empties it or
  takes it off the timeline.

These are **only tested**:

- Which month a date is in, and which customer, supplier or product a record names. The proofs take
  both as given.
- All that the page draws and says, including the charts' order and folding, the filter by name, the
  search and the address. The page tests read back figures and bars, and compare them with answers
  from a separate double-entry ledger.
- Overdue invoices, the payroll check, a record's history, the table of accounts, and the count of
  sales that leave no gap.
- That the made-up books are sensible, with nothing overpaid and no account overdrawn at a month's end.

## How it counts

- A sale is profit on its date. Stock becomes a cost as it's sold, oldest purchase first, and
  equipment as it wears, evenly over five years. There's no tax, and there are no loans.
- The equipment step is what was bought, less wear, so it's positive when nothing was bought. A bill
  that's unpaid is in the supplier bills step, whatever it was for.
- A loss absorbs money too, so it can be one of the three things that the sentence names.
- Sales have a customer, and purchases a supplier, but wages and withdrawals have neither. So a chart
  may show only part of a figure, and its total's tooltip gives the rest.
- The counter's takings are written up once a month, so the page only shows balances at months' ends.
  The payroll check compares that balance with the next payday's wages, and ignores other bills.
- The headline and its sentence are rounded to dollars. The bridge, charts and tables are exact.

## The code

| In site/src | |
|-|-|
| rules/ | The books and the bridge. meaning.stet says what each figure means, for the claims, and promises.stet has the claims that compare two sets of books |
| shop/ | The made-up books, from a fixed seed |
| words/, charts/ | Sentences and formats, and the charts' geometry |
| choice.stet, dashboard.stet | What's chosen, and what follows from it |
| views/ | The page, with each view's styles and tests beside it |

It uses Stet's look, data tables, sheet, tooltips and icons. Two parts were left. widgets/range_slider
can't be swept out over a chart or slid as a whole, and would read out numbers in place of months.
extra/gestures pans and zooms, where the brush needs the month under the pointer.
