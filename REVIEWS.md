# Reviews

## 2027-01-09, at 11566ce

Three bugs were found, and none is in the money. The program wasn't changed.

**What was tried,** all in Chromium:

- The bridge, the records' total, payroll's verdict and the look-ahead's lines and balances were read
  back against a model written for this review. That was for all 300 runs of months, each under a
  random plan, and they agreed to the cent.
- Each name of each step was followed in three runs of months, and its charts and records added up.
- The timeline's place and the tables' fit were measured for all 300 runs, at widths from 320 to 1920
  pixels, with a mouse and with emulated touch.
- Drags that were canceled, left the window or met Back or a second finger; the keys; changing a delay
  again and again; clearing a plan and getting it back; mangled addresses; sorting; odd searches; and
  other languages and time zones.

### Bugs, worst first

1. **In a British, Australian or Indian browser, searching for a date as it's shown misses the
   record.**
   - Input: set the browser's language to en-GB, en-AU or en-IN (`chromium --accept-lang=en-GB`), open
     the page, and search the records for `Oct 20, 2026`.
   - Right answer: BILL-1263, the van, whose row reads "Oct 20, 2026" in those browsers too. README.md
     says that a word matches any part of a record's date, and en-US finds it.
   - What it did: "0 records found, coming to $0.00". `Dec 4, 2026` finds three records that are dated
     on other days, and not BILL-1284, which is dated that day. Of the best quarter's 50 records, 44
     aren't found by their own reference and date.
2. **A drag that chooses nothing loses the records' page.**
   - Input: open the page, and turn the records to page 5, "41–50 of 50". Press the mouse on March 2025,
     press Escape, and let go. Or drag the first month's edge to December and back to October, and let
     go there.
   - Right answer: still "41–50 of 50". README.md says that Escape cancels a drag, and neither the
     months nor the address changed.
   - What it did: "31–40 of 50". With All and Withdrawals chosen, the same press and Escape turn
     "21–25 of 25" into "1–10 of 25". Page 2 of the best quarter was kept.
3. **The timeline jumps during a drag in a window that's 360 to 372 pixels wide and has a scrollbar.**
   - Input: at 360 pixels, with a mouse and a 15-pixel scrollbar, press on April 2025 and drag to June.
   - Right answer: the timeline stays put. The ticket says that it "still mustn't jump during a drag".
   - What it did: it dropped 38 pixels between May and June. A drag from January 2025 to December 2026
     moves it eight times. It held still at 359 and 374, and at each width tried with touch.

### Gaps for the owner to decide

README.md names each of these, so they aren't counted as bugs.

- **The look-ahead can be far too hopeful, since it leaves out the month's new bills.** The page says
  that new orders aren't counted, but the shop restocks every month, and some of those bills fall due
  within it. With November 2026 brushed, December closes at $29,472.36. The books close it at
  $4,917.54, after paying $27,243.40 of new bills. Should it allow for the usual restocking?
- **Payroll leaves out bills that wait for the Monday after payday,** which is README.md's open
  question. With October 2025 brushed, it's "covered, with $9,389.08 to spare". The books pay those
  bills at the weekend, and end that payday with $2,841.18. The verdict doesn't say that they're coming.
- **A bill that's due on a month's last weekend can drop out with no word.** Given one that's due on
  Saturday, January 30, 2027, the rules don't list it, so it's neither in the month nor shown as pushed
  past it. The shop's books have no such bill. Should it stay in sight, as a put-off bill does?

## 2027-01-09, a second look, at 50e4fc3

Three more bugs were found, and again no figure is wrong. The program wasn't changed, so the three
above still stand.

**What was tried,** in Chromium, on the released site served from a subfolder:

- Against a new model of the books, for all 300 runs of months: the bridge, the sentence, the table of
  accounts, the transfers, the "Not listed" sales, and each overdue invoice's days. All agreed.
- The sheets of 717 records, and 366 of them again after brushing their whole life. Their histories and
  own bridges agreed with the model. The reasons in the list fitted their records in the 12 months read.
- Drags on a scrolled page and with charts unfolded; a large default font; a phone on its side; dark
  mode, emulated high contrast and printing.
- Links with plans on a slow connection; reloading, leaving and coming back; Back with a record open;
  double clicks; held keys; and where the focus goes when a control vanishes.

### Bugs, worst first

1. **On a laptop, the timeline jumps during a drag once a chart is unfolded and the page is scrolled.**
   - Input: at 1366 by 768, click "7 more" under Suppliers, and scroll down 300 pixels. Press on
     January 2025, and drag to December 2025.
   - Right answer: the timeline stays put. The ticket says that it "still mustn't jump during a drag".
   - What it did: it rose 46 pixels at the press, which took its top out of the window, dropped 23 at
     March, and rose 23 at December. With all three charts unfolded and 360 pixels scrolled, it rose 77
     and then dropped 69. It's the same at 1440 by 900, and it held still with the charts folded.
2. **In high contrast, no chart has any bars.**
   - Input: open the page with forced colors on, as a Windows contrast theme has them. This was emulated,
     as DevTools' Rendering panel does with `forced-colors: active`.
   - Right answer: the bridge can be seen, since it's what SPEC.md asks for. The text and controls can.
   - What it did: the bridge is seven amounts that float in empty boxes. The bars of the timeline and
     of the three charts are gone too, and so is payroll's meter. The look-ahead's chart shows only its
     lowest day's dot, and most of its days' balances are written nowhere else.
3. **A chart says that no supplier has a part, while that supplier's bills are listed below.**
   - Input: brush October to November 2026, unfold Products, and click Cast-iron pots.
   - Right answer: no such sentence, since two of the five records responsible are Dunmore Foundry's,
     BILL-1244 at −$864.78 and BILL-1265 at +$864.78. README.md lets a chart leave out a name whose
     records cancel out, but not deny that it has any.
   - What it did: "No supplier has a part in this." It says the same at
     `?from=2025-12&to=2026-11&step=stock&by=product&name=Copper pans`, where both of the listed records
     are Brindle Copperworks' bills.

### Gaps for the owner to decide

- **"Covered" can count on the savings, and doesn't say so.** README.md says that payroll counts all
  three accounts, but wages, rent and bills are paid from Checking. With September 2025 brushed, it's
  "covered, with $733.79 to spare", and the books end that payday with Checking at −$6,026.21. Checking
  is overdrawn on six paydays that are called covered. Should the verdict say when money has to be moved?
- **A printout has no bars, unless "Background graphics" is ticked.** The brush also prints as a white
  box, which hides the chosen months and their fall in cash. Nothing promises printing. Should it work?
- **Back doesn't close a record.** On a phone, where the record fills the screen, tick INV-1238, open
  BILL-1275, and press the browser's Back. The record stays, and the tick is undone out of sight. That
  is "one change", as README.md has it. Should Back close the record first?
- **After about 50 changes in ten seconds, Back undoes several at once,** since Stet's router keeps
  within the browser's limit. Hold an arrow key to slide one month from December 2026 to January 2025,
  back, and there again, and Back goes to September 2026. README.md says that it undoes one key.
