# Reviews

## 2027-01-09, at 11566ce

Three bugs were found, and none is in the money. The program wasn't changed.

**What was tried,** all in Chromium:

- The bridge, the records' total, payroll's verdict and the look-ahead's lines and balances were read
  back against a model written for this review. That was for all 300 runs of months, each under a
  random plan, and they agreed to the cent.
- Each name of each step was followed in three runs of months, and its charts and records added up.
- The timeline's place and the tables' fit were measured for all 300 runs, at widths from 320 to 1920
  pixels, with a mouse and with emulated touch.
- Drags that were canceled, left the window or met Back or a second finger; the keys; changing a delay
  again and again; clearing a plan and getting it back; mangled addresses; sorting; odd searches; and
  other languages and time zones.

### Bugs, worst first

1. **In a British, Australian or Indian browser, searching for a date as it's shown misses the
   record.**
   - Input: set the browser's language to en-GB, en-AU or en-IN (`chromium --accept-lang=en-GB`), open
     the page, and search the records for `Oct 20, 2026`.
   - Right answer: BILL-1263, the van, whose row reads "Oct 20, 2026" in those browsers too. README.md
     says that a word matches any part of a record's date, and en-US finds it.
   - What it did: "0 records found, coming to $0.00". `Dec 4, 2026` finds three records that are dated
     on other days, and not BILL-1284, which is dated that day. Of the best quarter's 50 records, 44
     aren't found by their own reference and date.
2. **A drag that chooses nothing loses the records' page.**
   - Input: open the page, and turn the records to page 5, "41–50 of 50". Press the mouse on March 2025,
     press Escape, and let go. Or drag the first month's edge to December and back to October, and let
     go there.
   - Right answer: still "41–50 of 50". README.md says that Escape cancels a drag, and neither the
     months nor the address changed.
   - What it did: "31–40 of 50". With All and Withdrawals chosen, the same press and Escape turn
     "21–25 of 25" into "1–10 of 25". Page 2 of the best quarter was kept.
3. **The timeline jumps during a drag in a window that's 360 to 372 pixels wide and has a scrollbar.**
   - Input: at 360 pixels, with a mouse and a 15-pixel scrollbar, press on April 2025 and drag to June.
   - Right answer: the timeline stays put. The ticket says that it "still mustn't jump during a drag".
   - What it did: it dropped 38 pixels between May and June. A drag from January 2025 to December 2026
     moves it eight times. It held still at 359 and 374, and at each width tried with touch.

### Gaps for the owner to decide

README.md names each of these, so they aren't counted as bugs.

- **The look-ahead can be far too hopeful, since it leaves out the month's new bills.** The page says
  that new orders aren't counted, but the shop restocks every month, and some of those bills fall due
  within it. With November 2026 brushed, December closes at $29,472.36. The books close it at
  $4,917.54, after paying $27,243.40 of new bills. Should it allow for the usual restocking?
- **Payroll leaves out bills that wait for the Monday after payday,** which is README.md's open
  question. With October 2025 brushed, it's "covered, with $9,389.08 to spare". The books pay those
  bills at the weekend, and end that payday with $2,841.18. The verdict doesn't say that they're coming.
- **A bill that's due on a month's last weekend can drop out with no word.** Given one that's due on
  Saturday, January 30, 2027, the rules don't list it, so it's neither in the month nor shown as pushed
  past it. The shop's books have no such bill. Should it stay in sight, as a put-off bill does?
