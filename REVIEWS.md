# Reviews

## 2027-01-07, at fbb8957
Two bugs. Runs use example/self_pay_plan.json, and example/reports.csv unless other reports are given.

### Bug 1: a refund sent on the day of a correction hides a lost month, and lists a gain that never happened
bob buys August. On September 15, his employer moves 70 hours from July to June. That makes his payment needless, and costs him September. The office runs that day's statement, sends just the 682.50 that it shows under Refund, and records it.

    employer,worker,start,end,hours,received,revision
    acme,bob,2026-02-01,2026-02-28,300,2026-03-08,
    acme,bob,2026-04-01,2026-04-30,150,2026-05-08,
    acme,bob,2026-07-01,2026-07-31,130,2026-08-08,
    acme,bob,2026-06-01,2026-06-30,70,2026-09-15,
    acme,bob,2026-07-01,2026-07-31,60,2026-09-15,1

    worker,month,amount,received
    bob,2026-08,682.50,2026-08-07
    bob,2026-08,-682.50,2026-09-15

**Right answer,** with `--as-of 2026-09-15`: Gained `none`, Lost `2026-09`. The program itself covers bob for 2026-05 to 2026-09 on the 14th, and for 2026-05 to 2026-08 on the 15th. It lists just that change without the refund's row, or with the refund dated the 16th. NOTES.md says that every month that a correction takes away "is listed for the fund to act on", and the ticket that "a refund is never itself in the list of changes".

**The program** exits with 0 and lists this, and still does in December:

    Worker  Received    From  Gained   Lost
    bob     2026-09-15  acme  2026-08  none

The loss of September isn't listed, and August was covered all along. The false gain also comes in the ticket's plainest case, where a late report makes a payment needless and it's refunded that day. README.md does say that before and after both use the refunds up to the change's day, and the program does that. But here that sentence can't hold together with the two above.

### Bug 2: an invisible space in the `excused` heading drops every excuse
The last heading ends in a no-break space (U+00A0), as text that's pasted from a web page or an email can:

    printf 'worker,month,amount,received,excused\302\240\nbob,2026-08,700,2026-08-12,yes\n'

**Right answer,** with `--as-of 2026-08-15`: bob is covered in August, with 682.50 used, or else the file is refused. The heading reads `excused` to anyone who looks. A plain space there is ignored, and so is a no-break space after a worker's name.

**The program** exits with 0 and no warning. bob has lapsed, and all 700.00 is under Refund.

### For the owner to decide
Each was seen, and follows README.md, NOTES.md or the rules of CSV, but could hurt someone.
1. **Should a refund be able to end coverage without a word?** bob pays 700 for a price of 682.50. If his refund is typed as 17.51, or the row for 17.50 is entered twice, he lapses. No change is listed, and Refund tells the office to send him the rest. The same happens if he pays twice, once late, and the refund of the late payment is dated a day before it came.
2. **Should a worker get time to pay when a correction raises the price after the due day?** A correction of one hour on August 20 costs bob August for want of 9.75, though he'd paid his bill, or had paid 700 and been sent the 17.50. The loss is listed, but he gets no bill.
3. **Should a heading that's nearly `excused` be refused?** `Excused?` is ignored as another column, with the same result as bug 2.
4. **Should a cell be able to span lines?** With a ditto mark (`"`) in a notes column on two rows running, the second row becomes part of the first one's note. A report, a payment and a refund each vanished that way, with exit 0. The refund was shown as still owed.
5. **Should names that differ only invisibly be refused?** "Al B" with one space, two spaces or a no-break space is three workers. "bob" with a zero-width space or a byte order mark is another bob. Like the gaps that README.md names, these give no warning: a correction from "bolt inc" gave cy a month, and 2016 typed for 2026 cost bob one.
6. **Should one worker's mistake stop everyone's statement?** An overlap of cy's stops `--worker bob`. A full refund that really went out twice can't be recorded at all.
7. **Should far-off dates be cheaper?** 730 reports with different starts and an end of 9999-12-31 took 28 seconds and 1.1 GB to be refused. `--as-of 9999-12-31` took 750 MB for 100 workers.

### What else was tried
- A model written for this review agreed with every cell of the fund's statement on 1,500 random funds of 8 workers, with corrections, split periods, payments around the due day, excuses and refunds. It had no overlaps, and took README.md's rule for the list of changes, so it shares bug 1.
- Files that were empty, cut short, given twice, joined together, linked or piped in. Line endings, byte order marks, other encodings and stray quotes.
- Odd and extreme amounts, dates, names and plans, time zones, and a full disk. Nothing panicked.
- A million reports took 2 seconds and 611 MB, and 3 seconds and 779 MB with 520,000 payments and refunds.
- In a scratch copy, all 200 claims were still proved when excuses were ignored, and when every late payment counted. README.md called both rules proved.
