# Reviews

## 2027-01-07, at fbb8957
Two bugs. Runs use example/self_pay_plan.json, and example/reports.csv unless other reports are given.

### Bug 1: a refund sent on the day of a correction hides a lost month, and lists a gain that never happened
bob buys August. On September 15, his employer moves 70 hours from July to June. That makes his payment needless, and costs him September. The office runs that day's statement, sends just the 682.50 that it shows under Refund, and records it.

    employer,worker,start,end,hours,received,revision
    acme,bob,2026-02-01,2026-02-28,300,2026-03-08,
    acme,bob,2026-04-01,2026-04-30,150,2026-05-08,
    acme,bob,2026-07-01,2026-07-31,130,2026-08-08,
    acme,bob,2026-06-01,2026-06-30,70,2026-09-15,
    acme,bob,2026-07-01,2026-07-31,60,2026-09-15,1

    worker,month,amount,received
    bob,2026-08,682.50,2026-08-07
    bob,2026-08,-682.50,2026-09-15

**Right answer,** with `--as-of 2026-09-15`: Gained `none`, Lost `2026-09`. The program itself covers bob for 2026-05 to 2026-09 on the 14th, and for 2026-05 to 2026-08 on the 15th. It lists just that change without the refund's row, or with the refund dated the 16th. NOTES.md says that every month that a correction takes away "is listed for the fund to act on", and the ticket that "a refund is never itself in the list of changes".

**The program** exits with 0 and lists this, and still does in December:

    Worker  Received    From  Gained   Lost
    bob     2026-09-15  acme  2026-08  none

The loss of September isn't listed, and August was covered all along. The false gain also comes in the ticket's plainest case, where a late report makes a payment needless and it's refunded that day. README.md does say that before and after both use the refunds up to the change's day, and the program does that. But here that sentence can't hold together with the two above.

### Bug 2: an invisible space in the `excused` heading drops every excuse
The last heading ends in a no-break space (U+00A0), as text that's pasted from a web page or an email can:

    printf 'worker,month,amount,received,excused\302\240\nbob,2026-08,700,2026-08-12,yes\n'

**Right answer,** with `--as-of 2026-08-15`: bob is covered in August, with 682.50 used, or else the file is refused. The heading reads `excused` to anyone who looks. A plain space there is ignored, and so is a no-break space after a worker's name.

**The program** exits with 0 and no warning. bob has lapsed, and all 700.00 is under Refund.

### For the owner to decide
Each was seen, and follows README.md, NOTES.md or the rules of CSV, but could hurt someone.
1. **Should a refund be able to end coverage without a word?** bob pays 700 for a price of 682.50. If his refund is typed as 17.51, or the row for 17.50 is entered twice, he lapses. No change is listed, and Refund tells the office to send him the rest. The same happens if he pays twice, once late, and the refund of the late payment is dated a day before it came.
2. **Should a worker get time to pay when a correction raises the price after the due day?** A correction of one hour on August 20 costs bob August for want of 9.75, though he'd paid his bill, or had paid 700 and been sent the 17.50. The loss is listed, but he gets no bill.
3. **Should a heading that's nearly `excused` be refused?** `Excused?` is ignored as another column, with the same result as bug 2.
4. **Should a cell be able to span lines?** With a ditto mark (`"`) in a notes column on two rows running, the second row becomes part of the first one's note. A report, a payment and a refund each vanished that way, with exit 0. The refund was shown as still owed.
5. **Should names that differ only invisibly be refused?** "Al B" with one space, two spaces or a no-break space is three workers. "bob" with a zero-width space or a byte order mark is another bob. Like the gaps that README.md names, these give no warning: a correction from "bolt inc" gave cy a month, and 2016 typed for 2026 cost bob one.
6. **Should one worker's mistake stop everyone's statement?** An overlap of cy's stops `--worker bob`. A full refund that really went out twice can't be recorded at all.
7. **Should far-off dates be cheaper?** 730 reports with different starts and an end of 9999-12-31 took 28 seconds and 1.1 GB to be refused. `--as-of 9999-12-31` took 750 MB for 100 workers.

### What else was tried
- A model written for this review agreed with every cell of the fund's statement on 1,500 random funds of 8 workers, with corrections, split periods, payments around the due day, excuses and refunds. It had no overlaps, and took README.md's rule for the list of changes, so it shares bug 1.
- Files that were empty, cut short, given twice, joined together, linked or piped in. Line endings, byte order marks, other encodings and stray quotes.
- Odd and extreme amounts, dates, names and plans, time zones, and a full disk. Nothing panicked.
- A million reports took 2 seconds and 611 MB, and 3 seconds and 779 MB with 520,000 payments and refunds.
- In a scratch copy, all 200 claims were still proved when excuses were ignored, and when every late payment counted. README.md called both rules proved.

## 2027-01-07, at cef9fb0
A second review of the same code, so the two bugs above are still open. It found two more. Both need an uncommon file. Runs use the files in example/ unless others are given.

### Bug 3: rows that run on from the headings vanish without a word
These lines end in U+0085, which is what a mainframe's line ending becomes in UTF-8:

    grep -v ^bolt example/reports.csv > acme.csv
    grep -v ^acme example/reports.csv | sed -z 's/\n/\xc2\x85/g' > bolt.csv
    tmp/main example/plan.json acme.csv bolt.csv --as-of 2026-08-15

**Right answer:** example/statement.txt, or else bolt.csv is refused, as it is if its lines end in a lone CR. NOTES.md's rule 9 says that every row is "taken into account, counted as left out, or part of a refused run".

**The program** exits with 0 and no warning, and uses none of bolt's six rows. cy and dee aren't listed, bob loses July, and no rows are counted as left out.

The same happens with U+2028, a vertical tab or a form feed, and to the payments file. It also happens in plain ASCII, if one row is added to headings that were saved without a last line ending:

    printf 'worker,month,amount,received,excused' > payments.csv
    echo 'bob,2026-08,700,2026-08-07,' >> payments.csv

With example/self_pay_plan.json and `--as-of 2026-08-15`, bob has lapsed and Self-payments says `None`, so his 700.00 is nowhere. The file is refused only once a second row is added.

### Bug 4: one report with the year 0026 makes runs take minutes, even after it's withdrawn
The plan is example/plan.json with `lag_months` 0. There are 1,000 workers, w0 to w999. Each has a report from acme of 160 hours for every month of 2016 to 2025, received on the 10th of the next. Then acme sends one file with a two-digit year padded by zeros, and withdraws it the next day. So each worker also has:

    acme,w0,0026-01-01,0026-01-31,160,2026-02-10,
    acme,w0,0026-01-01,0026-01-31,0,2026-02-11,1

**Right answer,** with `--as-of 2026-02-15`: a statement in seconds, or else those rows are refused. Without them it takes 0.6 seconds and 75 MB. README.md accepts a mistyped year, says to withdraw a report by correcting it to 0 hours, and gives 4 seconds for a million reports. It warns that memory grows with a worker's months, but not that time does.

**The program** takes 112 seconds and 1.9 GB for these 122,000 rows. `--worker w1` takes as long, and prints 24,012 lines. With `lag_months` 1, under which the monthly reports aren't late, the fund's statement takes 7 seconds.

### For the owner to decide
Each was seen, and follows README.md or NOTES.md, but could hurt someone. The numbers go on from the list above.

8. **Should a worker be billed for a month that will cost them more coverage than it buys?** Under example/self_pay_plan.json, eve is billed 97.50 for August. If she ignores the bill, she's reinstated, is covered in September and October, and forfeits nothing. If she pays it, she gets August, loses both of those months unless she pays more, and forfeits 140 hours. The bill gives no warning, though the statement that carries it (`--as-of 2026-08-05`) shows September as covered.

       employer,worker,start,end,hours,received
       acme,eve,2026-02-01,2026-02-28,390,2026-03-08
       acme,eve,2026-04-01,2026-04-30,120,2026-05-08
       acme,eve,2026-07-01,2026-07-31,80,2026-08-03
       acme,eve,2026-08-01,2026-08-31,60,2026-09-03

9. **Should months that an excused payment takes away be listed?** If the office excuses eve's 97.50 when it comes on October 20, she's covered on the 19th and lapsed on the 20th. September and October are gone, both due days have passed, and the list of changes says `None`. README.md warns that a refund can cost a month, but not that a payment can.
10. **Should a withdrawal that matches no report be refused?** `bolt,bob,2026-05-01,2026-05-30,0,2026-08-10,1` ends a day before the report that it's meant to withdraw. It does nothing, with no warning, and bob keeps the 140 hours and July. With any hours above 0, it would overlap that report.
11. **Should a report that's sent again after its withdrawal be ignored without a word?** bolt withdraws bob's May on August 10, and on the 12th sends the first row again, with its blank revision. The withdrawal stands, and bob stays without July.

### What else was tried
- The list of changes was compared with the program's own statements on the day before and the day itself, for 9,000 random workers with corrections, repeats and payments, but no refunds. About 17,000 of those days changed coverage. The two differed only on days when a payment came, as in question 9.
- For 30,000 random workers with overlaps that were withdrawn later, each month's gains and losses alternated, and the last agreed with the final coverage.
- Short, long and multi-line rows, line numbers in refusals, other ways to write numbers and dates, control characters in names, and plans with repeated fields or too many decimals.
- Options in other forms, files in the wrong role, a file name that isn't UTF-8, closed streams, and input and output that stalled for 40 seconds.
- An empty environment, Python's variables and a stray calendar.py, running through a link, a missing main.foreign, and 40 runs at once.
- 5,000 files, a 400 MB file, 300,000 bad rows, and an unclosed quote before a million rows each took under 4 seconds. Thirty years of weekly reports that were all late took 9 seconds for 650 workers. A million different pay periods took 22.
- README.md's list of what's proved wasn't checked again, since the issue said to skip that.
