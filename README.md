# hourbank

Turns construction workers' reported hours into months of benefit coverage. It shows who is about to fall short, and which months a late report or a correction changed. A plan may also let workers pay for missing hours, and then it shows which months a payment or a refund took away. Python's calendar validates the pay periods and divides their days among months.

Build it with `stet build`, which needs Python 3.11 or later and a C compiler. That writes tmp/main, and the folder tmp/main.foreign that has to stay beside it.

    tmp/main example/plan.json example/reports.csv --as-of 2026-08-15

```
Coverage on 2026-08-15, if no more hours are reported
Worker  Now         Reported   Spent  Saved  Forfeited              Needs  Covered months
ann     covered       762.00  650.00  32.00      80.00   98.00 in 2026-08  2026-05 to 2026-09
bob     lapsed        450.00  390.00   0.00      60.00  140.00 in 2026-08  2026-05 to 2026-07
cy      lapsed        378.00  260.00   0.00     118.00  300.00 in 2026-08  2026-05 to 2026-06
dee     qualifying     84.00    0.00  84.00       0.00  216.00 in 2026-08  none

About to fall short
Worker  Short by  Worked in  Would lose
ann        98.00  2026-08    2026-10
A pay period that crosses the month's start or end counts only in part, by calendar days.

Changed by late reports and corrections
Worker  Received    From  Gained   Lost
bob     2026-08-03  bolt  2026-07  none
cy      2026-07-20  bolt  none     2026-07
```

The figures run to the end of the current month **as if no more hours were reported**, so they include coming months that are already paid for, and savings that are about to expire. Needs is how many more hours have to count for that month to keep a worker covered. For one who isn't covered, it's the hours to be reinstated or to qualify. It assumes that earlier months' hours don't change.

**Hours count toward Needs and Short by according to their pay period, and not the day they were worked.** All of a period's hours count if it lies within the month. If it crosses the month's start or end, only the month's share by calendar days does. Say that ann works just her 98.00 hours, and the last 8 are on August 31, in a period that runs to September 6. Then 1.14 of those count for August and 6.86 for September, and she loses October. For 8 to count, that period would need 56.

The list of changes has only months that had begun by the day of the change.

You can name several report files, with options before, between or after them. `--payments`, `--as-of` and `--worker` may each be given once. Giving one again is a wrong option, even with the same value.

`--as-of` leaves out reports and payments received after that day, and refunds sent after it. It's today by default. If there are any, the statement ends with a line like this, so that a mistyped year stands out. It counts every such row, including repeats and corrections, or with `--worker` just that worker's.

    Rows left out: 4, the latest received on 2062-04-10

`--worker` shows one account month by month:

    tmp/main example/plan.json example/reports.csv --as-of 2026-08-15 --worker bob

It exits with 1 for a bad plan, bad reports, payments or refunds, an unknown worker or `--payments` under a plan without self-pay, 2 for a wrong option or a file that can't be read, and 3 if Python failed or the output couldn't be written. As for any Stet program, 141 means a closed pipe, 102 that memory ran out, and 101 a bug. A million reports for 4,000 workers take about 4 seconds and 640 MB, and 260,000 payments add a second and 130 MB. As many refunds add about another second and 50 MB. Memory also grows with each worker's months, from their first report to `--as-of`.

## The plan
A JSON file with all of these, as in [example/plan.json](example/plan.json). A worker's hours for a month are added to their savings, and then the rules apply.

| Field | Rule |
|-|-|
| `hours_per_month` | Each covered month costs this. A covered worker who has less lapses, and keeps their savings. |
| `hours_to_qualify` | A new worker has to build up this many. |
| `waiting_months` | They then wait this many months before coverage starts. |
| `savings_cap` | What's left above this, after the month is paid for, is forfeited. It may be below `hours_to_qualify` or `hours_to_reinstate`, but the difference must then be worked within one month. |
| `hours_to_reinstate` | A lapsed worker who builds up this many is covered again, with no wait. |
| `reinstatement_months` | They have this many more months of work to do so. Then they forfeit their savings and start over as new, with just the last month's hours. |
| `lag_months` | The time allowed for reports to come in. With 0, January's work pays for February, and with 1, for March. |

## The reports
CSV files with these columns, as in [example/reports.csv](example/reports.csv). Dates are YYYY-MM-DD.

| Column | Holds |
|-|-|
| `employer`, `worker` | Their names or ids. |
| `start`, `end` | The pay period's first and last days. It can be up to 100 days long, counting both, and can't start before 1950. It can't share a day with another of that employer's periods for the worker. If it crosses a month's end, its hours are shared by calendar days. |
| `hours` | All of the worker's hours for that employer in that period, to two decimal places. |
| `received` | The day that the fund got the report. It's late if the month that it pays for had begun. |
| `revision` | Optional, and 0 if blank. To correct a report, send the same employer, worker and period with the new total and a higher revision. To withdraw one, correct it to 0 hours. |

If any row is bad, the problems are listed by file and line, and no coverage is printed.

Headings may be in any case and order, and spaces around them don't matter. Other columns are ignored, but **a heading that's nearly an optional column's is refused.** If a file has no `revision` heading, no heading's letters may begin with that word, as those of `Revision no.` do. The same goes for `excused` in a payments file.

**A file is refused if a heading, or a cell that spans lines, has a date such as 2026-08-07 anywhere in it.** That's how a row looks once it has run into other text: after headings with no line ending, in a file whose lines end in something other than LF or CR LF, or between ditto marks (`"`) on two rows. Other cells may span lines, and a note on one line may have a date.

A period may be long before its day received, since audits reach back years. So **a year that's mistyped in both dates isn't caught, unless it's before 1950.** With 2016 typed for 2026 in `start` and `end`, the hours count for 2016. A row for 0026, like one whose period is too long, is bad even if it's corrected, withdrawn or was received after `--as-of`, so mend or remove the row itself.

Spell each name one way. If two employers' names, or two workers', differ only in capitals or in how an accent is encoded, the run is refused, with both spellings and where each first appears. **Other misspellings aren't caught.** "Jose" and "José" are two workers, and a correction from "Acme Inc" is added to a report from "Acme".

## Paying for missing hours
A plan may add all of these or none, as in [example/self_pay_plan.json](example/self_pay_plan.json).

| Field | Rule |
|-|-|
| `self_pay_rate` | The dollars that a missing hour costs, above 0 and to two decimal places. |
| `self_pay_months` | After this many bought months in a row, the next can't be bought. From 1 to 1,200. |
| `self_pay_day` | The price is due on this day of the month to be covered. From 1 to 28. |

`--payments` names one CSV file, which is read as reports are, as in [example/payments.csv](example/payments.csv). **All payments, for all months, have to be in that file.** A month that was bought counts as unpaid if its payments aren't there. **Each row is a separate payment, even if it's repeated.**

| Column | Holds |
|-|-|
| `worker` | The name, spelled just as in some report, whenever that was received. |
| `month` | The month to be covered, as YYYY-MM. |
| `amount` | Dollars, to two decimal places. It's above 0 for a payment, and below 0 for a refund. |
| `received` | The day that the fund got the payment, or sent the refund. |
| `excused` | Optional. `yes` lets a payment count though it came after the due day. Otherwise it's blank. |

- A month can be bought if the worker is covered in the month before, its month of work has begun, and their saved and worked hours fall short of `hours_per_month`. So nobody pays to qualify or be reinstated.
- Its price is the missing hours times the rate, rounded up to a cent. Its payments count if they came by the due day or are excused, less any of that money that's been sent back. It's bought if what counts reaches the price. The worker spends all their hours, buys just the missing ones, and stays covered. Less buys nothing.
- **Buying a month spends saved hours, which can cost later months.** A worker who lapses keeps those hours toward being reinstated, and one who buys doesn't. The bill gives no warning of this.
- Money never moves to another month. What isn't used or sent back is held through the due day, and then owed as a refund.
- Late reports and corrections reprice every month, so they may bring a refund, or leave a payment too small. Within one day, a worker's payments are taken first, then their reports, then their refunds. So a change uses that day's payments, but only earlier days' refunds. Neither is ever itself a change.

Under such a plan, both statements have a Bought column after Spent, which leaves out bought hours. Needs and Short by are 0 for a bought month, and otherwise ignore that month's payments. Two more sections come before the list of changes.

    tmp/main example/self_pay_plan.json example/reports.csv --payments example/payments.csv --as-of 2026-08-15

```
Self-pay bills
Worker  Month     Hours  To pay  Due
bob     2026-09  130.00  767.50  2026-09-10

Self-payments
Worker  Month      Price    Paid    Used    Held  Refund   Sent
bob     2026-08   682.50  700.00  682.50    0.00    0.00  17.50
bob     2026-09  1267.50  500.00    0.00  500.00    0.00   0.00
cy      2026-07   117.00   19.50    0.00    0.00   19.50   0.00
```

A worker has at most one bill: for the first month that can be bought but isn't, whose month of work is over, and whose due day hasn't passed. To pay is the price less what's been paid for it and not sent back. Self-payments has a row for each worker and month with a payment, even if the worker isn't listed yet. Price is `none` if the month can't be bought.

### Recording a refund
When you send a refund, add a row to the payments file with the worker, the month that the money was paid for, the amount with a minus sign, and the day that you sent it. Leave the payment's own row as it is.

    worker,month,amount,received
    bob,2026-08,700,2026-08-07
    bob,2026-08,-17.50,2026-08-15

Sent is the total sent back for that worker and month by the statement's day. It comes off Refund, or off Held until the due day has passed. Paid still shows all that the worker paid in.

- A refund may be sent in parts, and rows may be in any order. A row that's repeated is a second refund.
- An amount of 0 is a bad row, and so is a refund that's marked `excused`. A month's refunds are refused too if, by the statement's day, they come to more than the worker had paid for it.
- **Money that's been sent back can't buy the month.** Sending no more than Refund shows leaves coverage as it is. But if you send more, or a correction later raises the price, the month may be lost. Had bob been sent 17.51, he'd be a cent short of August. The worker can make up the difference by the due day, or with an excused payment.
- A refund comes first out of any late, unexcused payments that had come by its day, so returning those costs no coverage.

### Months lost by payments and refunds
If a payment or a refund took away a month that had begun, both statements have this section directly after the list of changes. Otherwise it's left out. Here bob's refund was entered twice. eve's excused payment bought August, with the hours that had reinstated her for September and October.

```
Lost by payments and refunds
Worker  Day         By       Lost
bob     2026-08-15  refund   2026-08
eve     2026-10-20  payment  2026-09 to 2026-10
```

A worker's payments of one day are one step, and their refunds another, with that day's reports between them. A step gets a row if months that had begun by its day were covered just before it and not just after. The row stays even if the month is won back. Rows are sorted by worker, and then in the steps' order.

## What's proved
The proofs start at the plan and the rows once they've been parsed, and end at the figures that the statement is made from. They hold for every valid plan and any rows, on runs that finish. Arithmetic that overflows stops the program, and doesn't give a wrong figure.

**Which reports count**
- Unless the run is refused, every report is filed under its worker with its own employer, dates, hours, revision and day received, and nothing else is.
- No accounts are produced if two workers' names, or two employers', differ only in capitals or an accent's encoding, by Unicode's default rules.
- No report that counts has a period of more than 100 days, or one that starts before 1950.
- The rows that a statement counts as left out are exactly the reports, payments and refunds dated after its day, repeats included, and with `--worker` just that worker's. All the others are taken into account, as follows.
- A worker is listed once if they had a report by the day, and otherwise not at all. Their account is built from the highest revision of each of their reports received by then, and from no others.
- No accounts are produced if a revision comes in two versions, or if two of an employer's periods that count for a worker share a day. Those two checks refuse nothing else, though others may.
- A period's shares add up to its hours, and each month's is less than a hundredth of an hour from what its calendar days call for.
- If the same reports for a worker have come by the day, and the list of payments and refunds is the same, their account is the same in every month. It doesn't matter when the reports came, in what order or how often, as long as the run isn't refused.

**The account**
- A worker starts with nothing. Their reported hours equal the hours spent, saved and forfeited, and saved hours are never below zero or above the cap.
- A covered month costs exactly `hours_per_month`, spent or bought, and any other costs nothing. A covered worker stays covered exactly when they have those hours, or buy the missing ones.
- The covered months are exactly those that were paid for, each by the work of `lag_months` + 1 months before or by buying what that left missing. The standing now is this month's, and is "covered" exactly if this month was paid for.
- A new worker qualifies on reaching `hours_to_qualify`, waits exactly the waiting period, and is then covered.
- After the month that fell short, a worker has exactly `reinstatement_months` more, and is covered in the first of them in which they reach `hours_to_reinstate`. Hours that fit under the cap are forfeited only when that time is up.

**The warnings**
- The month that a worker would lose is the first coming month in which they'd go from covered to not covered. That looks only as far ahead as this month's work pays for.
- If a month's total grows by the hours that it's short by, and earlier months, payments and refunds stay the same, the worker is covered in the month that it pays for. A new worker qualifies instead, and one who is waiting needs nothing. A hundredth of an hour less isn't enough, unless payments buy the rest. A bought month is short by nothing. This is about the hours that count for the month, which may be fewer than those worked in it.

**Paying for missing hours**

A payment is *in time* if it came by the due day or is excused, and otherwise it's *late*.
- A payment that comes after its due day, and after the worker's refunds, counts in full if it's excused, and otherwise not at all. Later refunds follow the rule for refunds, below. Reading the excuse from the file is only tested.
- Unless the run is refused, every payment and refund is filed under its worker with its own month, amount, day received and excuse, repeats included, and nothing else is. Each of those workers is in a report. An account has just its worker's payments and refunds up to the day.
- The money that counts toward a month is its own payments in time, less what refunds took of them. A month that can be bought is bought exactly if that money reaches its price. The price is the missing hours times the rate, rounded up to a cent.
- A refund comes first out of the month's late payments that had come by its day, and only then out of the money that counts. A late payment doesn't replace money that was sent back before it came. No month is bought with money that's been sent back.
- A worker who buys a month was covered in the one before, spends all their hours, and buys just the missing ones. Nobody buys more than `self_pay_months` in a row, or is stopped by that limit sooner.
- A worker is billed for the first month that can be bought but isn't, whose month of work is over, and whose due day hasn't passed. The bill is for the missing hours, and asks for their price less what's been paid and not sent back.
- If a worker pays their bill by its due day, at once or in parts, and their other payments, their refunds and their hours up to its month of work stay the same, they're covered in that month. A cent less isn't enough.
- Each worker and month with a payment or a refund by the day is settled once, with all of its money. Paid is the total of its payments, and Sent of its refunds. Every cent is just one of used, held, owed back or sent back, and none of those is below 0. The price is used if the month was bought, and otherwise nothing is. What's neither used nor sent back is held through the due day, and owed after it.
- No statement is produced if a worker has been sent more for a month by the day than they had paid for it. That check refuses nothing else.

**Lost months**
- Each time the replay brings a worker's months up to date, they follow the plan for the hours and money that it has counted so far. It finds exactly the months that went from covered to not covered, and the other way, among those that it has entered as begun. Giving it the right rows and months at each step, and printing what it finds, are only tested.

## What's checked on every run
Nothing is proved about the Python. When it accepts a period, its answer is checked to be about the right dates, with the right number of days in each month. When it calls one too long, that's checked too. If an answer is wrong, or if Python crashes, the program exits with 3. That it accepts every real period is only tested.

## What's only tested
- Parsing the options, the plan and the CSV, and finding today's date.
- That an option that's given twice is refused, and that no file, day or worker on the command line is ignored.
- That every file's rows are read, that a row that's bad by itself stops the run, and that good rows are accepted.
- That Turkish capitals (I for ı, and İ for i) are caught too, and that names that don't look alike are accepted.
- That a file is refused if rows have run into a heading or a cell, or if a heading is nearly an optional column's.
- That sending the refunds that a statement shows leaves every month's coverage as it was. What's proved is the money that's left toward each month's price.
- Which month gets a period's odd hundredth, and which rows a refusal names.
- That every lost month that had begun is in the list of changes or under Lost by payments and refunds. That includes the order of a day's steps, which payments and refunds each uses, and that overlapping periods are never counted together.
- The printing, including which figure goes in which column, which month the Needs column shows, that `--worker` shows just that worker's payments, the warning about pay periods, and the line about rows left out.

The tests have worked examples, and runs of the built program on 260,000 reports, 65,000 payments and their refunds. On generated plans, reports, payments and refunds, they also compare every cell of both statements with a slow model's, for up to three workers and periods of 1 to 100 days, some of which overlap until one is withdrawn, and likewise the rows that are refused as overlaps, second versions, second spellings or refunds of more than was paid. They look in the statement for every month that a generated worker loses from one day to the next. On generated command lines, they check that changing any one report file or option changes the answer, unless the run is refused for a repeated option.
