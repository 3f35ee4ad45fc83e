# hourbank

Construction work comes and goes, so a union's benefit fund keeps an *hour bank* for each worker. Each month of coverage costs a set number of hours of work. The hours left over from a busy month are saved, up to a cap, and pay for coverage in a slow one.

hourbank is a command for the fund's office. It reads the fund's rules and the hours that employers report, and prints each worker's covered months. It shows who is about to fall short, and which months a late report or a correction changed. If the fund lets workers pay for missing hours, it also works out their bills and refunds.

## Running it
Build it with `stet build`, which needs Python 3.11 or later and a C compiler. That writes tmp/main, and the folder tmp/main.foreign that has to stay beside it. Then give it a [plan](example/plan.json), which has the fund's rules, and one or more files of [reports](example/reports.csv):

    tmp/main example/plan.json example/reports.csv --as-of 2026-08-15

```
Coverage on 2026-08-15, if no more hours are reported
Worker  Now         Reported   Spent  Saved  Forfeited              Needs  Covered months
ann     covered       762.00  650.00  32.00      80.00   98.00 in 2026-08  2026-05 to 2026-09
bob     lapsed        450.00  390.00   0.00      60.00  140.00 in 2026-08  2026-05 to 2026-07
cy      lapsed        378.00  260.00   0.00     118.00  300.00 in 2026-08  2026-05 to 2026-06
dee     qualifying     84.00    0.00  84.00       0.00  216.00 in 2026-08  none

About to fall short
Worker  Short by  Worked in  Would lose
ann        98.00  2026-08    2026-10
A pay period that crosses the month's start or end counts only in part, by calendar days.

Changed by late reports and corrections
Worker  Received    From  Gained   Lost
bob     2026-08-03  bolt  2026-07  none
cy      2026-07-20  bolt  none     2026-07
```

Under this plan, a month of coverage costs 130 hours, and August's work pays for October. ann is covered through September and has 32 hours left, so she needs 98 more in August to keep October. A late report from the employer bolt gave bob July, and a correction took July from cy.

To see one worker's account month by month, name them:

    tmp/main example/plan.json example/reports.csv --as-of 2026-08-15 --worker bob

## What's proved
The proofs start once the plan and the rows have been parsed, and end at the figures that the statement is printed from. They hold for every valid plan and any rows, on runs that finish. Arithmetic that overflows stops the program, and doesn't give a wrong figure.

- **No row is lost, altered or made up.** Unless the run is refused, each report, payment and refund is either taken into account for its own worker or counted as left out. With `--worker`, that's each of that worker's rows. Every worker who had a report by the day is listed once, and the highest revision of each of those reports is the one that counts.
- **No hour is lost.** A worker's reported hours equal the hours spent, saved and forfeited. Saved hours are never below zero or above the cap. When a pay period is divided, its shares add up, and each is less than a hundredth of an hour from what its days call for.
- **A late report ends in the same coverage as one on time.** Given the same payments file, it doesn't matter when the reports came by the statement's day, in what order or how often, as long as the run isn't refused.
- **Coverage follows [the plan](#the-plan),** with its waiting period, cap, lag and reinstatement. A worker is covered in exactly the months that were paid for.
- **The hours that a worker is short by are exact.** If the hours that count for that month grow by so much, and earlier months, payments and refunds stay the same, the worker is covered in the month that it pays for, or qualifies if they're new. One who is waiting needs none. A hundredth of an hour less isn't enough, unless payments buy the rest. The month that they're warned of is the first that they'd lose.
- **Months are priced, bought and billed** by the rules for [paying for missing hours](#paying-for-missing-hours), including those for excuses and for which money a refund comes from. A worker who pays their bill by its due day is covered in that month, if their other payments, their refunds and their hours stay the same. A cent less isn't enough.
- **No cent is lost.** Each is just one of used, held, owed back or sent back, and no month is bought with money that's been sent back.
- **Some mistakes never reach a statement.** These are a period that's too long or too old, a name that's spelled two ways by Unicode's default rules, a payment from someone who is in no report, a revision that comes in two versions, periods that overlap, and refunds of more than was paid. The last three checks refuse nothing else.
- **Comparing a worker's coverage before and after a report, a payment or a refund finds exactly the months gained and lost.** Choosing the rows and the months to compare is only tested.

Python's calendar validates the pay periods and divides their days among months, and nothing is proved about it. Instead, each period that it divides or calls too long is checked on every run. That it accepts every real period is only tested.

## What's only tested
- Reading the options, the plan and the CSV files is only tested, and so is finding today's date. That includes reading an excuse, noticing a row that has run into other text or a heading that's nearly right, and ignoring nothing on the command line.
- It's only tested that good rows and names are accepted, that other bad rows and Turkish capitals are caught, and that a refusal names the right rows.
- It's only tested that every lost month is listed, that a day's steps come in the right order, and that the list of changes never counts overlapping periods together.
- It's only tested that sending the refunds that a statement shows costs nobody a month, and that the right month gets a period's odd hundredth.
- All of the printing is only tested, such as which figure goes in which column, which month Needs shows, and that `--worker` shows just that worker's payments.

The tests have worked examples, and runs of the built program on 260,000 reports, 65,000 payments and their refunds. On generated funds of up to three workers, they also compare every cell of both statements, and the rows that are refused, with a slow model.

## Options and exit codes
| Option | What it does |
|-|-|
| `--as-of DATE` | It leaves out reports and payments received after that day, and refunds sent after it. The default is today. |
| `--worker NAME` | It shows that worker's account in place of the whole fund's. |
| `--payments FILE` | It names the file of payments and refunds. |

Options may come before, between or after the report files. Each may be given once, and giving one again is a wrong option, even with the same value.

| Exit code | What it means |
|-|-|
| 1 | The plan or a row is bad, the worker is unknown, or `--payments` was given under a plan without self-pay. Bad rows are listed by file and line, and no coverage is printed. |
| 2 | An option is wrong, or a file can't be read. |
| 3 | Python crashed or gave a wrong answer, or the output couldn't be written. |
| 101, 102, 141 | As for any Stet program, these mean a bug, that memory ran out, and a closed pipe. |

A million reports for 4,000 workers take about 4 seconds and 640 MB, and 260,000 payments add a second and 130 MB. As many refunds add about another second and 50 MB. Memory also grows with each worker's months, from their first report to `--as-of`.

## Reading the statement
The figures run to the end of the current month **as if no more hours were reported**, so they include coming months that are already paid for, and savings that are about to expire. Now is the worker's standing in this month.

Needs is how many more hours have to count for that month to keep a worker covered. For one who isn't covered, it's the hours to be reinstated or to qualify, and one who is waiting needs none. It assumes that earlier months' hours don't change. A worker is about to fall short if a month that hasn't begun would end their coverage. That looks only as far ahead as this month's work pays for.

**Hours count toward Needs and Short by according to their pay period, and not the day they were worked.** All of a period's hours count if it lies within the month. If it crosses the month's start or end, only the month's share by calendar days does. Say that ann works just her 98.00 hours, and the last 8 are on August 31, in a period that runs to September 6. Then 1.14 of those count for August and 6.86 for September, and she loses October. For 8 to count, that period would need 56.

The list of changes has each day on which late reports or corrections gained or lost a month that had already begun.

If any rows are dated after its day, the statement ends with a line like this, so that a mistyped year stands out. The line counts every such row, including repeats and corrections, or with `--worker` just that worker's.

    Rows left out: 4, the latest received on 2062-04-10

## The plan
The plan is a JSON file with all of these fields. A worker starts with nothing. Each month, their hours are added to their savings, and then these rules apply.

| Field | Rule |
|-|-|
| `hours_per_month` | Each covered month costs this. A covered worker who has less lapses, and keeps their savings. |
| `hours_to_qualify` | A new worker has to build up this many. |
| `waiting_months` | They then wait this many months before coverage starts. |
| `savings_cap` | What's left above this, after the month is paid for, is forfeited. It may be below `hours_to_qualify` or `hours_to_reinstate`, but the difference must then be worked within one month. |
| `hours_to_reinstate` | A lapsed worker who builds up this many is covered again, with no wait. |
| `reinstatement_months` | They have this many more months of work to do so. Then they forfeit their savings and start over as new, with just the last month's hours. |
| `lag_months` | This is the time allowed for reports to come in. With 0, January's work pays for February, and with 1, for March. |

## The reports
Reports are CSV files with these columns. Dates are YYYY-MM-DD.

| Column | Holds |
|-|-|
| `employer`, `worker` | Their names or ids. |
| `start`, `end` | The pay period's first and last days. It can be up to 100 days long, counting both, and can't start before 1950. It can't share a day with another of that employer's periods for the worker, unless one is withdrawn. If it crosses a month's end, its hours are shared by calendar days. |
| `hours` | All of the worker's hours for that employer in that period, to two decimal places. |
| `received` | The day that the fund got the report. It's late if the month that it pays for had begun. |
| `revision` | Optional, and 0 if blank. To correct a report, send the same employer, worker and period with the new total and a higher revision. To withdraw one, correct it to 0 hours. |

Headings may be in any case and order, and spaces around them don't matter. Other columns are ignored, but **a heading that's nearly an optional column's is refused.** If a file has no `revision` heading, no heading's letters may begin with that word, as those of `Revision no.` do. The same goes for `excused` in a payments file.

**A file is refused if a heading, or a cell that spans lines, has a date such as 2026-08-07 anywhere in it.** That's how a row looks once it has run into other text: after headings with no line ending, in a file whose lines end in something other than LF or CR LF, or between ditto marks (`"`) on two rows. Other cells may span lines, and a note on one line may have a date.

A period may be long before its day received, since audits reach back years. So **a year that's mistyped in both dates isn't caught, unless it's before 1950.** With 2016 typed for 2026 in `start` and `end`, the hours count for 2016. A row for 0026, like one whose period is too long, is bad even if it's corrected, withdrawn or was received after `--as-of`, so mend or remove the row itself.

Spell each name one way. If two employers' names, or two workers', differ only in capitals or in how an accent is encoded, the run is refused, with both spellings and where each first appears. **Other misspellings aren't caught.** "Jose" and "José" are two workers, and a correction from "Acme Inc" is added to a report from "Acme".

## Paying for missing hours
A plan may add all of these fields or none, as in [example/self_pay_plan.json](example/self_pay_plan.json).

| Field | Rule |
|-|-|
| `self_pay_rate` | The dollars that a missing hour costs, above 0 and to two decimal places. |
| `self_pay_months` | After this many bought months in a row, the next can't be bought. From 1 to 1,200. |
| `self_pay_day` | The price is due on this day of the month to be covered. From 1 to 28. |

`--payments` names one CSV file, which is read as reports are, as in [example/payments.csv](example/payments.csv). **All payments, for all months, have to be in that file.** A month that was bought counts as unpaid if its payments aren't there. **Each row is a separate payment, even if it's repeated.**

| Column | Holds |
|-|-|
| `worker` | The name, spelled just as in some report, whenever that was received. |
| `month` | The month to be covered, as YYYY-MM. |
| `amount` | Dollars, to two decimal places. It's above 0 for a payment, and below 0 for a refund. |
| `received` | The day that the fund got the payment, or sent the refund. |
| `excused` | Optional. `yes` lets a payment count though it came after the due day. Otherwise it's blank. |

- A month can be bought if the worker is covered in the month before, its month of work has begun, and their saved and worked hours fall short of `hours_per_month`. So nobody pays to qualify or be reinstated.
- Its price is the missing hours times the rate, rounded up to a cent. Its payments count if they came by the due day or are excused, less any of that money that's been sent back.
- It's bought if what counts reaches the price, and less buys nothing. The worker spends all their hours, buys just the missing ones, and stays covered.
- **Buying a month spends saved hours, which can cost later months.** A worker who lapses keeps those hours toward being reinstated, and one who buys doesn't. The bill gives no warning of this.
- Money never moves to another month. What isn't used or sent back is held through the due day, and then owed as a refund.
- Late reports and corrections reprice every month, so they may bring a refund, or leave a payment too small.

Under such a plan, both statements have a Bought column after Spent, which leaves out bought hours. Needs and Short by are 0 for a bought month, and otherwise ignore that month's payments. Two more sections come before the list of changes.

    tmp/main example/self_pay_plan.json example/reports.csv --payments example/payments.csv --as-of 2026-08-15

```
Self-pay bills
Worker  Month     Hours  To pay  Due
bob     2026-09  130.00  767.50  2026-09-10

Self-payments
Worker  Month      Price    Paid    Used    Held  Refund   Sent
bob     2026-08   682.50  700.00  682.50    0.00    0.00  17.50
bob     2026-09  1267.50  500.00    0.00  500.00    0.00   0.00
cy      2026-07   117.00   19.50    0.00    0.00   19.50   0.00
```

A worker has at most one bill: for the first month that can be bought but isn't, whose month of work is over, and whose due day hasn't passed. To pay is the price less what's been paid for it and not sent back. Self-payments has a row for each worker and month with a payment, even if the worker isn't listed yet. Price is `none` if the month can't be bought.

### Recording a refund
When you send a refund, add a row to the payments file with the worker, the month that the money was paid for, the amount with a minus sign, and the day that you sent it. Leave the payment's own row as it is.

    worker,month,amount,received,excused
    bob,2026-08,700,2026-08-07,
    bob,2026-08,-17.50,2026-08-15,

Sent is the total sent back for that worker and month by the statement's day. It comes off Refund, or off Held until the due day has passed. Paid still shows all that the worker paid in.

- A refund may be sent in parts, and rows may be in any order. A row that's repeated is a second refund.
- An amount of 0 is a bad row, and so is a refund that's marked `excused`. A month's refunds are refused too if, by the statement's day, they come to more than the worker had paid for it.
- **Money that's been sent back can't buy the month.** Sending no more than Refund shows leaves coverage as it is. But if you send more, or a correction later raises the price, the month may be lost. Had bob been sent 17.51, he'd be a cent short of August. The worker can make up the difference by the due day, or with an excused payment.
- A refund comes first out of any late, unexcused payments that had come by its day, so returning those costs no coverage. A late payment doesn't replace money that was sent back before it came.

### Months lost by payments and refunds
If a payment or a refund took away a month that had begun, both statements have one more section, directly after the list of changes. In [example/costly_payments.csv](example/costly_payments.csv), bob's refund was entered twice:

    worker,month,amount,received,excused
    eve,2026-08,97.50,2026-10-20,yes
    bob,2026-08,700,2026-08-07,
    bob,2026-08,-17.50,2026-08-15,
    bob,2026-08,-17.50,2026-08-15,

eve's excused payment buys August, with the hours that had reinstated her for September and October. Her hours are in [example/eves_reports.csv](example/eves_reports.csv).

    tmp/main example/self_pay_plan.json example/reports.csv example/eves_reports.csv --payments example/costly_payments.csv --as-of 2026-10-20

```
Lost by payments and refunds
Worker  Day         By       Lost
bob     2026-08-15  refund   2026-08
eve     2026-10-20  payment  2026-09 to 2026-10
```

Each of a worker's days is taken in three steps: its payments, then its reports, then its refunds. So the list of changes, which is only about reports, uses that day's payments but only earlier days' refunds. The payments or the refunds get a row here if a month that had begun was covered just before their step and not just after. The row stays even if the month is won back. Rows are sorted by worker, and then in the steps' order.

## Finding your way in the code
src/main.stet reads the files, src/inputs.stet checks them, and src/request.stet puts the statement together. The rules for one month are in src/bank.stet. Each module's tests are beside it, those of the whole command are in src/command/, the slow model is in src/model/, and the scripts in test/ run the built program. [NOTES.md](NOTES.md) has the rules that must always hold, and the finer ones that this page leaves out.
