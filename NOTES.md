# Notes

## Open questions about the spec
None.

## Rules that must always hold
1. Every hour reported for me is spent, saved or forfeited. None vanishes, and none is counted twice. Hours that I buy are none of those.
2. My saved hours never go below zero or above the cap.
3. If my employer reports late, I end up with the same coverage as if the report had been on time, given the same payments and refunds.
4. I pay for a month only if I'm covered in it, and I never lose coverage while I have the hours to pay for it.
5. I forfeit hours only above the cap, or when my time to be reinstated runs out.
6. If the hours that I'm told I need are added to the month that's named, and my earlier months stay as they were, I'm covered in the month that it pays for. If I'm new, I qualify, and rule 7 applies. The hours that count are that month's share of each pay period, by calendar days, whichever days I worked.
7. When I qualify, I wait exactly the waiting period, and then I'm covered.
8. No statement treats two names that differ only in capitals or an accent's encoding as two workers, or as two employers.
9. Nothing that I give the program is silently ignored, whether it's a file, a day, a worker or a row. Every report, payment and refund is either taken into account, counted as left out, or part of a refused run. With `--worker`, that's each of that worker's rows.
10. Every cent that I pay is just one of used, held, owed back or sent back, so money that's been sent back to me is never shown as held or still owed. I never buy an hour that I don't need.
11. If I pay my bill by its due day, and nothing else changes, I'm covered in that month. A cent less isn't enough.
12. A payment after its due day counts exactly if it's excused.
13. If I lose a month that has begun, the statement lists it, whether a report, a payment or a refund took it.

## Other rules
These are the rules that neither SPEC.md nor README.md gives.

### The plan
- A plan is refused unless `hours_to_qualify` ≥ `hours_to_reinstate` ≥ `hours_per_month` > 0, and `savings_cap` ≥ `hours_per_month`. Counts of months run from 0 to 1,200. An unknown field is refused.
- A plan is refused if a whole month's price is more than the program can count, about 92 quadrillion dollars.
- A new worker's hours don't expire before they qualify.
- The cap also applies while a worker is qualifying, waiting or lapsed.

### Files and names
- One bad row, overlap or pair of names that look alike holds up the whole statement, even with `--worker` for someone else.
- A column that's used can't be given twice.
- In a heading or a cell that spans lines, any digits in the form YYYY-MM-DD are a date, even 2026-02-30. A cell spans lines if it has any of Unicode's line endings, such as a lone CR or U+0085.
- Spaces around a name don't matter, in any file or in `--worker`. Otherwise `--worker` has to match exactly, so "Ann" doesn't find "ann".
- Spellings are compared in all rows of all report files, including those with 0 hours, those received after `--as-of` and those that are bad for another reason. Only a row that can't be split into its columns is passed over.
- Capitals are Unicode's, so "Strauß", "STRAUSS" and "Strauss" look alike. Turkish ones count too: "YILMAZ" looks like "Yılmaz" and like "Yilmaz", though those two are different names.
- Names that differ only in the spaces or invisible characters inside them are different names.

### Reports
- A report is refused if its hours are negative or more than 24 for each day, or if it was received before its period's last day. That holds even if it has been corrected or withdrawn, or was received after `--as-of`.
- A report with several faults gets one reason. A period's limits are judged last, its length and then its year.
- A revision that's sent again counts once. If its hours differ, it's refused.
- A withdrawal that matches no report does nothing, and so does a report that's sent again after it was withdrawn. Neither gets a warning.
- Overlaps are judged on the reports in force on the `--as-of` day, leaving out those with 0 hours. So a day on which two periods overlapped is still refused after one has been withdrawn.
- When a period is divided, an odd hundredth goes to the month with the largest remainder, or in a tie to the earlier.

### Payments and refunds
- A payment or a refund is a bad row if no report spells its worker that way, even if it was received after `--as-of`. So is one with "Yes" or "no" under `excused`.
- A row is refused if it takes one worker's payments for a month past what the program can count, or their refunds.
- If some reports are bad, bad payments are listed with them, but payments' names aren't judged until the reports are mended.
- When a month's refunds come to more than was paid, each is named by file and line. That's judged once the other bad rows are mended. It holds even if the fund really sent that much.
- A refund may be dated before the payment that it returns.
- A correction that raises a price after the due day brings no new bill.

### The statement
- Today is the date in the machine's time zone.
- If either statement lists anyone as about to fall short, the warning about pay periods comes directly after the last of them.
- For a worker who is about to fall short, Needs shows only the month that falls short, even if it's over. What's needed now to be reinstated shows only with `--worker`.
- If all of a worker's reports were received after the day, they're counted as left out of the fund's statement, and `--worker` refuses that name as having no report yet, even if they've paid.
- Even added hours can take away a month that was already covered, by starting coverage a month sooner and so using up the savings sooner.
- All of a worker's reports that arrive on one day make one change. From names each employer with a late report or revision that was new that day, even if it wasn't the one that made the difference.
- In both lists of lost months, a report that overlapped one that already counted is held until that one is withdrawn, and takes effect on that day. Of two that could take effect on one day and overlap each other, the one with the earlier dates does.
- A month that a payment or a refund gains isn't listed, so a month that's listed as lost may have been bought since.
