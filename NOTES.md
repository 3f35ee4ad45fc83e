# Notes

## Open questions about the spec
None.

## Rules that must always hold
1. Every hour reported for me is spent, saved or forfeited. None vanishes, and none is counted twice. Hours that I buy are none of those.
2. My saved hours never go below zero or above the cap.
3. If my employer reports late, I end up with the same coverage as if the report had been on time, given the same payments and refunds.
4. I pay for a month only if I'm covered in it, and I never lose coverage while I have the hours to pay for it.
5. I forfeit hours only above the cap, or when my time to be reinstated runs out.
6. If the hours that I'm told I need are added to the month that's named, and my earlier months stay as they were, I'm covered in the month that it pays for. If I'm new, I qualify, and rule 7 applies. The hours that count are that month's share of each pay period, by calendar days, whichever days I worked.
7. When I qualify, I wait exactly the waiting period, and then I'm covered.
8. No statement treats two names that differ only in capitals or an accent's encoding as two workers, or as two employers.
9. Every row in every file that I name, whether a report, a payment or a refund, is either taken into account, counted as left out, or part of a refused run. With `--worker`, that's each of that worker's rows.
10. Every cent that I pay is just one of used, held, owed back or sent back, and I never buy an hour that I don't need.
11. If I pay my bill by its due day, and nothing else changes, I'm covered in that month. A cent less isn't enough.
12. No file, day or worker that I put on the command line is silently ignored.
13. Money that's been sent back to me is never shown as held or still owed.
14. If no refund is recorded, every answer is what it would be in a program without refunds, apart from the Sent column.
15. If I lose a month that has begun, the statement lists it, whether a report, a payment or a refund took it.
16. A payment after its due day counts exactly if it's excused.

## Other rules
- A plan is refused unless `hours_to_qualify` ≥ `hours_to_reinstate` ≥ `hours_per_month` > 0, and `savings_cap` ≥ `hours_per_month`. Counts of months run from 0 to 1,200. An unknown field is refused.
- A plan may have a `savings_cap` below `hours_to_qualify` or `hours_to_reinstate`.
- A worker who is reinstated doesn't wait. A new worker's hours don't expire before they qualify.
- One bad row, overlap or pair of names that look alike holds up the whole statement, even with `--worker` for someone else. An `--as-of` day on which two periods overlapped is still refused after one has been withdrawn.
- A report is refused if its hours are negative or more than 24 for each day, if it was received before its period's last day, or if its period starts before 1950 or is longer than 100 days, counting both ends. That holds even if it has been corrected or withdrawn, or was received after `--as-of`.
- A period long before its day received is accepted, since audits reach back years.
- A revision that's sent again counts once. If its hours differ, it's refused.
- A withdrawal that matches no report does nothing, and so does a report that's sent again after it was withdrawn. Neither gets a warning.
- One employer's periods for a worker can't share a day. That's judged on the reports in force on the `--as-of` day, leaving out those with 0 hours.
- A period is divided by calendar days, and not by working days. Its shares are rounded to hundredths that add up to its hours. An odd hundredth goes to the month with the largest remainder, or in a tie to the earlier.
- Spaces around a name don't matter, in reports or in `--worker`. Otherwise `--worker` has to match exactly, so "Ann" doesn't find "ann".
- Spellings are compared in all rows of all files, including those with 0 hours, those received after `--as-of` and those that are bad for another reason. Only a row that can't be split into its columns is passed over. Capitals are Unicode's, so "Strauß", "STRAUSS" and "Strauss" look alike. Turkish ones count too: "YILMAZ" looks like "Yılmaz" and like "Yilmaz", though those two are different names.
- Names that differ only in the spaces or invisible characters inside them are different names.
- A column that's used can't be given twice.
- In a heading or a cell that spans lines, any digits in the form YYYY-MM-DD are a date, even 2026-02-30. A cell spans lines if it has any of Unicode's line endings, such as a lone CR or U+0085.
- The cap also applies while a worker is qualifying, waiting or lapsed.
- A worker is about to fall short if a month that hasn't begun would end their coverage, and the work that pays for it is this month's or earlier. If either statement lists anyone as that, the warning about pay periods comes directly after the last of them.
- For a worker who is about to fall short, Needs shows only the month that falls short, even if it's over. What's needed now to be reinstated shows only with `--worker`.
- A late report or a correction may take away a month that was already covered. Even added hours can do that, by starting coverage a month sooner and so using up the savings sooner. Every such month is listed for the fund to act on.
- All of a worker's reports that arrive on one day make one change. A change lists only months that had begun by that day. From names each employer with a late report or revision that was new that day, even if it wasn't the one that made the difference.
- In the list of changes, a report that overlapped one that already counted is held until that one is withdrawn, and takes effect on that day. Of two that could take effect on one day and overlap each other, the one with the earlier dates does.
- If all of a worker's reports were received after the day, they're counted as left out of the fund's statement, and `--worker` refuses that name as having no report yet. That holds even if they've paid, and the fund's statement shows their payments.
- A month can be bought if the worker is covered in the month before, its month of work has begun, their hours fall short, and they haven't just bought `self_pay_months` in a row. It's bought if its own payments that came by the due day, or are excused, reach the price, less any of that money that has been sent back.
- A refund comes first out of that month's late, unexcused payments that the fund had by the day it was sent, including that day's. The rest comes off the money that counts toward the price. So returning a late payment never costs a month, and a late payment doesn't replace money that was sent back before it came.
- Money that's been sent back buys nothing, even if the office sent it by mistake or a correction has since raised the price. A correction that raises the price after the due day brings no new bill.
- Money never moves to another month. What isn't used or sent back is held through the due day, and then owed as a refund. Late reports and corrections reprice every month.
- A change compares coverage before and after with the payments received by its day, and the refunds sent before it. Neither is ever itself a change, so a month that's listed as lost may have been bought since.
- Under Lost by payments and refunds, a payment is judged without that day's reports, and a refund with them. Reports that are held for an overlap don't count yet. A month that a payment or a refund gains isn't listed.
- A payment or a refund is a bad row if no report spells its worker that way, even if it was received after `--as-of`. Spaces around the name don't matter. `excused` has to be just `yes` or blank, so "Yes" and "no" are refused.
- A run is refused if a worker's refunds for a month come to more than their payments for it, counting both up to `--as-of`. Each of those refunds is named by file and line. That's judged once the other bad rows are mended. It holds even if the fund really sent that much. A refund may be dated before the payment that it returns.
- If some reports are bad, bad payments are listed with them, but payments' names aren't judged until the reports are mended.
- A plan is refused if a whole month's price is more than the program can count, about 92 quadrillion dollars. So is a row that takes one worker's payments for a month past that, or their refunds.
- Today is the date in the machine's time zone.
