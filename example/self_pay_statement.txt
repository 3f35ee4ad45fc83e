Coverage on 2026-08-15, if no more hours are reported
Worker  Now         Reported   Spent  Bought  Saved  Forfeited              Needs  Covered months
ann     covered       762.00  650.00    0.00  32.00      80.00   98.00 in 2026-08  2026-05 to 2026-09
bob     covered       450.00  450.00   70.00   0.00       0.00  130.00 in 2026-07  2026-05 to 2026-08
cy      lapsed        378.00  260.00    0.00   0.00     118.00  300.00 in 2026-08  2026-05 to 2026-06
dee     qualifying     84.00    0.00    0.00  84.00       0.00  216.00 in 2026-08  none

About to fall short
Worker  Short by  Worked in  Would lose
ann        98.00  2026-08    2026-10
bob       130.00  2026-07    2026-09
A pay period that crosses the month's start or end counts only in part, by calendar days.

Self-pay bills
Worker  Month     Hours  To pay  Due
bob     2026-09  130.00  767.50  2026-09-10

Self-payments
Worker  Month      Price    Paid    Used    Held  Refund   Sent
bob     2026-08   682.50  700.00  682.50    0.00    0.00  17.50
bob     2026-09  1267.50  500.00    0.00  500.00    0.00   0.00
cy      2026-07   117.00   19.50    0.00    0.00   19.50   0.00

Changed by late reports and corrections
Worker  Received    From  Gained   Lost
bob     2026-08-03  bolt  2026-07  none
cy      2026-07-20  bolt  none     2026-07
