Coverage on 2026-08-15, if no more hours are reported
Worker  Now         Reported   Spent  Saved  Forfeited              Needs  Covered months
ann     covered       762.00  650.00  32.00      80.00   98.00 in 2026-08  2026-05 to 2026-09
bob     lapsed        450.00  390.00   0.00      60.00  140.00 in 2026-08  2026-05 to 2026-07
cy      lapsed        378.00  260.00   0.00     118.00  300.00 in 2026-08  2026-05 to 2026-06
dee     qualifying     84.00    0.00  84.00       0.00  216.00 in 2026-08  none

About to fall short
Worker  Short by  Worked in  Would lose
ann        98.00  2026-08    2026-10
A pay period that crosses the month's start or end counts only in part, by calendar days.

Changed by late reports and corrections
Worker  Received    From  Gained   Lost
bob     2026-08-03  bolt  2026-07  none
cy      2026-07-20  bolt  none     2026-07
