// Bills, and the months that payments buy.
import server/scenarios { CommandResult, run_command, write_file }
import ../main { ann_january, payment_header, refusal, run_with_payments, with_tool }

test "without --payments, a plan with self-pay still sends bills" with scenarios {
  with_tool(() => {
    reports = """
      employer,worker,start,end,hours,received,revision
      acme,ann,2026-01-01,2026-01-31,300,2026-02-08,
      acme,bob,2026-01-01,2026-01-31,300,2026-02-08,
      acme,cy,2026-01-01,2026-01-31,300,2026-02-08,
      acme,dee,2026-01-01,2026-01-31,300,2026-02-08,
      acme,ann,2026-04-01,2026-04-30,79.99,2026-05-08,
      acme,bob,2026-04-01,2026-04-30,90,2026-05-08,
      acme,bob,2026-05-01,2026-05-31,100,2026-06-08,
      acme,cy,2026-04-01,2026-04-30,90,2026-05-08,
      acme,cy,2026-05-01,2026-05-31,130,2026-06-08,
      acme,eve,2026-04-01,2026-04-30,290,2026-05-08,
      """
    write_file("reports.csv", reports)
    stdout = """
      Coverage on 2026-06-10, if no more hours are reported
      Worker  Now         Reported   Spent  Bought   Saved  Forfeited              Needs  Covered months
      ann     lapsed        379.99  260.00    0.00    0.00     119.99   80.01 in 2026-06  2026-04 to 2026-05
      bob     covered       490.00  390.00    0.00  100.00       0.00   30.00 in 2026-05  2026-04 to 2026-06
      cy      covered       520.00  520.00    0.00    0.00       0.00  130.00 in 2026-06  2026-04 to 2026-07
      dee     lapsed        300.00  260.00    0.00    0.00      40.00  160.00 in 2026-06  2026-04 to 2026-05
      eve     qualifying    290.00    0.00    0.00  290.00       0.00   10.00 in 2026-06  none

      About to fall short
      Worker  Short by  Worked in  Would lose
      bob        30.00  2026-05    2026-07
      cy        130.00  2026-06    2026-08
      A pay period that crosses the month's start or end counts only in part, by calendar days.

      Self-pay bills
      Worker  Month    Hours  To pay  Due
      ann     2026-06  10.01   97.60  2026-06-10
      bob     2026-07  30.00  292.50  2026-07-10
      dee     2026-06  90.00  877.50  2026-06-10

      Self-payments
      None

      Changed by late reports and corrections
      None

      """
    expect run_command("self_pay reports.csv --as-of 2026-06-10") == CommandResult { stdout }
  })
}

test "a worker who pays their bill on its due day is covered, but not for a cent less"
    with scenarios {
  with_tool(() => {
    part = "{payment_header}ann,2026-06,800,2026-05-01\n"
    expect run_with_payments(ann_january, part, "--as-of 2026-05-20").stdout.contains("""
      Self-pay bills
      Worker  Month    Hours  To pay  Due
      ann     2026-06  90.00   77.50  2026-06-10

      """)

    expect run_with_payments(
      ann_january,
      "{part}ann,2026-06,77.50,2026-06-10",
      "--as-of 2026-06-20",
    ).stdout.contains("2026-04 to 2026-06\n")
    expect run_with_payments(
      ann_january,
      "{part}ann,2026-06,77.49,2026-06-10",
      "--as-of 2026-06-20",
    ).stdout.contains("2026-04 to 2026-05\n")
  })
}

test "a month is bought by enough money, in time or excused, from a covered worker" with scenarios {
  with_tool(() => {
    reports = """
      employer,worker,start,end,hours,received,revision
      acme,ann,2026-01-01,2026-01-31,300,2026-02-08,
      acme,ann,2026-04-01,2026-04-30,80,2026-05-08,
      acme,ann,2026-05-01,2026-05-31,140,2026-06-08,
      acme,bob,2026-01-01,2026-01-31,300,2026-02-08,
      acme,bob,2026-04-01,2026-04-30,80,2026-05-08,
      acme,bob,2026-05-01,2026-05-31,140,2026-06-08,
      acme,cy,2026-01-01,2026-01-31,300,2026-02-08,
      acme,cy,2026-04-01,2026-04-30,80,2026-05-08,
      acme,cy,2026-05-01,2026-05-31,140,2026-06-08,
      acme,dee,2026-01-01,2026-01-31,300,2026-02-08,
      acme,dee,2026-04-01,2026-04-30,80,2026-05-08,
      acme,dee,2026-05-01,2026-05-31,140,2026-06-08,
      acme,eve,2026-01-01,2026-01-31,300,2026-02-08,
      acme,eve,2026-04-01,2026-04-30,80,2026-05-08,
      acme,eve,2026-05-01,2026-05-31,140,2026-06-08,
      acme,fay,2026-04-01,2026-04-30,290,2026-05-08,
      """
    payments = """
      worker,month,amount,received,excused
      ann,2026-06,48.75,2026-06-10,
      ann,2026-06,48.75,2026-06-10,
      bob,2026-06,97.49,2026-06-01,
      cy,2026-06,200,2026-05-20,
      dee,2026-06,97.50,2026-06-11,
      eve,2026-06,97.50,2026-06-11,yes
      fay,2026-06,97.50,2026-06-01,
      """
    stdout = """
      Coverage on 2026-06-20, if no more hours are reported
      Worker  Now         Reported   Spent  Bought   Saved  Forfeited              Needs  Covered months
      ann     covered       520.00  510.00   10.00   10.00       0.00  120.00 in 2026-06  2026-04 to 2026-07
      bob     lapsed        520.00  520.00    0.00    0.00       0.00    0.00 in 2026-06  2026-04 to 2026-05, 2026-07 to 2026-08
      cy      covered       520.00  510.00   10.00   10.00       0.00  120.00 in 2026-06  2026-04 to 2026-07
      dee     lapsed        520.00  520.00    0.00    0.00       0.00    0.00 in 2026-06  2026-04 to 2026-05, 2026-07 to 2026-08
      eve     covered       520.00  510.00   10.00   10.00       0.00  120.00 in 2026-06  2026-04 to 2026-07
      fay     qualifying    290.00    0.00    0.00  290.00       0.00   10.00 in 2026-06  none

      About to fall short
      Worker  Short by  Worked in  Would lose
      ann       120.00  2026-06    2026-08
      cy        120.00  2026-06    2026-08
      eve       120.00  2026-06    2026-08
      A pay period that crosses the month's start or end counts only in part, by calendar days.

      Self-pay bills
      None

      Self-payments
      Worker  Month    Price    Paid   Used  Held  Refund  Sent
      ann     2026-06  97.50   97.50  97.50  0.00    0.00  0.00
      bob     2026-06  97.50   97.49   0.00  0.00   97.49  0.00
      cy      2026-06  97.50  200.00  97.50  0.00  102.50  0.00
      dee     2026-06  97.50   97.50   0.00  0.00   97.50  0.00
      eve     2026-06  97.50   97.50  97.50  0.00    0.00  0.00
      fay     2026-06   none   97.50   0.00  0.00   97.50  0.00

      Changed by late reports and corrections
      None

      """
    expect run_with_payments(reports, payments, "--as-of 2026-06-20") == CommandResult { stdout }
  })
}

test "one worker's bought months, up to the limit in a row" with scenarios {
  with_tool(() => {
    reports = """
      employer,worker,start,end,hours,received,revision
      acme,ann,2026-01-01,2026-01-31,300,2026-02-08,
      acme,bob,2026-01-01,2026-01-31,300,2026-02-08,
      acme,ann,2026-04-01,2026-04-30,80,2026-05-08,
      acme,ann,2026-05-01,2026-05-31,150,2026-06-08,
      acme,ann,2026-06-01,2026-06-30,100,2026-07-08,
      acme,ann,2026-08-01,2026-08-31,120,2026-09-08,
      """
    payments = """
      worker,month,amount,received
      ann,2026-06,97.50,2026-06-01
      ann,2026-08,97.50,2026-08-01
      ann,2026-09,1267.50,2026-09-01
      ann,2026-10,97.50,2026-10-01
      bob,2026-06,877.50,2026-06-01
      bob,2026-07,5,2026-11-01
      """
    stdout = """
      Coverage on 2026-10-05, if no more hours are reported
      Worked in  Reported   Spent  Bought  Forfeited   Saved  Short by  Pays for  Standing
      2026-01      300.00    0.00    0.00       0.00  300.00      0.00  2026-03   waiting
      2026-02        0.00  130.00    0.00       0.00  170.00      0.00  2026-04   covered
      2026-03        0.00  130.00    0.00       0.00   40.00      0.00  2026-05   covered
      2026-04       80.00  120.00   10.00       0.00    0.00      0.00  2026-06   covered
      2026-05      150.00  130.00    0.00       0.00   20.00      0.00  2026-07   covered
      2026-06      100.00  120.00   10.00       0.00    0.00      0.00  2026-08   covered
      2026-07        0.00    0.00  130.00       0.00    0.00      0.00  2026-09   covered
      2026-08      120.00    0.00    0.00       0.00  120.00     10.00  2026-10   lapsed
      2026-09        0.00    0.00    0.00       0.00  120.00     80.00  2026-11   lapsed
      2026-10        0.00    0.00    0.00     120.00    0.00     80.00  2026-12   qualifying

      About to fall short
      None

      Self-pay bills
      None

      Self-payments
      Worker  Month      Price     Paid     Used   Held  Refund  Sent
      ann     2026-06    97.50    97.50    97.50   0.00    0.00  0.00
      ann     2026-08    97.50    97.50    97.50   0.00    0.00  0.00
      ann     2026-09  1267.50  1267.50  1267.50   0.00    0.00  0.00
      ann     2026-10     none    97.50     0.00  97.50    0.00  0.00

      Changed by late reports and corrections
      None

      """
    expect run_with_payments(reports, payments, "--as-of 2026-10-05 --worker ann")
      == CommandResult { stdout }
  })
}

test "late reports and corrections reprice a month that was paid for" with scenarios {
  with_tool(() => {
    reports = """
      employer,worker,start,end,hours,received,revision
      acme,ann,2026-01-01,2026-01-31,300,2026-02-08,
      acme,ann,2026-04-01,2026-04-30,80,2026-05-08,
      acme,ann,2026-05-01,2026-05-31,130,2026-06-08,
      acme,bob,2026-01-01,2026-01-31,300,2026-02-08,
      acme,bob,2026-04-01,2026-04-30,80,2026-05-08,
      acme,bob,2026-05-01,2026-05-31,130,2026-06-08,
      acme,cy,2026-01-01,2026-01-31,300,2026-02-08,
      acme,cy,2026-04-01,2026-04-30,80,2026-05-08,
      acme,cy,2026-05-01,2026-05-31,130,2026-06-08,
      acme,dee,2026-01-01,2026-01-31,300,2026-02-08,
      acme,dee,2026-04-01,2026-04-30,80,2026-05-08,
      acme,dee,2026-05-01,2026-05-31,130,2026-06-08,
      bolt,ann,2026-04-01,2026-04-30,4,2026-07-02,
      bolt,bob,2026-04-01,2026-04-30,25,2026-07-02,
      acme,cy,2026-04-01,2026-04-30,78,2026-06-15,1
      acme,dee,2026-04-01,2026-04-30,78,2026-06-15,1
      """
    payments = """
      worker,month,amount,received,excused
      ann,2026-06,97.50,2026-06-01,
      bob,2026-06,97.50,2026-06-01,
      cy,2026-06,97.50,2026-06-01,
      dee,2026-06,97.50,2026-06-01,
      dee,2026-06,19.50,2026-06-22,yes
      """
    stdout = """
      Coverage on 2026-07-25, if no more hours are reported
      Worker  Now      Reported   Spent  Bought   Saved  Forfeited              Needs  Covered months
      ann     covered    514.00  514.00    6.00    0.00       0.00  130.00 in 2026-06  2026-04 to 2026-07
      bob     covered    535.00  520.00    0.00   15.00       0.00  115.00 in 2026-06  2026-04 to 2026-07
      cy      covered    508.00  390.00    0.00  118.00       0.00   12.00 in 2026-06  2026-04 to 2026-05, 2026-07
      dee     covered    508.00  508.00   12.00    0.00       0.00  130.00 in 2026-06  2026-04 to 2026-07

      About to fall short
      Worker  Short by  Worked in  Would lose
      ann       130.00  2026-06    2026-08
      bob       115.00  2026-06    2026-08
      cy         12.00  2026-06    2026-08
      dee       130.00  2026-06    2026-08
      A pay period that crosses the month's start or end counts only in part, by calendar days.

      Self-pay bills
      Worker  Month     Hours   To pay  Due
      ann     2026-08  130.00  1267.50  2026-08-10
      bob     2026-08  115.00  1121.25  2026-08-10
      cy      2026-08   12.00   117.00  2026-08-10
      dee     2026-08  130.00  1267.50  2026-08-10

      Self-payments
      Worker  Month     Price    Paid    Used  Held  Refund  Sent
      ann     2026-06   58.50   97.50   58.50  0.00   39.00  0.00
      bob     2026-06    none   97.50    0.00  0.00   97.50  0.00
      cy      2026-06  117.00   97.50    0.00  0.00   97.50  0.00
      dee     2026-06  117.00  117.00  117.00  0.00    0.00  0.00

      Changed by late reports and corrections
      Worker  Received    From  Gained  Lost
      cy      2026-06-15  acme  none    2026-06
      dee     2026-06-15  acme  none    2026-06

      """
    expect run_with_payments(reports, payments, "--as-of 2026-07-25") == CommandResult { stdout }
  })
}

test "paying ahead, in part, and before any report" with scenarios {
  with_tool(() => {
    reports = """
      employer,worker,start,end,hours,received,revision
      acme,ann,2026-01-01,2026-01-31,300,2026-02-08,
      acme,bob,2026-01-01,2026-01-31,300,2026-02-08,
      acme,ann,2026-04-01,2026-04-30,80,2026-05-08,
      acme,bob,2026-04-01,2026-04-30,90,2026-05-08,
      acme,cy,2026-03-01,2026-03-31,100,2026-06-02,
      """
    payments = """
      worker,month,amount,received
      bob,2026-08,1267.50,2026-05-15
      bob,2026-07,1267.50,2026-05-15
      ann,2026-06,50,2026-05-15
      ann,2026-06,47.50,2026-06-05
      cy,2026-05,20,2026-05-01
      """
    stdout = """
      Coverage on 2026-05-20, if no more hours are reported
      Worker  Now      Reported   Spent  Bought   Saved  Forfeited             Needs  Covered months
      ann     covered    380.00  260.00    0.00  120.00       0.00  10.00 in 2026-04  2026-04 to 2026-05
      bob     covered    390.00  390.00  130.00    0.00       0.00   0.00 in 2026-05  2026-04 to 2026-07

      About to fall short
      Worker  Short by  Worked in  Would lose
      ann        10.00  2026-04    2026-06
      A pay period that crosses the month's start or end counts only in part, by calendar days.

      Self-pay bills
      Worker  Month    Hours  To pay  Due
      ann     2026-06  10.00   47.50  2026-06-10

      Self-payments
      Worker  Month      Price     Paid     Used     Held  Refund  Sent
      ann     2026-06    97.50    50.00     0.00    50.00    0.00  0.00
      bob     2026-07  1267.50  1267.50  1267.50     0.00    0.00  0.00
      bob     2026-08     none  1267.50     0.00  1267.50    0.00  0.00
      cy      2026-05     none    20.00     0.00     0.00   20.00  0.00

      Changed by late reports and corrections
      None

      Rows left out: 2, the latest received on 2026-06-05

      """
    expect run_with_payments(reports, payments, "--as-of 2026-05-20") == CommandResult { stdout }
  })
}

test "a worker who isn't listed yet has their payments shown, but not with --worker"
    with scenarios {
  with_tool(() => {
    reports = "{ann_january}acme,al,2026-01-01,2026-01-31,1,2026-07-08,\n"
    payments = "{payment_header}ann,2026-06,900,2026-06-10\nal,2026-05,5,2026-05-01\n"
    expect run_with_payments(reports, payments, "--as-of 2026-06-10").stdout.contains("""
      Self-payments
      Worker  Month     Price    Paid    Used   Held  Refund  Sent
      al      2026-05    none    5.00    0.00   0.00    5.00  0.00
      ann     2026-06  877.50  900.00  877.50  22.50    0.00  0.00

      """)
    expect run_with_payments(reports, payments, "--as-of 2026-06-10 --worker al")
      == refusal(1, "there's no report for al by 2026-06-10")
  })
}
