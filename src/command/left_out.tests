// Rows that are dated after the statement's day, and the line that counts them.
import server/scenarios { CommandResult, run_command, write_file }
import ../main { ann_january, payment_header, run_with_payments, short_of_august, with_tool }
import ../samples { header }

test "a report counts from the day that it's received" with scenarios {
  with_tool(() => {
    expect not run_command("plan reports --as-of 2026-07-19").stdout.contains("dee")
    expect run_command("plan reports --as-of 2026-07-20").stdout.contains("dee")
  })
}

const with_later_rows = """
  employer,worker,start,end,hours,received,revision
  acme,ann,2025-12-01,2025-12-31,160,2026-01-10,
  acme,ann,2026-01-01,2026-01-31,160,2026-02-10,
  acme,ann,2026-03-01,2026-03-31,150,2062-04-10,
  acme,bob,2026-01-01,2026-01-31,100,2026-02-10,
  acme,bob,2026-03-01,2026-03-31,120,2026-04-15,
  acme,bob,2026-03-01,2026-03-31,125,2026-04-16,1
  acme,bob,2026-03-01,2026-03-31,125,2026-04-16,1
  acme,cy,2026-03-01,2026-03-31,90,2026-05-02,
  acme,dee,2025-12-01,2025-12-31,150,2026-01-10,
  acme,dee,2026-01-01,2026-01-31,150,2026-02-10,
  acme,dee,2026-03-01,2026-03-31,80,2026-04-10,

  """

test "the statement ends with how many rows were received after its day" with scenarios {
  with_tool(() => {
    write_file("a.csv", with_later_rows)
    expect run_command("plan a.csv --as-of 2026-04-15").stdout == """
      Coverage on 2026-04-15, if no more hours are reported
      Worker  Now         Reported   Spent   Saved  Forfeited             Needs  Covered months
      ann     covered       320.00  260.00   60.00       0.00  70.00 in 2026-04  2026-04 to 2026-05
      bob     qualifying    220.00    0.00  220.00       0.00  80.00 in 2026-04  none
      dee     covered       380.00  260.00  120.00       0.00  10.00 in 2026-04  2026-04 to 2026-05

      About to fall short
      Worker  Short by  Worked in  Would lose
      ann        70.00  2026-04    2026-06
      dee        10.00  2026-04    2026-06
      A pay period that crosses the month's start or end counts only in part, by calendar days.

      Changed by late reports and corrections
      None

      Rows left out: 4, the latest received on 2062-04-10

      """
  })
}

test "with --worker, only that worker's rows count as left out" with scenarios {
  with_tool(() => {
    write_file("a.csv", with_later_rows)
    expect run_command("plan a.csv --as-of 2026-04-15 --worker bob").stdout == """
      Coverage on 2026-04-15, if no more hours are reported
      Worked in  Reported  Spent  Forfeited   Saved  Short by  Pays for  Standing
      2026-01      100.00   0.00       0.00  100.00    200.00  2026-03   qualifying
      2026-02        0.00   0.00       0.00  100.00    200.00  2026-04   qualifying
      2026-03      120.00   0.00       0.00  220.00     80.00  2026-05   qualifying
      2026-04        0.00   0.00       0.00  220.00     80.00  2026-06   qualifying

      About to fall short
      None

      Changed by late reports and corrections
      None

      Rows left out: 2, the latest received on 2026-04-16

      """
  })
}

test "with --worker, nothing is said if only others' rows were left out" with scenarios {
  with_tool(() => {
    write_file("a.csv", with_later_rows)
    expect run_command("plan a.csv --as-of 2026-04-15 --worker dee").stdout == """
      Coverage on 2026-04-15, if no more hours are reported
      Worked in  Reported   Spent  Forfeited   Saved  Short by  Pays for  Standing
      2025-12      150.00    0.00       0.00  150.00    150.00  2026-02   qualifying
      2026-01      150.00    0.00       0.00  300.00      0.00  2026-03   waiting
      2026-02        0.00  130.00       0.00  170.00      0.00  2026-04   covered
      2026-03       80.00  130.00       0.00  120.00      0.00  2026-05   covered
      2026-04        0.00    0.00       0.00  120.00     10.00  2026-06   lapsed

      About to fall short
      Worker  Short by  Worked in  Would lose
      dee        10.00  2026-04    2026-06
      A pay period that crosses the month's start or end counts only in part, by calendar days.

      Changed by late reports and corrections
      None

      """
  })
}

test "rows are counted as left out without --as-of, and if they're all that there is"
    with scenarios {
  with_tool(() => {
    write_file("a.csv", "{header}acme,ann,2026-01-01,2026-01-31,160,2962-02-10,\n")
    expect run_command("plan a.csv a.csv").stdout
      .ends_with("None\n\nRows left out: 2, the latest received on 2962-02-10\n")
  })
}

test "both statements show the hours bought, and count the payments left out" with scenarios {
  with_tool(() => {
    reports = "{ann_january}acme,bob,2026-01-01,2026-01-31,1,2026-07-08,\n"
    payments = """
      {payment_header}ann,2026-06,877.50,2026-06-10
      ann,2026-07,5,2026-06-11
      ann,2026-07,5,2026-06-11
      bob,2026-07,5,2026-07-09
      """

    fund_statement = run_with_payments(reports, payments, "--as-of 2026-06-10").stdout
    expect fund_statement.contains("Worker  Now      Reported   Spent  Bought  Saved  Forfeited")
    expect fund_statement.contains("ann     covered    300.00  300.00   90.00   0.00       0.00")
    expect fund_statement.ends_with("Rows left out: 4, the latest received on 2026-07-09\n")

    own = run_with_payments(reports, payments, "--as-of 2026-06-10 --worker ann").stdout
    expect own.contains("Worked in  Reported   Spent  Bought  Forfeited   Saved  Short by")
    expect own.contains("2026-04        0.00   40.00   90.00       0.00    0.00      0.00")
    expect own.ends_with("Rows left out: 2, the latest received on 2026-06-11\n")
  })
}

test "a refund that's sent after the day is only left out" with scenarios {
  with_tool(() => {
    payments = """
      worker,month,amount,received
      bob,2026-08,700,2026-08-07
      bob,2026-08,-17.50,2026-08-16
      """
    stdout = """
      Coverage on 2026-08-15, if no more hours are reported
      Worker  Now      Reported   Spent  Bought  Saved  Forfeited              Needs  Covered months
      ann     lapsed     500.00  390.00    0.00   0.00     110.00  300.00 in 2026-08  2026-04 to 2026-06
      bob     covered    450.00  450.00   70.00   0.00       0.00  130.00 in 2026-07  2026-05 to 2026-08

      About to fall short
      Worker  Short by  Worked in  Would lose
      bob       130.00  2026-07    2026-09
      A pay period that crosses the month's start or end counts only in part, by calendar days.

      Self-pay bills
      Worker  Month     Hours   To pay  Due
      bob     2026-09  130.00  1267.50  2026-09-10

      Self-payments
      Worker  Month     Price    Paid    Used  Held  Refund  Sent
      bob     2026-08  682.50  700.00  682.50  0.00   17.50  0.00

      Changed by late reports and corrections
      None

      Rows left out: 1, the latest received on 2026-08-16

      """
    expect run_with_payments(short_of_august, payments, "--as-of 2026-08-15")
      == CommandResult { stdout }
  })
}
