// Refunds that the fund has sent, and what they leave held or owed.
import server/scenarios { CommandResult }
import ../main { run_with_payments, short_of_august, with_tool }

const august_unneeded = "{short_of_august}bolt,bob,2026-06-01,2026-06-30,100,2026-08-20,\n"

test "a refund that's been sent is no longer owed" with scenarios {
  with_tool(() => {
    payments = """
      worker,month,amount,received
      bob,2026-08,700,2026-08-07
      bob,2026-08,-17.50,2026-08-15
      bob,2026-09,500,2026-08-14
      """
    stdout = """
      Coverage on 2026-08-15, if no more hours are reported
      Worker  Now      Reported   Spent  Bought  Saved  Forfeited              Needs  Covered months
      ann     lapsed     500.00  390.00    0.00   0.00     110.00  300.00 in 2026-08  2026-04 to 2026-06
      bob     covered    450.00  450.00   70.00   0.00       0.00  130.00 in 2026-07  2026-05 to 2026-08

      About to fall short
      Worker  Short by  Worked in  Would lose
      bob       130.00  2026-07    2026-09
      A pay period that crosses the month's start or end counts only in part, by calendar days.

      Self-pay bills
      Worker  Month     Hours  To pay  Due
      bob     2026-09  130.00  767.50  2026-09-10

      Self-payments
      Worker  Month      Price    Paid    Used    Held  Refund   Sent
      bob     2026-08   682.50  700.00  682.50    0.00    0.00  17.50
      bob     2026-09  1267.50  500.00    0.00  500.00    0.00   0.00

      Changed by late reports and corrections
      None

      """
    expect run_with_payments(short_of_august, payments, "--as-of 2026-08-15")
      == CommandResult { stdout }
  })
}

test "refunds may be in parts, repeated and in any order" with scenarios {
  with_tool(() => {
    payments = """
      worker,month,amount,received
      bob,2026-08,-200,2026-08-28
      bob,2026-08,682.50,2026-08-07
      bob,2026-08,-200,2026-08-28
      ann,2026-07,100,2026-07-02
      ann,2026-07,-100,2026-07-20
      """
    stdout = """
      Coverage on 2026-08-30, if no more hours are reported
      Worker  Now      Reported   Spent  Bought  Saved  Forfeited              Needs  Covered months
      ann     lapsed     500.00  390.00    0.00   0.00     110.00  300.00 in 2026-08  2026-04 to 2026-06
      bob     covered    550.00  520.00    0.00  30.00       0.00  100.00 in 2026-07  2026-05 to 2026-08

      About to fall short
      Worker  Short by  Worked in  Would lose
      bob       100.00  2026-07    2026-09
      A pay period that crosses the month's start or end counts only in part, by calendar days.

      Self-pay bills
      Worker  Month     Hours  To pay  Due
      bob     2026-09  100.00  975.00  2026-09-10

      Self-payments
      Worker  Month     Price    Paid  Used  Held  Refund    Sent
      ann     2026-07  195.00  100.00  0.00  0.00    0.00  100.00
      bob     2026-08    none  682.50  0.00  0.00  282.50  400.00

      Changed by late reports and corrections
      None

      """
    expect run_with_payments(august_unneeded, payments, "--as-of 2026-08-30")
      == CommandResult { stdout }
  })
}

test "a refund comes off what's held until the due day has passed" with scenarios {
  with_tool(() => {
    payments = """
      worker,month,amount,received
      bob,2026-08,700,2026-08-03
      bob,2026-08,-10,2026-08-05
      """
    stdout = """
      Coverage on 2026-08-10, if no more hours are reported
      Worker  Now      Reported   Spent  Bought  Saved  Forfeited              Needs  Covered months
      ann     lapsed     500.00  390.00    0.00   0.00     110.00  300.00 in 2026-08  2026-04 to 2026-06
      bob     covered    450.00  450.00   70.00   0.00       0.00  130.00 in 2026-07  2026-05 to 2026-08

      About to fall short
      Worker  Short by  Worked in  Would lose
      bob       130.00  2026-07    2026-09
      A pay period that crosses the month's start or end counts only in part, by calendar days.

      Self-pay bills
      Worker  Month     Hours   To pay  Due
      bob     2026-09  130.00  1267.50  2026-09-10

      Self-payments
      Worker  Month     Price    Paid    Used  Held  Refund   Sent
      bob     2026-08  682.50  700.00  682.50  7.50    0.00  10.00

      Changed by late reports and corrections
      None

      """
    expect run_with_payments(short_of_august, payments, "--as-of 2026-08-10")
      == CommandResult { stdout }
  })
}

test "with --worker, just that worker's refunds are shown or left out" with scenarios {
  with_tool(() => {
    payments = """
      worker,month,amount,received
      bob,2026-08,700,2026-08-07
      bob,2026-08,-17.50,2026-08-12
      ann,2026-07,100,2026-07-02
      ann,2026-07,-60,2026-07-20
      ann,2026-07,-40,2026-09-01
      """
    stdout = """
      Coverage on 2026-08-15, if no more hours are reported
      Worked in  Reported   Spent  Bought  Forfeited   Saved  Short by  Pays for  Standing
      2026-02      300.00    0.00    0.00       0.00  300.00      0.00  2026-04   waiting
      2026-03        0.00  130.00    0.00       0.00  170.00      0.00  2026-05   covered
      2026-04      150.00  130.00    0.00       0.00  190.00      0.00  2026-06   covered
      2026-05        0.00  130.00    0.00       0.00   60.00      0.00  2026-07   covered
      2026-06        0.00   60.00   70.00       0.00    0.00      0.00  2026-08   covered
      2026-07        0.00    0.00    0.00       0.00    0.00    130.00  2026-09   lapsed
      2026-08        0.00    0.00    0.00       0.00    0.00    200.00  2026-10   lapsed

      About to fall short
      Worker  Short by  Worked in  Would lose
      bob       130.00  2026-07    2026-09
      A pay period that crosses the month's start or end counts only in part, by calendar days.

      Self-pay bills
      Worker  Month     Hours   To pay  Due
      bob     2026-09  130.00  1267.50  2026-09-10

      Self-payments
      Worker  Month     Price    Paid    Used  Held  Refund   Sent
      bob     2026-08  682.50  700.00  682.50  0.00    0.00  17.50

      Changed by late reports and corrections
      None

      """
    expect run_with_payments(short_of_august, payments, "--as-of 2026-08-15 --worker bob")
      == CommandResult { stdout }
  })
}

test "money that was refunded doesn't buy the month again when the late report is withdrawn"
    with scenarios {
  with_tool(() => {
    reports = "{august_unneeded}bolt,bob,2026-06-01,2026-06-30,0,2026-08-29,1\n"
    payments = """
      worker,month,amount,received,excused
      bob,2026-08,682.50,2026-08-07,
      bob,2026-08,-682.50,2026-08-25,
      bob,2026-08,682.50,2026-08-31,
      """
    lost = run_with_payments(reports, payments, "--as-of 2026-08-30").stdout
    expect lost.contains("2026-05 to 2026-07\n")
    expect lost.contains("bob     2026-08  682.50  682.50  0.00  0.00    0.00  682.50\n")
    expect lost.contains("bob     2026-08-29  bolt  none    2026-08\n")

    expect run_with_payments(reports, payments, "--as-of 2026-08-31").stdout
      .contains("bob     2026-08  682.50  1365.00  0.00  0.00  682.50  682.50\n")
    expect run_with_payments(reports, "{payments}yes", "--as-of 2026-08-31").stdout
      .contains("bob     2026-08  682.50  1365.00  682.50  0.00    0.00  682.50\n")
  })
}

test "a refund comes out of a late payment of its own day, but not of the next" with scenarios {
  with_tool(() => {
    reports = """
      employer,worker,start,end,hours,received,revision
      acme,ann,2026-01-01,2026-01-31,300,2026-02-08,
      acme,ann,2026-04-01,2026-04-30,80,2026-05-08,
      acme,bob,2026-01-01,2026-01-31,300,2026-02-08,
      acme,bob,2026-04-01,2026-04-30,80,2026-05-08,
      """
    payments = """
      worker,month,amount,received,excused
      ann,2026-06,97.50,2026-06-01,
      ann,2026-06,97.50,2026-06-15,
      ann,2026-06,-97.50,2026-06-15,
      bob,2026-06,97.50,2026-06-01,
      bob,2026-06,-97.50,2026-06-15,
      bob,2026-06,97.50,2026-06-16,
      """
    stdout = """
      Coverage on 2026-06-25, if no more hours are reported
      Worker  Now      Reported   Spent  Bought  Saved  Forfeited              Needs  Covered months
      ann     covered    380.00  380.00   10.00   0.00       0.00  130.00 in 2026-05  2026-04 to 2026-06
      bob     lapsed     380.00  260.00    0.00   0.00     120.00   80.00 in 2026-06  2026-04 to 2026-05

      About to fall short
      Worker  Short by  Worked in  Would lose
      ann       130.00  2026-05    2026-07
      A pay period that crosses the month's start or end counts only in part, by calendar days.

      Self-pay bills
      Worker  Month     Hours   To pay  Due
      ann     2026-07  130.00  1267.50  2026-07-10

      Self-payments
      Worker  Month    Price    Paid   Used  Held  Refund   Sent
      ann     2026-06  97.50  195.00  97.50  0.00    0.00  97.50
      bob     2026-06  97.50  195.00   0.00  0.00   97.50  97.50

      Changed by late reports and corrections
      None

      Lost by payments and refunds
      Worker  Day         By      Lost
      bob     2026-06-15  refund  2026-06

      """
    expect run_with_payments(reports, payments, "--as-of 2026-06-25") == CommandResult { stdout }
  })
}
