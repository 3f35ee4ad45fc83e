// The two lists of months that were lost: to reports, and to payments and refunds.
import server/scenarios { CommandResult, run_command, write_file }
import ../main { bobs_reports, refusal, run_with_payments, with_tool }

// ann's two periods overlap until September 1. bob's late hour starts his coverage a month sooner.
const held_and_added = """
  employer,worker,start,end,hours,received,revision
  acme,ann,2026-01-01,2026-01-31,300,2026-02-10,
  acme,ann,2026-01-02,2026-01-31,390,2026-02-20,
  acme,ann,2026-01-01,2026-01-31,0,2026-09-01,1
  acme,bob,2026-01-01,2026-01-31,299,2026-02-10,
  acme,bob,2026-02-01,2026-02-28,2,2026-03-10,
  crane,bob,2026-01-06,2026-01-06,0.50,2026-08-20,
  bolt,bob,2026-01-05,2026-01-05,0.50,2026-08-20,
  """

test "a report that overlapped takes effect with the withdrawal, and added hours can lose a month"
    with scenarios {
  with_tool(() => {
    stdout = """
      Coverage on 2026-09-01, if no more hours are reported
      Worker  Now         Reported   Spent  Saved  Forfeited              Needs  Covered months
      ann     qualifying    390.00  390.00   0.00       0.00  300.00 in 2026-09  2026-04 to 2026-06
      bob     qualifying    302.00  260.00   0.00      42.00  300.00 in 2026-09  2026-04 to 2026-05

      About to fall short
      None

      Changed by late reports and corrections
      Worker  Received    From         Gained   Lost
      ann     2026-09-01  acme         2026-06  none
      bob     2026-08-20  bolt, crane  2026-04  2026-06

      """
    write_file("reports.csv", held_and_added)
    expect run_command("plan reports.csv --as-of 2026-09-01") == CommandResult { stdout }
  })
}

test "until that withdrawal, even another worker's statement is refused" with scenarios {
  with_tool(() => {
    write_file("reports.csv", held_and_added)
    expect run_command("plan reports.csv --as-of 2026-08-31 --worker bob")
      == refusal(1, "reports.csv:3: the pay period overlaps reports.csv:2")
  })
}

test "a refund on the day of a correction doesn't hide the month that it lost" with scenarios {
  with_tool(() => {
    reports = """
      employer,worker,start,end,hours,received,revision
      acme,bob,2026-02-01,2026-02-28,300,2026-03-08,
      acme,bob,2026-04-01,2026-04-30,150,2026-05-08,
      acme,bob,2026-07-01,2026-07-31,130,2026-08-08,
      acme,bob,2026-06-01,2026-06-30,70,2026-09-15,
      acme,bob,2026-07-01,2026-07-31,60,2026-09-15,1
      """
    payments = """
      worker,month,amount,received,excused
      bob,2026-08,682.50,2026-08-07,
      bob,2026-08,-682.50,2026-09-15,
      """
    stdout = """
      Coverage on 2026-09-15, if no more hours are reported
      Worker  Now     Reported   Spent  Bought  Saved  Forfeited              Needs  Covered months
      bob     lapsed    580.00  520.00    0.00   0.00      60.00  140.00 in 2026-09  2026-05 to 2026-08

      About to fall short
      None

      Self-pay bills
      None

      Self-payments
      Worker  Month    Price    Paid  Used  Held  Refund    Sent
      bob     2026-08   none  682.50  0.00  0.00    0.00  682.50

      Changed by late reports and corrections
      Worker  Received    From  Gained  Lost
      bob     2026-09-15  acme  none    2026-09

      """
    expect run_with_payments(reports, payments, "--as-of 2026-09-15") == CommandResult { stdout }
  })
}

test "one day's payment, report and refund are three steps, in that order" with scenarios {
  with_tool(() => {
    reports = """
      employer,worker,start,end,hours,received,revision
      acme,ann,2026-01-01,2026-01-31,300,2026-02-08,
      acme,ann,2026-04-01,2026-04-30,80,2026-05-08,
      acme,ann,2026-05-01,2026-05-31,80,2026-06-08,
      bolt,ann,2026-05-01,2026-05-31,50,2026-07-20,
      """
    payments = """
      worker,month,amount,received,excused
      ann,2026-06,-97.50,2026-07-20,
      ann,2026-06,97.50,2026-07-20,yes
      """
    stdout = """
      Coverage on 2026-07-20, if no more hours are reported
      Worker  Now      Reported   Spent  Bought   Saved  Forfeited             Needs  Covered months
      ann     covered    510.00  390.00    0.00  120.00       0.00  10.00 in 2026-06  2026-04 to 2026-05, 2026-07

      About to fall short
      Worker  Short by  Worked in  Would lose
      ann        10.00  2026-06    2026-08
      A pay period that crosses the month's start or end counts only in part, by calendar days.

      Self-pay bills
      Worker  Month    Hours  To pay  Due
      ann     2026-08  10.00   97.50  2026-08-10

      Self-payments
      Worker  Month    Price   Paid  Used  Held  Refund   Sent
      ann     2026-06  97.50  97.50  0.00  0.00    0.00  97.50

      Changed by late reports and corrections
      Worker  Received    From  Gained   Lost
      ann     2026-07-20  bolt  2026-07  none

      Lost by payments and refunds
      Worker  Day         By       Lost
      ann     2026-07-20  payment  2026-07
      ann     2026-07-20  refund   2026-06

      """
    expect run_with_payments(reports, payments, "--as-of 2026-07-20") == CommandResult { stdout }
  })
}

// bob's refund is entered twice. By buying August, eve spends the hours that had reinstated her.
const costly_payments: [u8] = embed "../../example/costly_payments.csv"
const eves_reports: [u8] = embed "../../example/eves_reports.csv"

fn run_for_bob_and_eve(more_payments: Str, options: Str) -> CommandResult {
  write_file("eve.csv", eves_reports)
  run_with_payments(bobs_reports, costly_payments.utf8_lossy() + more_payments, "eve.csv {options}")
}

test "months that a refund or a payment took away are listed" with scenarios {
  with_tool(() => {
    stdout = """
      Coverage on 2026-10-20, if no more hours are reported
      Worker  Now         Reported   Spent  Bought  Saved  Forfeited              Needs  Covered months
      bob     qualifying    450.00  390.00    0.00   0.00      60.00  300.00 in 2026-10  2026-05 to 2026-07
      eve     lapsed        650.00  510.00   10.00   0.00     140.00  300.00 in 2026-10  2026-05 to 2026-08

      About to fall short
      None

      Self-pay bills
      None

      Self-payments
      Worker  Month     Price    Paid   Used  Held  Refund   Sent
      bob     2026-08  682.50  700.00   0.00  0.00  665.00  35.00
      eve     2026-08   97.50   97.50  97.50  0.00    0.00   0.00

      Changed by late reports and corrections
      Worker  Received    From  Gained   Lost
      bob     2026-08-03  bolt  2026-07  none

      Lost by payments and refunds
      Worker  Day         By       Lost
      bob     2026-08-15  refund   2026-08
      eve     2026-10-20  payment  2026-09 to 2026-10

      """
    expect run_for_bob_and_eve("", "--as-of 2026-10-20") == CommandResult { stdout }
  })
}

test "with --worker, just that worker's losses are listed, even if they were won back"
    with scenarios {
  with_tool(() => {
    more = "bob,2026-08,17.50,2026-08-21,yes\nbob,2026-08,5,2026-11-02,\n"
    stdout = """
      Coverage on 2026-10-25, if no more hours are reported
      Worked in  Reported   Spent  Bought  Forfeited   Saved  Short by  Pays for  Standing
      2026-01      160.00    0.00    0.00       0.00  160.00    140.00  2026-03   qualifying
      2026-02      150.00    0.00    0.00       0.00  310.00      0.00  2026-04   waiting
      2026-03        0.00  130.00    0.00       0.00  180.00      0.00  2026-05   covered
      2026-04        0.00  130.00    0.00       0.00   50.00      0.00  2026-06   covered
      2026-05      140.00  130.00    0.00       0.00   60.00      0.00  2026-07   covered
      2026-06        0.00   60.00   70.00       0.00    0.00      0.00  2026-08   covered
      2026-07        0.00    0.00    0.00       0.00    0.00    130.00  2026-09   lapsed
      2026-08        0.00    0.00    0.00       0.00    0.00    200.00  2026-10   lapsed
      2026-09        0.00    0.00    0.00       0.00    0.00    200.00  2026-11   qualifying
      2026-10        0.00    0.00    0.00       0.00    0.00    300.00  2026-12   qualifying

      About to fall short
      None

      Self-pay bills
      None

      Self-payments
      Worker  Month     Price    Paid    Used  Held  Refund   Sent
      bob     2026-08  682.50  717.50  682.50  0.00    0.00  35.00

      Changed by late reports and corrections
      Worker  Received    From  Gained   Lost
      bob     2026-08-03  bolt  2026-07  none

      Lost by payments and refunds
      Worker  Day         By      Lost
      bob     2026-08-15  refund  2026-08

      Rows left out: 1, the latest received on 2026-11-02

      """
    expect run_for_bob_and_eve(more, "--as-of 2026-10-25 --worker bob") == CommandResult { stdout }
  })
}
