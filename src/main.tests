// These tests run the real main, and the real Python, on a simulated machine.
import sim
import server/scenarios { CommandResult, run_command, start_command, write_file }
import ./pay_calendar { Dates, Division, PayCalendar, Verdict }
import ./samples { date }

const reports_file: [u8] = embed "../example/reports.csv"
pub const plan_file: [u8] = embed "../example/plan.json"
pub const self_pay_file: [u8] = embed "../example/self_pay_plan.json"
pub const statement_file: [u8] = embed "../example/statement.txt"

pub const header = "employer,worker,start,end,hours,received,revision\n"
pub const payment_header = "worker,month,amount,received\n"

// By itself, this leaves ann 90 hours short of June, which costs 877.50.
pub const ann_january = "{header}acme,ann,2026-01-01,2026-01-31,300,2026-02-08,\n"

// Together, these leave bob 70 hours short of August, which costs 682.50.
pub const acme_rows = """
  acme,ann,2026-01-01,2026-01-31,300,2026-02-08,
  acme,ann,2026-04-01,2026-04-30,200,2026-05-08,
  acme,bob,2026-02-01,2026-02-28,300,2026-03-08,

  """
pub const bolt_rows = "bolt,bob,2026-04-01,2026-04-30,150,2026-05-08,\n"
pub const short_of_august = "{header}{acme_rows}{bolt_rows}"

// These are bob's rows in the example. The last is late, and gains him July.
pub const bobs_reports = """
  {header}acme,bob,2026-01-01,2026-01-31,160,2026-02-10,
  acme,bob,2026-02-01,2026-02-28,150,2026-03-10,
  bolt,bob,2026-05-01,2026-05-31,140,2026-08-03,

  """

// The machine starts with the example's files, named plan, self_pay and reports.
pub fn with_tool(scene: fn()) {
  scenarios.run(main, autostart: false, () => {
    write_file("plan", plan_file)
    write_file("self_pay", self_pay_file)
    write_file("reports", reports_file)
    scene()
  })
}

pub fn run_with_payments(reports: Str, payments: Str, options: Str) -> CommandResult {
  write_file("reports.csv", reports)
  write_file("payments.csv", payments)
  run_command("self_pay reports.csv --payments payments.csv {options}")
}

pub fn refusal(exit_code: u8, message: Str) -> CommandResult {
  CommandResult { exit_code, stderr: "hourbank: {message}\n" }
}

test "the example's statement" with scenarios {
  with_tool(() => {
    expect run_command("plan reports --as-of 2026-08-15")
      == CommandResult { stdout: statement_file.utf8_lossy() }
  })
}

test "one worker's account, month by month" with scenarios {
  with_tool(() => {
    expect run_command("plan reports --as-of 2026-08-15 --worker bob").stdout == """
      Coverage on 2026-08-15, if no more hours are reported
      Worked in  Reported   Spent  Forfeited   Saved  Short by  Pays for  Standing
      2026-01      160.00    0.00       0.00  160.00    140.00  2026-03   qualifying
      2026-02      150.00    0.00       0.00  310.00      0.00  2026-04   waiting
      2026-03        0.00  130.00       0.00  180.00      0.00  2026-05   covered
      2026-04        0.00  130.00       0.00   50.00      0.00  2026-06   covered
      2026-05      140.00  130.00       0.00   60.00      0.00  2026-07   covered
      2026-06        0.00    0.00       0.00   60.00     70.00  2026-08   lapsed
      2026-07        0.00    0.00       0.00   60.00    140.00  2026-09   lapsed
      2026-08        0.00    0.00      60.00    0.00    140.00  2026-10   qualifying

      About to fall short
      None

      Changed by late reports and corrections
      Worker  Received    From  Gained   Lost
      bob     2026-08-03  bolt  2026-07  none

      """
    expect run_command("plan reports --as-of 2026-07-19 --worker dee")
      == refusal(1, "there's no report for dee by 2026-07-19")
  })
}

// On 2026-08-15, ann is told that she needs 98.00 in 2026-08. She works 90, and then 8 on the 31st.
fn statement_with_last_period_ending(end: Str) -> Text {
  write_file(
    "more",
    "{header}acme,ann,2026-08-17,2026-08-30,90,2026-09-07,\nacme,ann,2026-08-31,{end},8,2026-09-07,\n",
  )
  run_command("plan reports more --as-of 2026-09-07 --worker ann").stdout
}

test "only a pay period's share of the month counts toward the hours needed" with scenarios {
  with_tool(() => {
    expect statement_with_last_period_ending("2026-08-31")
      .contains("2026-08      110.00  130.00       0.00    0.00      0.00  2026-10   covered\n")
    expect statement_with_last_period_ending("2026-09-06")
      .contains("2026-08      103.14    0.00       0.00  123.14      6.86  2026-10   lapsed\n")
  })
}

test "with no reports, each section says so" with scenarios {
  with_tool(() => {
    write_file("empty", header)
    expect run_command("plan empty --as-of 2026-08-15").stdout == """
      Coverage on 2026-08-15, if no more hours are reported
      None

      About to fall short
      None

      Changed by late reports and corrections
      None

      """
  })
}

test "a name can't add a line or move the cursor" with scenarios {
  with_tool(() => {
    write_file("odd", "{header}acme,\"e\nve\x1b[2J\",2026-01-05,2026-01-11,8,2026-01-12,\n")
    expect run_command("plan odd --as-of 2026-08-15").stdout.contains("e\u{fffd}ve\u{fffd}[2J")
  })
}

test "days that Python puts in the wrong month exit with 3, and print no statement" with scenarios {
  wrong = Division { start: date("2026-01-26"), end: date("2026-02-01"), days_by_month: [5, 2] }
  PayCalendar.divide.answer_next([:valid(wrong)])
  with_tool(() => {
    write_file("week", "{header}acme,ann,2026-01-26,2026-02-01,42,2026-02-02,\n")
    expect run_command("plan week") == refusal(3, "Python divided a pay period wrongly")
  })
}

shared type CrashingCalendar {}

CrashingCalendar is PayCalendar {
  fn divide(self, _periods: [Dates], _max_days: Int) -> List<Verdict> { panic("MemoryError") }
}

test "a crash in Python exits with 3, and prints no statement"
    with scenarios, PayCalendar = CrashingCalendar {} {
  sim.allow_panics(1)
  with_tool(() => {
    result = run_command("plan reports")
    expect result.exit_code == 3 and result.stdout == ""
    expect result.stderr.ends_with(
      "hourbank: Python stopped before it had divided the pay periods\n"
    )
  })
}

test "a reader that goes away ends the tool with 141" with scenarios {
  with_tool(() => {
    process = start_command("plan reports")
    process.close_output()
    expect process.wait_for_exit(1m) == 141
  })
}

test "a worker who pays their bill on its due day is covered, but not for a cent less"
    with scenarios {
  with_tool(() => {
    part = "{payment_header}ann,2026-06,800,2026-05-01\n"
    expect run_with_payments(ann_january, part, "--as-of 2026-05-20").stdout.contains("""
      Self-pay bills
      Worker  Month    Hours  To pay  Due
      ann     2026-06  90.00   77.50  2026-06-10

      """)

    expect run_with_payments(
      ann_january,
      "{part}ann,2026-06,77.50,2026-06-10",
      "--as-of 2026-06-20",
    ).stdout.contains("2026-04 to 2026-06\n")
    expect run_with_payments(
      ann_january,
      "{part}ann,2026-06,77.49,2026-06-10",
      "--as-of 2026-06-20",
    ).stdout.contains("2026-04 to 2026-05\n")
  })
}

test "a worker who isn't listed yet has their payments shown, but not with --worker"
    with scenarios {
  with_tool(() => {
    reports = "{ann_january}acme,al,2026-01-01,2026-01-31,1,2026-07-08,\n"
    payments = "{payment_header}ann,2026-06,900,2026-06-10\nal,2026-05,5,2026-05-01\n"
    expect run_with_payments(reports, payments, "--as-of 2026-06-10").stdout.contains("""
      Self-payments
      Worker  Month     Price    Paid    Used   Held  Refund  Sent
      al      2026-05    none    5.00    0.00   0.00    5.00  0.00
      ann     2026-06  877.50  900.00  877.50  22.50    0.00  0.00

      """)
    expect run_with_payments(reports, payments, "--as-of 2026-06-10 --worker al")
      == refusal(1, "there's no report for al by 2026-06-10")
  })
}

test "without --payments, a plan with self-pay still sends bills" with scenarios {
  with_tool(() => {
    reports = """
      employer,worker,start,end,hours,received,revision
      acme,ann,2026-01-01,2026-01-31,300,2026-02-08,
      acme,bob,2026-01-01,2026-01-31,300,2026-02-08,
      acme,cy,2026-01-01,2026-01-31,300,2026-02-08,
      acme,dee,2026-01-01,2026-01-31,300,2026-02-08,
      acme,ann,2026-04-01,2026-04-30,79.99,2026-05-08,
      acme,bob,2026-04-01,2026-04-30,90,2026-05-08,
      acme,bob,2026-05-01,2026-05-31,100,2026-06-08,
      acme,cy,2026-04-01,2026-04-30,90,2026-05-08,
      acme,cy,2026-05-01,2026-05-31,130,2026-06-08,
      acme,eve,2026-04-01,2026-04-30,290,2026-05-08,
      """
    write_file("reports.csv", reports)
    stdout = """
      Coverage on 2026-06-10, if no more hours are reported
      Worker  Now         Reported   Spent  Bought   Saved  Forfeited              Needs  Covered months
      ann     lapsed        379.99  260.00    0.00    0.00     119.99   80.01 in 2026-06  2026-04 to 2026-05
      bob     covered       490.00  390.00    0.00  100.00       0.00   30.00 in 2026-05  2026-04 to 2026-06
      cy      covered       520.00  520.00    0.00    0.00       0.00  130.00 in 2026-06  2026-04 to 2026-07
      dee     lapsed        300.00  260.00    0.00    0.00      40.00  160.00 in 2026-06  2026-04 to 2026-05
      eve     qualifying    290.00    0.00    0.00  290.00       0.00   10.00 in 2026-06  none

      About to fall short
      Worker  Short by  Worked in  Would lose
      bob        30.00  2026-05    2026-07
      cy        130.00  2026-06    2026-08
      A pay period that crosses the month's start or end counts only in part, by calendar days.

      Self-pay bills
      Worker  Month    Hours  To pay  Due
      ann     2026-06  10.01   97.60  2026-06-10
      bob     2026-07  30.00  292.50  2026-07-10
      dee     2026-06  90.00  877.50  2026-06-10

      Self-payments
      None

      Changed by late reports and corrections
      None

      """
    expect run_command("self_pay reports.csv --as-of 2026-06-10") == CommandResult { stdout }
  })
}

test "a month is bought by enough money, in time or excused, from a covered worker" with scenarios {
  with_tool(() => {
    reports = """
      employer,worker,start,end,hours,received,revision
      acme,ann,2026-01-01,2026-01-31,300,2026-02-08,
      acme,ann,2026-04-01,2026-04-30,80,2026-05-08,
      acme,ann,2026-05-01,2026-05-31,140,2026-06-08,
      acme,bob,2026-01-01,2026-01-31,300,2026-02-08,
      acme,bob,2026-04-01,2026-04-30,80,2026-05-08,
      acme,bob,2026-05-01,2026-05-31,140,2026-06-08,
      acme,cy,2026-01-01,2026-01-31,300,2026-02-08,
      acme,cy,2026-04-01,2026-04-30,80,2026-05-08,
      acme,cy,2026-05-01,2026-05-31,140,2026-06-08,
      acme,dee,2026-01-01,2026-01-31,300,2026-02-08,
      acme,dee,2026-04-01,2026-04-30,80,2026-05-08,
      acme,dee,2026-05-01,2026-05-31,140,2026-06-08,
      acme,eve,2026-01-01,2026-01-31,300,2026-02-08,
      acme,eve,2026-04-01,2026-04-30,80,2026-05-08,
      acme,eve,2026-05-01,2026-05-31,140,2026-06-08,
      acme,fay,2026-04-01,2026-04-30,290,2026-05-08,
      """
    payments = """
      worker,month,amount,received,excused
      ann,2026-06,48.75,2026-06-10,
      ann,2026-06,48.75,2026-06-10,
      bob,2026-06,97.49,2026-06-01,
      cy,2026-06,200,2026-05-20,
      dee,2026-06,97.50,2026-06-11,
      eve,2026-06,97.50,2026-06-11,yes
      fay,2026-06,97.50,2026-06-01,
      """
    stdout = """
      Coverage on 2026-06-20, if no more hours are reported
      Worker  Now         Reported   Spent  Bought   Saved  Forfeited              Needs  Covered months
      ann     covered       520.00  510.00   10.00   10.00       0.00  120.00 in 2026-06  2026-04 to 2026-07
      bob     lapsed        520.00  520.00    0.00    0.00       0.00    0.00 in 2026-06  2026-04 to 2026-05, 2026-07 to 2026-08
      cy      covered       520.00  510.00   10.00   10.00       0.00  120.00 in 2026-06  2026-04 to 2026-07
      dee     lapsed        520.00  520.00    0.00    0.00       0.00    0.00 in 2026-06  2026-04 to 2026-05, 2026-07 to 2026-08
      eve     covered       520.00  510.00   10.00   10.00       0.00  120.00 in 2026-06  2026-04 to 2026-07
      fay     qualifying    290.00    0.00    0.00  290.00       0.00   10.00 in 2026-06  none

      About to fall short
      Worker  Short by  Worked in  Would lose
      ann       120.00  2026-06    2026-08
      cy        120.00  2026-06    2026-08
      eve       120.00  2026-06    2026-08
      A pay period that crosses the month's start or end counts only in part, by calendar days.

      Self-pay bills
      None

      Self-payments
      Worker  Month    Price    Paid   Used  Held  Refund  Sent
      ann     2026-06  97.50   97.50  97.50  0.00    0.00  0.00
      bob     2026-06  97.50   97.49   0.00  0.00   97.49  0.00
      cy      2026-06  97.50  200.00  97.50  0.00  102.50  0.00
      dee     2026-06  97.50   97.50   0.00  0.00   97.50  0.00
      eve     2026-06  97.50   97.50  97.50  0.00    0.00  0.00
      fay     2026-06   none   97.50   0.00  0.00   97.50  0.00

      Changed by late reports and corrections
      None

      """
    expect run_with_payments(reports, payments, "--as-of 2026-06-20") == CommandResult { stdout }
  })
}

test "one worker's bought months, up to the limit in a row" with scenarios {
  with_tool(() => {
    reports = """
      employer,worker,start,end,hours,received,revision
      acme,ann,2026-01-01,2026-01-31,300,2026-02-08,
      acme,bob,2026-01-01,2026-01-31,300,2026-02-08,
      acme,ann,2026-04-01,2026-04-30,80,2026-05-08,
      acme,ann,2026-05-01,2026-05-31,150,2026-06-08,
      acme,ann,2026-06-01,2026-06-30,100,2026-07-08,
      acme,ann,2026-08-01,2026-08-31,120,2026-09-08,
      """
    payments = """
      worker,month,amount,received
      ann,2026-06,97.50,2026-06-01
      ann,2026-08,97.50,2026-08-01
      ann,2026-09,1267.50,2026-09-01
      ann,2026-10,97.50,2026-10-01
      bob,2026-06,877.50,2026-06-01
      bob,2026-07,5,2026-11-01
      """
    stdout = """
      Coverage on 2026-10-05, if no more hours are reported
      Worked in  Reported   Spent  Bought  Forfeited   Saved  Short by  Pays for  Standing
      2026-01      300.00    0.00    0.00       0.00  300.00      0.00  2026-03   waiting
      2026-02        0.00  130.00    0.00       0.00  170.00      0.00  2026-04   covered
      2026-03        0.00  130.00    0.00       0.00   40.00      0.00  2026-05   covered
      2026-04       80.00  120.00   10.00       0.00    0.00      0.00  2026-06   covered
      2026-05      150.00  130.00    0.00       0.00   20.00      0.00  2026-07   covered
      2026-06      100.00  120.00   10.00       0.00    0.00      0.00  2026-08   covered
      2026-07        0.00    0.00  130.00       0.00    0.00      0.00  2026-09   covered
      2026-08      120.00    0.00    0.00       0.00  120.00     10.00  2026-10   lapsed
      2026-09        0.00    0.00    0.00       0.00  120.00     80.00  2026-11   lapsed
      2026-10        0.00    0.00    0.00     120.00    0.00     80.00  2026-12   qualifying

      About to fall short
      None

      Self-pay bills
      None

      Self-payments
      Worker  Month      Price     Paid     Used   Held  Refund  Sent
      ann     2026-06    97.50    97.50    97.50   0.00    0.00  0.00
      ann     2026-08    97.50    97.50    97.50   0.00    0.00  0.00
      ann     2026-09  1267.50  1267.50  1267.50   0.00    0.00  0.00
      ann     2026-10     none    97.50     0.00  97.50    0.00  0.00

      Changed by late reports and corrections
      None

      """
    expect run_with_payments(reports, payments, "--as-of 2026-10-05 --worker ann")
      == CommandResult { stdout }
  })
}

test "late reports and corrections reprice a month that was paid for" with scenarios {
  with_tool(() => {
    reports = """
      employer,worker,start,end,hours,received,revision
      acme,ann,2026-01-01,2026-01-31,300,2026-02-08,
      acme,ann,2026-04-01,2026-04-30,80,2026-05-08,
      acme,ann,2026-05-01,2026-05-31,130,2026-06-08,
      acme,bob,2026-01-01,2026-01-31,300,2026-02-08,
      acme,bob,2026-04-01,2026-04-30,80,2026-05-08,
      acme,bob,2026-05-01,2026-05-31,130,2026-06-08,
      acme,cy,2026-01-01,2026-01-31,300,2026-02-08,
      acme,cy,2026-04-01,2026-04-30,80,2026-05-08,
      acme,cy,2026-05-01,2026-05-31,130,2026-06-08,
      acme,dee,2026-01-01,2026-01-31,300,2026-02-08,
      acme,dee,2026-04-01,2026-04-30,80,2026-05-08,
      acme,dee,2026-05-01,2026-05-31,130,2026-06-08,
      bolt,ann,2026-04-01,2026-04-30,4,2026-07-02,
      bolt,bob,2026-04-01,2026-04-30,25,2026-07-02,
      acme,cy,2026-04-01,2026-04-30,78,2026-06-15,1
      acme,dee,2026-04-01,2026-04-30,78,2026-06-15,1
      """
    payments = """
      worker,month,amount,received,excused
      ann,2026-06,97.50,2026-06-01,
      bob,2026-06,97.50,2026-06-01,
      cy,2026-06,97.50,2026-06-01,
      dee,2026-06,97.50,2026-06-01,
      dee,2026-06,19.50,2026-06-22,yes
      """
    stdout = """
      Coverage on 2026-07-25, if no more hours are reported
      Worker  Now      Reported   Spent  Bought   Saved  Forfeited              Needs  Covered months
      ann     covered    514.00  514.00    6.00    0.00       0.00  130.00 in 2026-06  2026-04 to 2026-07
      bob     covered    535.00  520.00    0.00   15.00       0.00  115.00 in 2026-06  2026-04 to 2026-07
      cy      covered    508.00  390.00    0.00  118.00       0.00   12.00 in 2026-06  2026-04 to 2026-05, 2026-07
      dee     covered    508.00  508.00   12.00    0.00       0.00  130.00 in 2026-06  2026-04 to 2026-07

      About to fall short
      Worker  Short by  Worked in  Would lose
      ann       130.00  2026-06    2026-08
      bob       115.00  2026-06    2026-08
      cy         12.00  2026-06    2026-08
      dee       130.00  2026-06    2026-08
      A pay period that crosses the month's start or end counts only in part, by calendar days.

      Self-pay bills
      Worker  Month     Hours   To pay  Due
      ann     2026-08  130.00  1267.50  2026-08-10
      bob     2026-08  115.00  1121.25  2026-08-10
      cy      2026-08   12.00   117.00  2026-08-10
      dee     2026-08  130.00  1267.50  2026-08-10

      Self-payments
      Worker  Month     Price    Paid    Used  Held  Refund  Sent
      ann     2026-06   58.50   97.50   58.50  0.00   39.00  0.00
      bob     2026-06    none   97.50    0.00  0.00   97.50  0.00
      cy      2026-06  117.00   97.50    0.00  0.00   97.50  0.00
      dee     2026-06  117.00  117.00  117.00  0.00    0.00  0.00

      Changed by late reports and corrections
      Worker  Received    From  Gained  Lost
      cy      2026-06-15  acme  none    2026-06
      dee     2026-06-15  acme  none    2026-06

      """
    expect run_with_payments(reports, payments, "--as-of 2026-07-25") == CommandResult { stdout }
  })
}

test "paying ahead, in part, and before any report" with scenarios {
  with_tool(() => {
    reports = """
      employer,worker,start,end,hours,received,revision
      acme,ann,2026-01-01,2026-01-31,300,2026-02-08,
      acme,bob,2026-01-01,2026-01-31,300,2026-02-08,
      acme,ann,2026-04-01,2026-04-30,80,2026-05-08,
      acme,bob,2026-04-01,2026-04-30,90,2026-05-08,
      acme,cy,2026-03-01,2026-03-31,100,2026-06-02,
      """
    payments = """
      worker,month,amount,received
      bob,2026-08,1267.50,2026-05-15
      bob,2026-07,1267.50,2026-05-15
      ann,2026-06,50,2026-05-15
      ann,2026-06,47.50,2026-06-05
      cy,2026-05,20,2026-05-01
      """
    stdout = """
      Coverage on 2026-05-20, if no more hours are reported
      Worker  Now      Reported   Spent  Bought   Saved  Forfeited             Needs  Covered months
      ann     covered    380.00  260.00    0.00  120.00       0.00  10.00 in 2026-04  2026-04 to 2026-05
      bob     covered    390.00  390.00  130.00    0.00       0.00   0.00 in 2026-05  2026-04 to 2026-07

      About to fall short
      Worker  Short by  Worked in  Would lose
      ann        10.00  2026-04    2026-06
      A pay period that crosses the month's start or end counts only in part, by calendar days.

      Self-pay bills
      Worker  Month    Hours  To pay  Due
      ann     2026-06  10.00   47.50  2026-06-10

      Self-payments
      Worker  Month      Price     Paid     Used     Held  Refund  Sent
      ann     2026-06    97.50    50.00     0.00    50.00    0.00  0.00
      bob     2026-07  1267.50  1267.50  1267.50     0.00    0.00  0.00
      bob     2026-08     none  1267.50     0.00  1267.50    0.00  0.00
      cy      2026-05     none    20.00     0.00     0.00   20.00  0.00

      Changed by late reports and corrections
      None

      Rows left out: 2, the latest received on 2026-06-05

      """
    expect run_with_payments(reports, payments, "--as-of 2026-05-20") == CommandResult { stdout }
  })
}

const august_unneeded = "{short_of_august}bolt,bob,2026-06-01,2026-06-30,100,2026-08-20,\n"

test "a refund that's been sent is no longer owed" with scenarios {
  with_tool(() => {
    payments = """
      worker,month,amount,received
      bob,2026-08,700,2026-08-07
      bob,2026-08,-17.50,2026-08-15
      bob,2026-09,500,2026-08-14
      """
    stdout = """
      Coverage on 2026-08-15, if no more hours are reported
      Worker  Now      Reported   Spent  Bought  Saved  Forfeited              Needs  Covered months
      ann     lapsed     500.00  390.00    0.00   0.00     110.00  300.00 in 2026-08  2026-04 to 2026-06
      bob     covered    450.00  450.00   70.00   0.00       0.00  130.00 in 2026-07  2026-05 to 2026-08

      About to fall short
      Worker  Short by  Worked in  Would lose
      bob       130.00  2026-07    2026-09
      A pay period that crosses the month's start or end counts only in part, by calendar days.

      Self-pay bills
      Worker  Month     Hours  To pay  Due
      bob     2026-09  130.00  767.50  2026-09-10

      Self-payments
      Worker  Month      Price    Paid    Used    Held  Refund   Sent
      bob     2026-08   682.50  700.00  682.50    0.00    0.00  17.50
      bob     2026-09  1267.50  500.00    0.00  500.00    0.00   0.00

      Changed by late reports and corrections
      None

      """
    expect run_with_payments(short_of_august, payments, "--as-of 2026-08-15")
      == CommandResult { stdout }
  })
}

test "refunds may be in parts, repeated and in any order" with scenarios {
  with_tool(() => {
    payments = """
      worker,month,amount,received
      bob,2026-08,-200,2026-08-28
      bob,2026-08,682.50,2026-08-07
      bob,2026-08,-200,2026-08-28
      ann,2026-07,100,2026-07-02
      ann,2026-07,-100,2026-07-20
      """
    stdout = """
      Coverage on 2026-08-30, if no more hours are reported
      Worker  Now      Reported   Spent  Bought  Saved  Forfeited              Needs  Covered months
      ann     lapsed     500.00  390.00    0.00   0.00     110.00  300.00 in 2026-08  2026-04 to 2026-06
      bob     covered    550.00  520.00    0.00  30.00       0.00  100.00 in 2026-07  2026-05 to 2026-08

      About to fall short
      Worker  Short by  Worked in  Would lose
      bob       100.00  2026-07    2026-09
      A pay period that crosses the month's start or end counts only in part, by calendar days.

      Self-pay bills
      Worker  Month     Hours  To pay  Due
      bob     2026-09  100.00  975.00  2026-09-10

      Self-payments
      Worker  Month     Price    Paid  Used  Held  Refund    Sent
      ann     2026-07  195.00  100.00  0.00  0.00    0.00  100.00
      bob     2026-08    none  682.50  0.00  0.00  282.50  400.00

      Changed by late reports and corrections
      None

      """
    expect run_with_payments(august_unneeded, payments, "--as-of 2026-08-30")
      == CommandResult { stdout }
  })
}

test "a refund comes off what's held until the due day has passed" with scenarios {
  with_tool(() => {
    payments = """
      worker,month,amount,received
      bob,2026-08,700,2026-08-03
      bob,2026-08,-10,2026-08-05
      """
    stdout = """
      Coverage on 2026-08-10, if no more hours are reported
      Worker  Now      Reported   Spent  Bought  Saved  Forfeited              Needs  Covered months
      ann     lapsed     500.00  390.00    0.00   0.00     110.00  300.00 in 2026-08  2026-04 to 2026-06
      bob     covered    450.00  450.00   70.00   0.00       0.00  130.00 in 2026-07  2026-05 to 2026-08

      About to fall short
      Worker  Short by  Worked in  Would lose
      bob       130.00  2026-07    2026-09
      A pay period that crosses the month's start or end counts only in part, by calendar days.

      Self-pay bills
      Worker  Month     Hours   To pay  Due
      bob     2026-09  130.00  1267.50  2026-09-10

      Self-payments
      Worker  Month     Price    Paid    Used  Held  Refund   Sent
      bob     2026-08  682.50  700.00  682.50  7.50    0.00  10.00

      Changed by late reports and corrections
      None

      """
    expect run_with_payments(short_of_august, payments, "--as-of 2026-08-10")
      == CommandResult { stdout }
  })
}

test "with --worker, just that worker's refunds are shown or left out" with scenarios {
  with_tool(() => {
    payments = """
      worker,month,amount,received
      bob,2026-08,700,2026-08-07
      bob,2026-08,-17.50,2026-08-12
      ann,2026-07,100,2026-07-02
      ann,2026-07,-60,2026-07-20
      ann,2026-07,-40,2026-09-01
      """
    stdout = """
      Coverage on 2026-08-15, if no more hours are reported
      Worked in  Reported   Spent  Bought  Forfeited   Saved  Short by  Pays for  Standing
      2026-02      300.00    0.00    0.00       0.00  300.00      0.00  2026-04   waiting
      2026-03        0.00  130.00    0.00       0.00  170.00      0.00  2026-05   covered
      2026-04      150.00  130.00    0.00       0.00  190.00      0.00  2026-06   covered
      2026-05        0.00  130.00    0.00       0.00   60.00      0.00  2026-07   covered
      2026-06        0.00   60.00   70.00       0.00    0.00      0.00  2026-08   covered
      2026-07        0.00    0.00    0.00       0.00    0.00    130.00  2026-09   lapsed
      2026-08        0.00    0.00    0.00       0.00    0.00    200.00  2026-10   lapsed

      About to fall short
      Worker  Short by  Worked in  Would lose
      bob       130.00  2026-07    2026-09
      A pay period that crosses the month's start or end counts only in part, by calendar days.

      Self-pay bills
      Worker  Month     Hours   To pay  Due
      bob     2026-09  130.00  1267.50  2026-09-10

      Self-payments
      Worker  Month     Price    Paid    Used  Held  Refund   Sent
      bob     2026-08  682.50  700.00  682.50  0.00    0.00  17.50

      Changed by late reports and corrections
      None

      """
    expect run_with_payments(short_of_august, payments, "--as-of 2026-08-15 --worker bob")
      == CommandResult { stdout }
  })
}

test "money that was refunded doesn't buy the month again when the late report is withdrawn"
    with scenarios {
  with_tool(() => {
    reports = "{august_unneeded}bolt,bob,2026-06-01,2026-06-30,0,2026-08-29,1\n"
    payments = """
      worker,month,amount,received,excused
      bob,2026-08,682.50,2026-08-07,
      bob,2026-08,-682.50,2026-08-25,
      bob,2026-08,682.50,2026-08-31,
      """
    lost = run_with_payments(reports, payments, "--as-of 2026-08-30").stdout
    expect lost.contains("2026-05 to 2026-07\n")
    expect lost.contains("bob     2026-08  682.50  682.50  0.00  0.00    0.00  682.50\n")
    expect lost.contains("bob     2026-08-29  bolt  none    2026-08\n")

    expect run_with_payments(reports, payments, "--as-of 2026-08-31").stdout
      .contains("bob     2026-08  682.50  1365.00  0.00  0.00  682.50  682.50\n")
    expect run_with_payments(reports, "{payments}yes", "--as-of 2026-08-31").stdout
      .contains("bob     2026-08  682.50  1365.00  682.50  0.00    0.00  682.50\n")
  })
}

test "a refund on the day of a correction doesn't hide the month that it lost" with scenarios {
  with_tool(() => {
    reports = """
      employer,worker,start,end,hours,received,revision
      acme,bob,2026-02-01,2026-02-28,300,2026-03-08,
      acme,bob,2026-04-01,2026-04-30,150,2026-05-08,
      acme,bob,2026-07-01,2026-07-31,130,2026-08-08,
      acme,bob,2026-06-01,2026-06-30,70,2026-09-15,
      acme,bob,2026-07-01,2026-07-31,60,2026-09-15,1
      """
    payments = """
      worker,month,amount,received,excused
      bob,2026-08,682.50,2026-08-07,
      bob,2026-08,-682.50,2026-09-15,
      """
    stdout = """
      Coverage on 2026-09-15, if no more hours are reported
      Worker  Now     Reported   Spent  Bought  Saved  Forfeited              Needs  Covered months
      bob     lapsed    580.00  520.00    0.00   0.00      60.00  140.00 in 2026-09  2026-05 to 2026-08

      About to fall short
      None

      Self-pay bills
      None

      Self-payments
      Worker  Month    Price    Paid  Used  Held  Refund    Sent
      bob     2026-08   none  682.50  0.00  0.00    0.00  682.50

      Changed by late reports and corrections
      Worker  Received    From  Gained  Lost
      bob     2026-09-15  acme  none    2026-09

      """
    expect run_with_payments(reports, payments, "--as-of 2026-09-15") == CommandResult { stdout }
  })
}

const bob_and_eve = """
  {bobs_reports}acme,eve,2026-02-01,2026-02-28,390,2026-03-08,
  acme,eve,2026-04-01,2026-04-30,120,2026-05-08,
  acme,eve,2026-07-01,2026-07-31,80,2026-08-03,
  acme,eve,2026-08-01,2026-08-31,60,2026-09-03,
  """

// bob's refund is entered twice. By buying August, eve spends the hours that had reinstated her.
const costly_payments = """
  worker,month,amount,received,excused
  eve,2026-08,97.50,2026-10-20,yes
  bob,2026-08,700,2026-08-07,
  bob,2026-08,-17.50,2026-08-15,
  bob,2026-08,-17.50,2026-08-15,

  """

test "months that a refund or a payment took away are listed" with scenarios {
  with_tool(() => {
    stdout = """
      Coverage on 2026-10-20, if no more hours are reported
      Worker  Now         Reported   Spent  Bought  Saved  Forfeited              Needs  Covered months
      bob     qualifying    450.00  390.00    0.00   0.00      60.00  300.00 in 2026-10  2026-05 to 2026-07
      eve     lapsed        650.00  510.00   10.00   0.00     140.00  300.00 in 2026-10  2026-05 to 2026-08

      About to fall short
      None

      Self-pay bills
      None

      Self-payments
      Worker  Month     Price    Paid   Used  Held  Refund   Sent
      bob     2026-08  682.50  700.00   0.00  0.00  665.00  35.00
      eve     2026-08   97.50   97.50  97.50  0.00    0.00   0.00

      Changed by late reports and corrections
      Worker  Received    From  Gained   Lost
      bob     2026-08-03  bolt  2026-07  none

      Lost by payments and refunds
      Worker  Day         By       Lost
      bob     2026-08-15  refund   2026-08
      eve     2026-10-20  payment  2026-09 to 2026-10

      """
    expect run_with_payments(bob_and_eve, costly_payments, "--as-of 2026-10-20")
      == CommandResult { stdout }
  })
}

test "with --worker, just that worker's losses are listed, even if they were won back"
    with scenarios {
  with_tool(() => {
    payments = "{costly_payments}bob,2026-08,17.50,2026-08-21,yes\nbob,2026-08,5,2026-11-02,\n"
    stdout = """
      Coverage on 2026-10-25, if no more hours are reported
      Worked in  Reported   Spent  Bought  Forfeited   Saved  Short by  Pays for  Standing
      2026-01      160.00    0.00    0.00       0.00  160.00    140.00  2026-03   qualifying
      2026-02      150.00    0.00    0.00       0.00  310.00      0.00  2026-04   waiting
      2026-03        0.00  130.00    0.00       0.00  180.00      0.00  2026-05   covered
      2026-04        0.00  130.00    0.00       0.00   50.00      0.00  2026-06   covered
      2026-05      140.00  130.00    0.00       0.00   60.00      0.00  2026-07   covered
      2026-06        0.00   60.00   70.00       0.00    0.00      0.00  2026-08   covered
      2026-07        0.00    0.00    0.00       0.00    0.00    130.00  2026-09   lapsed
      2026-08        0.00    0.00    0.00       0.00    0.00    200.00  2026-10   lapsed
      2026-09        0.00    0.00    0.00       0.00    0.00    200.00  2026-11   qualifying
      2026-10        0.00    0.00    0.00       0.00    0.00    300.00  2026-12   qualifying

      About to fall short
      None

      Self-pay bills
      None

      Self-payments
      Worker  Month     Price    Paid    Used  Held  Refund   Sent
      bob     2026-08  682.50  717.50  682.50  0.00    0.00  35.00

      Changed by late reports and corrections
      Worker  Received    From  Gained   Lost
      bob     2026-08-03  bolt  2026-07  none

      Lost by payments and refunds
      Worker  Day         By      Lost
      bob     2026-08-15  refund  2026-08

      Rows left out: 1, the latest received on 2026-11-02

      """
    expect run_with_payments(bob_and_eve, payments, "--as-of 2026-10-25 --worker bob")
      == CommandResult { stdout }
  })
}
