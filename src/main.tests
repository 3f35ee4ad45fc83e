// These tests run the real main, and the real Python, on a simulated machine.
import sim
import server/scenarios { CommandResult, run_command, start_command, write_file }
import ./pay_calendar { Dates, Division, PayCalendar, Verdict }
import ./samples { date }

const reports_file: [u8] = embed "../example/reports.csv"
pub const plan_file: [u8] = embed "../example/plan.json"
pub const self_pay_file: [u8] = embed "../example/self_pay_plan.json"
pub const statement_file: [u8] = embed "../example/statement.txt"

pub const header = "employer,worker,start,end,hours,received,revision\n"
pub const payment_header = "worker,month,amount,received\n"

// By itself, this leaves ann 90 hours short of June, which costs 877.50.
pub const ann_january = "{header}acme,ann,2026-01-01,2026-01-31,300,2026-02-08,\n"

// Together, these leave bob 70 hours short of August, which costs 682.50.
pub const acme_rows = """
  acme,ann,2026-01-01,2026-01-31,300,2026-02-08,
  acme,ann,2026-04-01,2026-04-30,200,2026-05-08,
  acme,bob,2026-02-01,2026-02-28,300,2026-03-08,

  """
pub const bolt_rows = "bolt,bob,2026-04-01,2026-04-30,150,2026-05-08,\n"
pub const short_of_august = "{header}{acme_rows}{bolt_rows}"

// These are bob's rows in the example. The last is late, and gains him July.
pub const bobs_reports = """
  {header}acme,bob,2026-01-01,2026-01-31,160,2026-02-10,
  acme,bob,2026-02-01,2026-02-28,150,2026-03-10,
  bolt,bob,2026-05-01,2026-05-31,140,2026-08-03,

  """

// The machine starts with the example's files, named plan, self_pay and reports.
pub fn with_tool(scene: fn()) {
  scenarios.run(main, autostart: false, () => {
    write_file("plan", plan_file)
    write_file("self_pay", self_pay_file)
    write_file("reports", reports_file)
    scene()
  })
}

pub fn run_with_payments(reports: Str, payments: Str, options: Str) -> CommandResult {
  write_file("reports.csv", reports)
  write_file("payments.csv", payments)
  run_command("self_pay reports.csv --payments payments.csv {options}")
}

pub fn refusal(exit_code: u8, message: Str) -> CommandResult {
  CommandResult { exit_code, stderr: "hourbank: {message}\n" }
}

test "the example's statement" with scenarios {
  with_tool(() => {
    expect run_command("plan reports --as-of 2026-08-15")
      == CommandResult { stdout: statement_file.utf8_lossy() }
  })
}

test "one worker's account, month by month" with scenarios {
  with_tool(() => {
    expect run_command("plan reports --as-of 2026-08-15 --worker bob").stdout == """
      Coverage on 2026-08-15, if no more hours are reported
      Worked in  Reported   Spent  Forfeited   Saved  Short by  Pays for  Standing
      2026-01      160.00    0.00       0.00  160.00    140.00  2026-03   qualifying
      2026-02      150.00    0.00       0.00  310.00      0.00  2026-04   waiting
      2026-03        0.00  130.00       0.00  180.00      0.00  2026-05   covered
      2026-04        0.00  130.00       0.00   50.00      0.00  2026-06   covered
      2026-05      140.00  130.00       0.00   60.00      0.00  2026-07   covered
      2026-06        0.00    0.00       0.00   60.00     70.00  2026-08   lapsed
      2026-07        0.00    0.00       0.00   60.00    140.00  2026-09   lapsed
      2026-08        0.00    0.00      60.00    0.00    140.00  2026-10   qualifying

      About to fall short
      None

      Changed by late reports and corrections
      Worker  Received    From  Gained   Lost
      bob     2026-08-03  bolt  2026-07  none

      """
    expect run_command("plan reports --as-of 2026-07-19 --worker dee")
      == refusal(1, "there's no report for dee by 2026-07-19")
  })
}

// On 2026-08-15, ann is told that she needs 98.00 in 2026-08. She works 90, and then 8 on the 31st.
fn statement_with_last_period_ending(end: Str) -> Text {
  write_file(
    "more",
    "{header}acme,ann,2026-08-17,2026-08-30,90,2026-09-07,\nacme,ann,2026-08-31,{end},8,2026-09-07,\n",
  )
  run_command("plan reports more --as-of 2026-09-07 --worker ann").stdout
}

test "only a pay period's share of the month counts toward the hours needed" with scenarios {
  with_tool(() => {
    expect statement_with_last_period_ending("2026-08-31")
      .contains("2026-08      110.00  130.00       0.00    0.00      0.00  2026-10   covered\n")
    expect statement_with_last_period_ending("2026-09-06")
      .contains("2026-08      103.14    0.00       0.00  123.14      6.86  2026-10   lapsed\n")
  })
}

test "with no reports, each section says so" with scenarios {
  with_tool(() => {
    write_file("empty", header)
    expect run_command("plan empty --as-of 2026-08-15").stdout == """
      Coverage on 2026-08-15, if no more hours are reported
      None

      About to fall short
      None

      Changed by late reports and corrections
      None

      """
  })
}

test "a name can't add a line or move the cursor" with scenarios {
  with_tool(() => {
    write_file("odd", "{header}acme,\"e\nve\x1b[2J\",2026-01-05,2026-01-11,8,2026-01-12,\n")
    expect run_command("plan odd --as-of 2026-08-15").stdout.contains("e\u{fffd}ve\u{fffd}[2J")
  })
}

test "days that Python puts in the wrong month exit with 3, and print no statement" with scenarios {
  wrong = Division { start: date("2026-01-26"), end: date("2026-02-01"), days_by_month: [5, 2] }
  PayCalendar.divide.answer_next([:valid(wrong)])
  with_tool(() => {
    write_file("week", "{header}acme,ann,2026-01-26,2026-02-01,42,2026-02-02,\n")
    expect run_command("plan week") == refusal(3, "Python divided a pay period wrongly")
  })
}

shared type CrashingCalendar {}

CrashingCalendar is PayCalendar {
  fn divide(self, _periods: [Dates], _max_days: Int) -> List<Verdict> { panic("MemoryError") }
}

test "a crash in Python exits with 3, and prints no statement"
    with scenarios, PayCalendar = CrashingCalendar {} {
  sim.allow_panics(1)
  with_tool(() => {
    result = run_command("plan reports")
    expect result.exit_code == 3 and result.stdout == ""
    expect result.stderr.ends_with(
      "hourbank: Python stopped before it had divided the pay periods\n"
    )
  })
}

test "a reader that goes away ends the tool with 141" with scenarios {
  with_tool(() => {
    process = start_command("plan reports")
    process.close_output()
    expect process.wait_for_exit(1m) == 141
  })
}
