// These tests run the real main, and the real Python, on a simulated machine. This file has the
// tests of failures outside the input, and the helpers for the rest, which are in command/.
import sim
import server/scenarios { CommandResult, run_command, start_command, write_file }
import ./pay_calendar { Dates, Division, PayCalendar, Verdict }
import ./samples { date, header }

const reports_file: [u8] = embed "../example/reports.csv"
pub const plan_file: [u8] = embed "../example/plan.json"
pub const self_pay_file: [u8] = embed "../example/self_pay_plan.json"
pub const statement_file: [u8] = embed "../example/statement.txt"

pub const payment_header = "worker,month,amount,received\n"

// By itself, this leaves ann 90 hours short of June, which costs 877.50.
pub const ann_january = "{header}acme,ann,2026-01-01,2026-01-31,300,2026-02-08,\n"

// Together, these leave bob 70 hours short of August, which costs 682.50.
pub const acme_rows = """
  acme,ann,2026-01-01,2026-01-31,300,2026-02-08,
  acme,ann,2026-04-01,2026-04-30,200,2026-05-08,
  acme,bob,2026-02-01,2026-02-28,300,2026-03-08,

  """
pub const bolt_rows = "bolt,bob,2026-04-01,2026-04-30,150,2026-05-08,\n"
pub const short_of_august = "{header}{acme_rows}{bolt_rows}"

// These are bob's rows in the example. The last is late, and gains him July.
pub const bobs_reports = """
  {header}acme,bob,2026-01-01,2026-01-31,160,2026-02-10,
  acme,bob,2026-02-01,2026-02-28,150,2026-03-10,
  bolt,bob,2026-05-01,2026-05-31,140,2026-08-03,

  """

// The machine starts with the example's files, named plan, self_pay and reports.
pub fn with_tool(scene: fn()) {
  scenarios.run(main, autostart: false, () => {
    write_file("plan", plan_file)
    write_file("self_pay", self_pay_file)
    write_file("reports", reports_file)
    scene()
  })
}

pub fn run_with_payments(reports: Str, payments: Str, options: Str) -> CommandResult {
  write_file("reports.csv", reports)
  write_file("payments.csv", payments)
  run_command("self_pay reports.csv --payments payments.csv {options}")
}

pub fn refusal(exit_code: u8, message: Str) -> CommandResult {
  CommandResult { exit_code, stderr: "hourbank: {message}\n" }
}

test "days that Python puts in the wrong month exit with 3, and print no statement" with scenarios {
  wrong = Division { start: date("2026-01-26"), end: date("2026-02-01"), days_by_month: [5, 2] }
  PayCalendar.divide.answer_next([:valid(wrong)])
  with_tool(() => {
    write_file("week", "{header}acme,ann,2026-01-26,2026-02-01,42,2026-02-02,\n")
    expect run_command("plan week") == refusal(3, "Python divided a pay period wrongly")
  })
}

shared type CrashingCalendar {}

CrashingCalendar is PayCalendar {
  fn divide(self, _periods: [Dates], _max_days: Int) -> List<Verdict> { panic("MemoryError") }
}

test "a crash in Python exits with 3, and prints no statement"
    with scenarios, PayCalendar = CrashingCalendar {} {
  sim.allow_panics(1)
  with_tool(() => {
    result = run_command("plan reports")
    expect result.exit_code == 3 and result.stdout == ""
    expect result.stderr.ends_with(
      "hourbank: Python stopped before it had divided the pay periods\n"
    )
  })
}

test "a reader that goes away ends the tool with 141" with scenarios {
  with_tool(() => {
    process = start_command("plan reports")
    process.close_output()
    expect process.wait_for_exit(1m) == 141
  })
}
