// hourbank PLAN REPORTS... [--payments FILE] [--as-of DATE] [--worker NAME]
//
// Reads a plan, employers' reports and workers' payments, and prints each worker's coverage.
import cli
import io
import system
import time
import zone
import ./csv_file { Source }
import ./inputs { Inputs }
import ./intake { Refused }
import ./periods
import ./plan { Plan }
import ./request

// Turns reported hours into months of benefit coverage.
data Options {
  plan: cli.File,       // the plan's thresholds, in JSON
  reports: Files,       // employers' reports, in CSV
  payments: cli.File?,  // what workers paid for missing hours and were sent back, in CSV
  as_of: time.Date?,    // use the rows received by this day, instead of by today
  worker: Text?,        // show this worker's account, month by month
}

type Files = List<cli.File> where it.size > 0

Options is cli.Cli {
  plan as "PLAN",
  reports as "REPORTS",
  payments as "--payments FILE",
  as_of as "--as-of DATE",
  worker as "--worker NAME"
}

data CannotStart { reason: Text }
data CannotFinish { reason: Text }

fn read_text(file: cli.File) -> Text {
  io.read_text(file.path()) catch e { fail CannotStart { reason: "{e}" } }
}

fn read_source(file: cli.File) -> Source { Source { name: file.text(), text: read_text(file) } }

fn today() -> time.Date {
  local = zone.local(system.time_zone()) catch e { fail CannotStart { reason: "{e}" } }
  local.to_local(Clock.now()).date
}

fn read_plan(file: cli.File) -> Plan {
  claim if succeeds { last Plan.read returned found and found == result }

  text = read_text(file)
  Plan.read(text) catch e { fail Refused { problems: ["{file.text()}: {e}"] } }
}

fn read_inputs(options: Options) -> Inputs {
  // These are the plan and the rows that were read, and the day that was asked for.
  claim if succeeds { options.as_of is none or options.as_of == result.as_of }
  claim if succeeds { last read_plan returned found and found == result.plan }

  claim if succeeds { last Inputs.read returned found and identical(found, result) }

  as_of = options.as_of else today()
  plan = read_plan(options.plan)
  if options.payments is not none and not plan.has_self_pay() {
    fail Refused { problems: ["{options.plan.text()}: --payments needs a plan with self-pay"] }
  }

  report_files = options.reports.map(file => read_source(file))
  payment_file = options.payments.map(file => read_source(file))
  Inputs.read(plan, as_of, report_files, payment_file)
}

fn run(options: Options) {
  // The statement is of the inputs that were read, and of the worker who was asked for.
  claim before request.answer(given, asked_for) {
    asked_for == options.worker
      and last read_inputs(options: options) returned found
      and identical(found, given)
  }

  output = request.answer(read_inputs(options), options.worker)
  io.with_stdout(add => add(output)) catch e {
    fail CannotFinish { reason: "the output is incomplete: {e}" }
  }
}

fn report(exit_code: u8, messages: [Text]) -> u8 {
  for message in messages { Log.line("hourbank: {system.unquoted_line(message)}") }
  exit_code
}

fn main() -> u8 {
  // By default, a repeated option would keep its last value and silently drop the others.
  options = cli.read<Options>("hourbank", reject_repeats: true) catch e { return cli.report(e) }
  run(options) catch e {
    return match e {
      Refused(refused) => report(1, refused.problems)
      CannotStart(failure) => report(2, [failure.reason])
      CannotFinish(failure) => report(3, [failure.reason])
      periods.WrongAnswer(_) => report(3, ["Python divided a pay period wrongly"])
      periods.Crashed(_) => report(3, ["Python stopped before it had divided the pay periods"])
    }
  }

  0
}
