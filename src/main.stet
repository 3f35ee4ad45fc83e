// hourbank PLAN REPORTS... [--payments FILE] [--as-of DATE] [--worker NAME]
//
// Reads a plan, employers' reports and workers' payments, and prints each worker's coverage.
import cli
import io
import system
import time
import unicode
import zone
import ./csv_file { Source }
import ./fund
import ./inputs { Inputs }
import ./intake { Refused }
import ./payments
import ./periods
import ./plan { Plan }
import ./statement

// Turns reported hours into months of benefit coverage.
data Options {
  plan: cli.File,       // the plan's thresholds, in JSON
  reports: Files,       // employers' reports, in CSV
  payments: cli.File?,  // what workers paid for missing hours and were sent back, in CSV
  as_of: time.Date?,    // use the rows received by this day, instead of by today
  worker: Text?,        // show this worker's account, month by month
}

type Files = List<cli.File> where it.size > 0

Options is cli.Cli {
  plan as "PLAN",
  reports as "REPORTS",
  payments as "--payments FILE",
  as_of as "--as-of DATE",
  worker as "--worker NAME"
}

data CannotStart { reason: Text }
data CannotFinish { reason: Text }

fn read_text(file: cli.File) -> Text {
  io.read_text(file.path()) catch e { fail CannotStart { reason: "{e}" } }
}

fn read_source(file: cli.File) -> Source { Source { name: file.text(), text: read_text(file) } }

fn today() -> time.Date {
  local = zone.local(system.time_zone()) catch e { fail CannotStart { reason: "{e}" } }
  local.to_local(Clock.now()).date
}

fn read_plan(file: cli.File) -> Plan {
  claim if succeeds { last Plan.read returned found and found == result }

  text = read_text(file)
  Plan.read(text) catch e { fail Refused { problems: ["{file.text()}: {e}"] } }
}

fn read_inputs(options: Options) -> Inputs {
  // These are the plan and the rows that were read, and the day that was asked for.
  claim if succeeds { options.as_of is none or options.as_of == result.as_of }
  claim if succeeds { last read_plan returned found and found == result.plan }

  claim if succeeds { last Inputs.read returned found and identical(found, result) }

  as_of = options.as_of else today()
  plan = read_plan(options.plan)
  if options.payments is not none and not plan.has_self_pay() {
    fail Refused { problems: ["{options.plan.text()}: --payments needs a plan with self-pay"] }
  }

  report_files = options.reports.map(file => read_source(file))
  payment_file = options.payments.map(file => read_source(file))
  Inputs.read(plan, as_of, report_files, payment_file)
}

fn run(options: Options) {
  // The accounts come from the plan and the rows that were read, on the day that was asked for.
  claim before fund.workers(terms, arrivals, paid, day) {
    (last read_inputs returned given)
      and terms == given.plan
      and day == given.as_of
      and identical(arrivals, given.reports)
      and identical(paid, given.payments)
  }

  // The statement is of those accounts.
  claim before statement.of_fund(terms, listed, _, _, day) {
    last fund.workers(plan: terms, as_of: day) returned found and identical(found, listed)
  }

  claim before statement.of_worker(shown, _, _, day) {
    (options.worker is some(asked) and unicode.trim(asked) == shown.name)
      and (last fund.workers(as_of: day) returned found
        and any each in found { identical(each, shown) })
  }

  // The money that it shows is the money that was read, settled against the same accounts.
  claim before fund.payers(terms, listed, given, day) {
    last fund.workers(plan: terms, paid: given, as_of: day) returned found
      and identical(found, listed)
  }

  claim before statement.of_fund(_, _, settled, _, day) {
    last fund.payers(as_of: day) returned found and found == settled
  }

  claim before statement.of_worker(_, settled, _, day) {
    last fund.payers(as_of: day) returned found and found == settled
  }

  // It's told of the rows that those accounts leave out: all of them, or the one worker's.
  claim before statement.of_fund(_, _, _, days, day) {
    (last read_inputs returned given)
      and (last fund.all_left_out(by_worker: given.reports, as_of: day) returned reports)
      and (last payments.all_left_out(paid: given.payments, as_of: day) returned others)
      and days == reports + others
  }

  claim before statement.of_worker(shown, _, days, day) {
    (last read_inputs returned given)
      and given.reports.get(shown.name) is some(own)
      and (last fund.left_out(arrivals: own, as_of: day) returned reports)
      and (last payments.left_out(
        payments: given.payments.get(shown.name) else [],
        as_of: day,
      ) returned others)
      and days == reports + others
  }

  inputs = read_inputs(options)
  Inputs { plan, as_of, reports: by_worker, payments: paid } = inputs
  workers = fund.workers(plan, by_worker, paid, as_of)
  payers = fund.payers(plan, workers, paid, as_of)
  output = if options.worker is some(typed) {
    name = unicode.trim(typed)
    worker = workers.first_where(worker => worker.name == name)
      else fail Refused { problems: ["there's no report for {name} by {as_of}"] }
    left_out =
      fund.left_out(by_worker[name], as_of) + payments.left_out(paid.get(name) else [], as_of)
    statement.of_worker(worker, payers, left_out, as_of)
  } else {
    left_out = fund.all_left_out(by_worker, as_of) + payments.all_left_out(paid, as_of)
    statement.of_fund(plan, workers, payers, left_out, as_of)
  }

  io.with_stdout(add => add(output)) catch e {
    fail CannotFinish { reason: "the output is incomplete: {e}" }
  }
}

fn report(exit_code: u8, messages: [Text]) -> u8 {
  for message in messages { Log.line("hourbank: {system.unquoted_line(message)}") }
  exit_code
}

fn main() -> u8 {
  // By default, a repeated option would keep its last value and silently drop the others.
  options = cli.read<Options>("hourbank", reject_repeats: true) catch e { return cli.report(e) }
  run(options) catch e {
    return match e {
      Refused(refused) => report(1, refused.problems)
      CannotStart(failure) => report(2, [failure.reason])
      CannotFinish(failure) => report(3, [failure.reason])
      periods.WrongAnswer(_) => report(3, ["Python divided a pay period wrongly"])
      periods.Crashed(_) => report(3, ["Python stopped before it had divided the pay periods"])
    }
  }

  0
}
