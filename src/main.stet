// hourbank PLAN REPORTS... [--payments FILE] [--as-of DATE] [--worker NAME]
//
// Reads a plan, employers' reports and workers' payments, and prints each worker's coverage.
import cli
import io
import system
import time
import unicode
import zone
import ./csv_file { Source }
import ./fund
import ./intake { Arrival }
import ./payment_intake
import ./payments { Payment }
import ./periods
import ./plan { Plan }
import ./statement
import ./totals

// Turns reported hours into months of benefit coverage.
data Options {
  plan: cli.File,       // the plan's thresholds, in JSON
  reports: Files,       // employers' reports, in CSV
  payments: cli.File?,  // what workers paid for missing hours and were sent back, in CSV
  as_of: time.Date?,    // use the rows received by this day, instead of by today
  worker: Text?,        // show this worker's account, month by month
}

type Files = List<cli.File> where it.size > 0

Options is cli.Cli {
  plan as "PLAN",
  reports as "REPORTS",
  payments as "--payments FILE",
  as_of as "--as-of DATE",
  worker as "--worker NAME"
}

table Cause     | exit_code: u8 {
  bad_input     | 1
  cannot_start  | 2
  cannot_finish | 3
}

data Failure { cause: Cause, messages: List<Text> }

fn read_text(file: cli.File) -> Text {
  io.read_text(file.path()) catch e { fail Failure { cause: :cannot_start, messages: ["{e}"] } }
}

fn read_source(file: cli.File) -> Source { Source { name: file.text(), text: read_text(file) } }

fn read_payments(
  source: Source?,
  reports: Map<Text, List<Arrival>>,
  as_of: time.Date,
) -> Map<Text, List<Payment>> {
  claim if succeeds {
    if source is none {
      result.is_empty()
    } else {
      last payment_intake.read returned filed and identical(filed, result)
    }
  }

  claim if succeeds {
    every name, _ in result { reports.has(name) }
  }

  claim if succeeds { totals.can_be_settled(result, as_of) }

  payment_intake.read(source else return Map(), reports, as_of) catch refused {
    fail Failure { cause: :bad_input, messages: refused.problems }
  }
}

fn today() -> time.Date {
  local = zone.local(system.time_zone()) catch e {
    fail Failure { cause: :cannot_start, messages: ["{e}"] }
  }

  local.to_local(Clock.now()).date
}

fn run(options: Options) {
  // The accounts come from the plan and the rows that were read, on the day that was asked for.
  claim before fund.workers(terms, arrivals, paid, day) {
    (options.as_of is none or options.as_of == day)
      and (last Plan.read returned read_plan and read_plan == terms)
      and (last intake.read returned read_arrivals and identical(read_arrivals, arrivals))
      and (last read_payments returned read_paid and identical(read_paid, paid))
  }

  // Everyone who paid is in those reports.
  claim before fund.workers(_, arrivals, paid, _) {
    every name, _ in paid { arrivals.has(name) }
  }

  // The statement is of those accounts.
  claim before statement.of_fund(terms, listed, _, _, day) {
    last fund.workers(plan: terms, as_of: day) returned found and identical(found, listed)
  }

  claim before statement.of_worker(shown, _, _, day) {
    (options.worker is some(asked) and unicode.trim(asked) == shown.name)
      and (last fund.workers(as_of: day) returned found
        and any each in found { identical(each, shown) })
  }

  // The money that it shows is the money that was read, settled against the same accounts.
  claim before fund.payers(terms, listed, given, day) {
    last fund.workers(plan: terms, paid: given, as_of: day) returned found
      and identical(found, listed)
  }

  claim before statement.of_fund(_, _, settled, _, day) {
    last fund.payers(as_of: day) returned found and found == settled
  }

  claim before statement.of_worker(_, settled, _, day) {
    last fund.payers(as_of: day) returned found and found == settled
  }

  // It's told of the rows that those accounts leave out: all of them, or the one worker's.
  claim before statement.of_fund(_, _, _, days, day) {
    (last intake.read returned filed)
      and (last read_payments returned read_paid)
      and (last fund.all_left_out(by_worker: filed, as_of: day) returned reports)
      and (last payments.all_left_out(paid: read_paid, as_of: day) returned others)
      and days == reports + others
  }

  claim before statement.of_worker(shown, _, days, day) {
    (last intake.read returned filed)
      and filed.get(shown.name) is some(own)
      and (last read_payments returned read_paid)
      and (last fund.left_out(arrivals: own, as_of: day) returned reports)
      and (last payments.left_out(
        payments: read_paid.get(shown.name) else [],
        as_of: day,
      ) returned others)
      and days == reports + others
  }

  as_of = options.as_of else today()
  plan_text = read_text(options.plan)
  plan = Plan.read(plan_text) catch e {
    fail Failure { cause: :bad_input, messages: ["{options.plan.text()}: {e}"] }
  }

  if options.payments is not none and not plan.has_self_pay() {
    message = "{options.plan.text()}: --payments needs a plan with self-pay"
    fail Failure { cause: :bad_input, messages: [message] }
  }

  sources = options.reports.map(file => read_source(file))
  payment_source = options.payments.map(file => read_source(file))
  by_worker = intake.read(sources) catch e {
    fail match e {
      intake.Refused(refused) => Failure {
        cause: :bad_input,
        messages: refused.problems + (payment_source.map(payment_intake.problems_in) else []),
      }
      periods.WrongAnswer(_) => Failure {
        cause: :cannot_finish,
        messages: ["Python divided a pay period wrongly"],
      }
      periods.Crashed(_) => Failure {
        cause: :cannot_finish,
        messages: ["Python stopped before it had divided the pay periods"],
      }
    }
  }

  paid = read_payments(payment_source, by_worker, as_of)
  workers = fund.workers(plan, by_worker, paid, as_of) catch refused {
    fail Failure { cause: :bad_input, messages: refused.problems }
  }

  payers = fund.payers(plan, workers, paid, as_of)
  output = if options.worker is some(typed) {
    name = unicode.trim(typed)
    worker = workers.first_where(worker => worker.name == name)
      else fail Failure { cause: :bad_input, messages: ["there's no report for {name} by {as_of}"] }
    left_out =
      fund.left_out(by_worker[name], as_of) + payments.left_out(paid.get(name) else [], as_of)
    statement.of_worker(worker, payers, left_out, as_of)
  } else {
    left_out = fund.all_left_out(by_worker, as_of) + payments.all_left_out(paid, as_of)
    statement.of_fund(plan, workers, payers, left_out, as_of)
  }

  io.with_stdout(add => add(output)) catch e {
    fail Failure { cause: :cannot_finish, messages: ["the output is incomplete: {e}"] }
  }
}

fn main() -> u8 {
  // By default, a repeated option would keep its last value and silently drop the others.
  options = cli.read<Options>("hourbank", reject_repeats: true) catch e { return cli.report(e) }
  run(options) catch failure {
    for message in failure.messages { Log.line("hourbank: {system.unquoted_line(message)}") }
    return failure.cause.exit_code
  }

  0
}
