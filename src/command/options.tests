// What the command line may say, and that none of it is ignored.
import server/scenarios { CommandResult, run_command, write_file }
import ../main {
  acme_rows, ann_january, bolt_rows, payment_header, refusal, self_pay_file, short_of_august,
  statement_file, with_tool,
}
import ../samples { header }

fn given_twice(option: Str) -> CommandResult { refusal(2, "{option} was given twice (see --help)") }

// bob pays for August and toward September. Reports and payments are each whole, and split in two.
fn with_split_files(scene: fn()) {
  august = "bob,2026-08,700,2026-08-07\n"
  september = "bob,2026-09,500,2026-08-14\n"
  with_tool(() => {
    write_file("acme.csv", "{header}{acme_rows}")
    write_file("bolt.csv", "{header}{bolt_rows}")
    write_file("reports.csv", short_of_august)
    write_file("august.csv", "{payment_header}{august}")
    write_file("september.csv", "{payment_header}{september}")
    write_file("payments.csv", "{payment_header}{august}{september}")
    scene()
  })
}

test "a missing file or a wrong option exits with 2" with scenarios {
  with_tool(() => {
    expect run_command("plan x") == refusal(2, "\"x\": no such file or folder")
    expect run_command("plan").exit_code == 2
    expect run_command("plan reports --as-of 2026-02-30").exit_code == 2
  })
}

test "--payments needs a plan with all the terms of self-pay, and a file" with scenarios {
  with_tool(() => {
    write_file("reports.csv", ann_january)
    write_file("payments.csv", "{payment_header}ann,2026-06,877.50,2026-06-01\n")
    expect run_command("plan reports.csv --payments payments.csv --as-of 2026-06-20")
      == refusal(1, "plan: --payments needs a plan with self-pay")

    write_file("part", self_pay_file.replace(",\n  \"self_pay_day\": 10", ""))
    expect run_command("part reports.csv --as-of 2026-06-20")
      == refusal(1, "part: self_pay_rate, self_pay_months and self_pay_day must be given together")

    expect run_command("self_pay reports.csv --payments x")
      == refusal(2, "\"x\": no such file or folder")
    expect run_command("self_pay reports.csv --payments payments.csv --payments x")
      == given_twice("--payments")
  })
}

test "spaces around --worker's name don't matter, as in a report" with scenarios {
  with_tool(() => {
    expect run_command("plan reports --as-of 2026-08-15 --worker bob\u{a0}")
      == run_command("plan reports --as-of 2026-08-15 --worker bob")
  })
}

test "a file that's given twice counts once" with scenarios {
  with_tool(() => {
    expect run_command("plan reports reports --as-of 2026-08-15")
      == CommandResult { stdout: statement_file.utf8_lossy() }
  })
}

test "options may come before, between and after the report files" with scenarios {
  with_split_files(() => {
    stdout = """
      Coverage on 2026-08-10, if no more hours are reported
      Worked in  Reported   Spent  Bought  Forfeited   Saved  Short by  Pays for  Standing
      2026-02      300.00    0.00    0.00       0.00  300.00      0.00  2026-04   waiting
      2026-03        0.00  130.00    0.00       0.00  170.00      0.00  2026-05   covered
      2026-04      150.00  130.00    0.00       0.00  190.00      0.00  2026-06   covered
      2026-05        0.00  130.00    0.00       0.00   60.00      0.00  2026-07   covered
      2026-06        0.00   60.00   70.00       0.00    0.00      0.00  2026-08   covered
      2026-07        0.00    0.00    0.00       0.00    0.00    130.00  2026-09   lapsed
      2026-08        0.00    0.00    0.00       0.00    0.00    200.00  2026-10   lapsed

      About to fall short
      Worker  Short by  Worked in  Would lose
      bob       130.00  2026-07    2026-09
      A pay period that crosses the month's start or end counts only in part, by calendar days.

      Self-pay bills
      Worker  Month     Hours   To pay  Due
      bob     2026-09  130.00  1267.50  2026-09-10

      Self-payments
      Worker  Month     Price    Paid    Used   Held  Refund  Sent
      bob     2026-08  682.50  700.00  682.50  17.50    0.00  0.00

      Changed by late reports and corrections
      None

      Rows left out: 1, the latest received on 2026-08-14

      """
    expect run_command(
      "--worker bob self_pay acme.csv --payments payments.csv bolt.csv --as-of 2026-08-10"
    ) == CommandResult { stdout }
  })
}

test "one payments file holds every month's payments" with scenarios {
  with_split_files(() => {
    stdout = """
      Coverage on 2026-08-15, if no more hours are reported
      Worker  Now      Reported   Spent  Bought  Saved  Forfeited              Needs  Covered months
      ann     lapsed     500.00  390.00    0.00   0.00     110.00  300.00 in 2026-08  2026-04 to 2026-06
      bob     covered    450.00  450.00   70.00   0.00       0.00  130.00 in 2026-07  2026-05 to 2026-08

      About to fall short
      Worker  Short by  Worked in  Would lose
      bob       130.00  2026-07    2026-09
      A pay period that crosses the month's start or end counts only in part, by calendar days.

      Self-pay bills
      Worker  Month     Hours  To pay  Due
      bob     2026-09  130.00  767.50  2026-09-10

      Self-payments
      Worker  Month      Price    Paid    Used    Held  Refund  Sent
      bob     2026-08   682.50  700.00  682.50    0.00   17.50  0.00
      bob     2026-09  1267.50  500.00    0.00  500.00    0.00  0.00

      Changed by late reports and corrections
      None

      """
    expect run_command("self_pay reports.csv --payments payments.csv --as-of 2026-08-15")
      == CommandResult { stdout }
  })
}

test "a second payments file is refused, even if the first is missing or the same" with scenarios {
  with_split_files(() => {
    first = each("august.csv", "missing.csv")
    expect run_command(
      "self_pay reports.csv --payments {first} --payments september.csv --as-of 2026-08-15"
    ) == given_twice("--payments")
    expect run_command(
      "--payments=payments.csv self_pay reports.csv --as-of 2026-08-15 --payments payments.csv"
    ) == given_twice("--payments")
  })
}

test "a second worker or day is refused" with scenarios {
  with_split_files(() => {
    expect run_command("self_pay reports.csv --as-of 2026-08-15 --worker ann --worker bob")
      == given_twice("--worker")
    expect run_command("self_pay reports.csv --as-of 2026-08-15 --as-of 2026-07-01")
      == given_twice("--as-of")
  })
}

// The ways to name a file, a day or a worker, each with two values that give different statements.
table Argument | option: Str  | usual: Str   | other: Str {
  reports      | ""           | "acme.csv"   | "reports.csv"
  payments     | "--payments" | "august.csv" | "september.csv"
  as_of        | "--as-of"    | "2026-08-15" | "2026-08-14"
  worker       | "--worker"   | "bob"        | "ann"
}

data Given { argument: Argument, is_joined: Bool }

type FewGiven = List<Given> where it.size <= 5

// Each argument has its usual value, except the one at `changed`. The plan precedes the reports.
fn command_line(given: [Given], changed: Int?) -> Text {
  var words = List<Text>()
  for at, Given { argument, is_joined } in given {
    value = if at == changed { argument.other } else { argument.usual }
    if argument is :reports {
      words.push_unique("self_pay")
      words.push(value)
    } else {
      words.push(if is_joined { "{argument.option}={value}" } else { "{argument.option} {value}" })
    }
  }

  words.join(" ")
}

test "every argument makes a difference, unless the run is refused for a repeated option" (
  drawn: FewGiven,
) with scenarios {
  var given: List<Given> = drawn
  if not given.any(one => one.argument is :reports) {
    given.push(Given { argument: :reports, is_joined: false })
  }

  repeated = Argument.all.filter(
    argument => argument is not :reports and given.count(one => one.argument == argument) > 1
  )
  with_split_files(() => {
    result = run_command(command_line(given, changed: none))
    if result.exit_code != 0 {
      expect repeated.any(argument => result == given_twice(argument.option))
      return
    }

    for at in 0..given.size {
      expect run_command(command_line(given, changed: at)) != result
    }

    expect repeated.is_empty()
  })
}
