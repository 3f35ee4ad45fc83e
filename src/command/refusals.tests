// The files, rows and names that the command refuses, and the nearest ones that it accepts.
import server/scenarios { CommandResult, run_command, write_file }
import ../main {
  ann_january, bobs_reports, payment_header, plan_file, refusal, run_with_payments, short_of_august,
  with_tool,
}
import ../samples { header }

test "bad input prints its problems, and no statement" with scenarios {
  with_tool(() => {
    write_file("bad", "{header}acme,ann,2026-01-11,2026-01-05,8,2026-01-12,\n")
    expect run_command("plan reports bad")
      == refusal(1, "bad:2: the pay period ends before it starts")

    write_file("again", "{header}bolt,dee,2026-06-28,2026-07-11,84,2026-07-21,\n")
    expect run_command("plan reports again --as-of 2026-08-15")
      == refusal(1, "reports:14: the pay period overlaps again:2")

    write_file("free", plan_file.replace("130", "0"))
    expect run_command("free reports") == refusal(1, "free: hours_per_month must be above 0")
  })
}

test "bad reports don't hide bad payments" with scenarios {
  with_tool(() => {
    payments = "{payment_header}ann,2026-06,877.50,2026-06-01\nann,2026-07,0,2026-07-01\n"
    expect run_with_payments(ann_january.replace("300", "-1"), payments, "--as-of 2026-06-20")
      == refusal(
        1,
        "reports.csv:2: the hours are negative\nhourbank: payments.csv:3: amount: must be above 0, or below 0 for a refund",
      )
  })
}

test "a payment that was appended to headings with no line ending is refused" with scenarios {
  with_tool(() => {
    payments = "worker,month,amount,received,notesbob,2026-08,700,2026-08-07,\n"
    expect run_with_payments(bobs_reports, payments, "--as-of 2026-08-15")
      == refusal(1, "payments.csv:1: a heading has a date, so rows may have run into the headings")
  })
}

test "a file whose lines end in U+0085 is refused" with scenarios {
  with_tool(() => {
    write_file("a.csv", bobs_reports.replace("\n", "\u{85}"))
    expect run_command("plan a.csv --as-of 2026-08-15")
      == refusal(1, "a.csv:1: a heading has a date, so rows may have run into the headings")
  })
}

test "ditto marks on two rows running are refused" with scenarios {
  with_tool(() => {
    payments = """
      worker,month,amount,received,notes
      bob,2026-08,200,2026-08-04,by check
      bob,2026-08,200,2026-08-05,"
      bob,2026-08,300,2026-08-07,"

      """
    expect run_with_payments(bobs_reports, payments, "--as-of 2026-08-15") == refusal(
      1,
      "payments.csv:3: a cell that spans lines has a date, so its quotes may hide a row",
    )
  })
}

test "a heading that's nearly excused, or nearly revision, is refused" with scenarios {
  with_tool(() => {
    payments = "worker,month,amount,received,Excused?\nbob,2026-08,700,2026-08-12,yes\n"
    expect run_with_payments(bobs_reports, payments, "--as-of 2026-08-15") == refusal(
      1,
      "payments.csv:1: the heading \"Excused?\" looks like excused, but no column has just that name",
    )

    write_file("a.csv", bobs_reports.replace("revision", "Revision no."))
    expect run_command("plan a.csv --as-of 2026-08-15") == refusal(
      1,
      "a.csv:1: the heading \"Revision no.\" looks like revision, but no column has just that name",
    )
  })
}

test "a no-break space after the heading excused doesn't drop the excuses" with scenarios {
  with_tool(() => {
    reports = "{bobs_reports}acme,old,1950-01-01,1950-01-31,10,2026-02-10,\n"
    payments = """
      worker,month,amount,received,excused\u{a0},notes
      bob,2026-08,700,2026-08-12,yes,"in hospital,
      excused by the trustees"

      """
    stdout = """
      Coverage on 2026-08-15, if no more hours are reported
      Worker  Now         Reported   Spent  Bought  Saved  Forfeited              Needs  Covered months
      bob     covered       450.00  450.00   70.00   0.00       0.00  130.00 in 2026-07  2026-05 to 2026-08
      old     qualifying     10.00    0.00    0.00  10.00       0.00  290.00 in 2026-08  none

      About to fall short
      Worker  Short by  Worked in  Would lose
      bob       130.00  2026-07    2026-09
      A pay period that crosses the month's start or end counts only in part, by calendar days.

      Self-pay bills
      Worker  Month     Hours   To pay  Due
      bob     2026-09  130.00  1267.50  2026-09-10

      Self-payments
      Worker  Month     Price    Paid    Used  Held  Refund  Sent
      bob     2026-08  682.50  700.00  682.50  0.00   17.50  0.00

      Changed by late reports and corrections
      Worker  Received    From  Gained   Lost
      bob     2026-08-03  bolt  2026-07  none

      """
    expect run_with_payments(reports, payments, "--as-of 2026-08-15") == CommandResult { stdout }
  })
}

test "a spreadsheet's marks, blank rows, spaces and other columns are accepted" with scenarios {
  with_tool(() => {
    reports = "\u{feff}Worker,Job,Employer,Hours,Start,End,Received\r\n"
      + "ann,\"pier 4,\r\nnorth side\",acme,300,2026-01-01,2026-01-31,2026-02-08\r\n"
      + ",,,,,,\r\n"
      + " ann ,,acme, 80 ,2026-04-01,2026-04-30,2026-05-08"
    payments = """
      Excused by,Received,EXCUSED,Amount,Month,Worker

      trustees on 2026-06-15,2026-06-12,yes,100,2026-06,ann

      """
    stdout = """
      Coverage on 2026-06-20, if no more hours are reported
      Worker  Now      Reported   Spent  Bought  Saved  Forfeited              Needs  Covered months
      ann     covered    380.00  380.00   10.00   0.00       0.00  130.00 in 2026-05  2026-04 to 2026-06

      About to fall short
      Worker  Short by  Worked in  Would lose
      ann       130.00  2026-05    2026-07
      A pay period that crosses the month's start or end counts only in part, by calendar days.

      Self-pay bills
      Worker  Month     Hours   To pay  Due
      ann     2026-07  130.00  1267.50  2026-07-10

      Self-payments
      Worker  Month    Price    Paid   Used  Held  Refund  Sent
      ann     2026-06  97.50  100.00  97.50  0.00    2.50  0.00

      Changed by late reports and corrections
      None

      """
    expect run_with_payments(reports, payments, "--as-of 2026-06-20") == CommandResult { stdout }
  })
}

test "a period that starts in 2016 for 2026 is refused" with scenarios {
  with_tool(() => {
    write_file("a.csv", "{header}acme,ann,2016-01-01,2026-01-31,320,2026-02-10,\n")
    expect run_command("plan a.csv --as-of 2026-03-15")
      == refusal(1, "a.csv:2: the pay period is longer than 100 days")
  })
}

test "a period may have 100 days, counting both ends, but not 101" with scenarios {
  with_tool(() => {
    write_file("a.csv", "{header}acme,ann,2026-01-01,2026-04-11,202,2026-04-15,\n")
    expect run_command("plan a.csv --as-of 2026-04-20")
      == refusal(1, "a.csv:2: the pay period is longer than 100 days")

    write_file("a.csv", "{header}acme,ann,2026-01-01,2026-04-10,200,2026-04-15,\n")
    expect run_command("plan a.csv --as-of 2026-04-20 --worker ann").stdout == """
      Coverage on 2026-04-20, if no more hours are reported
      Worked in  Reported  Spent  Forfeited   Saved  Short by  Pays for  Standing
      2026-01       62.00   0.00       0.00   62.00    238.00  2026-03   qualifying
      2026-02       56.00   0.00       0.00  118.00    182.00  2026-04   qualifying
      2026-03       62.00   0.00       0.00  180.00    120.00  2026-05   qualifying
      2026-04       20.00   0.00       0.00  200.00    100.00  2026-06   qualifying

      About to fall short
      None

      Changed by late reports and corrections
      None

      """
  })
}

test "a period that starts before 1950 is refused, even if it's withdrawn or came after the day"
    with scenarios {
  with_tool(() => {
    write_file(
      "a.csv",
      """
        {bobs_reports}acme,bob,0026-01-01,0026-01-31,160,2026-02-10,
        acme,bob,0026-01-01,0026-01-31,0,2026-02-11,1
        acme,bob,1949-12-31,1950-01-06,40,2026-09-10,
        """,
    )
    problems = [5, 6, 7].map(line => "a.csv:{line}: the pay period starts before 1950")
    expect run_command("plan a.csv --as-of 2026-08-15") == refusal(1, problems.join("\nhourbank: "))
  })
}

test "a report's other faults are named before its period's length or year" with scenarios {
  with_tool(() => {
    write_file("a.csv", "{header}acme,ann,1926-01-01,2062-01-31,160,2026-02-10,\n")
    expect run_command("plan a.csv --as-of 2026-03-15")
      == refusal(1, "a.csv:2: it was received before the pay period ended")
  })
}

const is_alike = "only in capitals or an accent's encoding"

test "a correction from Acme isn't added to the report from acme" with scenarios {
  with_tool(() => {
    write_file(
      "a.csv",
      """
        {header}acme,ann,2026-01-01,2026-01-31,160,2026-02-10,
        Acme,ann,2026-01-01,2026-01-31,150,2026-02-20,1
        """,
    )
    expect run_command("plan a.csv --as-of 2026-03-15")
      == refusal(1, "a.csv:3: the employer \"Acme\" differs from \"acme\" at a.csv:2 {is_alike}")
  })
}

test "an accent that's encoded in two ways is refused, even after the day" with scenarios {
  with_tool(() => {
    write_file("a.csv", "{header}acme,Jos\u{e9},2026-01-01,2026-01-31,160,2026-02-10,\n")
    write_file("b.csv", "{header}bolt,Jose\u{301},2026-02-01,2026-02-28,160,2026-03-10,\n")
    expect run_command("plan a.csv b.csv --as-of 2026-02-15") == refusal(
      1,
      "b.csv:2: the worker \"Jose\u{301}\" differs from \"Jos\u{e9}\" at a.csv:2 {is_alike}",
    )
  })
}

test "Jose and José are two workers, and JOSE may employ them" with scenarios {
  with_tool(() => {
    write_file(
      "a.csv",
      """
        {header}JOSE,Jose,2026-01-01,2026-01-31,160,2026-02-10,
        JOSE,José,2026-02-01,2026-02-28,150,2026-03-10,
        """,
    )
    expect run_command("plan a.csv --as-of 2026-03-15").stdout == """
      Coverage on 2026-03-15, if no more hours are reported
      Worker  Now         Reported  Spent   Saved  Forfeited              Needs  Covered months
      Jose    qualifying    160.00   0.00  160.00       0.00  140.00 in 2026-03  none
      José    qualifying    150.00   0.00  150.00       0.00  150.00 in 2026-03  none

      About to fall short
      None

      Changed by late reports and corrections
      None

      """
    expect run_command("plan a.csv --as-of 2026-03-15 --worker jose")
      == refusal(1, "there's no report for jose by 2026-03-15")
  })
}

test "a payment from Ann isn't taken for ann's, even after the day" with scenarios {
  with_tool(() => {
    payments = "{payment_header}ann,2026-06,877.50,2026-06-01\nAnn,2026-07,10,2026-07-01\n"
    expect run_with_payments(ann_january, payments, "--as-of 2026-06-20")
      == refusal(1, "payments.csv:3: no report has the worker \"Ann\"")
  })
}

test "an excused refund, an amount of -0.00 and a refund of too much are refused" with scenarios {
  with_tool(() => {
    payments = "worker,month,amount,received,excused\nbob,2026-08,700,2026-08-07,\n"
    (row, reason) = each(
      ("bob,2026-08,-17.50,2026-08-14,yes", "a refund can't be excused"),
      ("bob,2026-08,-0.00,2026-08-14,", "amount: must be above 0, or below 0 for a refund"),
      (
        "bob,2026-08,-700.01,2026-08-14,",
        "the worker's refunds for the month come to more than they had paid for it by 2026-08-15",
      ),
    )
    expect run_with_payments(short_of_august, "{payments}{row}\n", "--as-of 2026-08-15")
      == refusal(1, "payments.csv:3: {reason}")
  })
}

test "a refund of too much is refused, even if a payment after the day would cover it"
    with scenarios {
  with_tool(() => {
    reports = """
      employer,worker,start,end,hours,received,revision
      acme,ann,2026-01-01,2026-01-31,300,2026-02-08,
      acme,ann,2026-04-01,2026-04-30,80,2026-05-08,
      """
    payments = """
      worker,month,amount,received,excused
      ann,2026-06,97.50,2026-06-01,
      ann,2026-06,-100,2026-06-20,
      ann,2026-06,2.50,2026-06-26,
      """
    reason = "the worker's refunds for the month come to more than they had paid for it"
    expect run_with_payments(reports, payments, "--as-of 2026-06-25")
      == refusal(1, "payments.csv:3: {reason} by 2026-06-25")
  })
}
