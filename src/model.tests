// Compares what the program prints with a slow model of README.md's rules, from the CSV text on.
// The model counts days one at a time, keeps hours as whole hundredths, finds the hours needed by
// trying them, and calls none of the program's code.
import ./csv_file { Source }
import ./fund { Worker }
import ./inputs { Inputs }
import ./intake
import ./months
import ./plan { Hours, Plan }
import ./request
import ./samples
import ./model/cells {
  bill_rows, ending, history_rows, month_rows, payment_rows, row, self_pay_sections, summary_row,
  unless_empty, warning_rows, with_caution,
}
import ./model/generators {
  Dealings, Habit, Returned, SelfPay, Terms, Today, mail_days, mailed, payments_from,
  with_overlaps_withdrawn, with_refunds, without_conflicts, without_overlaps,
}
import ./model/rows { Name, PaymentRow, ReportRow, Small, amount, day, first_day, month_name }
import ./model/rules { bill, in_force, is_too_much, monthly_hours }

fn report_file(all: [ReportRow]) -> Source {
  samples.file_of(all.map(report => {
    "{report.employer()},{report.name.name},{day(report.start())},{day(report.end())},"
      + "{Hours.units(report.hundredths())},{day(report.received())},{report.revision}"
  }))
}

fn payment_file(payments: [PaymentRow]) -> Source {
  var text = "worker,month,amount,received,excused\n"
  for each in payments {
    sign = if each.cents < 0 { "-" } else { "" }
    text.add("{each.name.name},{month_name(each.month)},{sign}{amount(each.cents.abs())},")
    text.add("{day(each.received)},{if each.is_excused { "yes" } else { "" }}\n")
  }

  Source { name: "payments", text }
}

fn read(plan: Plan, all: [ReportRow], today: Int, payments: [PaymentRow]) -> Inputs {
  Inputs.read(plan, day(today), [report_file(all)], payment_file(payments))
}

fn run(plan: Plan, all: [ReportRow], today: Int, payments: [PaymentRow] = []) -> List<Worker> {
  inputs = read(plan, all, today, payments)
  fund.workers(plan, inputs.reports, inputs.payments, inputs.as_of)
}

// Returns the rows of each of a statement's sections, without its tables' titles and headings.
fn printed_rows(printed: Str) -> List<List<Text>> {
  var sections = List<List<Text>>()
  for section in printed.split_text("\n\n").list() {
    sections.push(
      section.lines()[if section.starts_with("Rows left out") { 0 } else { 2 }..].map(
        line => row(
          line.split_text("  ").filter(cell => not cell.is_blank()).map(cell => "{cell.trim()}")
        )
      )
    )
  }

  sections
}

fn expect_model_statements(
  plan: Plan,
  all: [ReportRow],
  today: Int,
  all_payments: [PaymentRow] = [],
) {
  inputs = read(plan, all, today, all_payments)
  var summary = List<Text>(), warnings = List<Text>(), changes = List<Text>()
  var bills = List<Text>(), settled = List<Text>(), losses = List<Text>()
  for name in Name.all {
    known = all.filter(report => report.name == name and report.received() <= today)
    payments = all_payments.filter(each => each.name == name and each.received <= today)
    hours = monthly_hours(known, today)
    own_settled = payment_rows(plan, name, hours, payments, today)
    settled.append(own_settled)
    if known.is_empty() { continue }

    own_warnings = warning_rows(plan, name, hours, payments)
    own_bills = bill_rows(plan, name, hours, payments, today)
    (own_changes, own_losses) = history_rows(plan, name, known, payments)
    expect printed_rows(request.answer(inputs, name.name))
      == [month_rows(plan, known, hours, payments), with_caution(own_warnings)]
        + self_pay_sections(plan, own_bills, own_settled)
        + [own_changes]
        + unless_empty(own_losses)
        + ending(
          all.filter(report => report.name == name),
          all_payments.filter(each => each.name == name),
          today,
        )

    summary.push(summary_row(plan, name, hours, payments))
    warnings.append(own_warnings)
    bills.append(own_bills)
    changes.append(own_changes)
    losses.append(own_losses)
  }

  expect printed_rows(request.answer(inputs, none))
    == [summary, with_caution(warnings)]
      + self_pay_sections(plan, bills, settled)
      + [changes]
      + unless_empty(losses)
      + ending(all, all_payments, today)
}

test "coverage, needs, warnings and replayed changes match the model" (
  terms: Terms,
  drawn: List<ReportRow>,
  today: Today,
) {
  expect_model_statements(terms.plan(), without_conflicts(without_overlaps(drawn)), today)
}

// With all of the reports, a worker's corrections and reinstatements are much more common.
test "one busy worker's statements match the model" (
  terms: Terms,
  drawn: List<ReportRow>,
  today: Today,
) {
  all = drawn.map(report => ReportRow { ..report, name: :ann })
  expect_model_statements(terms.plan(), without_conflicts(without_overlaps(all)), today)
}

test "statements match the model when periods overlapped until one was withdrawn" (
  terms: Terms,
  drawn: List<ReportRow>,
) {
  all = drawn.map(report => ReportRow { ..report, name: :ann, revision: report.revision % 3 })
  expect_model_statements(terms.plan(), with_overlaps_withdrawn(without_conflicts(all)), 600)
}

test "late reports end with the same accounts as ones on time" (
  terms: Terms,
  drawn: List<ReportRow>,
) {
  late = without_conflicts(without_overlaps(drawn))
  on_time = late.reversed().map(report => ReportRow { ..report, delay: 0 })
  expect run(terms.plan(), late, 600).map(worker => (worker.name, worker.coverage.entries))
    == run(terms.plan(), on_time, 600).map(worker => (worker.name, worker.coverage.entries))
}

test "with payments, both statements match the model" (
  terms: Terms,
  self_pay: SelfPay,
  drawn: List<ReportRow>,
  habits: List<Habit>,
  today: Today,
) {
  plan = self_pay.plan(terms)
  all = without_conflicts(without_overlaps(drawn))
  expect_model_statements(plan, all, today, payments_from(plan, habits, all))
}

// Each round pays the bill that the last one left, so these payments often just meet a price.
test "a worker who pays each bill on its due day is covered, but not for a cent less" (
  terms: Terms,
  self_pay: SelfPay,
  drawn: List<ReportRow>,
  returned: List<Returned>,
) {
  plan = self_pay.plan(terms)
  all = without_conflicts(without_overlaps(drawn.map(report => ReportRow { ..report, name: :ann })))
  var payments = List<PaymentRow>(), today = 0
  while today < 600 {
    known = all.filter(report => report.received() <= today)
    owed = bill(plan, :ann, monthly_hours(known, today), payments, today) else {
      today += 15
      continue
    }

    for cents in max(owed.cents - 1, 1)..=owed.cents {
      [worker] = run(plan, known, owed.received, payments + [PaymentRow { ..owed, cents }])
        else panic("it's ann")
      expect worker.coverage.covered_months().map(months.name).has(month_name(owed.month))
        == (cents == owed.cents)
    }

    // Half of the first bill leaves a bill for the rest.
    if payments.is_empty() {
      expect_model_statements(plan, all, owed.received, [
        PaymentRow { ..owed, cents: owed.cents.ceil_div(2) },
      ])
    }

    payments.push(owed)
    today = owed.received
  }

  // By now, late reports and corrections have repriced some of those months.
  expect_model_statements(plan, all, 600, payments)

  // With so little to spare, it matters which money a refund came out of.
  rows = with_refunds(payments, returned)
  expect_model_statements(plan, all, 600, rows.filter(each => not is_too_much(each, rows, 600)))
}

test "with the same payments, late reports end with the same accounts as ones on time" (
  terms: Terms,
  self_pay: SelfPay,
  drawn: List<ReportRow>,
  habits: List<Habit>,
) {
  plan = self_pay.plan(terms)
  late = without_conflicts(without_overlaps(drawn))
  on_time = late.reversed().map(report => ReportRow { ..report, delay: 0 })
  payments = payments_from(plan, habits, late)
  expect run(plan, late, 600, payments).map(worker => (worker.name, worker.coverage.entries))
    == run(plan, on_time, 600, payments.reversed())
      .map(worker => (worker.name, worker.coverage.entries))
}

// Returns the line of each row that the program refuses, in order.
fn refused_lines(all: [ReportRow], today: Int, payments: [PaymentRow] = []) -> List<Int> {
  plan = Terms { qualify: 0, wait: 0, cap: 0, reinstate: 0, window: 0, lag: 0 }.plan()
  _ = run(plan, all, today, payments) catch intake.Refused(refused) {
    return refused.problems
      .map(problem => problem.split(':').get(1)?.to_int() else panic("it has a line"))
      .sorted()
  }

  []
}

// Returns the line of each row whose position passes the test. The first line has the headings.
fn lines_where<Row>(all: [Row], is_bad: fn(Int) -> Bool) -> List<Int> {
  var lines = List<Int>()
  for at in 0..all.size {
    if is_bad(at) { lines.push(at + 2) }
  }

  lines
}

test "just the periods that overlap an earlier one are refused" (
  drawn: List<ReportRow>,
  today: Today,
) {
  all = without_conflicts(drawn)
  counted = in_force(all.filter(report => report.received() <= today))
    .filter(report => report.hundredths() > 0)
  expect refused_lines(all, today) == lines_where(all, at => {
    report = all[at]
    counted.has(report)
      and all.find(report) == at
      and counted.any(
        other => other.shares_a_day(report)
          and (other.start(), other.end()) < (report.start(), report.end())
      )
  })
}

test "just the second versions of a revision are refused, even if they came after the day" (
  drawn: List<ReportRow>,
  today: Today,
) {
  all = without_overlaps(drawn)
  agreed = without_conflicts(all)
  expect refused_lines(all, today)
    == lines_where(all, at => all[at].hundredths() != agreed[at].hundredths())
}

test "with refunds, both statements match the model, unless more was sent back than paid" (
  terms: Terms,
  self_pay: SelfPay,
  drawn: List<ReportRow>,
  habits: List<Habit>,
  returned: List<Returned>,
  today: Today,
) {
  plan = self_pay.plan(terms)
  all = without_conflicts(without_overlaps(drawn))
  payments = with_refunds(payments_from(plan, habits, all), returned)
  expect refused_lines(all, today, payments)
    == lines_where(payments, at => is_too_much(payments[at], payments, today))
  expect_model_statements(
    plan,
    all,
    today,
    payments.filter(each => not is_too_much(each, payments, today)),
  )
}

// The office runs a statement every so often, and mails each refund that it shows. Late reports
// and corrections go on coming, so some of that money turns out to have been needed.
test "sending the refunds that are owed leaves none owed, and costs nobody a month" (
  terms: Terms,
  self_pay: SelfPay,
  drawn: List<ReportRow>,
  habits: List<Habit>,
) {
  plan = self_pay.plan(terms)
  all = without_conflicts(without_overlaps(drawn.map(report => ReportRow { ..report, name: :ann })))
  var payments = payments_from(plan, habits.map(habit => Habit { ..habit, name: :ann }), all)
  for today in 100..=600 by 100 {
    before = run(plan, all, today, payments)
    payments.append(refunds_owed(plan, all, today, payments))
    expect refunds_owed(plan, all, today, payments).is_empty()
    expect run(plan, all, today, payments)
        .map(worker => worker.coverage.entries.map(entry => entry.account))
      == before.map(worker => worker.coverage.entries.map(entry => entry.account))
  }

  expect_model_statements(plan, all, 600, payments)
}

// Returns a row for each refund that the program says is owed to ann, as if it were sent today.
fn refunds_owed(
  plan: Plan,
  all: [ReportRow],
  today: Int,
  payments: [PaymentRow],
) -> List<PaymentRow> {
  filed = read(plan, all, today, payments).payments
  fund.payers(plan, run(plan, all, today, payments), filed, day(today))
    .flat_map(payer => payer.settlements.filter(settlement => settlement.refund > 0))
    .map(settlement => PaymentRow {
      name: :ann,
      month: settlement.month - months.of(first_day),
      cents: -settlement.refund.units,
      received: today,
      is_excused: false,
    })
}

test "both statements match the model when reports, payments and refunds share their days" (
  terms: Terms,
  limit: Small,
  drawn: [Dealings; 11],
) {
  plan = SelfPay { rate: :usual, limit, due_day: 10 }.plan(terms)
  (all, payments) = mailed(plan, drawn)
  expect_model_statements(plan, all, 600, payments)
}

// Whether a cell such as "2028-01 to 2028-03, 2028-07" has this month.
fn lists_month(cell: Str, month: Str) -> Bool {
  cell.split_text(", ").any(span => {
    (first, last) = span.cut_text(" to ")
    first <= month <= (last else first)
  })
}

// This knows nothing of steps or their order. It compares the program's own accounts overnight.
test "a month that has begun and is lost overnight is listed for that day, whatever took it" (
  terms: Terms,
  limit: Small,
  drawn: [Dealings; 11],
) {
  plan = SelfPay { rate: :usual, limit, due_day: 10 }.plan(terms)
  (all, payments) = mailed(plan, drawn)
  inputs = read(plan, all, 600, payments)
  final = request.answer(inputs, none)
  for today in 2 * mail_days..=600 by mail_days {
    [before] =
      fund.workers(plan, inputs.reports, inputs.payments, day(today - 1)) else panic("it's ann")
    [after] = fund.workers(plan, inputs.reports, inputs.payments, day(today)) else panic("it's ann")
    lost_cells = final.lines()
      .filter(line => line.starts_with("ann     {day(today)}"))
      .map(line => line.split_text("  ").last() else panic("it has cells"))
    for month in before.coverage.covered_months() {
      if month <= months.of(day(today)) and not after.coverage.covered_months().has(month) {
        expect lost_cells.any(cell => lists_month(cell.trim(), months.name(month)))
      }
    }
  }
}
