// Runs the program on the model's rows, from the CSV text on, and reads back what it prints.
import ../csv_file { Source }
import ../fund { Worker }
import ../inputs { Inputs }
import ../intake
import ../months
import ../plan { Hours, Plan }
import ../request
import ../samples
import ./cells {
  bill_rows, ending, history_rows, month_rows, payment_rows, row, self_pay_sections, summary_row,
  unless_empty, warning_rows, with_caution,
}
import ./generators { Terms }
import ./rows { Name, PaymentRow, ReportRow, amount, day, first_day, month_name }
import ./rules { monthly_hours }

fn report_file(all: [ReportRow]) -> Source {
  samples.file_of(all.map(report => {
    "{report.employer()},{report.name.name},{day(report.start())},{day(report.end())},"
      + "{Hours.units(report.hundredths())},{day(report.received())},{report.revision}"
  }))
}

fn payment_file(payments: [PaymentRow]) -> Source {
  var text = "worker,month,amount,received,excused\n"
  for each in payments {
    sign = if each.cents < 0 { "-" } else { "" }
    text.add("{each.name.name},{month_name(each.month)},{sign}{amount(each.cents.abs())},")
    text.add("{day(each.received)},{if each.is_excused { "yes" } else { "" }}\n")
  }

  Source { name: "payments", text }
}

pub fn read(plan: Plan, all: [ReportRow], today: Int, payments: [PaymentRow]) -> Inputs {
  Inputs.read(plan, day(today), [report_file(all)], payment_file(payments))
}

pub fn run(plan: Plan, all: [ReportRow], today: Int, payments: [PaymentRow] = []) -> List<Worker> {
  inputs = read(plan, all, today, payments)
  fund.workers(plan, inputs.reports, inputs.payments, inputs.as_of)
}

// Returns the line of each row that the program refuses, in order.
pub fn refused_lines(all: [ReportRow], today: Int, payments: [PaymentRow] = []) -> List<Int> {
  plan = Terms { qualify: 0, wait: 0, cap: 0, reinstate: 0, window: 0, lag: 0 }.plan()
  _ = run(plan, all, today, payments) catch intake.Refused(refused) {
    return refused.problems
      .map(problem => problem.split(':').get(1)?.to_int() else panic("it has a line"))
      .sorted()
  }

  []
}

// Returns the line of each row whose position passes the test. The first line has the headings.
pub fn lines_where<Row>(all: [Row], is_bad: fn(Int) -> Bool) -> List<Int> {
  var lines = List<Int>()
  for at in 0..all.size {
    if is_bad(at) { lines.push(at + 2) }
  }

  lines
}

// Returns a row for each refund that the program says is owed to ann, as if it were sent today.
pub fn refunds_owed(
  plan: Plan,
  all: [ReportRow],
  today: Int,
  payments: [PaymentRow],
) -> List<PaymentRow> {
  filed = read(plan, all, today, payments).payments
  fund.payers(plan, run(plan, all, today, payments), filed, day(today))
    .flat_map(payer => payer.settlements.filter(settlement => settlement.refund > 0))
    .map(settlement => PaymentRow {
      name: :ann,
      month: settlement.month - months.of(first_day),
      cents: -settlement.refund.units,
      received: today,
      is_excused: false,
    })
}

// Returns the rows of each of a statement's sections, without its tables' titles and headings.
fn printed_rows(printed: Str) -> List<List<Text>> {
  var sections = List<List<Text>>()
  for section in printed.split_text("\n\n").list() {
    sections.push(
      section.lines()[if section.starts_with("Rows left out") { 0 } else { 2 }..].map(
        line => row(
          line.split_text("  ").filter(cell => not cell.is_blank()).map(cell => "{cell.trim()}")
        )
      )
    )
  }

  sections
}

// Whether a cell such as "2028-01 to 2028-03, 2028-07" has this month.
pub fn lists_month(cell: Str, month: Str) -> Bool {
  cell.split_text(", ").any(span => {
    (first, last) = span.cut_text(" to ")
    first <= month <= (last else first)
  })
}

pub fn expect_model_statements(
  plan: Plan,
  all: [ReportRow],
  today: Int,
  all_payments: [PaymentRow] = [],
) {
  inputs = read(plan, all, today, all_payments)
  var summary = List<Text>(), warnings = List<Text>(), changes = List<Text>()
  var bills = List<Text>(), settled = List<Text>(), losses = List<Text>()
  for name in Name.all {
    known = all.filter(report => report.name == name and report.received() <= today)
    payments = all_payments.filter(each => each.name == name and each.received <= today)
    hours = monthly_hours(known, today)
    own_settled = payment_rows(plan, name, hours, payments, today)
    settled.append(own_settled)
    if known.is_empty() { continue }

    own_warnings = warning_rows(plan, name, hours, payments)
    own_bills = bill_rows(plan, name, hours, payments, today)
    (own_changes, own_losses) = history_rows(plan, name, known, payments)
    expect printed_rows(request.answer(inputs, name.name))
      == [month_rows(plan, known, hours, payments), with_caution(own_warnings)]
        + self_pay_sections(plan, own_bills, own_settled)
        + [own_changes]
        + unless_empty(own_losses)
        + ending(
          all.filter(report => report.name == name),
          all_payments.filter(each => each.name == name),
          today,
        )

    summary.push(summary_row(plan, name, hours, payments))
    warnings.append(own_warnings)
    bills.append(own_bills)
    changes.append(own_changes)
    losses.append(own_losses)
  }

  expect printed_rows(request.answer(inputs, none))
    == [summary, with_caution(warnings)]
      + self_pay_sections(plan, bills, settled)
      + [changes]
      + unless_empty(losses)
      + ending(all, all_payments, today)
}
