// Compares what the program prints with a slow model of README.md's rules, from the CSV text on.
// The model counts days one at a time, keeps hours as whole hundredths, finds the hours needed by
// trying them, and calls none of the program's code.
import ./csv_file { Source }
import ./fund { Worker }
import ./inputs { Inputs }
import ./intake
import ./months
import ./plan { Hours, Plan }
import ./request
import ./samples
import ./model/generators {
  Dealings, Habit, Returned, SelfPay, Terms, Today, mail_days, mailed, payments_from,
  with_overlaps_withdrawn, with_refunds, without_conflicts, without_overlaps,
}
import ./model/rows {
  Name, PaymentRow, ReportRow, Small, amount, day, due_day, first_day, month_index, month_name,
}

// Whether this is a refund, by today, for a month that has had more sent back than paid.
fn is_too_much(row: PaymentRow, all: [PaymentRow], today: Int) -> Bool {
  known =
    all.filter(each => each.name == row.name and each.month == row.month and each.received <= today)
  row.cents < 0 and row.received <= today and known.sum(each => each.cents) < 0
}

fn report_file(all: [ReportRow]) -> Source {
  samples.file_of(all.map(report => {
    "{report.employer()},{report.name.name},{day(report.start())},{day(report.end())},"
      + "{Hours.units(report.hundredths())},{day(report.received())},{report.revision}"
  }))
}

fn payment_file(payments: [PaymentRow]) -> Source {
  var text = "worker,month,amount,received,excused\n"
  for each in payments {
    sign = if each.cents < 0 { "-" } else { "" }
    text.add("{each.name.name},{month_name(each.month)},{sign}{amount(each.cents.abs())},")
    text.add("{day(each.received)},{if each.is_excused { "yes" } else { "" }}\n")
  }

  Source { name: "payments", text }
}

fn read(plan: Plan, all: [ReportRow], today: Int, payments: [PaymentRow]) -> Inputs {
  Inputs.read(plan, day(today), [report_file(all)], payment_file(payments))
}

fn run(plan: Plan, all: [ReportRow], today: Int, payments: [PaymentRow] = []) -> List<Worker> {
  inputs = read(plan, all, today, payments)
  fund.workers(plan, inputs.reports, inputs.payments, inputs.as_of)
}

// Returns the first copy of the highest revision of each report.
fn in_force(known: [ReportRow]) -> List<ReportRow> {
  var counted = List<ReportRow>()
  for report in known {
    is_replaced = known.any(other => other.is_about(report) and other.revision > report.revision)
    if not is_replaced and not counted.any(other => other.is_about(report)) { counted.push(report) }
  }

  counted
}

fn monthly_hours(known: [ReportRow], today: Int) -> List<Int> {
  var hours = List.filled(month_index(today) + 1, 0)
  for report in in_force(known) {
    // Each day adds its part to its month, in fractions of a hundredth.
    var parts = List.filled(hours.size, 0), left = report.hundredths()
    for number in report.start()..=report.end() {
      parts[month_index(number)] += report.hundredths()
    }

    for month, edit part in parts {
      hours[month] += part / report.length.days
      left -= part / report.length.days
      part %= report.length.days
    }

    // The odd hundredths go to the largest remainders, and in a tie to the earlier month.
    for _ in 0..left {
      month = parts.find(parts.max() else 0) else panic("there's a month")
      hours[month] += 1
      parts[month] = 0
    }
  }

  hours
}

// What one month of work led to.
data Outcome { standing: Text, spent: Int, bought: Int, saved: Int, forfeited: Int, price: Int? }

// Payments in time add to this, but at the end of a day it's never more than the fund still has.
fn cents_counted(plan: Plan, payments: [PaymentRow], month: Int) -> Int {
  own = payments.filter(each => each.month == month)
  var counted = 0
  for today in Set.of(own.map(each => each.received)).keys().sorted() {
    for each in own.filter(each => each.received == today and each.cents > 0) {
      if each.is_excused or today <= due_day(plan, month) { counted += each.cents }
    }

    counted = min(counted, own.filter(each => each.received <= today).sum(each => each.cents))
  }

  counted
}

fn outcomes(plan: Plan, hours: [Int], payments: [PaymentRow]) -> List<Outcome> {
  var all = List<Outcome>(), saved = 0, starts_in: Int? = none, last_paid: Int? = none
  for month, worked in hours {
    saved += worked
    var pays = false, forfeited = 0, bought = 0, price: Int? = none
    missing = plan.hours_per_month.units - saved
    if (plan.self_pay_rate, plan.self_pay_months) is (some(rate), some(limit))
        and last_paid == month - 1
        and missing > 0
        and all.last_items(limit).count(outcome => outcome.bought > 0) < limit {
      cents = (missing * rate.units + 99) / 100
      price = cents
      if cents_counted(plan, payments, month + 1 + plan.lag_months) >= cents { bought = missing }
    }

    if last_paid is some(last) {
      threshold = if last == month - 1 { plan.hours_per_month } else { plan.hours_to_reinstate }
      pays = saved >= threshold.units or bought > 0
      if not pays and month - last > plan.reinstatement_months {
        forfeited += saved - worked
        saved = worked
        starts_in = none
        last_paid = none
      }
    } else {
      if starts_in is none and saved >= plan.hours_to_qualify.units {
        starts_in = month + plan.waiting_months
      }

      pays = starts_in == month
    }

    spent = if pays { plan.hours_per_month.units - bought } else { 0 }
    saved -= spent
    if pays { last_paid = month }
    if saved > plan.savings_cap.units {
      forfeited += saved - plan.savings_cap.units
      saved = plan.savings_cap.units
    }

    standing = if pays {
      "covered"
    } else if last_paid is not none {
      "lapsed"
    } else if starts_in is not none {
      "waiting"
    } else {
      "qualifying"
    }

    all.push(Outcome { standing, spent, bought, saved, forfeited, price })
  }

  all
}

fn covered_months(plan: Plan, hours: [Int], payments: [PaymentRow]) -> List<Int> {
  var covered = List<Int>()
  for month, outcome in outcomes(plan, hours, payments) {
    if outcome.standing == "covered" { covered.push(month + 1 + plan.lag_months) }
  }

  covered
}

// The fewest hundredths that, added to this month, leave the worker covered or waiting.
// Unless the month was bought, that's without its payments.
fn short_by(plan: Plan, hours: [Int], payments: [PaymentRow], month: Int) -> Int {
  if outcomes(plan, hours, payments)[month].bought > 0 { return 0 }

  others = payments.filter(each => each.month != month + 1 + plan.lag_months)
  var low = 0, high = 100_000
  while low < high {
    middle = (low + high) / 2
    var more = copy hours[..month + 1]
    more[month] += middle
    standing = outcomes(plan, more, others)[month].standing
    if standing == "covered" or standing == "waiting" { high = middle } else { low = middle + 1 }
  }

  low
}

// The month of work that would first cost the worker a month that hasn't begun.
fn shortfall(plan: Plan, hours: [Int], payments: [PaymentRow]) -> Int? {
  covered = covered_months(plan, hours, payments)
  this_month = hours.size - 1
  last_covered = try covered.first_where(
    month => this_month <= month <= this_month + plan.lag_months and not covered.has(month + 1)
  )
  last_covered - plan.lag_months
}

// The covered months that had begun by `today`, going by these reports, payments and refunds.
fn begun_months(plan: Plan, counted: [ReportRow], payments: [PaymentRow], today: Int) -> List<Int> {
  if counted.is_empty() { return [] }
  covered_months(plan, monthly_hours(counted, today), payments)
    .filter(month => month <= month_index(today))
}

// A day's reports come after its payments, and before its refunds.
fn before_reports(payments: [PaymentRow], today: Int) -> List<PaymentRow> {
  payments.filter(each => each.received < today or (each.received == today and each.cents > 0))
}

// The reports that count on a day. No two of those with hours share a day. A period that counted
// the day before keeps its place, and the others get theirs in order of their dates.
fn counted_on(today: Int, known: [ReportRow], day_before: [ReportRow]) -> List<ReportRow> {
  var counted = List<ReportRow>()
  current =
    in_force(known.filter(report => report.received() <= today).sorted_by(ReportRow.received))
  for report in current.sorted_by(report => {
    is_new = not day_before.any(other => other.is_about(report) and other.hundredths() > 0)
    (is_new, report.start(), report.end())
  }) {
    is_free = not counted.any(other => other.shares_a_day(report) and other.hundredths() > 0)
    if is_free or report.hundredths() == 0 { counted.push(report) }
  }

  counted
}

fn row(cells: [Text]) -> Text { cells.join(" | ") }

fn month_list(months: [Int]) -> Text {
  firsts = months.filter(month => not months.has(month - 1))
  lasts = months.filter(month => not months.has(month + 1))
  var runs = List<Text>()
  for at, first in firsts {
    ending = if lasts[at] == first { "" } else { " to {month_name(lasts[at])}" }
    runs.push("{month_name(first)}{ending}")
  }

  if runs.is_empty() { "none" } else { runs.join(", ") }
}

fn spent_cells(plan: Plan, all: [Outcome]) -> Text {
  spent = amount(all.sum(outcome => outcome.spent))
  if plan.self_pay_rate is none { return spent }
  row([spent, amount(all.sum(outcome => outcome.bought))])
}

fn summary_row(plan: Plan, name: Name, hours: [Int], payments: [PaymentRow]) -> Text {
  all = outcomes(plan, hours, payments)
  this_month = hours.size - 1
  needy_month = shortfall(plan, hours, payments) else this_month
  row([
    name.name,
    all.get(this_month - 1 - plan.lag_months)?.standing else "qualifying",
    amount(hours.sum()),
    spent_cells(plan, all),
    amount(all[this_month].saved),
    amount(all.sum(outcome => outcome.forfeited)),
    "{amount(short_by(plan, hours, payments, needy_month))} in {month_name(needy_month)}",
    month_list(covered_months(plan, hours, payments)),
  ])
}

fn month_rows(plan: Plan, known: [ReportRow], hours: [Int], payments: [PaymentRow]) -> List<Text> {
  var rows = List<Text>()
  for month, outcome in outcomes(plan, hours, payments) {
    if known.all(report => month < month_index(report.start())) { continue }
    rows.push(row([
      month_name(month),
      amount(hours[month]),
      spent_cells(plan, [outcome]),
      amount(outcome.forfeited),
      amount(outcome.saved),
      amount(short_by(plan, hours, payments, month)),
      month_name(month + 1 + plan.lag_months),
      outcome.standing,
    ]))
  }

  rows
}

fn warning_rows(plan: Plan, name: Name, hours: [Int], payments: [PaymentRow]) -> List<Text> {
  month = shortfall(plan, hours, payments) else return []
  month_lost = month_name(month + 1 + plan.lag_months)
  [row([name.name, amount(short_by(plan, hours, payments, month)), month_name(month), month_lost])]
}

fn with_caution(warnings: [Text]) -> List<Text> {
  if warnings.is_empty() { return [] }
  warnings
    + ["A pay period that crosses the month's start or end counts only in part, by calendar days."]
}

// The bill that a worker has, as the payment that would settle it on its due day.
fn bill(plan: Plan, name: Name, hours: [Int], payments: [PaymentRow], today: Int) -> PaymentRow? {
  for worked_in, outcome in outcomes(plan, hours, payments)[..month_index(today)] {
    price = outcome.price else continue
    month = worked_in + 1 + plan.lag_months
    if outcome.bought > 0 or today > due_day(plan, month) { continue }

    cents = price - payments.filter(each => each.month == month).sum(each => each.cents)
    return PaymentRow { name, month, cents, received: due_day(plan, month), is_excused: false }
  }

  none
}

fn bill_rows(
  plan: Plan,
  name: Name,
  hours: [Int],
  payments: [PaymentRow],
  today: Int,
) -> List<Text> {
  owed = bill(plan, name, hours, payments, today) else return []
  missing = short_by(plan, hours, payments, owed.month - 1 - plan.lag_months)
  [
    row([
      name.name,
      month_name(owed.month),
      amount(missing),
      amount(owed.cents),
      "{day(owed.received)}",
    ]),
  ]
}

fn payment_rows(
  plan: Plan,
  name: Name,
  hours: [Int],
  payments: [PaymentRow],
  today: Int,
) -> List<Text> {
  all = outcomes(plan, hours, payments)
  Set.of(payments.map(each => each.month)).keys().sorted().map(month => {
    outcome = all.get(month - 1 - plan.lag_months)
    total = payments.filter(each => each.month == month and each.cents > 0).sum(each => each.cents)
    sent = payments.filter(each => each.month == month and each.cents < 0).sum(each => -each.cents)
    used = if outcome is some(it) and it.bought > 0 { it.price else panic("it had one") } else { 0 }
    left = total - used - sent
    rest = if today <= due_day(plan, month) { [left, 0] } else { [0, left] }
    price = outcome?.price.map(amount) else "none"
    row([
      name.name,
      month_name(month),
      price,
      amount(total),
      amount(used),
      row(rest.map(amount)),
      amount(sent),
    ])
  })
}

// Returns the worker's rows in the list of changes, and under Lost by payments and refunds.
fn history_rows(
  plan: Plan,
  name: Name,
  known: [ReportRow],
  payments: [PaymentRow],
) -> (List<Text>, List<Text>) {
  var changes = List<Text>(), losses = List<Text>(), counted = List<ReportRow>()
  for received in Set.of(known.map(ReportRow.received) + payments.map(each => each.received))
      .keys()
      .sorted() {
    day_before = counted
    counted = counted_on(received, known, day_before)
    at_start =
      begun_months(plan, day_before, payments.filter(each => each.received < received), received)
    before = begun_months(plan, day_before, before_reports(payments, received), received)
    after = begun_months(plan, counted, before_reports(payments, received), received)
    at_end =
      begun_months(plan, counted, payments.filter(each => each.received <= received), received)
    losses.append(loss_rows(name, received, "payment", at_start, before))
    losses.append(loss_rows(name, received, "refund", after, at_end))
    if before == after { continue }

    late = counted.filter(
      report => not day_before.has(report)
        and month_index(report.start()) + plan.lag_months < month_index(received)
    )
    changes.push(row([
      name.name,
      "{day(received)}",
      Set.of(late.map(report => report.employer())).keys().sorted().join(", "),
      month_list(after.filter(month => not before.has(month))),
      month_list(before.filter(month => not after.has(month))),
    ]))
  }

  (changes, losses)
}

fn loss_rows(name: Name, today: Int, cause: Text, before: [Int], after: [Int]) -> List<Text> {
  lost = before.filter(month => not after.has(month))
  if lost.is_empty() { [] } else { [row([name.name, "{day(today)}", cause, month_list(lost)])] }
}

fn unless_empty(rows: List<Text>) -> List<List<Text>> {
  if rows.is_empty() { [] } else { [rows] }
}

// Every row that isn't known by today is counted, in a section of its own.
fn ending(all: [ReportRow], payments: [PaymentRow], today: Int) -> List<List<Text>> {
  days = (all.map(ReportRow.received) + payments.map(each => each.received)).sorted()
  known_count = days.count(received => received <= today)
  if known_count == days.size { return [] }
  latest = days[days.size - 1]
  [["Rows left out: {days.size - known_count}, the latest received on {day(latest)}"]]
}

// Returns the rows of each of a statement's sections, without its tables' titles and headings.
fn printed_rows(printed: Str) -> List<List<Text>> {
  var sections = List<List<Text>>()
  for section in printed.split_text("\n\n").list() {
    sections.push(
      section.lines()[if section.starts_with("Rows left out") { 0 } else { 2 }..].map(
        line => row(
          line.split_text("  ").filter(cell => not cell.is_blank()).map(cell => "{cell.trim()}")
        )
      )
    )
  }

  sections
}

fn self_pay_sections(plan: Plan, bills: List<Text>, settled: List<Text>) -> List<List<Text>> {
  if plan.self_pay_rate is none { [] } else { [bills, settled] }
}

fn expect_model_statements(
  plan: Plan,
  all: [ReportRow],
  today: Int,
  all_payments: [PaymentRow] = [],
) {
  inputs = read(plan, all, today, all_payments)
  var summary = List<Text>(), warnings = List<Text>(), changes = List<Text>()
  var bills = List<Text>(), settled = List<Text>(), losses = List<Text>()
  for name in Name.all {
    known = all.filter(report => report.name == name and report.received() <= today)
    payments = all_payments.filter(each => each.name == name and each.received <= today)
    hours = monthly_hours(known, today)
    own_settled = payment_rows(plan, name, hours, payments, today)
    settled.append(own_settled)
    if known.is_empty() { continue }

    own_warnings = warning_rows(plan, name, hours, payments)
    own_bills = bill_rows(plan, name, hours, payments, today)
    (own_changes, own_losses) = history_rows(plan, name, known, payments)
    expect printed_rows(request.answer(inputs, name.name))
      == [month_rows(plan, known, hours, payments), with_caution(own_warnings)]
        + self_pay_sections(plan, own_bills, own_settled)
        + [own_changes]
        + unless_empty(own_losses)
        + ending(
          all.filter(report => report.name == name),
          all_payments.filter(each => each.name == name),
          today,
        )

    summary.push(summary_row(plan, name, hours, payments))
    warnings.append(own_warnings)
    bills.append(own_bills)
    changes.append(own_changes)
    losses.append(own_losses)
  }

  expect printed_rows(request.answer(inputs, none))
    == [summary, with_caution(warnings)]
      + self_pay_sections(plan, bills, settled)
      + [changes]
      + unless_empty(losses)
      + ending(all, all_payments, today)
}

test "coverage, needs, warnings and replayed changes match the model" (
  terms: Terms,
  drawn: List<ReportRow>,
  today: Today,
) {
  expect_model_statements(terms.plan(), without_conflicts(without_overlaps(drawn)), today)
}

// With all of the reports, a worker's corrections and reinstatements are much more common.
test "one busy worker's statements match the model" (
  terms: Terms,
  drawn: List<ReportRow>,
  today: Today,
) {
  all = drawn.map(report => ReportRow { ..report, name: :ann })
  expect_model_statements(terms.plan(), without_conflicts(without_overlaps(all)), today)
}

test "statements match the model when periods overlapped until one was withdrawn" (
  terms: Terms,
  drawn: List<ReportRow>,
) {
  all = drawn.map(report => ReportRow { ..report, name: :ann, revision: report.revision % 3 })
  expect_model_statements(terms.plan(), with_overlaps_withdrawn(without_conflicts(all)), 600)
}

test "late reports end with the same accounts as ones on time" (
  terms: Terms,
  drawn: List<ReportRow>,
) {
  late = without_conflicts(without_overlaps(drawn))
  on_time = late.reversed().map(report => ReportRow { ..report, delay: 0 })
  expect run(terms.plan(), late, 600).map(worker => (worker.name, worker.coverage.entries))
    == run(terms.plan(), on_time, 600).map(worker => (worker.name, worker.coverage.entries))
}

test "with payments, both statements match the model" (
  terms: Terms,
  self_pay: SelfPay,
  drawn: List<ReportRow>,
  habits: List<Habit>,
  today: Today,
) {
  plan = self_pay.plan(terms)
  all = without_conflicts(without_overlaps(drawn))
  expect_model_statements(plan, all, today, payments_from(plan, habits, all))
}

// Each round pays the bill that the last one left, so these payments often just meet a price.
test "a worker who pays each bill on its due day is covered, but not for a cent less" (
  terms: Terms,
  self_pay: SelfPay,
  drawn: List<ReportRow>,
  returned: List<Returned>,
) {
  plan = self_pay.plan(terms)
  all = without_conflicts(without_overlaps(drawn.map(report => ReportRow { ..report, name: :ann })))
  var payments = List<PaymentRow>(), today = 0
  while today < 600 {
    known = all.filter(report => report.received() <= today)
    owed = bill(plan, :ann, monthly_hours(known, today), payments, today) else {
      today += 15
      continue
    }

    for cents in max(owed.cents - 1, 1)..=owed.cents {
      [worker] = run(plan, known, owed.received, payments + [PaymentRow { ..owed, cents }])
        else panic("it's ann")
      expect worker.coverage.covered_months().map(months.name).has(month_name(owed.month))
        == (cents == owed.cents)
    }

    // Half of the first bill leaves a bill for the rest.
    if payments.is_empty() {
      expect_model_statements(plan, all, owed.received, [
        PaymentRow { ..owed, cents: owed.cents.ceil_div(2) },
      ])
    }

    payments.push(owed)
    today = owed.received
  }

  // By now, late reports and corrections have repriced some of those months.
  expect_model_statements(plan, all, 600, payments)

  // With so little to spare, it matters which money a refund came out of.
  rows = with_refunds(payments, returned)
  expect_model_statements(plan, all, 600, rows.filter(each => not is_too_much(each, rows, 600)))
}

test "with the same payments, late reports end with the same accounts as ones on time" (
  terms: Terms,
  self_pay: SelfPay,
  drawn: List<ReportRow>,
  habits: List<Habit>,
) {
  plan = self_pay.plan(terms)
  late = without_conflicts(without_overlaps(drawn))
  on_time = late.reversed().map(report => ReportRow { ..report, delay: 0 })
  payments = payments_from(plan, habits, late)
  expect run(plan, late, 600, payments).map(worker => (worker.name, worker.coverage.entries))
    == run(plan, on_time, 600, payments.reversed())
      .map(worker => (worker.name, worker.coverage.entries))
}

// Returns the line of each row that the program refuses, in order.
fn refused_lines(all: [ReportRow], today: Int, payments: [PaymentRow] = []) -> List<Int> {
  plan = Terms { qualify: 0, wait: 0, cap: 0, reinstate: 0, window: 0, lag: 0 }.plan()
  _ = run(plan, all, today, payments) catch intake.Refused(refused) {
    return refused.problems
      .map(problem => problem.split(':').get(1)?.to_int() else panic("it has a line"))
      .sorted()
  }

  []
}

// Returns the line of each row whose position passes the test. The first line has the headings.
fn lines_where<Row>(all: [Row], is_bad: fn(Int) -> Bool) -> List<Int> {
  var lines = List<Int>()
  for at in 0..all.size {
    if is_bad(at) { lines.push(at + 2) }
  }

  lines
}

test "just the periods that overlap an earlier one are refused" (
  drawn: List<ReportRow>,
  today: Today,
) {
  all = without_conflicts(drawn)
  counted = in_force(all.filter(report => report.received() <= today))
    .filter(report => report.hundredths() > 0)
  expect refused_lines(all, today) == lines_where(all, at => {
    report = all[at]
    counted.has(report)
      and all.find(report) == at
      and counted.any(
        other => other.shares_a_day(report)
          and (other.start(), other.end()) < (report.start(), report.end())
      )
  })
}

test "just the second versions of a revision are refused, even if they came after the day" (
  drawn: List<ReportRow>,
  today: Today,
) {
  all = without_overlaps(drawn)
  agreed = without_conflicts(all)
  expect refused_lines(all, today)
    == lines_where(all, at => all[at].hundredths() != agreed[at].hundredths())
}

test "with refunds, both statements match the model, unless more was sent back than paid" (
  terms: Terms,
  self_pay: SelfPay,
  drawn: List<ReportRow>,
  habits: List<Habit>,
  returned: List<Returned>,
  today: Today,
) {
  plan = self_pay.plan(terms)
  all = without_conflicts(without_overlaps(drawn))
  payments = with_refunds(payments_from(plan, habits, all), returned)
  expect refused_lines(all, today, payments)
    == lines_where(payments, at => is_too_much(payments[at], payments, today))
  expect_model_statements(
    plan,
    all,
    today,
    payments.filter(each => not is_too_much(each, payments, today)),
  )
}

// The office runs a statement every so often, and mails each refund that it shows. Late reports
// and corrections go on coming, so some of that money turns out to have been needed.
test "sending the refunds that are owed leaves none owed, and costs nobody a month" (
  terms: Terms,
  self_pay: SelfPay,
  drawn: List<ReportRow>,
  habits: List<Habit>,
) {
  plan = self_pay.plan(terms)
  all = without_conflicts(without_overlaps(drawn.map(report => ReportRow { ..report, name: :ann })))
  var payments = payments_from(plan, habits.map(habit => Habit { ..habit, name: :ann }), all)
  for today in 100..=600 by 100 {
    before = run(plan, all, today, payments)
    payments.append(refunds_owed(plan, all, today, payments))
    expect refunds_owed(plan, all, today, payments).is_empty()
    expect run(plan, all, today, payments)
        .map(worker => worker.coverage.entries.map(entry => entry.account))
      == before.map(worker => worker.coverage.entries.map(entry => entry.account))
  }

  expect_model_statements(plan, all, 600, payments)
}

// Returns a row for each refund that the program says is owed to ann, as if it were sent today.
fn refunds_owed(
  plan: Plan,
  all: [ReportRow],
  today: Int,
  payments: [PaymentRow],
) -> List<PaymentRow> {
  filed = read(plan, all, today, payments).payments
  fund.payers(plan, run(plan, all, today, payments), filed, day(today))
    .flat_map(payer => payer.settlements.filter(settlement => settlement.refund > 0))
    .map(settlement => PaymentRow {
      name: :ann,
      month: settlement.month - months.of(first_day),
      cents: -settlement.refund.units,
      received: today,
      is_excused: false,
    })
}

test "both statements match the model when reports, payments and refunds share their days" (
  terms: Terms,
  limit: Small,
  drawn: [Dealings; 11],
) {
  plan = SelfPay { rate: :usual, limit, due_day: 10 }.plan(terms)
  (all, payments) = mailed(plan, drawn)
  expect_model_statements(plan, all, 600, payments)
}

// Whether a cell such as "2028-01 to 2028-03, 2028-07" has this month.
fn lists_month(cell: Str, month: Str) -> Bool {
  cell.split_text(", ").any(span => {
    (first, last) = span.cut_text(" to ")
    first <= month <= (last else first)
  })
}

// This knows nothing of steps or their order. It compares the program's own accounts overnight.
test "a month that has begun and is lost overnight is listed for that day, whatever took it" (
  terms: Terms,
  limit: Small,
  drawn: [Dealings; 11],
) {
  plan = SelfPay { rate: :usual, limit, due_day: 10 }.plan(terms)
  (all, payments) = mailed(plan, drawn)
  inputs = read(plan, all, 600, payments)
  final = request.answer(inputs, none)
  for today in 2 * mail_days..=600 by mail_days {
    [before] =
      fund.workers(plan, inputs.reports, inputs.payments, day(today - 1)) else panic("it's ann")
    [after] = fund.workers(plan, inputs.reports, inputs.payments, day(today)) else panic("it's ann")
    lost_cells = final.lines()
      .filter(line => line.starts_with("ann     {day(today)}"))
      .map(line => line.split_text("  ").last() else panic("it has cells"))
    for month in before.coverage.covered_months() {
      if month <= months.of(day(today)) and not after.coverage.covered_months().has(month) {
        expect lost_cells.any(cell => lists_month(cell.trim(), months.name(month)))
      }
    }
  }
}
