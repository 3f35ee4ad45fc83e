// The rows that the model expects in a statement, with " | " between their cells. Like the rules,
// this calls none of the program's code.
import ../plan { Plan }
import ./rows { Name, PaymentRow, ReportRow, amount, day, due_day, month_index, month_name }
import ./rules {
  Outcome, before_reports, begun_months, bill, counted_on, covered_months, outcomes, short_by,
  shortfall,
}

pub fn row(cells: [Text]) -> Text { cells.join(" | ") }

fn month_list(months: [Int]) -> Text {
  firsts = months.filter(month => not months.has(month - 1))
  lasts = months.filter(month => not months.has(month + 1))
  var runs = List<Text>()
  for at, first in firsts {
    ending = if lasts[at] == first { "" } else { " to {month_name(lasts[at])}" }
    runs.push("{month_name(first)}{ending}")
  }

  if runs.is_empty() { "none" } else { runs.join(", ") }
}

fn spent_cells(plan: Plan, all: [Outcome]) -> Text {
  spent = amount(all.sum(outcome => outcome.spent))
  if plan.self_pay_rate is none { return spent }
  row([spent, amount(all.sum(outcome => outcome.bought))])
}

pub fn summary_row(plan: Plan, name: Name, hours: [Int], payments: [PaymentRow]) -> Text {
  all = outcomes(plan, hours, payments)
  this_month = hours.size - 1
  needy_month = shortfall(plan, hours, payments) else this_month
  row([
    name.name,
    all.get(this_month - 1 - plan.lag_months)?.standing else "qualifying",
    amount(hours.sum()),
    spent_cells(plan, all),
    amount(all[this_month].saved),
    amount(all.sum(outcome => outcome.forfeited)),
    "{amount(short_by(plan, hours, payments, needy_month))} in {month_name(needy_month)}",
    month_list(covered_months(plan, hours, payments)),
  ])
}

pub fn month_rows(
  plan: Plan,
  known: [ReportRow],
  hours: [Int],
  payments: [PaymentRow],
) -> List<Text> {
  var rows = List<Text>()
  for month, outcome in outcomes(plan, hours, payments) {
    if known.all(report => month < month_index(report.start())) { continue }
    rows.push(row([
      month_name(month),
      amount(hours[month]),
      spent_cells(plan, [outcome]),
      amount(outcome.forfeited),
      amount(outcome.saved),
      amount(short_by(plan, hours, payments, month)),
      month_name(month + 1 + plan.lag_months),
      outcome.standing,
    ]))
  }

  rows
}

pub fn warning_rows(plan: Plan, name: Name, hours: [Int], payments: [PaymentRow]) -> List<Text> {
  month = shortfall(plan, hours, payments) else return []
  month_lost = month_name(month + 1 + plan.lag_months)
  [row([name.name, amount(short_by(plan, hours, payments, month)), month_name(month), month_lost])]
}

pub fn with_caution(warnings: [Text]) -> List<Text> {
  if warnings.is_empty() { return [] }
  warnings
    + ["A pay period that crosses the month's start or end counts only in part, by calendar days."]
}

pub fn bill_rows(
  plan: Plan,
  name: Name,
  hours: [Int],
  payments: [PaymentRow],
  today: Int,
) -> List<Text> {
  owed = bill(plan, name, hours, payments, today) else return []
  missing = short_by(plan, hours, payments, owed.month - 1 - plan.lag_months)
  [
    row([
      name.name,
      month_name(owed.month),
      amount(missing),
      amount(owed.cents),
      "{day(owed.received)}",
    ]),
  ]
}

pub fn payment_rows(
  plan: Plan,
  name: Name,
  hours: [Int],
  payments: [PaymentRow],
  today: Int,
) -> List<Text> {
  all = outcomes(plan, hours, payments)
  Set.of(payments.map(each => each.month)).keys().sorted().map(month => {
    outcome = all.get(month - 1 - plan.lag_months)
    total = payments.filter(each => each.month == month and each.cents > 0).sum(each => each.cents)
    sent = payments.filter(each => each.month == month and each.cents < 0).sum(each => -each.cents)
    used = if outcome is some(it) and it.bought > 0 { it.price else panic("it had one") } else { 0 }
    left = total - used - sent
    rest = if today <= due_day(plan, month) { [left, 0] } else { [0, left] }
    price = outcome?.price.map(amount) else "none"
    row([
      name.name,
      month_name(month),
      price,
      amount(total),
      amount(used),
      row(rest.map(amount)),
      amount(sent),
    ])
  })
}

pub fn self_pay_sections(plan: Plan, bills: List<Text>, settled: List<Text>) -> List<List<Text>> {
  if plan.self_pay_rate is none { [] } else { [bills, settled] }
}

// Returns the worker's rows in the list of changes, and under Lost by payments and refunds.
pub fn history_rows(
  plan: Plan,
  name: Name,
  known: [ReportRow],
  payments: [PaymentRow],
) -> (List<Text>, List<Text>) {
  var changes = List<Text>(), losses = List<Text>(), counted = List<ReportRow>()
  for received in Set.of(known.map(ReportRow.received) + payments.map(each => each.received))
      .keys()
      .sorted() {
    day_before = counted
    counted = counted_on(received, known, day_before)
    at_start =
      begun_months(plan, day_before, payments.filter(each => each.received < received), received)
    before = begun_months(plan, day_before, before_reports(payments, received), received)
    after = begun_months(plan, counted, before_reports(payments, received), received)
    at_end =
      begun_months(plan, counted, payments.filter(each => each.received <= received), received)
    losses.append(loss_rows(name, received, "payment", at_start, before))
    losses.append(loss_rows(name, received, "refund", after, at_end))
    if before == after { continue }

    late = counted.filter(
      report => not day_before.has(report)
        and month_index(report.start()) + plan.lag_months < month_index(received)
    )
    changes.push(row([
      name.name,
      "{day(received)}",
      Set.of(late.map(report => report.employer())).keys().sorted().join(", "),
      month_list(after.filter(month => not before.has(month))),
      month_list(before.filter(month => not after.has(month))),
    ]))
  }

  (changes, losses)
}

fn loss_rows(name: Name, today: Int, cause: Text, before: [Int], after: [Int]) -> List<Text> {
  lost = before.filter(month => not after.has(month))
  if lost.is_empty() { [] } else { [row([name.name, "{day(today)}", cause, month_list(lost)])] }
}

pub fn unless_empty(rows: List<Text>) -> List<List<Text>> {
  if rows.is_empty() { [] } else { [rows] }
}

// Every row that isn't known by today is counted, in a section of its own.
pub fn ending(all: [ReportRow], payments: [PaymentRow], today: Int) -> List<List<Text>> {
  days = (all.map(ReportRow.received) + payments.map(each => each.received)).sorted()
  known_count = days.count(received => received <= today)
  if known_count == days.size { return [] }
  latest = days[days.size - 1]
  [["Rows left out: {days.size - known_count}, the latest received on {day(latest)}"]]
}
