// Compares the program with the model, on generated reports, payments and refunds.
import ../fund
import ../months
import ../request
import ./generators {
  Dealings, Habit, Returned, SelfPay, Terms, Today, mail_days, mailed, payments_from, with_refunds,
  without_conflicts, without_overlaps,
}
import ./harness {
  expect_model_statements, lines_where, lists_month, read, refunds_owed, refused_lines, run,
}
import ./rows { PaymentRow, ReportRow, Small, day, month_name }
import ./rules { bill, is_too_much, monthly_hours }

test "with payments, both statements match the model" (
  terms: Terms,
  self_pay: SelfPay,
  drawn: List<ReportRow>,
  habits: List<Habit>,
  today: Today,
) {
  plan = self_pay.plan(terms)
  all = without_conflicts(without_overlaps(drawn))
  expect_model_statements(plan, all, today, payments_from(plan, habits, all))
}

// Each round pays the bill that the last one left, so these payments often just meet a price.
test "a worker who pays each bill on its due day is covered, but not for a cent less" (
  terms: Terms,
  self_pay: SelfPay,
  drawn: List<ReportRow>,
  returned: List<Returned>,
) {
  plan = self_pay.plan(terms)
  all = without_conflicts(without_overlaps(drawn.map(report => ReportRow { ..report, name: :ann })))
  var payments = List<PaymentRow>(), today = 0
  while today < 600 {
    known = all.filter(report => report.received() <= today)
    owed = bill(plan, :ann, monthly_hours(known, today), payments, today) else {
      today += 15
      continue
    }

    for cents in max(owed.cents - 1, 1)..=owed.cents {
      [worker] = run(plan, known, owed.received, payments + [PaymentRow { ..owed, cents }])
        else panic("it's ann")
      expect worker.coverage.covered_months().map(months.name).has(month_name(owed.month))
        == (cents == owed.cents)
    }

    // Half of the first bill leaves a bill for the rest.
    if payments.is_empty() {
      expect_model_statements(plan, all, owed.received, [
        PaymentRow { ..owed, cents: owed.cents.ceil_div(2) },
      ])
    }

    payments.push(owed)
    today = owed.received
  }

  // By now, late reports and corrections have repriced some of those months.
  expect_model_statements(plan, all, 600, payments)

  // With so little to spare, it matters which money a refund came out of.
  rows = with_refunds(payments, returned)
  expect_model_statements(plan, all, 600, rows.filter(each => not is_too_much(each, rows, 600)))
}

test "with the same payments, late reports end with the same accounts as ones on time" (
  terms: Terms,
  self_pay: SelfPay,
  drawn: List<ReportRow>,
  habits: List<Habit>,
) {
  plan = self_pay.plan(terms)
  late = without_conflicts(without_overlaps(drawn))
  on_time = late.reversed().map(report => ReportRow { ..report, delay: 0 })
  payments = payments_from(plan, habits, late)
  expect run(plan, late, 600, payments).map(worker => (worker.name, worker.coverage.entries))
    == run(plan, on_time, 600, payments.reversed())
      .map(worker => (worker.name, worker.coverage.entries))
}

test "with refunds, both statements match the model, unless more was sent back than paid" (
  terms: Terms,
  self_pay: SelfPay,
  drawn: List<ReportRow>,
  habits: List<Habit>,
  returned: List<Returned>,
  today: Today,
) {
  plan = self_pay.plan(terms)
  all = without_conflicts(without_overlaps(drawn))
  payments = with_refunds(payments_from(plan, habits, all), returned)
  expect refused_lines(all, today, payments)
    == lines_where(payments, at => is_too_much(payments[at], payments, today))
  expect_model_statements(
    plan,
    all,
    today,
    payments.filter(each => not is_too_much(each, payments, today)),
  )
}

// The office runs a statement every so often, and mails each refund that it shows. Late reports
// and corrections go on coming, so some of that money turns out to have been needed.
test "sending the refunds that are owed leaves none owed, and costs nobody a month" (
  terms: Terms,
  self_pay: SelfPay,
  drawn: List<ReportRow>,
  habits: List<Habit>,
) {
  plan = self_pay.plan(terms)
  all = without_conflicts(without_overlaps(drawn.map(report => ReportRow { ..report, name: :ann })))
  var payments = payments_from(plan, habits.map(habit => Habit { ..habit, name: :ann }), all)
  for today in 100..=600 by 100 {
    before = run(plan, all, today, payments)
    payments.append(refunds_owed(plan, all, today, payments))
    expect refunds_owed(plan, all, today, payments).is_empty()
    expect run(plan, all, today, payments)
        .map(worker => worker.coverage.entries.map(entry => entry.account))
      == before.map(worker => worker.coverage.entries.map(entry => entry.account))
  }

  expect_model_statements(plan, all, 600, payments)
}

test "both statements match the model when reports, payments and refunds share their days" (
  terms: Terms,
  limit: Small,
  drawn: [Dealings; 11],
) {
  plan = SelfPay { rate: :usual, limit, due_day: 10 }.plan(terms)
  (all, payments) = mailed(plan, drawn)
  expect_model_statements(plan, all, 600, payments)
}

// This knows nothing of steps or their order. It compares the program's own accounts overnight.
test "a month that has begun and is lost overnight is listed for that day, whatever took it" (
  terms: Terms,
  limit: Small,
  drawn: [Dealings; 11],
) {
  plan = SelfPay { rate: :usual, limit, due_day: 10 }.plan(terms)
  (all, payments) = mailed(plan, drawn)
  inputs = read(plan, all, 600, payments)
  final = request.answer(inputs, none)
  for today in 2 * mail_days..=600 by mail_days {
    [before] =
      fund.workers(plan, inputs.reports, inputs.payments, day(today - 1)) else panic("it's ann")
    [after] = fund.workers(plan, inputs.reports, inputs.payments, day(today)) else panic("it's ann")
    lost_cells = final.lines()
      .filter(line => line.starts_with("ann     {day(today)}"))
      .map(line => line.split_text("  ").last() else panic("it has cells"))
    for month in before.coverage.covered_months() {
      if month <= months.of(day(today)) and not after.coverage.covered_months().has(month) {
        expect lost_cells.any(cell => lists_month(cell.trim(), months.name(month)))
      }
    }
  }
}
