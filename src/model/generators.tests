// Turns drawn values into plans, reports and payments that the program accepts.
import ../plan { Dollars, DueDay, Hours, Plan }
import ./rows { Name, PaymentRow, ReportRow, Slot, Small, Tens, due_day, month_index }

pub type Today = Int where 0 <= it <= 600

pub data Terms {
  qualify: Small,
  wait: Small,
  cap: Small,
  reinstate: Small,
  window: Small,
  lag: Small,
}

pub fn Terms.plan(self) -> Plan {
  Plan {
    hours_per_month: 100,
    hours_to_qualify: Hours(100 + 50 * (@reinstate + @qualify)),
    waiting_months: @wait,
    savings_cap: Hours(100 + 100 * @cap),
    hours_to_reinstate: Hours(100 + 50 * @reinstate),
    reinstatement_months: @window,
    lag_months: @lag,
  }
}

pub table Rate | cents: Int {
  usual        | 975
  least        | 1
  whole        | 100
}

pub data SelfPay { rate: Rate, limit: Small, due_day: DueDay }

pub fn SelfPay.plan(self, terms: Terms) -> Plan {
  Plan {
    ..terms.plan(),
    self_pay_rate: Dollars.units(@rate.cents),
    self_pay_months: @limit + 1,
    self_pay_day: @due_day,
  }
}

// The program refuses periods that overlap, so a report that would takes the other one's dates.
pub fn without_overlaps(all: [ReportRow]) -> List<ReportRow> {
  var kept = List<ReportRow>()
  for report in all {
    first = kept.first_where(other => other.shares_a_day(report)) else report
    kept.push(ReportRow { ..report, slot: first.slot, length: first.length })
  }

  kept
}

// Or the employer withdraws the report later, so that the periods overlap only for a time.
// These have to leave revision 3 free for that.
pub fn with_overlaps_withdrawn(all: [ReportRow]) -> List<ReportRow> {
  var kept = List<ReportRow>(), withdrawals = List<ReportRow>()
  for report in all {
    if kept.all(other => other.is_about(report) or not other.shares_a_day(report)) {
      kept.push(report)
    } else {
      delay = min(report.delay + 4 * report.tens, 250)
      withdrawals.push(ReportRow { ..report, revision: 3, tens: 0, odd: 0, delay })
    }
  }

  all + withdrawals
}

// The program refuses two versions of one revision, so a repeat gets the hours of the first.
pub fn without_conflicts(all: [ReportRow]) -> List<ReportRow> {
  all.map(report => {
    first = all.first_where(other => other.is_about(report) and other.revision == report.revision)
      else panic("it's in the list")
    ReportRow { ..report, tens: first.tens, odd: first.odd }
  })
}

pub type FirstMonth = Int where 0 <= it <= 20
pub type Lateness = Int where -60 <= it <= 20

// A worker pays the same for several months in a row, so that they often reach the plan's limit.
pub data Habit {
  name: Name,
  first_month: FirstMonth,
  more_months: Slot,
  tens: Tens,
  lateness: Lateness,
  is_excused: Bool,
}

// The program refuses a payment from someone who is in no report.
pub fn payments_from(plan: Plan, habits: [Habit], all: [ReportRow]) -> List<PaymentRow> {
  habits.filter(habit => all.any(report => report.name == habit.name)).flat_map(habit => {
    List.filled_by(habit.more_months + 1, later => PaymentRow {
      name: habit.name,
      month: habit.first_month + later,
      cents: max(habit.tens * 1000, 1),
      received: due_day(plan, habit.first_month + later) + habit.lateness,
      is_excused: habit.is_excused,
    })
  })
}

pub type Quarters = Int where 1 <= it <= 4
pub type Wait = Int where -10 <= it <= 90

// The fund sends back part of a payment, and the worker may pay as much again.
pub data Returned {
  which: Size,
  quarters: Quarters,
  wait: Wait,
  repaid_after: Wait?,
  is_excused: Bool,
}

// One payment may be picked more than once, so these may send back more than was paid.
pub fn with_refunds(payments: [PaymentRow], drawn: [Returned]) -> List<PaymentRow> {
  if payments.is_empty() { return [] }

  var rows = List<PaymentRow>()
  for returned in drawn {
    payment = payments[returned.which % payments.size]
    cents = (payment.cents * returned.quarters).ceil_div(4)
    sent = payment.received + returned.wait
    rows.push(PaymentRow { ..payment, cents: -cents, received: sent, is_excused: false })
    if returned.repaid_after is some(days) {
      rows.push(PaymentRow {
        ..payment,
        cents,
        received: sent + days,
        is_excused: returned.is_excused,
      })
    }
  }

  rows + payments
}

// The office opens its mail every 40 days, so reports, payments and refunds often share a day.
pub const mail_days = 40

// What comes of one of ann's pay periods. Hours are in forties, and each wait is in mail days.
// She pays for the month that the period's first day pays for, and may be sent all of that back.
pub data Dealings {
  hours: Small,
  report_wait: Small,
  corrected_hours: Small,
  correction_wait: Small,
  payment_wait: Small,
  is_excused: Bool,
  is_refunded: Bool,
  refund_wait: Small,
}

fn mail_day(from: Int, wait: Int) -> Int { from.round_up(mail_days) + wait * mail_days }

fn mailed_report(slot: Slot, revision: Small, tens: Tens, wait: Small) -> ReportRow {
  report = ReportRow {
    name: :ann,
    slot,
    length: :touching,
    is_acme: true,
    revision,
    tens,
    odd: 0,
    delay: 0,
  }

  ReportRow { ..report, delay: mail_day(report.end(), wait) - report.end() }
}

// Her first period is a busy one, so that she's soon covered, and then often a little short.
pub fn mailed(plan: Plan, drawn: [Dealings; 11]) -> (List<ReportRow>, List<PaymentRow>) {
  var all: List<ReportRow> = [mailed_report(0, 0, 48, 0)], payments = List<PaymentRow>()
  for at, each in drawn {
    report = mailed_report(at + 1, 0, 4 * each.hours, each.report_wait)
    all.append([report, mailed_report(at + 1, 1, 4 * each.corrected_hours, each.correction_wait)])

    payment = PaymentRow {
      name: :ann,
      month: month_index(report.start()) + 1 + plan.lag_months,
      cents: 60 * Rate.usual.cents,
      received: mail_day(report.start(), 2 * each.payment_wait),
      is_excused: each.is_excused,
    }

    payments.push(payment)
    if each.is_refunded {
      received = mail_day(payment.received, each.refund_wait)
      payments.push(PaymentRow { ..payment, cents: -payment.cents, received, is_excused: false })
    }
  }

  (all, payments)
}
