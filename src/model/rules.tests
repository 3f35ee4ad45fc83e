// A slow model of README.md's rules. It counts days one at a time, keeps hours as whole hundredths,
// finds the hours needed by trying them, and calls none of the program's code.
import ../plan { Plan }
import ./rows { Name, PaymentRow, ReportRow, due_day, month_index }

// Returns the first copy of the highest revision of each report.
pub fn in_force(known: [ReportRow]) -> List<ReportRow> {
  var counted = List<ReportRow>()
  for report in known {
    is_replaced = known.any(other => other.is_about(report) and other.revision > report.revision)
    if not is_replaced and not counted.any(other => other.is_about(report)) { counted.push(report) }
  }

  counted
}

pub fn monthly_hours(known: [ReportRow], today: Int) -> List<Int> {
  var hours = List.filled(month_index(today) + 1, 0)
  for report in in_force(known) {
    // Each day adds its part to its month, in fractions of a hundredth.
    var parts = List.filled(hours.size, 0), left = report.hundredths()
    for number in report.start()..=report.end() {
      parts[month_index(number)] += report.hundredths()
    }

    for month, edit part in parts {
      hours[month] += part / report.length.days
      left -= part / report.length.days
      part %= report.length.days
    }

    // The odd hundredths go to the largest remainders, and in a tie to the earlier month.
    for _ in 0..left {
      month = parts.find(parts.max() else 0) else panic("there's a month")
      hours[month] += 1
      parts[month] = 0
    }
  }

  hours
}

// What one month of work led to.
pub data Outcome {
  standing: Text,
  spent: Int,
  bought: Int,
  saved: Int,
  forfeited: Int,
  price: Int?,
}

// Payments in time add to this, but at the end of a day it's never more than the fund still has.
fn cents_counted(plan: Plan, payments: [PaymentRow], month: Int) -> Int {
  own = payments.filter(each => each.month == month)
  var counted = 0
  for today in Set.of(own.map(each => each.received)).keys().sorted() {
    for each in own.filter(each => each.received == today and each.cents > 0) {
      if each.is_excused or today <= due_day(plan, month) { counted += each.cents }
    }

    counted = min(counted, own.filter(each => each.received <= today).sum(each => each.cents))
  }

  counted
}

// Whether this is a refund, by today, for a month that has had more sent back than paid.
pub fn is_too_much(row: PaymentRow, all: [PaymentRow], today: Int) -> Bool {
  known =
    all.filter(each => each.name == row.name and each.month == row.month and each.received <= today)
  row.cents < 0 and row.received <= today and known.sum(each => each.cents) < 0
}

pub fn outcomes(plan: Plan, hours: [Int], payments: [PaymentRow]) -> List<Outcome> {
  var all = List<Outcome>(), saved = 0, starts_in: Int? = none, last_paid: Int? = none
  for month, worked in hours {
    saved += worked
    var pays = false, forfeited = 0, bought = 0, price: Int? = none
    missing = plan.hours_per_month.units - saved
    if (plan.self_pay_rate, plan.self_pay_months) is (some(rate), some(limit))
        and last_paid == month - 1
        and missing > 0
        and all.last_items(limit).count(outcome => outcome.bought > 0) < limit {
      cents = (missing * rate.units + 99) / 100
      price = cents
      if cents_counted(plan, payments, month + 1 + plan.lag_months) >= cents { bought = missing }
    }

    if last_paid is some(last) {
      threshold = if last == month - 1 { plan.hours_per_month } else { plan.hours_to_reinstate }
      pays = saved >= threshold.units or bought > 0
      if not pays and month - last > plan.reinstatement_months {
        forfeited += saved - worked
        saved = worked
        starts_in = none
        last_paid = none
      }
    } else {
      if starts_in is none and saved >= plan.hours_to_qualify.units {
        starts_in = month + plan.waiting_months
      }

      pays = starts_in == month
    }

    spent = if pays { plan.hours_per_month.units - bought } else { 0 }
    saved -= spent
    if pays { last_paid = month }
    if saved > plan.savings_cap.units {
      forfeited += saved - plan.savings_cap.units
      saved = plan.savings_cap.units
    }

    standing = if pays {
      "covered"
    } else if last_paid is not none {
      "lapsed"
    } else if starts_in is not none {
      "waiting"
    } else {
      "qualifying"
    }

    all.push(Outcome { standing, spent, bought, saved, forfeited, price })
  }

  all
}

pub fn covered_months(plan: Plan, hours: [Int], payments: [PaymentRow]) -> List<Int> {
  var covered = List<Int>()
  for month, outcome in outcomes(plan, hours, payments) {
    if outcome.standing == "covered" { covered.push(month + 1 + plan.lag_months) }
  }

  covered
}

// The fewest hundredths that, added to this month, leave the worker covered or waiting.
// Unless the month was bought, that's without its payments.
pub fn short_by(plan: Plan, hours: [Int], payments: [PaymentRow], month: Int) -> Int {
  if outcomes(plan, hours, payments)[month].bought > 0 { return 0 }

  others = payments.filter(each => each.month != month + 1 + plan.lag_months)
  var low = 0, high = 100_000
  while low < high {
    middle = (low + high) / 2
    var more = copy hours[..month + 1]
    more[month] += middle
    standing = outcomes(plan, more, others)[month].standing
    if standing == "covered" or standing == "waiting" { high = middle } else { low = middle + 1 }
  }

  low
}

// The month of work that would first cost the worker a month that hasn't begun.
pub fn shortfall(plan: Plan, hours: [Int], payments: [PaymentRow]) -> Int? {
  covered = covered_months(plan, hours, payments)
  this_month = hours.size - 1
  last_covered = try covered.first_where(
    month => this_month <= month <= this_month + plan.lag_months and not covered.has(month + 1)
  )
  last_covered - plan.lag_months
}

// The bill that a worker has, as the payment that would settle it on its due day.
pub fn bill(
  plan: Plan,
  name: Name,
  hours: [Int],
  payments: [PaymentRow],
  today: Int,
) -> PaymentRow? {
  for worked_in, outcome in outcomes(plan, hours, payments)[..month_index(today)] {
    price = outcome.price else continue
    month = worked_in + 1 + plan.lag_months
    if outcome.bought > 0 or today > due_day(plan, month) { continue }

    cents = price - payments.filter(each => each.month == month).sum(each => each.cents)
    return PaymentRow { name, month, cents, received: due_day(plan, month), is_excused: false }
  }

  none
}

// The covered months that had begun by `today`, going by these reports, payments and refunds.
pub fn begun_months(
  plan: Plan,
  counted: [ReportRow],
  payments: [PaymentRow],
  today: Int,
) -> List<Int> {
  if counted.is_empty() { return [] }
  covered_months(plan, monthly_hours(counted, today), payments)
    .filter(month => month <= month_index(today))
}

// A day's reports come after its payments, and before its refunds.
pub fn before_reports(payments: [PaymentRow], today: Int) -> List<PaymentRow> {
  payments.filter(each => each.received < today or (each.received == today and each.cents > 0))
}

// The reports that count on a day. No two of those with hours share a day. A period that counted
// the day before keeps its place, and the others get theirs in order of their dates.
pub fn counted_on(today: Int, known: [ReportRow], day_before: [ReportRow]) -> List<ReportRow> {
  var counted = List<ReportRow>()
  current =
    in_force(known.filter(report => report.received() <= today).sorted_by(ReportRow.received))
  for report in current.sorted_by(report => {
    is_new = not day_before.any(other => other.is_about(report) and other.hundredths() > 0)
    (is_new, report.start(), report.end())
  }) {
    is_free = not counted.any(other => other.shares_a_day(report) and other.hundredths() > 0)
    if is_free or report.hundredths() == 0 { counted.push(report) }
  }

  counted
}
