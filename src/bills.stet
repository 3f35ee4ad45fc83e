// What a worker can still pay to keep their coverage.
import time
import ./coverage { Coverage }
import ./ledger
import ./months { Month }
import ./payments { Payment }
import ./plan { Dollars, DueDay, Hours }

// `month` is the month to be covered, and the bill is due in it.
pub data Bill { month: Month, hours: Hours, to_pay: Dollars, due_day: DueDay }

// The month can be bought but isn't, its month of work is over, and its due day hasn't passed.
spec fn is_billable(coverage: Coverage, month: Int, as_of: time.Date) -> Bool {
  coverage.can_buy(month)
    and not coverage.has_paid_for(month)
    and month - 1 - coverage.plan.lag_months < months.of(as_of)
    and payments.is_by_due_day(coverage.plan, month, as_of)
}

// Returns the bill for the first month that can have one.
pub fn of(coverage: Coverage, as_of: time.Date) -> Bill? {
  claim every month: Month {
    if is_billable(coverage, month, as_of) { result is some(bill) and bill.month <= month }
  }

  claim if result is some(bill) {
    is_billable(coverage, bill.month, as_of)
      and coverage.plan.self_pay_day == bill.due_day
      and bill.hours == coverage.missing_for(bill.month)
      and bill.to_pay > 0
      and coverage.price_of(bill.month) is some(price)
      and bill.to_pay == price - payments.paid_in_time(coverage.plan, coverage.payments, bill.month)
  }

  due_day = try coverage.plan.self_pay_day
  for at, entry in coverage.entries {
    invariant every month: Month {
      if is_billable(coverage, month, as_of) { coverage.payer_of(month) >= at }
    }

    month = coverage.month_paid(at)
    price = coverage.price_of(month) else continue
    if entry.bought == 0
        and coverage.work_month(at) < months.of(as_of)
        and payments.is_by_due_day(coverage.plan, month, as_of) {
      return Bill { month, hours: coverage.short_by(at), to_pay: price - entry.paid, due_day }
    }
  }

  none
}

// A worker who is billed, and then makes these payments by the due day, is covered in that month
// exactly if they add up to the bill. The hours up to its month of work have to stay as they were.
pub proof fn bill_is_exact(told: Coverage, as_of: time.Date, later: Coverage, more: [Payment]) {
  require told.plan == later.plan, told.sheet.first_month == later.sheet.first_month
  require is_permutation(later.payments, told.payments + more)

  claim if of(told, as_of) is some(bill)
      and told.payer_of(bill.month) < later.entries.size
      and (every at in 0..=told.payer_of(bill.month) {
        told.sheet.hours[at] == later.sheet.hours[at]
      })
      and (every payment in more {
        payment.month == bill.month
          and payments.is_by_due_day(told.plan, bill.month, payment.received)
      }) {
    later.has_paid_for(bill.month) == (more.sum(payment => Dollars(payment.amount)) >= bill.to_pay)
  }
}
