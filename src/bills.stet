// What a worker can still pay to keep their coverage.
import time
import ./bank
import ./counted_money { is_in_time, paid_in_time, taken_back }
import ./coverage { Coverage }
import ./ledger
import ./months { Month }
import ./payments { Payment }
import ./plan { Dollars, DueDay, Hours }
import ./totals { paid_for }

// `month` is the month to be covered, and the bill is due in it.
pub data Bill { month: Month, hours: Hours, to_pay: Dollars, due_day: DueDay }

// The month can be bought but isn't, its month of work is over, and its due day hasn't passed.
spec fn is_billable(coverage: Coverage, month: Int, as_of: time.Date) -> Bool {
  coverage.can_buy(month)
    and not coverage.has_paid_for(month)
    and month - 1 - coverage.plan.lag_months < months.of(as_of)
    and coverage.plan.is_by_due_day(month, as_of)
}

// A bill is for the missing hours, and asks for their price less what's been paid and not sent
// back.
pub spec fn Bill.is_right(self, coverage: Coverage, as_of: time.Date) -> Bool {
  counted = counted_money.counted_for(coverage.plan, coverage.payments, @month)
  is_billable(coverage, @month, as_of)
    and coverage.plan.self_pay_day == @due_day
    and @hours == coverage.missing_for(@month)
    and @to_pay > 0
    and bank.is_price_of(coverage.plan, counted + @to_pay, @hours)
}

// Returns the bill for the first month that can have one.
pub fn of(coverage: Coverage, as_of: time.Date) -> Bill? {
  claim every month: Month {
    if is_billable(coverage, month, as_of) { result is some(bill) and bill.month <= month }
  }

  claim if result is some(bill) { bill.is_right(coverage, as_of) }

  due_day = try coverage.plan.self_pay_day
  for at, entry in coverage.entries {
    month = coverage.month_paid(at)
    price = coverage.price_of(month) else continue
    if entry.bought == 0
        and coverage.work_month(at) < months.of(as_of)
        and coverage.plan.is_by_due_day(month, as_of) {
      return Bill { month, hours: coverage.short_by(at), to_pay: price - entry.counted, due_day }
    }
  }

  none
}

// A worker who is billed, and then makes these payments by the due day, is covered in that month
// exactly if they add up to the bill. The hours up to its month of work have to stay as they were.
pub proof fn bill_is_exact(
  told: Coverage,
  as_of: time.Date,
  bill: Bill,
  later: Coverage,
  more: [Payment],
) {
  require bill.is_right(told, as_of)
  require told.plan == later.plan, told.sheet.first_month == later.sheet.first_month
  require told.entries.size <= later.entries.size
  require every at, worked in told.sheet.hours {
    at > told.position_for(bill.month) or worked == later.sheet.hours[at]
  }

  require is_permutation(later.payments, told.payments + more)
  require every payment in more {
    payment.month == bill.month
      and not payment.is_refund()
      and told.plan.is_by_due_day(bill.month, payment.received)
  }

  claim later.has_paid_for(bill.month) == (paid_for(more, bill.month) >= bill.to_pay)

  spec plan = told.plan
  spec at = told.position_for(bill.month)
  prove every month: Int {
    paid_in_time(plan, later.payments, month)
      == paid_in_time(plan, told.payments, month)
        + if month == bill.month { paid_for(more, month) } else { 0 }
  } by {
    prove paid_in_time(plan, later.payments, month)
      == paid_in_time(plan, told.payments + more, month)
    prove paid_in_time(plan, more, month)
      == if month == bill.month { paid_for(more, month) } else { 0 }
  }

  prove every month: Int {
    taken_back(plan, later.payments, month) == taken_back(plan, told.payments, month)
  } by {
    prove more.filter(row => not is_in_time(plan, row)) == []
    prove (told.payments + more).filter(row => not is_in_time(plan, row))
      == told.payments.filter(row => not is_in_time(plan, row))
    counted_money.only_refunds_and_late_money_matter(plan, later.payments, told.payments, month)
  }

  ledger.hours_decide_entries(plan, told.entries, later.entries, at)
  prove ledger.opening_account(told.entries, at) == ledger.opening_account(later.entries, at)
  prove later.entries[at].counted == told.entries[at].counted + paid_for(more, bill.month)
  prove later.has_paid_for(bill.month)
    == bank.pays_for(plan, later.entries[at].counted, told.missing_for(bill.month))
  prove bank.is_price_of(plan, bill.to_pay + told.entries[at].counted, told.missing_for(bill.month))
}
