// What became of the money that a worker paid for each month.
import time
import ./bank
import ./counted_money
import ./coverage { Coverage }
import ./months { Month }
import ./payments { Payment }
import ./plan { Dollars, Plan }
import ./totals { Total, paid_for, sends_back_no_more_than_paid, sent_for }

pub type Settlement {
  pub readonly month: Month,
  pub readonly price: Dollars?,  // none if the month can't be bought
  pub readonly paid: Dollars,
  pub readonly used: Dollars,
  pub readonly held: Dollars,
  pub readonly refund: Dollars,  // what's still owed
  pub readonly sent: Dollars,
}
  // Every cent is used, held, owed back or sent back, and nobody is charged more than the price.
  claim @paid == @used + @held + @refund + @sent
  claim @used >= 0 and @held >= 0 and @refund >= 0 and @sent >= 0
  claim @used == 0 or @price == @used

// Money is used just if it bought the month. What's left is held through the due day, and then
// owed.
pub spec fn Settlement.is_right(self, plan: Plan, account: Coverage?, as_of: time.Date) -> Bool {
  (if plan.is_by_due_day(@month, as_of) { @refund == 0 } else { @held == 0 })
    and if account is some(coverage) and coverage.can_buy(@month) {
      @price is some(price)
        and bank.is_price_of(plan, price, coverage.missing_for(@month))
        and (@used > 0) == coverage.has_paid_for(@month)
    } else {
      @price is none
    }
}

// There's one settlement for each month with a payment, in order, and it has that month's money.
pub spec fn are_right(
  all: [Settlement],
  plan: Plan,
  account: Coverage?,
  payments: [Payment],
  as_of: time.Date,
) -> Bool {
  (every each in all {
    each.paid == paid_for(payments, each.month)
      and each.sent == sent_for(payments, each.month)
      and each.paid > 0
      and each.is_right(plan, account, as_of)
  })
    and (every payment in payments {
      any each in all { each.month == payment.month }
    })
    and every at in 1..all.size { all[at - 1].month < all[at].month }
}

// A worker who has had no report yet has no account.
pub fn of(
  plan: Plan,
  account: Coverage?,
  payments: [Payment],
  as_of: time.Date,
) -> List<Settlement> {
  proved require account is not some(coverage)
    or (coverage.plan == plan and coverage.payments == payments)
  proved require sends_back_no_more_than_paid(payments)

  claim are_right(result, plan, account, payments, as_of)

  by_month = totals.by_month(payments)
  prove every month, total in by_month {
    total.paid == paid_for(payments, month)
      and total.sent == sent_for(payments, month)
      and total.sent <= total.paid
      and total.paid > 0
  }

  in_order = by_month.keys().sorted()
  all = in_order.map(month => settle(plan, account, month, by_month[month], as_of))
  prove every at, each in all { each.month == in_order[at] }
  prove every each in all {
    each.paid == paid_for(payments, each.month)
      and each.sent == sent_for(payments, each.month)
      and each.paid > 0
  }

  prove every each in all { each.is_right(plan, account, as_of) }
  prove every payment in payments { in_order.has(payment.month) }
  prove every payment in payments {
    any each in all { each.month == payment.month }
  }

  prove every at in 1..all.size { all[at - 1].month < all[at].month }
  all
}

fn settle(
  plan: Plan,
  account: Coverage?,
  month: Month,
  total: Total,
  as_of: time.Date,
) -> Settlement {
  proved require 0 <= total.sent <= total.paid
  proved require account is not some(coverage)
    or (coverage.plan == plan
      and total.paid == paid_for(coverage.payments, month)
      and total.sent == sent_for(coverage.payments, month))

  claim result.month == month and result.paid == total.paid and result.sent == total.sent
  claim result.is_right(plan, account, as_of)

  Total { paid, sent } = total
  var price: Dollars? = none, used = Dollars(0)
  if account is some(coverage) and coverage.price_of(month) is some(asked) {
    price = asked

    // The money that bought the month is part of what was paid for it and not sent back.
    prove if coverage.has_paid_for(month) { asked <= paid - sent } by {
      counted_money.only_kept_money_counts(plan, coverage.payments, month)
      spec entry = coverage.entries[coverage.position_for(month)]
      prove bank.pays_for(plan, entry.counted, coverage.missing_for(month))
    }

    if coverage.has_bought(month) { used = asked }
  }

  left = paid - sent - used
  held: Dollars = if plan.is_by_due_day(month, as_of) { left } else { 0 }
  Settlement { month, price, paid, used, held, refund: left - held, sent }
}
