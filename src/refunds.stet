// Money that has been sent back can't also buy a month. This works out how much still counts.
import time
import ./months { Month }
import ./payments { Payment, in_time_by_month, paid_in_time }
import ./plan { Dollars, Plan }

// A month's refunds up to this day, less its payments up to this day that came too late to count.
spec fn sent_beyond_late(plan: Plan, payments: [Payment], month: Int, day: time.Date) -> Dollars {
  payments.sum(row => if row.month == month and row.received <= day and not row.is_in_time(plan) {
    -Dollars(row.amount)
  } else {
    0
  })
}

// A refund comes first out of the late money that the fund had by its day. This is the rest, which
// came out of the money in time. Late money that comes afterward doesn't make up for it.
pub spec fn taken_back(plan: Plan, payments: [Payment], month: Int) -> Dollars {
  on_each_day = payments
    .filter(row => row.is_refund())
    .map(refund => sent_beyond_late(plan, payments, month, refund.received))
  max(on_each_day.max() else 0, 0)
}

// The money that counts toward buying the month.
pub spec fn counted_for(plan: Plan, payments: [Payment], month: Int) -> Dollars {
  paid_in_time(plan, payments, month) - taken_back(plan, payments, month)
}

// Returns the money that counts for each of `count` months of coverage.
pub fn counted_by_month(
  plan: Plan,
  payments: [Payment],
  first_month: Month,
  count: Int,
) -> List<Dollars> {
  require count >= 0

  claim result.size == count
  claim every at, counted in result { counted == counted_for(plan, payments, first_month + at) }

  var counted = in_time_by_month(plan, payments, first_month, count)
  if not payments.any(row => row.is_refund()) { return counted }

  // A late payment may be sent back on the day that it came, so a day's refunds go last.
  in_order = payments
    .filter(row => not row.is_in_time(plan))
    .sorted_by(row => (row.received, row.is_refund()))
  var late = List.filled(count, Dollars(0))
  for row in in_order {
    at = row.month - first_month
    if at < 0 or at >= count { continue }

    late[at] += row.amount
    if late[at] < 0 {
      counted[at] += late[at]
      late[at] = 0
    }
  }

  counted
}
