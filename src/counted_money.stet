// How much of a worker's money counts toward buying each month. That's what they paid by the due
// day or with an excuse, less any of it that has been sent back.
import time
import ./months { Month }
import ./payments { Payment }
import ./plan { Dollars, Plan }
import ./totals { paid_for, sent_for }

// Whether this is money paid in, by the due day or with an excuse.
pub fn is_in_time(plan: Plan, row: Payment) -> Bool {
  claim if not row.is_refund() and not plan.is_by_due_day(row.month, row.received) {
    result == row.is_excused
  }

  not row.is_refund() and (row.is_excused or plan.is_by_due_day(row.month, row.received))
}

// The part of what was paid that came in time to buy the month.
pub spec fn paid_in_time(plan: Plan, payments: [Payment], month: Int) -> Dollars {
  payments.sum(payment => if payment.month == month and is_in_time(plan, payment) {
    Dollars(payment.amount)
  } else {
    0
  })
}

// Until a month's due day has passed, all that has been received for it is in time.
pub proof fn all_is_in_time(plan: Plan, payments: [Payment], month: Month, as_of: time.Date) {
  require plan.is_by_due_day(month, as_of), every payment in payments { payment.received <= as_of }

  claim paid_in_time(plan, payments, month) == paid_for(payments, month)
}

// A month's refunds up to this day, less its payments up to this day that came too late to count.
spec fn sent_beyond_late(plan: Plan, payments: [Payment], month: Int, day: time.Date) -> Dollars {
  payments.sum(row => if row.month == month and row.received <= day and not is_in_time(plan, row) {
    -Dollars(row.amount)
  } else {
    0
  })
}

// The same, whatever the day.
spec fn all_sent_beyond_late(plan: Plan, payments: [Payment], month: Int) -> Dollars {
  payments.sum(row => if row.month == month and not is_in_time(plan, row) {
    -Dollars(row.amount)
  } else {
    0
  })
}

// A refund comes first out of the late money that the fund had by its day. This is the rest, which
// came out of the money in time. Late money that comes afterward doesn't make up for it.
pub spec fn taken_back(plan: Plan, payments: [Payment], month: Int) -> Dollars {
  claim result >= 0
  claim every row in payments {
    if row.is_refund() {
      sent_beyond_late(plan, payments, month, row.received) <= result
    }
  }

  claim result == 0 or any row in payments {
    row.is_refund() and sent_beyond_late(plan, payments, month, row.received) == result
  }

  on_each_day = payments
    .filter(row => row.is_refund())
    .map(refund => sent_beyond_late(plan, payments, month, refund.received))
  highest_or_zero(on_each_day)
}

spec fn highest_or_zero(amounts: [Dollars]) -> Dollars {
  claim result >= 0 and every amount in amounts { amount <= result }
  claim result == 0 or any amount in amounts { amount == result }

  last = amounts.last() else return 0
  max(highest_or_zero(amounts[..amounts.size - 1]), last)
}

// The money that counts toward buying the month.
pub spec fn counted_for(plan: Plan, payments: [Payment], month: Int) -> Dollars {
  paid_in_time(plan, payments, month) - taken_back(plan, payments, month)
}

// The money that counts toward each of some months of coverage, as payments and refunds come in.
pub type Tally {
  pub readonly plan: Plan,
  pub readonly first_month: Month,
  pub readonly counted: List<Dollars>,
  late: List<Dollars>,  // the late money that hasn't been sent back yet
}
  claim @late.size == @counted.size

pub fn Tally.new(plan: Plan, first_month: Month, count: Int) -> Tally {
  require count >= 0

  nothing = List.filled(count, Dollars(0))
  Tally { plan, first_month, counted: nothing, late: nothing }
}

// Rows have to be added by their days, with a day's refunds last. Other months' are passed over.
pub fn Tally.add(edit self, row: Payment) {
  at = row.month - @first_month
  if at < 0 or at >= @counted.size { return }

  if is_in_time(@plan, row) {
    @counted[at] += row.amount
    return
  }

  @late[at] += row.amount
  if @late[at] < 0 {
    @counted[at] += @late[at]
    @late[at] = 0
  }
}

spec fn Tally.is_of(self, rows: [Payment]) -> Bool {
  every at in 0..@counted.size {
    month = @first_month + at
    @counted[at] == counted_for(@plan, rows, month)
      and @late[at] == taken_back(@plan, rows, month) - all_sent_beyond_late(@plan, rows, month)
      and @late[at] >= 0
  }
}

// Returns the money that counts for each of `count` months of coverage.
pub fn counted_by_month(
  plan: Plan,
  payments: [Payment],
  first_month: Month,
  count: Int,
) -> List<Dollars> {
  require count >= 0

  claim result.size == count
  claim every at, counted in result { counted == counted_for(plan, payments, first_month + at) }

  // A late payment may be sent back on the day that it came, so a day's refunds go last.
  in_order = payments.sorted_by(row => (row.received, row.is_refund()))
  var tally = Tally.new(plan, first_month, count)
  for done, row in in_order {
    invariant tally.plan == plan
      and tally.first_month == first_month
      and tally.counted.size == count
    invariant tally.is_of(in_order[..done])

    prove in_order[..done + 1] == in_order[..done] + [row]
    prove every earlier in in_order[..done] { may_follow(row, earlier) }
    prove every month: Int {
      taken_back(plan, in_order[..done + 1], month) == max(
        taken_back(plan, in_order[..done], month),
        all_sent_beyond_late(plan, in_order[..done + 1], month),
      )
    } by {
      one_more_row(plan, in_order[..done], row, in_order[..done + 1], month)
    }

    tally.add(row)
  }

  prove every month: Int {
    taken_back(plan, in_order, month) == taken_back(plan, payments, month)
  } by {
    only_refunds_and_late_money_matter(plan, in_order, payments, month)
  }

  tally.counted
}

// Rows go by their days, and a day's refunds come after its payments.
spec fn may_follow(row: Payment, earlier: Payment) -> Bool {
  earlier.received < row.received
    or (earlier.received == row.received and (row.is_refund() or not earlier.is_refund()))
}

proof fn one_more_row(plan: Plan, payments: [Payment], row: Payment, after: [Payment], month: Int) {
  require after == payments + [row], every earlier in payments { may_follow(row, earlier) }

  claim taken_back(plan, after, month)
    == max(taken_back(plan, payments, month), all_sent_beyond_late(plan, after, month))

  late_money_covers_the_rest(plan, payments, month)
  prove sent_beyond_late(plan, after, month, row.received)
    == all_sent_beyond_late(plan, after, month)
  prove every day: time.Date {
    if day < row.received {
      sent_beyond_late(plan, after, month, day) == sent_beyond_late(plan, payments, month, day)
    }
  }

  prove taken_back(plan, after, month) >= taken_back(plan, payments, month)
}

proof fn late_money_covers_the_rest(plan: Plan, payments: [Payment], month: Int) {
  claim all_sent_beyond_late(plan, payments, month) <= taken_back(plan, payments, month)

  // After the last refund's day, only late payments can come, and those lower the sum.
  if payments.filter(row => row.is_refund()).map(row => row.received).max() is some(day) {
    prove every row in payments {
      if row.is_refund() { row.received <= day }
    }
  }
}

pub proof fn only_refunds_and_late_money_matter(
  plan: Plan,
  one: [Payment],
  other: [Payment],
  month: Int,
) {
  require is_permutation(
    one.filter(row => not is_in_time(plan, row)),
    other.filter(row => not is_in_time(plan, row)),
  )

  claim taken_back(plan, one, month) == taken_back(plan, other, month)

  spec ones = one.filter(row => not is_in_time(plan, row))
  prove every day: time.Date {
    sent_beyond_late(plan, one, month, day) == sent_beyond_late(plan, other, month, day)
  } by {
    prove sent_beyond_late(plan, one, month, day) == sent_beyond_late(plan, ones, month, day)
  }

  prove every row in one {
    if row.is_refund() { other.has(row) }
  }
}

// No month is bought with money that came too late, or with money that the fund no longer has.
pub proof fn only_kept_money_counts(plan: Plan, payments: [Payment], month: Int) {
  claim counted_for(plan, payments, month) <= paid_in_time(plan, payments, month)
  claim counted_for(plan, payments, month) <= paid_for(payments, month) - sent_for(payments, month)

  // With no refund for the month, all the money in time counts.
  claim counted_for(plan, payments, month)
    >= paid_in_time(plan, payments, month) - sent_for(payments, month)

  late_money_covers_the_rest(plan, payments, month)

  // The money in time and the late money, less the refunds, are all that the fund still has.
  prove paid_in_time(plan, payments, month) - all_sent_beyond_late(plan, payments, month)
    == paid_for(payments, month) - sent_for(payments, month)
}

// A refund that's the latest row leaves all the money that counted, or else all that the fund still
// has. So sending back what a month didn't use never leaves too little for its price.
pub proof fn refund_takes_spare_money_first(
  plan: Plan,
  payments: [Payment],
  refund: Payment,
  after: [Payment],
) {
  require after == payments + [refund], refund.is_refund()
  require every earlier in payments { earlier.received <= refund.received }

  spec month = refund.month
  claim counted_for(plan, after, month)
    == min(counted_for(plan, payments, month), paid_for(after, month) - sent_for(after, month))

  one_more_row(plan, payments, refund, after, month)
  prove paid_in_time(plan, after, month) == paid_in_time(plan, payments, month)
}

// A payment that comes after the due day, and after every refund, counts in full if it's excused,
// and otherwise not at all.
pub proof fn only_an_excuse_counts_after_the_due_day(
  plan: Plan,
  payments: [Payment],
  row: Payment,
  after: [Payment],
) {
  require after == payments + [row], row.amount > 0, not plan.is_by_due_day(row.month, row.received)
  require every earlier in payments { earlier.amount > 0 or earlier.received < row.received }

  claim counted_for(plan, after, row.month)
    == counted_for(plan, payments, row.month) + if row.is_excused { Dollars(row.amount) } else { 0 }

  if row.is_excused {
    only_refunds_and_late_money_matter(plan, after, payments, row.month)
  } else {
    late_money_replaces_nothing(plan, payments, row, after, row.month)
  }
}

// A late payment that comes after every refund doesn't make up for any of them.
pub proof fn late_money_replaces_nothing(
  plan: Plan,
  payments: [Payment],
  late: Payment,
  after: [Payment],
  month: Int,
) {
  require after == payments + [late], not late.is_refund(), not is_in_time(plan, late)
  require every earlier in payments { not earlier.is_refund() or earlier.received < late.received }

  claim counted_for(plan, after, month) == counted_for(plan, payments, month)

  prove every day: time.Date {
    if day < late.received {
      sent_beyond_late(plan, after, month, day) == sent_beyond_late(plan, payments, month, day)
    }
  }
}
