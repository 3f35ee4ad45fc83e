// All that a worker has paid for each month, in time or not, and all that they've been sent back.
import time
import ./months { Month }
import ./payments { Payment, received_by }
import ./plan { Dollars }

pub spec fn paid_for(payments: [Payment], month: Int) -> Dollars {
  payments.sum(payment => if payment.month == month and not payment.is_refund() {
    Dollars(payment.amount)
  } else {
    0
  })
}

pub spec fn sent_for(payments: [Payment], month: Int) -> Dollars {
  payments.sum(payment => if payment.month == month and payment.is_refund() {
    -Dollars(payment.amount)
  } else {
    0
  })
}

pub spec fn sends_back_no_more_than_paid(payments: [Payment]) -> Bool {
  every month: Month { sent_for(payments, month) <= paid_for(payments, month) }
}

pub data Total { paid: Dollars = 0, sent: Dollars = 0 }

// Returns the total with this payment or refund too, or none if that's too large to count.
pub fn Total.with_row(self, row: Payment) -> Total? {
  if row.is_refund() {
    Total { ..self, sent: try @sent.checked_sub(row.amount) }
  } else {
    Total { ..self, paid: try @paid.checked_add(row.amount) }
  }
}

pub fn by_month(payments: [Payment]) -> Map<Month, Total> {
  claim every month: Month {
    total = result.get(month) else Total {}
    total.paid == paid_for(payments, month) and total.sent == sent_for(payments, month)
  }

  claim every payment in payments { result.has(payment.month) }
  claim every _, total in result {
    total.paid >= 0 and total.sent >= 0 and total.paid + total.sent > 0
  }

  var totals = Map<Month, Total>()
  for done, payment in payments {
    invariant every month: Month {
      total = totals.get(month) else Total {}
      total.paid == paid_for(payments[..done], month)
        and total.sent == sent_for(payments[..done], month)
    }

    edit total = totals.get_or_insert(payment.month, Total {})
    if payment.is_refund() { total.sent -= payment.amount } else { total.paid += payment.amount }
  }

  totals
}

// Nobody has been sent more for a month by this day than they had paid for it.
pub spec fn can_be_settled(by_worker: Map<Text, List<Payment>>, as_of: time.Date) -> Bool {
  every _, own in by_worker {
    sends_back_no_more_than_paid(own.filter(payment => payment.received <= as_of))
  }
}

// Returns each worker and month for which more had been sent back by the day than had been paid.
pub fn oversent(by_worker: Map<Text, List<Payment>>, as_of: time.Date) -> Set<(Text, Month)> {
  claim result.is_empty() == can_be_settled(by_worker, as_of)

  var found = Set<(Text, Month)>()
  for name, own in by_worker {
    invariant found.is_empty() == every other, rows in by_worker {
      _rest.has(other)
        or sends_back_no_more_than_paid(rows.filter(payment => payment.received <= as_of))
    }

    for month in oversent_months(received_by(own, as_of)) { found.add((name, month)) }
  }

  found
}

fn oversent_months(payments: [Payment]) -> List<Month> {
  claim result.is_empty() == sends_back_no_more_than_paid(payments)
  claim every month: Month {
    result.has(month) == (sent_for(payments, month) > paid_for(payments, month))
  }

  totals = by_month(payments)
  totals.keys().filter(month => totals[month].sent > totals[month].paid)
}
