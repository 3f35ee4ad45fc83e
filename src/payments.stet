// What a worker pays for missing hours, or is sent back.
import time
import ./months { Month }
import ./plan { Dollars }

pub type SignedAmount = Dollars where it != 0, "must be above 0, or below 0 for a refund"

// `month` is the month to be covered. An amount below 0 is a refund, sent on the day `received`.
pub data Payment { month: Month, amount: SignedAmount, received: time.Date, is_excused: Bool }

pub fn Payment.is_refund(self) -> Bool { @amount < 0 }

pub fn received_by(payments: [Payment], day: time.Date) -> List<Payment> {
  payments.filter(payment => payment.received <= day)
}

// Returns the day received of each of these payments that an account on this day leaves out.
pub fn left_out(payments: [Payment], as_of: time.Date) -> List<time.Date> {
  // Every payment is either taken into account or counted here.
  claim received_by(payments, as_of).size + result.size == payments.size
  claim every day: time.Date {
    result.has(day) == (day > as_of and any payment in payments { payment.received == day })
  }

  payments.filter(payment => payment.received > as_of).map(payment => payment.received)
}

// The same for every worker, including those who aren't listed yet.
pub fn all_left_out(paid: Map<Text, List<Payment>>, as_of: time.Date) -> List<time.Date> {
  claim result.size == paid.values().sum(own => own.count(payment => payment.received > as_of))
  claim every day: time.Date {
    result.has(day)
      == (day > as_of and any _, own in paid {
        any payment in own { payment.received == day }
      })
  }

  var days = List<time.Date>()
  for _, own in paid { days.append(left_out(own, as_of)) }
  days
}
