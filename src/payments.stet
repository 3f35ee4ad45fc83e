// What a worker pays for missing hours, or is sent back.
import time
import ./months { Month }
import ./plan { Dollars }

pub type SignedAmount = Dollars where it != 0, "must be above 0, or below 0 for a refund"

// `month` is the month to be covered. An amount below 0 is a refund, sent on the day `received`.
pub data Payment { month: Month, amount: SignedAmount, received: time.Date, is_excused: Bool }

pub fn Payment.is_refund(self) -> Bool { @amount < 0 }

pub fn received_by(payments: [Payment], day: time.Date) -> List<Payment> {
  payments.filter(payment => payment.received <= day)
}
