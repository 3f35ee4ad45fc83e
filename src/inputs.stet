// All that a statement is worked out from, once no row has been refused.
import time
import ./csv_file { Source }
import ./fund
import ./intake { Arrival, Refused }
import ./payment_intake
import ./payments { Payment }
import ./plan { Plan }
import ./totals

// Both maps go by the worker's name, and have the rows dated after `as_of` too.
pub type Inputs {
  pub readonly plan: Plan,
  pub readonly as_of: time.Date,
  pub readonly reports: Map<Text, List<Arrival>>,
  pub readonly payments: Map<Text, List<Payment>>,  // every row of that file, so refunds too
}
  claim fund.is_unambiguous(@reports)
  claim every name, _ in @payments { @reports.has(name) }
  claim totals.can_be_settled(@payments, @as_of)

pub fn Inputs.read(
  plan: Plan,
  as_of: time.Date,
  report_files: [Source],
  payment_file: Source?,
) -> Inputs {
  claim if succeeds { result.plan == plan and result.as_of == as_of }
  claim if succeeds {
    last intake.read returned filed and identical(filed, result.reports)
  }

  claim if succeeds {
    if payment_file is none {
      result.payments.is_empty()
    } else {
      last payment_intake.read returned filed and identical(filed, result.payments)
    }
  }

  // Bad reports don't hide bad payments, though the payments' names can't be judged without them.
  reports = intake.read(report_files) catch Refused(refused) {
    others = payment_file.map(payment_intake.problems_in) else []
    fail Refused { problems: refused.problems + others }
  }

  file = payment_file else return Inputs { plan, as_of, reports, payments: Map() }
  payments = payment_intake.read(file, reports, as_of)
  Inputs { plan, as_of, reports, payments }
}
