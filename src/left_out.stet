// The reports, payments and refunds that a statement leaves out, since they're dated after its day.
import time
import ./fund { payments_by, reports_by }
import ./inputs { Inputs }

// Returns the day received of each of this worker's rows that's left out.
pub fn of_worker(inputs: Inputs, name: Text) -> List<time.Date> {
  require inputs.reports.has(name)

  // Every row is either taken into account or counted here.
  claim result.size == count_not_taken(inputs, name)
  claim every day: time.Date {
    result.has(day) == (day > inputs.as_of and has_row(inputs, name, day))
  }

  arrivals = inputs.reports[name].filter(arrival => arrival.received > inputs.as_of)
  payments = (inputs.payments.get(name) else []).filter(payment => payment.received > inputs.as_of)
  arrivals.map(arrival => arrival.received) + payments.map(payment => payment.received)
}

// The same for every worker, including those who aren't listed yet. All who paid are in a report.
pub fn of_fund(inputs: Inputs) -> List<time.Date> {
  claim result.size == inputs.reports.keys().sum(name => count_not_taken(inputs, name))
  claim every day: time.Date {
    result.has(day)
      == (day > inputs.as_of and any name, _ in inputs.reports { has_row(inputs, name, day) })
  }

  inputs.reports.keys().flat_map(name => of_worker(inputs, name))
}

// All of the worker's rows, less those that the accounts are built from.
spec fn count_not_taken(inputs: Inputs, name: Text) -> Int {
  arrivals = inputs.reports.get(name) else []
  arrivals.size
    + (inputs.payments.get(name) else []).size
    - reports_by(arrivals, inputs.as_of).size
    - payments_by(inputs.payments, name, inputs.as_of).size
}

spec fn has_row(inputs: Inputs, name: Text, day: time.Date) -> Bool {
  (inputs.reports.get(name) else []).any(arrival => arrival.received == day)
    or (inputs.payments.get(name) else []).any(payment => payment.received == day)
}
