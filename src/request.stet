// Puts together the statement that was asked for, from the accounts and the rows left out.
import unicode
import ./fund
import ./inputs { Inputs }
import ./intake { Refused }
import ./left_out
import ./statement

// Returns the statement of the worker who was named, or else of the whole fund.
pub fn answer(inputs: Inputs, asked_for: Text?) -> Text {
  // The accounts come from the inputs, and their money is settled against those accounts.
  claim before fund.workers(terms, arrivals, money, day) {
    terms == inputs.plan
      and day == inputs.as_of
      and identical(arrivals, inputs.reports)
      and identical(money, inputs.payments)
  }

  claim before fund.payers(terms, listed, money, day) {
    last fund.workers(plan: terms, payments: money, as_of: day) returned found
      and identical(found, listed)
  }

  // Either statement is of those accounts, that money, and the rows that they leave out.
  claim before statement.of_fund(terms, listed, settled, days, day) {
    (last fund.workers(plan: terms, as_of: day) returned accounts and identical(accounts, listed))
      and (last fund.payers(as_of: day) returned money and money == settled)
      and (last left_out.of_fund(inputs: inputs) returned later and later == days)
  }

  claim before statement.of_worker(shown, settled, days, day) {
    (asked_for is some(given) and unicode.trim(given) == shown.name)
      and (last fund.workers(as_of: day) returned accounts
        and any each in accounts { identical(each, shown) })
      and (last fund.payers(as_of: day) returned money and money == settled)
      and (last left_out.of_worker(inputs: inputs, name: shown.name) returned later
        and later == days)
  }

  Inputs { plan, as_of, reports, payments } = inputs
  workers = fund.workers(plan, reports, payments, as_of)
  payers = fund.payers(plan, workers, payments, as_of)
  typed =
    asked_for else return statement.of_fund(plan, workers, payers, left_out.of_fund(inputs), as_of)

  name = unicode.trim(typed)
  worker = workers.first_where(worker => worker.name == name)
    else fail Refused { problems: ["there's no report for {name} by {as_of}"] }
  statement.of_worker(worker, payers, left_out.of_worker(inputs, name), as_of)
}
