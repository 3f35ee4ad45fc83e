// What workers pay for missing hours and are sent back, read from CSV, and each month's totals.
import csv
import time
import unicode
import ./csv_file { BadRow, Placed, Source }
import ./intake { Arrival, Refused }
import ./months { Month }
import ./plan { Dollars }

pub type SignedAmount = Dollars where it != 0, "must be above 0, or below 0 for a refund"

// `month` is the month to be covered. An amount below 0 is a refund, sent on the day `received`.
pub data Payment { month: Month, amount: SignedAmount, received: time.Date, is_excused: Bool }

pub fn Payment.is_refund(self) -> Bool { @amount < 0 }

pub spec fn paid_for(payments: [Payment], month: Int) -> Dollars {
  payments.sum(payment => if payment.month == month and not payment.is_refund() {
    Dollars(payment.amount)
  } else {
    0
  })
}

pub spec fn sent_for(payments: [Payment], month: Int) -> Dollars {
  payments.sum(payment => if payment.month == month and payment.is_refund() {
    -Dollars(payment.amount)
  } else {
    0
  })
}

pub spec fn sends_back_no_more_than_paid(payments: [Payment]) -> Bool {
  every month: Month { sent_for(payments, month) <= paid_for(payments, month) }
}

pub data Total { paid: Dollars = 0, sent: Dollars = 0 }

pub fn total_by_month(payments: [Payment]) -> Map<Month, Total> {
  claim every month: Month {
    total = result.get(month) else Total {}
    total.paid == paid_for(payments, month) and total.sent == sent_for(payments, month)
  }

  claim every payment in payments { result.has(payment.month) }
  claim every _, total in result {
    total.paid >= 0 and total.sent >= 0 and total.paid + total.sent > 0
  }

  var totals = Map<Month, Total>()
  for done, payment in payments {
    invariant every month: Month {
      total = totals.get(month) else Total {}
      total.paid == paid_for(payments[..done], month)
        and total.sent == sent_for(payments[..done], month)
    }

    edit total = totals.get_or_insert(payment.month, Total {})
    if payment.is_refund() { total.sent -= payment.amount } else { total.paid += payment.amount }
  }

  totals
}

pub fn received_by(payments: [Payment], day: time.Date) -> List<Payment> {
  payments.filter(payment => payment.received <= day)
}

// Returns the day received of each of these payments that an account on this day leaves out.
pub fn left_out(payments: [Payment], as_of: time.Date) -> List<time.Date> {
  // Every payment is either taken into account or counted here.
  claim received_by(payments, as_of).size + result.size == payments.size
  claim every day: time.Date {
    result.has(day) == (day > as_of and any payment in payments { payment.received == day })
  }

  payments.filter(payment => payment.received > as_of).map(payment => payment.received)
}

// The same for every worker, including those who aren't listed yet.
pub fn all_left_out(paid: Map<Text, List<Payment>>, as_of: time.Date) -> List<time.Date> {
  claim result.size == paid.values().sum(own => own.count(payment => payment.received > as_of))
  claim every day: time.Date {
    result.has(day)
      == (day > as_of and any _, own in paid {
        any payment in own { payment.received == day }
      })
  }

  var days = List<time.Date>()
  for _, own in paid { days.append(left_out(own, as_of)) }
  days
}

type Excuse = yes

data Row {
  worker: Text,
  month: time.YearMonth,
  amount: SignedAmount,
  received: time.Date,
  excused: Excuse?,
}

Row is csv.Csv

// Nobody has been sent more for a month by this day than they had paid for it.
pub spec fn can_be_settled(paid: Map<Text, List<Payment>>, as_of: time.Date) -> Bool {
  every _, own in paid {
    sends_back_no_more_than_paid(own.filter(payment => payment.received <= as_of))
  }
}

// Returns each worker's payments and refunds, even those after `as_of`, or fails with the problems.
pub fn read(
  source: Source,
  reports: Map<Text, List<Arrival>>,
  as_of: time.Date,
) -> Map<Text, List<Payment>> {
  claim if succeeds {
    every name, _ in result { reports.has(name) }
  }

  // What's returned is what was filed, so the claims about filing hold of it.
  claim if succeeds {
    last file_by_worker returned filed and identical(filed, result)
  }

  claim if succeeds { can_be_settled(result, as_of) }

  (rows, problems) = read_rows(source)
  by_worker = file_by_worker(rows, reports, problems)
  too_much = oversent(by_worker, as_of)
  if too_much.is_empty() { return by_worker }

  // There's no telling which of a month's refunds is the wrong one.
  reason = "the worker's refunds for the month come to more than they had paid for it by {as_of}"
  var refused = List<Text>()
  for Placed { place, row } in rows {
    payment = row.payment()
    if payment.is_refund()
        and payment.received <= as_of
        and too_much.has((unicode.trim(row.worker), payment.month)) {
      refused.push("{place}: {reason}")
    }
  }

  fail Refused { problems: refused }
}

// Returns each worker and month for which more had been sent back by the day than had been paid.
fn oversent(paid: Map<Text, List<Payment>>, as_of: time.Date) -> Set<(Text, Month)> {
  claim result.is_empty() == can_be_settled(paid, as_of)

  var found = Set<(Text, Month)>()
  for name, own in paid {
    invariant found.is_empty() == every other, rows in paid {
      _rest.has(other)
        or sends_back_no_more_than_paid(rows.filter(payment => payment.received <= as_of))
    }

    for month in oversent_months(received_by(own, as_of)) { found.add((name, month)) }
  }

  found
}

fn oversent_months(payments: [Payment]) -> List<Month> {
  claim result.is_empty() == sends_back_no_more_than_paid(payments)
  claim every month: Month {
    result.has(month) == (sent_for(payments, month) > paid_for(payments, month))
  }

  totals = total_by_month(payments)
  totals.keys().filter(month => totals[month].sent > totals[month].paid)
}

// Returns the problems that can be found without any reports.
pub fn problems_in(source: Source) -> List<Text> { read_rows(source).1 }

fn read_rows(source: Source) -> (List<Placed<Row>>, List<Text>) {
  var rows = List<Placed<Row>>(), problems = List<Text>()
  csv_file.each_row<Row>(source, "excused", edit problems, found => {
    :good(placed) = take found else return
    if placed.row.amount < 0 and placed.row.excused is :yes {
      fail BadRow { reason: "a refund can't be excused" }
    }

    rows.push(placed)
  })

  (rows, problems)
}

fn Row.payment(self) -> Payment {
  claim result.month / 12 == @month.year and result.month % 12 + 1 == @month.month
  claim result.amount == @amount and result.received == @received
  claim result.is_excused == (@excused is :yes)

  Payment {
    month: months.of(@month.first_day()),
    amount: @amount,
    received: @received,
    is_excused: @excused is :yes,
  }
}

spec fn payments_of(name: Text, rows: [Placed<Row>]) -> List<Payment> {
  rows.filter(placed => unicode.trim(placed.row.worker) == name).map(placed => placed.row.payment())
}

// Files each row under its worker, or fails with these problems and any more that it finds.
fn file_by_worker(
  rows: [Placed<Row>],
  reports: Map<Text, List<Arrival>>,
  take problems: List<Text>,
) -> Map<Text, List<Payment>> {
  claim if succeeds { (old problems).is_empty() }
  claim if succeeds {
    every name, _ in result { reports.has(name) }
  }

  // No row is dropped, made up, altered or given to another worker, even if it's repeated.
  claim if succeeds {
    every name: Text { (result.get(name) else []) == payments_of(name, rows) }
  }

  var by_worker = Map<Text, List<Payment>>(), totals = Map<(Text, Month, Bool), Dollars>()
  for done, Placed { place, row } in rows {
    invariant if problems.is_empty() {
      every name: Text {
        (by_worker.get(name) else []) == payments_of(name, rows[..done])
      }
    }

    worker: Text = unicode.trim(row.worker)
    if not reports.has(worker) {
      problems.push("{place}: no report has the worker \"{worker}\"")
      continue
    }

    payment = row.payment()
    edit total = totals.get_or_insert((worker, payment.month, payment.is_refund()), 0)
    grown = if payment.is_refund() {
      total.checked_sub(payment.amount)
    } else {
      total.checked_add(payment.amount)
    }

    total = grown else {
      kind = if payment.is_refund() { "refunds" } else { "payments" }
      problems.push("{place}: the worker's {kind} for the month are too large to count")
      continue
    }

    by_worker.get_or_insert(worker, []).push(payment)
  }

  if not problems.is_empty() { fail Refused { problems } }
  by_worker
}
