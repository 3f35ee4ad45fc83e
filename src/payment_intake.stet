// Reads workers' payments and refunds from CSV, and refuses them if any row can't be trusted.
import csv
import time
import unicode
import ./csv_file { BadRow, Placed, Source }
import ./intake { Arrival, Refused }
import ./months { Month }
import ./payments { Payment, SignedAmount }
import ./totals { Total, can_be_settled, oversent }

type Excuse = yes

data Row {
  worker: Text,
  month: time.YearMonth,
  amount: SignedAmount,
  received: time.Date,
  excused: Excuse?,
}

Row is csv.Csv

// Returns each worker's payments and refunds, even those after `as_of`, or fails with the problems.
pub fn read(
  source: Source,
  reports: Map<Text, List<Arrival>>,
  as_of: time.Date,
) -> Map<Text, List<Payment>> {
  claim if succeeds {
    every name, _ in result { reports.has(name) }
  }

  // What's returned is what was filed, so the claims about filing hold of it.
  claim if succeeds {
    last file_by_worker returned filed and identical(filed, result)
  }

  claim if succeeds { can_be_settled(result, as_of) }

  (rows, problems) = read_rows(source)
  by_worker = file_by_worker(rows, reports, problems)
  too_much = oversent(by_worker, as_of)
  if not too_much.is_empty() {
    fail Refused { problems: name_refunds(rows, too_much, as_of) }
  }

  by_worker
}

// There's no telling which of a month's refunds is the wrong one, so each gets a problem.
fn name_refunds(rows: [Placed<Row>], too_much: Set<(Text, Month)>, as_of: time.Date) -> List<Text> {
  reason = "the worker's refunds for the month come to more than they had paid for it by {as_of}"
  var problems = List<Text>()
  for Placed { place, row } in rows {
    payment = row.payment()
    if payment.is_refund()
        and payment.received <= as_of
        and too_much.has((unicode.trim(row.worker), payment.month)) {
      problems.push("{place}: {reason}")
    }
  }

  problems
}

// Returns the problems that can be found without any reports.
pub fn problems_in(source: Source) -> List<Text> { read_rows(source).1 }

fn read_rows(source: Source) -> (List<Placed<Row>>, List<Text>) {
  var rows = List<Placed<Row>>(), problems = List<Text>()
  csv_file.each_row<Row>(source, "excused", edit problems, found => {
    :good(placed) = take found else return
    if placed.row.amount < 0 and placed.row.excused is :yes {
      fail BadRow { reason: "a refund can't be excused" }
    }

    rows.push(placed)
  })

  (rows, problems)
}

fn Row.payment(self) -> Payment {
  claim result.month / 12 == @month.year and result.month % 12 + 1 == @month.month
  claim result.amount == @amount and result.received == @received
  claim result.is_excused == (@excused is :yes)

  Payment {
    month: months.of(@month.first_day()),
    amount: @amount,
    received: @received,
    is_excused: @excused is :yes,
  }
}

spec fn payments_of(name: Text, rows: [Placed<Row>]) -> List<Payment> {
  rows.filter(placed => unicode.trim(placed.row.worker) == name).map(placed => placed.row.payment())
}

// Files each row under its worker, or fails with these problems and any more that it finds.
fn file_by_worker(
  rows: [Placed<Row>],
  reports: Map<Text, List<Arrival>>,
  take problems: List<Text>,
) -> Map<Text, List<Payment>> {
  claim if succeeds { (old problems).is_empty() }
  claim if succeeds {
    every name, _ in result { reports.has(name) }
  }

  // No row is dropped, made up, altered or given to another worker, even if it's repeated.
  claim if succeeds {
    every name: Text { (result.get(name) else []) == payments_of(name, rows) }
  }

  var by_worker = Map<Text, List<Payment>>(), so_far = Map<(Text, Month), Total>()
  for done, Placed { place, row } in rows {
    invariant if problems.is_empty() {
      every name: Text {
        (by_worker.get(name) else []) == payments_of(name, rows[..done])
      }
    }

    worker: Text = unicode.trim(row.worker)
    if not reports.has(worker) {
      problems.push("{place}: no report has the worker \"{worker}\"")
      continue
    }

    // The accounts add these up later, when it's too late to name the row that overflows.
    payment = row.payment()
    edit total = so_far.get_or_insert((worker, payment.month), Total {})
    total = total.with_row(payment) else {
      kind = if payment.is_refund() { "refunds" } else { "payments" }
      problems.push("{place}: the worker's {kind} for the month are too large to count")
      continue
    }

    by_worker.get_or_insert(worker, []).push(payment)
  }

  if not problems.is_empty() { fail Refused { problems } }
  by_worker
}
