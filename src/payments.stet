// What workers pay for missing hours, read from CSV.
import csv
import time
import unicode
import ./csv_file { BadRow, Source }
import ./intake { Arrival, Refused }
import ./months { Month }
import ./plan { Amount, Dollars }

// `month` is the month to be covered.
pub data Payment { month: Month, amount: Amount, received: time.Date, is_excused: Bool }

type Excuse = yes

data Row {
  worker: Text,
  month: time.YearMonth,
  amount: Amount,
  received: time.Date,
  excused: Excuse?,
}

Row is csv.Csv

// Returns each worker's payments, or fails with every problem that was found.
pub fn read(source: Source, reports: Map<Text, List<Arrival>>) -> Map<Text, List<Payment>> {
  // What's returned is what was filed, so the claims about filing hold of it.
  claim if succeeds {
    last file_by_worker returned filed and identical(filed, result)
  }

  (rows, problems) = read_rows(source)
  file_by_worker(rows, reports, problems)
}

// Returns the problems that can be found without any reports.
pub fn problems_in(source: Source) -> List<Text> { read_rows(source).1 }

fn read_rows(source: Source) -> (List<(Text, Row)>, List<Text>) {
  var rows = List<(Text, Row)>(), problems = List<Text>()
  csv_file.each_row<Row>(source, "excused", edit problems, (place, reader) => {
    rows.push((place, csv_file.decode<Row>(reader, "excused")))
  }) catch e {
    problems.push("{source.name}: {e}")
  }

  (rows, problems)
}

fn Row.payment(self) -> Payment {
  claim result.month / 12 == @month.year and result.month % 12 + 1 == @month.month
  claim result.amount == @amount and result.received == @received
  claim result.is_excused == (@excused is :yes)

  Payment {
    month: months.of(@month.first_day()),
    amount: @amount,
    received: @received,
    is_excused: @excused is :yes,
  }
}

spec fn payments_of(name: Text, rows: [(Text, Row)]) -> List<Payment> {
  rows.filter(placed => unicode.trim(placed.1.worker) == name).map(placed => placed.1.payment())
}

// Files each row under its worker, or fails with these problems and any more that it finds.
fn file_by_worker(
  rows: [(Text, Row)],
  reports: Map<Text, List<Arrival>>,
  take problems: List<Text>,
) -> Map<Text, List<Payment>> {
  claim if succeeds { (old problems).is_empty() }
  claim if succeeds {
    every name, _ in result { reports.has(name) }
  }

  // No row is dropped, made up, altered or given to another worker, even if it's repeated.
  claim if succeeds {
    every name: Text { (result.get(name) else []) == payments_of(name, rows) }
  }

  var by_worker = Map<Text, List<Payment>>(), totals = Map<(Text, Month), Dollars>()
  for done, (place, row) in rows {
    invariant if problems.is_empty() {
      every name: Text {
        (by_worker.get(name) else []) == payments_of(name, rows[..done])
      }
    }

    worker: Text = unicode.trim(row.worker)
    if not reports.has(worker) {
      problems.push("{place}: no report has the worker \"{worker}\"")
      continue
    }

    payment = row.payment()
    edit total = totals.get_or_insert((worker, payment.month), 0)
    total = total.checked_add(payment.amount) else {
      problems.push("{place}: the worker's payments for the month are too large to count")
      continue
    }

    by_worker.get_or_insert(worker, []).push(payment)
  }

  if not problems.is_empty() { fail Refused { problems } }
  by_worker
}
