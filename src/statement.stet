// The text that the command prints.
import time
import unicode { Align }
import ./bank { Standing }
import ./bills
import ./coverage { Coverage }
import ./fund { Payer, Worker }
import ./months
import ./plan { Plan }

// `left_out` has the day received of each row that came after `as_of`.
pub fn of_fund(
  plan: Plan,
  workers: [Worker],
  payers: [Payer],
  left_out: [time.Date],
  as_of: time.Date,
) -> Text {
  with_details(plan, as_of, summary(plan, workers), workers, payers) + ending(left_out)
}

pub fn of_worker(worker: Worker, payers: [Payer], left_out: [time.Date], as_of: time.Date) -> Text {
  own = payers.filter(payer => payer.name == worker.name)
  with_details(worker.coverage.plan, as_of, month_by_month(worker.coverage), [worker], own)
    + ending(left_out)
}

fn with_details(
  plan: Plan,
  as_of: time.Date,
  main_table: Str,
  workers: [Worker],
  payers: [Payer],
) -> Text {
  var sections: List<Text> = [
    "Coverage on {as_of}, if no more hours are reported\n{main_table}",
    "About to fall short\n{shortfalls(workers)}",
  ]
  if plan.has_self_pay() {
    sections.push("Self-pay bills\n{open_bills(workers, as_of)}")
    sections.push("Self-payments\n{self_payments(payers)}")
  }

  sections.push("Changed by late reports and corrections\n{changes(workers)}")
  if workers.any(worker => not worker.history.losses.is_empty()) {
    sections.push("Lost by payments and refunds\n{losses(workers)}")
  }

  sections.join("\n")
}

fn ending(left_out: [time.Date]) -> Text {
  latest = left_out.max() else return ""
  "\nRows left out: {left_out.size}, the latest received on {latest}\n"
}

fn summary(plan: Plan, workers: [Worker]) -> Text {
  rows: List<List<Text>> = workers.map(worker => {
    coverage = worker.coverage
    [
      worker.name,
      standing_name(coverage.standing_now()),
      "{coverage.reported()}",
      "{coverage.spent()}",
      "{coverage.bought()}",
      "{coverage.saved()}",
      "{coverage.forfeited()}",
      next_need(coverage),
      months.list(coverage.covered_months()),
    ]
  })

  tabulate_hours(
    plan,
    [
      "Worker", "Now", "Reported", "Spent", "Bought", "Saved", "Forfeited", "Needs",
      "Covered months",
    ],
    [:left, :left, :right, :right, :right, :right, :right, :right],
    rows,
  )
}

// Keeping coverage comes first. Otherwise it's this month's work that can still make a difference.
fn next_need(coverage: Coverage) -> Text {
  at = coverage.shortfall() else (coverage.entries.size - 1)
  "{coverage.short_by(at)} in {months.name(coverage.work_month(at))}"
}

fn month_by_month(coverage: Coverage) -> Text {
  var rows = List<List<Text>>()
  for at, entry in coverage.entries {
    rows.push([
      months.name(coverage.work_month(at)),
      "{entry.worked}",
      "{entry.spent}",
      "{entry.bought}",
      "{entry.forfeited}",
      "{entry.account.saved}",
      "{coverage.short_by(at)}",
      months.name(coverage.month_paid(at)),
      standing_name(entry.account.standing),
    ])
  }

  tabulate_hours(
    coverage.plan,
    [
      "Worked in", "Reported", "Spent", "Bought", "Forfeited", "Saved", "Short by", "Pays for",
      "Standing",
    ],
    [:left, :right, :right, :right, :right, :right, :right],
    rows,
  )
}

const part_period_warning =
  "A pay period that crosses the month's start or end counts only in part, by calendar days."

fn shortfalls(workers: [Worker]) -> Text {
  var rows = List<List<Text>>()
  for worker in workers {
    coverage = worker.coverage
    at = coverage.shortfall() else continue
    rows.push([
      worker.name,
      "{coverage.short_by(at)}",
      months.name(coverage.work_month(at)),
      months.name(coverage.month_paid(at)),
    ])
  }

  warning = if rows.is_empty() { "" } else { "{part_period_warning}\n" }
  tabulate(["Worker", "Short by", "Worked in", "Would lose"], [:left, :right], rows) + warning
}

fn open_bills(workers: [Worker], as_of: time.Date) -> Text {
  var rows = List<List<Text>>()
  for worker in workers {
    bill = bills.of(worker.coverage, as_of) else continue
    month = months.name(bill.month)
    due = "{month}-{bill.due_day.zero_pad(2)}"
    rows.push([worker.name, month, "{bill.hours}", "{bill.to_pay}", due])
  }

  tabulate(["Worker", "Month", "Hours", "To pay", "Due"], [:left, :left, :right, :right], rows)
}

fn self_payments(payers: [Payer]) -> Text {
  var rows = List<List<Text>>()
  for payer in payers {
    for settlement in payer.settlements {
      rows.push([
        payer.name,
        months.name(settlement.month),
        if settlement.price is some(price) { "{price}" } else { "none" },
        "{settlement.paid}",
        "{settlement.used}",
        "{settlement.held}",
        "{settlement.refund}",
        "{settlement.sent}",
      ])
    }
  }

  tabulate(
    ["Worker", "Month", "Price", "Paid", "Used", "Held", "Refund", "Sent"],
    [:left, :left, :right, :right, :right, :right, :right, :right],
    rows,
  )
}

fn changes(workers: [Worker]) -> Text {
  var rows = List<List<Text>>()
  for worker in workers {
    for change in worker.history.changes {
      rows.push([
        worker.name,
        "{change.received}",
        change.employers.join(", "),
        months.list(change.gained),
        months.list(change.lost),
      ])
    }
  }

  tabulate(["Worker", "Received", "From", "Gained", "Lost"], [], rows)
}

fn losses(workers: [Worker]) -> Text {
  var rows = List<List<Text>>()
  for worker in workers {
    for loss in worker.history.losses {
      rows.push([worker.name, "{loss.day}", loss.kind.name, months.list(loss.lost)])
    }
  }

  tabulate(["Worker", "Day", "By", "Lost"], [], rows)
}

table standing_name(standing: Standing) -> Str {
  :qualifying => "qualifying"
  :waiting(_) => "waiting"
  :covered    => "covered"
  :lapsed(_)  => "lapsed"
}

// Only a plan with self-pay shows the Bought column.
fn tabulate_hours(
  plan: Plan,
  take header: List<Text>,
  take alignments: List<Align>,
  take rows: List<List<Text>>,
) -> Text {
  if not plan.has_self_pay() {
    column = header.find("Bought") else panic("a table of hours has that column")
    _ = header.remove(column)
    _ = alignments.remove(column)
    for edit row in rows { _ = row.remove(column) }
  }

  tabulate(header, alignments, rows)
}

fn tabulate(take header: List<Text>, alignments: [Align], take rows: List<List<Text>>) -> Text {
  if rows.is_empty() { return "None\n" }
  rows.insert(0, header)
  unicode.format_table(rows, alignments)
}
