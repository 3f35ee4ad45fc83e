import ./months
import ./samples { date, report }

fn first_quarter() -> Timesheet { Timesheet.new(months.of(date("2026-01-01")), 3) }

test "hours from several employers and periods add up by month" {
  var sheet = first_quarter()
  expect sheet.receive(report("acme", "2026-01-26", "2026-02-01", 42))
  expect sheet.receive(report("bolt", "2026-01-26", "2026-02-01", 7))
  expect sheet.receive(report("acme", "2026-03-02", "2026-03-08", 40))
  expect sheet.hours == [42, 7, 40]
}

test "a correction replaces the report in every month that it touches" {
  var sheet = first_quarter()
  expect sheet.receive(report("acme", "2026-01-26", "2026-02-01", 42))
  expect sheet.receive(report("acme", "2026-01-26", "2026-02-01", 14, revision: 1))
  expect sheet.hours == [12, 2, 0]
  expect sheet.receive(report("acme", "2026-01-26", "2026-02-01", 0, revision: 2))
  expect sheet.hours == [0, 0, 0]
}

test "a repeated report, or one that arrives after its correction, changes nothing" {
  var sheet = first_quarter()
  expect sheet.receive(report("acme", "2026-02-02", "2026-02-08", 30, revision: 1))
  expect not sheet.receive(report("acme", "2026-02-02", "2026-02-08", 30, revision: 1))
  expect not sheet.receive(report("acme", "2026-02-02", "2026-02-08", 40))
  expect sheet.hours == [0, 30, 0]
}
