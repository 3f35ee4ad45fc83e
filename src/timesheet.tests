import ./months
import ./samples { date, report }

fn first_quarter() -> Timesheet {
  Timesheet.blank([report("acme", "2026-01-05", "2026-01-11", 0)], months.of(date("2026-03-01")))
}

test "hours from several employers and periods add up by month" {
  var sheet = first_quarter()
  sheet.receive(report("acme", "2026-01-26", "2026-02-01", 42))
  sheet.receive(report("bolt", "2026-01-26", "2026-02-01", 7))
  sheet.receive(report("acme", "2026-03-02", "2026-03-08", 40))
  expect sheet.hours == [42, 7, 40]
}

test "a correction replaces the report in every month that it touches" {
  var sheet = first_quarter()
  sheet.receive(report("acme", "2026-01-26", "2026-02-01", 42))
  expect sheet.hours == [36, 6, 0]
  sheet.receive(report("acme", "2026-01-26", "2026-02-01", 14, revision: 1))
  expect sheet.hours == [12, 2, 0]
  sheet.receive(report("acme", "2026-01-26", "2026-02-01", 0, revision: 2))
  expect sheet.hours == [0, 0, 0]
}

test "a repeated report, or one that arrives after its correction, changes nothing" {
  var sheet = first_quarter()
  correction = report("acme", "2026-02-02", "2026-02-08", 30, revision: 1)
  sheet.receive(correction)
  sheet.receive(correction)
  sheet.receive(report("acme", "2026-02-02", "2026-02-08", 40))
  expect sheet.in_force.values() == [correction]
  expect sheet.hours == [0, 30, 0]
}

test "a timesheet runs from the earliest report, wherever that is in the list" {
  reports = [
    report("acme", "2026-03-02", "2026-03-08", 30, revision: 1),
    report("bolt", "2025-12-29", "2026-01-04", 35),
    report("acme", "2026-03-02", "2026-03-08", 40),
  ]
  sheet = Timesheet.of(each(copy reports[..], reports.reversed()), months.of(date("2026-04-01")))
  expect months.name(sheet.first_month) == "2025-12"
  expect sheet.hours == [15, 20, 0, 30, 0]
}
