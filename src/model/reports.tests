// Compares the program with the model, on generated plans and reports.
import ./generators { Terms, Today, with_overlaps_withdrawn, without_conflicts, without_overlaps }
import ./harness { expect_model_statements, lines_where, refused_lines, run }
import ./rows { ReportRow }
import ./rules { in_force }

test "coverage, needs, warnings and replayed changes match the model" (
  terms: Terms,
  drawn: List<ReportRow>,
  today: Today,
) {
  expect_model_statements(terms.plan(), without_conflicts(without_overlaps(drawn)), today)
}

// With all of the reports, a worker's corrections and reinstatements are much more common.
test "one busy worker's statements match the model" (
  terms: Terms,
  drawn: List<ReportRow>,
  today: Today,
) {
  all = drawn.map(report => ReportRow { ..report, name: :ann })
  expect_model_statements(terms.plan(), without_conflicts(without_overlaps(all)), today)
}

test "statements match the model when periods overlapped until one was withdrawn" (
  terms: Terms,
  drawn: List<ReportRow>,
) {
  all = drawn.map(report => ReportRow { ..report, name: :ann, revision: report.revision % 3 })
  expect_model_statements(terms.plan(), with_overlaps_withdrawn(without_conflicts(all)), 600)
}

test "late reports end with the same accounts as ones on time" (
  terms: Terms,
  drawn: List<ReportRow>,
) {
  late = without_conflicts(without_overlaps(drawn))
  on_time = late.reversed().map(report => ReportRow { ..report, delay: 0 })
  expect run(terms.plan(), late, 600).map(worker => (worker.name, worker.coverage.entries))
    == run(terms.plan(), on_time, 600).map(worker => (worker.name, worker.coverage.entries))
}

test "just the periods that overlap an earlier one are refused" (
  drawn: List<ReportRow>,
  today: Today,
) {
  all = without_conflicts(drawn)
  counted = in_force(all.filter(report => report.received() <= today))
    .filter(report => report.hundredths() > 0)
  expect refused_lines(all, today) == lines_where(all, at => {
    report = all[at]
    counted.has(report)
      and all.find(report) == at
      and counted.any(
        other => other.shares_a_day(report)
          and (other.start(), other.end()) < (report.start(), report.end())
      )
  })
}

test "just the second versions of a revision are refused, even if they came after the day" (
  drawn: List<ReportRow>,
  today: Today,
) {
  all = without_overlaps(drawn)
  agreed = without_conflicts(all)
  expect refused_lines(all, today)
    == lines_where(all, at => all[at].hundredths() != agreed[at].hundredths())
}
