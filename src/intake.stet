// Reads employers' reports from CSV, and refuses them if any row can't be trusted.
import csv
import time
import unicode
import ./csv_file { BadRow, Placed, Source }
import ./months
import ./names { Spellings, is_spelled_once }
import ./pay_calendar { Dates }
import ./periods { Checked }
import ./plan { Hours }
import ./reports { Report, Subject }

// A report as it reached the fund. `place` is its file and line.
pub type Arrival {
  pub readonly report: Report,
  pub readonly received: time.Date,
  pub readonly place: Text,
}
  claim @report.ends_by(months.of(@received))

  // No employer reports for more than a quarter, so no hours land far from their period's end.
  claim periods.length(@report.subject.start, @report.subject.end) <= 100

  // No report reaches back further than an audit could, so no account has centuries to replay.
  claim @report.subject.start.year >= 1950

// No revision of a report comes in two versions.
pub spec fn has_one_version(arrivals: [Arrival]) -> Bool {
  every one in arrivals {
    every other in arrivals {
      if one.report.subject == other.report.subject
          and one.report.revision == other.report.revision {
        one.report == other.report
      }
    }
  }
}

pub data Refused { problems: List<Text> }

type Revision = Int where it >= 0

// The pay period is left as text, for Python to judge.
data Row {
  employer: Text,
  worker: Text,
  start: Text,
  end: Text,
  hours: Hours,
  received: time.Date,
  revision: Revision?,
}

Row is csv.Csv

// Every spelling in the reports, including those in bad rows.
data Roster { employers: Spellings, workers: Spellings }

fn Roster.note(edit self, employer: Str, worker: Str, place: Str) {
  _ = @employers.get_or_insert_by(unicode.trim(employer), () => place)
  _ = @workers.get_or_insert_by(unicode.trim(worker), () => place)
}

spec fn Roster.has_names_of(self, rows: [Placed<Row>]) -> Bool {
  every placed in rows {
    @employers.has(unicode.trim(placed.row.employer))
      and @workers.has(unicode.trim(placed.row.worker))
  }
}

spec fn Arrival.employer(self) -> Text { @report.subject.employer }

// No worker or employer goes by two names that differ only in capitals or an accent's encoding.
spec fn has_one_spelling(by_worker: Map<Text, List<Arrival>>) -> Bool {
  every one_name, ones in by_worker {
    every other_name, others in by_worker {
      is_spelled_once(one_name, other_name) and every one in ones {
        every other in others { is_spelled_once(one.employer(), other.employer()) }
      }
    }
  }
}

// Returns each worker's reports, or fails with every problem that was found.
pub fn read(sources: [Source]) -> Map<Text, List<Arrival>> {
  claim if succeeds {
    every _, arrivals in result { has_one_version(arrivals) }
  }

  claim if succeeds { has_one_spelling(result) }

  // What's returned is what was filed, so the claims about filing hold of it.
  claim if succeeds {
    last file_by_worker returned filed and identical(filed, result)
  }

  var rows = List<Placed<Row>>(), problems = List<Text>()
  var roster = Roster { employers: Map(), workers: Map() }
  for source in sources { read_rows(source, edit rows, edit roster, edit problems) }
  problems.append(names.lookalikes("employer", roster.employers))
  problems.append(names.lookalikes("worker", roster.workers))
  by_worker = file_by_worker(rows, problems)

  // Every name that was filed is on the roster, which has no lookalikes.
  prove names.are_apart(roster.employers) and names.are_apart(roster.workers)
  prove every name, arrivals in by_worker {
    every arrival in arrivals {
      roster.workers.has(name) and roster.employers.has(arrival.employer())
    }
  }

  prove every name, _ in by_worker { roster.workers.has(name) }

  by_worker
}

// The arrival says what the row does.
spec fn Arrival.is_of(self, row: Row) -> Bool {
  @report.subject.employer == unicode.trim(row.employer)
    and time.date_text(@report.subject.start) == row.start.bytes
    and time.date_text(@report.subject.end) == row.end.bytes
    and @report.hours == row.hours
    and @report.revision == (row.revision else 0)
    and @received == row.received
}

spec fn is_filed(row: Row, by_worker: Map<Text, List<Arrival>>) -> Bool {
  by_worker.get(unicode.trim(row.worker)) is some(arrivals)
    and any arrival in arrivals { arrival.is_of(row) }
}

spec fn are_all_from(by_worker: Map<Text, List<Arrival>>, rows: [Placed<Row>]) -> Bool {
  every name, arrivals in by_worker {
    every arrival in arrivals {
      any placed in rows {
        arrival.is_of(placed.row) and unicode.trim(placed.row.worker) == name
      }
    }
  }
}

spec fn has_as_many(by_worker: Map<Text, List<Arrival>>, rows: [Placed<Row>]) -> Bool {
  every name: Text {
    every day: time.Date {
      (if by_worker.get(name) is some(arrivals) {
        arrivals.count(arrival => arrival.received == day)
      } else {
        0
      })
        == rows.count(
          placed => unicode.trim(placed.row.worker) == name and placed.row.received == day
        )
    }
  }
}

// Files each row under its worker, or fails with these problems and any more that it finds.
fn file_by_worker(
  take rows: List<Placed<Row>>,
  take problems: List<Text>,
) -> Map<Text, List<Arrival>> {
  claim if succeeds { (old problems).is_empty() }
  claim if succeeds {
    every _, arrivals in result { has_one_version(arrivals) }
  }

  // No row is dropped, made up, altered or given to another worker.
  claim if succeeds {
    every placed in old rows { is_filed(placed.row, result) }
  }

  claim if succeeds { are_all_from(result, old rows) }
  claim if succeeds {
    every _, arrivals in result { not arrivals.is_empty() }
  }

  // Repeats are kept too, since they count among the rows that a statement leaves out.
  claim if succeeds { has_as_many(result, old rows) }

  var distinct_dates = Set<Dates>()
  for placed in rows { distinct_dates.add(placed.row.dates()) }
  checked = periods.check_all(distinct_dates.keys())

  var by_worker = Map<Text, List<Arrival>>()
  for done, Placed { place, row } in take rows {
    invariant if problems.is_empty() {
      every placed in (old rows)[..done] { is_filed(placed.row, by_worker) }
    }

    invariant if problems.is_empty() { has_as_many(by_worker, (old rows)[..done]) }

    period = checked.get(row.dates()) else panic("every period was checked")
    arrival = Arrival.of(row, period, place) catch e {
      problems.push("{place}: {e.reason}")
      continue
    }

    by_worker.get_or_insert(unicode.trim(row.worker), []).push(arrival)
  }

  for _, arrivals in by_worker { problems.append(conflicts(arrivals)) }
  if not problems.is_empty() { fail Refused { problems } }
  by_worker
}

fn Row.dates(self) -> Dates { Dates { start: @start, end: @end } }

fn read_rows(
  source: Source,
  edit rows: List<Placed<Row>>,
  edit roster: Roster,
  edit problems: List<Text>,
) {
  proved require roster.has_names_of(rows)

  claim roster.has_names_of(rows)

  csv_file.each_row<Row>(source, "revision", edit problems, found => {
    invariant roster.has_names_of(rows)

    match take found {
      :good(placed) => {
        roster.note(placed.row.employer, placed.row.worker, placed.place)
        rows.push(placed)
      }
      :bad(place, cells) => {
        (some(employer), some(worker)) =
          (cells.get("employer"), cells.get("worker")) else panic("the file has both columns")
        roster.note(employer, worker, place)
      }
    }
  })
}

fn Arrival.of(row: Row, checked: Checked, place: Str) -> Arrival {
  proved require if checked is :valid(period) {
    period.has_dates(Dates { start: row.start, end: row.end })
  }

  claim if succeeds { result.is_of(row) }

  // A row gets one reason, and its other faults come before the limits on a period.
  match checked {
    :invalid(reason) => fail BadRow { reason }
    :beyond_limits(start, end, reason) => fail BadRow { reason: row.fault(start, end) else reason }
    :valid(period) => {
      if row.fault(period.start, period.end) is some(reason) { fail BadRow { reason } }
      report = Report.new(unicode.trim(row.employer), period, row.revision else 0, row.hours)
      Arrival { report, received: row.received, place }
    }
  }
}

// Returns the first thing that's wrong with a row whose period has these real dates.
fn Row.fault(self, start: time.Date, end: time.Date) -> Text? {
  if unicode.trim(@employer).is_empty() { return "the employer is blank" }
  if unicode.trim(@worker).is_empty() { return "the worker is blank" }
  if @hours < 0 { return "the hours are negative" }
  if @hours > Hours(24 * periods.day_count(start, end)) {
    return "there are more hours than the pay period has"
  }

  if @received < end { return "it was received before the pay period ended" }
  none
}

// If one revision came in two versions, the order of arrival would decide a worker's coverage.
fn conflicts(arrivals: [Arrival]) -> List<Text> {
  claim result.is_empty() == has_one_version(arrivals)

  var first_seen = Map<(Subject, Int), Int>(), problems = List<Text>()
  for at, arrival in arrivals {
    invariant every key, seen in first_seen {
      0 <= seen < at and key == (arrivals[seen].report.subject, arrivals[seen].report.revision)
    }

    invariant every done in arrivals[..at] {
      first_seen.get((done.report.subject, done.report.revision)) is some(seen)
        and (not problems.is_empty() or arrivals[seen].report == done.report)
    }

    invariant problems.is_empty() or not has_one_version(arrivals)

    first =
      arrivals[first_seen.get_or_insert((arrival.report.subject, arrival.report.revision), at)]
    if first.report != arrival.report {
      problems.push(
        "{arrival.place}: the hours differ from {first.place}, but the revision is the same"
      )
    }
  }

  problems
}
