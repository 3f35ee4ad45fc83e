// One worker's hours in each month, kept up to date as reports and corrections come in.
import ./months { Month }
import ./plan { Hours }
import ./reports { Report, Subject }

pub type Timesheet {
  pub readonly first_month: Month,
  pub readonly hours: List<Hours>,  // the hours in each month, from the first
  pub readonly in_force: Map<Subject, Report>,
}
  // Each month has just its share of the reports in force, and every one of their hours is there.
  claim every at, worked in @hours {
    worked == @in_force.values().sum(report => report.hours_in(@first_month + at))
  }
  claim @hours.sum() == @in_force.values().sum(report => report.hours)
  claim every worked in @hours { worked >= 0 }
  claim every subject, report in @in_force {
    report.subject == subject and report.is_within(@first_month, @hours.size)
  }

// Returns an empty timesheet with room for these reports, from the earliest one to `last_month`.
pub fn Timesheet.blank(reports: [Report], last_month: Month) -> Timesheet {
  proved require every report in reports { report.ends_by(last_month) }

  claim result.in_force.is_empty()
    and spans(result.first_month, result.hours.size, reports, last_month)

  var first_month = last_month
  for report in reports { first_month = min(first_month, report.first_month) }
  hours = List.filled(last_month - first_month + 1, Hours(0))
  Timesheet { first_month, hours, in_force: Map() }
}

pub spec fn spans(first_month: Int, month_count: Int, reports: [Report], last_month: Int) -> Bool {
  first_month <= last_month
    and first_month + month_count == last_month + 1
    and (every report in reports { first_month <= report.first_month })
    and (first_month == last_month or any report in reports { first_month == report.first_month })
}

// The reports in force are some of these, and each is the highest revision of its subject.
pub spec fn Timesheet.has_latest_of(self, reports: [Report]) -> Bool {
  (every report in reports {
    @in_force.get(report.subject) is some(held) and held.revision >= report.revision
  }) and every _, held in @in_force { reports.has(held) }
}

pub fn Timesheet.of(reports: [Report], last_month: Month) -> Timesheet {
  proved require every report in reports { report.ends_by(last_month) }

  claim result.has_latest_of(reports)
  claim spans(result.first_month, result.hours.size, reports, last_month)

  var sheet = Timesheet.blank(reports, last_month)
  for done, report in reports {
    invariant sheet.has_latest_of(reports[..done])

    sheet.receive(report)
  }

  sheet
}

// The same reports give the same hours, in whatever order and however often they arrive.
pub proof fn same_hours(one: Timesheet, other: Timesheet, a: [Report], b: [Report]) {
  require are_same_reports(a, b), one.has_latest_of(a), other.has_latest_of(b)
  require one.first_month == other.first_month, one.hours.size == other.hours.size

  claim one.hours == other.hours

  prove one.in_force == other.in_force

  permutation_of_equal_maps(one.in_force, other.in_force)
}

// Both lists have the same reports, and no revision of a subject comes in two versions.
pub spec fn are_same_reports(a: [Report], b: [Report]) -> Bool {
  (every report in a { b.has(report) })
    and (every report in b { a.has(report) })
    and every one in a {
      every other in a {
        if one.subject == other.subject and one.revision == other.revision { one == other }
      }
    }
}

// Puts the report in force, unless this or a later revision of it already is.
pub fn Timesheet.receive(edit self, report: Report) {
  proved require report.is_within(@first_month, @hours.size)

  claim @first_month == old @first_month and @hours.size == old @hours.size
  spec is_ignored =
    (old @in_force).get(report.subject) is some(earlier) and earlier.revision >= report.revision
  claim every subject: Subject {
    @in_force.get(subject)
      == if not is_ignored and subject == report.subject {
        some(report)
      } else {
        (old @in_force).get(subject)
      }
  }

  // A correction has the same dates as the report that it replaces, so no other month changes.
  claim every at in 0..@hours.size {
    0 <= @first_month + at - report.first_month < report.shares.size
      or @hours[at] == (old @hours)[at]
  }

  if @in_force.get(report.subject) is some(held) {
    if held.revision >= report.revision { return }
    post(edit @hours, @first_month, held, :debit)
  }

  post(edit @hours, @first_month, report, :credit)
  @in_force[report.subject] = report

  // No month is negative, since it's a sum of shares. This step makes that quick to prove.
  prove every at in 0..@hours.size {
    @in_force.values().sum(each => each.hours_in(@first_month + at)) >= 0
  }
}

table Side | sign: Int {
  credit   | 1
  debit    | -1
}

fn post(edit hours: [Hours], first_month: Month, report: Report, side: Side) {
  proved require report.is_within(first_month, hours.size)

  claim hours.sum() == (old hours).sum() + report.hours * side.sign
  claim every at in 0..hours.size {
    hours[at] == (old hours)[at] + report.hours_in(first_month + at) * side.sign
  }

  offset = report.first_month - first_month
  for done, share in report.shares {
    invariant hours.sum() == (old hours).sum() + report.shares[..done].sum() * side.sign

    hours[offset + done] += share * side.sign
  }
}
