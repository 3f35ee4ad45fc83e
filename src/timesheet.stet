// One worker's hours in each month, kept up to date as reports and corrections come in.
import ./months { Month }
import ./plan { Hours }
import ./reports { Report, Subject }

pub type Timesheet {
  pub readonly first_month: Month,
  pub readonly hours: List<Hours>,  // the hours in each month, from the first
  pub readonly in_force: Map<Subject, Report>,
}
  // Each month has just its share of the reports in force, and every one of their hours is there.
  claim every at, worked in @hours {
    worked == @in_force.values().sum(report => report.hours_in(@first_month + at))
  }
  claim @hours.sum() == @in_force.values().sum(report => report.hours)
  claim every worked in @hours { worked >= 0 }
  claim every subject, report in @in_force {
    report.subject == subject and report.is_within(@first_month, @hours.size)
  }

pub fn Timesheet.new(first_month: Month, month_count: Size) -> Timesheet {
  claim result.first_month == first_month and result.hours.size == month_count
  claim result.in_force.is_empty()

  Timesheet { first_month, hours: List.filled(month_count, Hours(0)), in_force: Map() }
}

// Puts the report in force, unless this or a later revision of it already is. Says whether it did.
pub fn Timesheet.receive(edit self, report: Report) -> Bool {
  proved require report.is_within(@first_month, @hours.size)

  claim @first_month == old @first_month and @hours.size == old @hours.size
  claim result
    == not ((old @in_force).get(report.subject) is some(held) and held.revision >= report.revision)
  claim every subject: Subject {
    @in_force.get(subject)
      == if result and subject == report.subject {
        some(report)
      } else {
        (old @in_force).get(subject)
      }
  }

  if @in_force.get(report.subject) is some(held) {
    if held.revision >= report.revision { return false }
    post(edit @hours, @first_month, held, :debit)
  }

  post(edit @hours, @first_month, report, :credit)
  @in_force[report.subject] = report
  true
}

table Side | sign: Int {
  credit   | 1
  debit    | -1
}

fn post(edit hours: [Hours], first_month: Month, report: Report, side: Side) {
  proved require report.is_within(first_month, hours.size)

  claim hours.sum() == (old hours).sum() + report.hours * side.sign
  claim every at in 0..hours.size {
    hours[at] == (old hours)[at] + report.hours_in(first_month + at) * side.sign
  }

  offset = report.first_month - first_month
  for done, share in report.shares {
    invariant hours.sum() == (old hours).sum() + report.shares[..done].sum() * side.sign
    invariant every at in 0..hours.size {
      hours[at]
        == (old hours)[at]
          + if offset <= at < offset + done { report.shares[at - offset] * side.sign } else { 0 }
    }

    hours[offset + done] += share * side.sign
  }
}
