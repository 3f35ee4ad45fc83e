// One worker's coverage, if no more hours are reported for this month or earlier ones.
// It's worked out from the reports alone, and is never told when they arrived.
import ./bank { Entry, Standing }
import ./ledger
import ./months { Month }
import ./plan { Hours, Plan }
import ./reports { Report }
import ./timesheet { Timesheet }

// There's an entry for each month of work on the timesheet, and the last is this month's.
pub type Coverage {
  pub readonly plan: Plan,
  pub readonly sheet: Timesheet,
  pub readonly entries: List<Entry>,
}
  claim @entries.size == @sheet.hours.size and @entries.size > 0

pub fn Coverage.of(plan: Plan, reports: [Report], this_month: Month) -> Coverage {
  proved require every report in reports { report.ends_by(this_month) }

  claim result.plan == plan and result.sheet.has_latest_of(reports)
  claim result.entries == ledger.entries_for(plan, result.sheet.hours)
  claim result.sheet.in_force.values().sum(report => report.hours)
    == result.spent() + result.saved() + result.forfeited()

  sheet = Timesheet.of(reports, this_month)
  Coverage { plan, entries: ledger.entries_for(plan, sheet.hours), sheet }
}

// Late or on time, the same reports give the same account in every month.
pub proof fn lateness_is_ignored(plan: Plan, a: [Report], b: [Report], this_month: Month) {
  require timesheet.are_same_reports(a, b), every report in a { report.ends_by(this_month) }

  claim Coverage.of(plan, a, this_month).sheet.first_month
    == Coverage.of(plan, b, this_month).sheet.first_month
  claim Coverage.of(plan, a, this_month).entries == Coverage.of(plan, b, this_month).entries

  timesheet.order_is_ignored(a, b, this_month)
}

pub fn Coverage.reported(self) -> Hours { @sheet.hours.sum() }
pub fn Coverage.spent(self) -> Hours { ledger.spent(@entries) }
pub fn Coverage.saved(self) -> Hours { ledger.saved(@entries) }
pub fn Coverage.forfeited(self) -> Hours { ledger.forfeited(@entries) }

pub fn Coverage.work_month(self, at: Int) -> Month { @sheet.first_month + at }
pub fn Coverage.month_paid(self, at: Int) -> Month { @plan.month_paid_by(@work_month(at)) }

// The position of the first entry that pays for a month that hasn't begun.
fn Coverage.first_open(self) -> Int { max(@entries.size - 1 - @plan.lag_months, 0) }

pub fn Coverage.standing_now(self) -> Standing {
  ledger.opening_account(@entries, @first_open()).standing
}

pub fn Coverage.covered_months(self) -> List<Month> {
  var covered = List<Month>()
  for at, entry in @entries {
    if entry.account.is_covered() { covered.push(@month_paid(at)) }
  }

  covered
}
