// Values that several modules' tests use.
import time
import ./pay_calendar { Dates }
import ./periods
import ./plan { Hours, Plan }
import ./reports { Report }

pub const sample_plan = Plan {
  hours_per_month: 130,
  hours_to_qualify: 300,
  waiting_months: 1,
  savings_cap: 390,
  hours_to_reinstate: 200,
  reinstatement_months: 2,
  lag_months: 1,
}

pub fn date(text: Str) -> time.Date { time.Date.read(text) else panic("that's a date") }

pub fn report(employer: Str, start: Str, end: Str, hours: Hours, revision: Int = 0) -> Report {
  dates = Dates { start, end }
  some(:valid(period)) = periods.check_all([dates]).get(dates) else panic("the period is valid")
  Report.new(employer, period, revision, hours)
}
