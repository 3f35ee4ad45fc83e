// Values that several modules' tests use.
import time
import ./csv_file { Source }
import ./intake { Arrival }
import ./months { Month }
import ./pay_calendar { Dates }
import ./payments { Payment, SignedAmount }
import ./periods
import ./plan { Hours, Plan }
import ./reports { Report }

pub const sample_plan = Plan {
  hours_per_month: 130,
  hours_to_qualify: 300,
  waiting_months: 1,
  savings_cap: 390,
  hours_to_reinstate: 200,
  reinstatement_months: 2,
  lag_months: 1,
}

pub const self_pay_plan = Plan {
  ..sample_plan,
  self_pay_rate: 9.75,
  self_pay_months: 2,
  self_pay_day: 10,
}

pub fn date(text: Str) -> time.Date { time.Date.read(text) else panic("that's a date") }

pub fn report(employer: Str, start: Str, end: Str, hours: Hours, revision: Int = 0) -> Report {
  dates = Dates { start, end }
  some(:valid(period)) = periods.check_all([dates]).get(dates) else panic("the period is valid")
  Report.new(employer, period, revision, hours)
}

pub const header = "employer,worker,start,end,hours,received,revision\n"

// The file is named "in", and the first of these reports is on its line 2.
pub fn file_of(rows: [Text]) -> Source { Source { name: "in", text: header + rows.join("\n") } }

pub fn read_reports(rows: [Text]) -> Map<Text, List<Arrival>> { intake.read([file_of(rows)]) }

pub fn month(text: Str) -> Month { months.of(date("{text}-01")) }

// Returns a report from acme for each month from January 2026.
pub fn monthly_reports(hours: [Hours]) -> List<Report> {
  var all = List<Report>()
  for at, worked in hours {
    name = months.name(month("2026-01") + at)
    all.push(report("acme", "{name}-01", "{name}-28", worked))
  }

  all
}

pub fn payment(month_name: Str, amount: SignedAmount, received: Str) -> Payment {
  Payment { month: month(month_name), amount, received: date(received), is_excused: false }
}
