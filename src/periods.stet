// Pay periods, and how their hours are shared among months. Nothing can be proved about the Python
// that divides a period, so its answer is checked here before any hours depend on it.
import time
import ./months { Month }
import ./pay_calendar { Dates, Division, PayCalendar }
import ./plan { Hours }

pub type Period {
  pub readonly start: time.Date,
  pub readonly end: time.Date,
  days_by_month: List<Int>,
}
  claim @days_by_month.size > 0 and every days in @days_by_month { days > 0 }
  claim @days_by_month.size == months.of(@end) - months.of(@start) + 1

pub type Checked = valid(Period) | invalid(reason: Text)

pub data WrongAnswer {}

// Has Python validate and divide all of these periods, in one call.
pub fn check_all(all: [Dates]) -> Map<Dates, Checked> {
  verdicts = PayCalendar.divide(all)
  if verdicts.size != all.size { fail WrongAnswer {} }

  var checked = Map<Dates, Checked>()
  for at, dates in all {
    checked[dates] = match verdicts[at] {
      :valid(division) => :valid(Period.checked(dates, division) else fail WrongAnswer {})
      :bad_start => :invalid("the start isn't a real date in the form YYYY-MM-DD")
      :bad_end => :invalid("the end isn't a real date in the form YYYY-MM-DD")
      :backwards => :invalid("the pay period ends before it starts")
    }
  }

  checked
}

// Returns none unless the division is of these dates, has a count for each month, and adds up.
fn Period.checked(dates: Dates, division: Division) -> Period? {
  Division { start, end, days_by_month } = division
  if "{start}" != dates.start or "{end}" != dates.end or end < start { return none }
  if days_by_month.size != months.of(end) - months.of(start) + 1 { return none }
  if days_by_month.is_empty() or not days_by_month.all(days => 1 <= days <= 31) { return none }
  if days_by_month.sum() != time.days_between(start, end) + 1 { return none }

  Period { start, end, days_by_month }
}

pub fn Period.days(self) -> Int { @days_by_month.sum() }
pub fn Period.first_month(self) -> Month { months.of(@start) }

// Returns each month's part of the hours, in proportion to its days, from the first month on.
pub fn Period.shares(self, hours: Hours) -> List<Hours> {
  proved require hours >= 0

  claim result.sum() == hours and every share in result { share >= 0 }
  claim result.size == months.of(@end) - months.of(@start) + 1

  hours.split_by_weights(@days_by_month) else panic("every month of a period has a day")
}
