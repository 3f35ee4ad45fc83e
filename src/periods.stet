// Pay periods, and how their hours are shared among months. Nothing can be proved about the Python
// that divides a period, so its answer is checked here before any hours depend on it.
import tasks
import time
import ./months { Month }
import ./pay_calendar { Dates, Division, PayCalendar }
import ./plan { Hours }

// The limits on a period. The claims spell them out, so that a slip here can't change those too.
const max_days = 100
const first_year = 1950

pub type Period {
  pub readonly start: time.Date,
  pub readonly end: time.Date,
  days_by_month: List<Int>,
}
  claim @start <= @end and length(@start, @end) <= 100 and @start.year >= 1950
  claim @days_by_month.size > 0 and every days in @days_by_month { days > 0 }
  claim @days_by_month.size == months.of(@end) - months.of(@start) + 1
  claim @days_by_month.sum() == length(@start, @end)
  claim every at, days in @days_by_month {
    days == days_within(@start, @end, months.of(@start) + at)
  }

pub spec fn length(start: time.Date, end: time.Date) -> Int {
  time.epoch_day(end) - time.epoch_day(start) + 1
}

// Counts both ends.
pub fn day_count(start: time.Date, end: time.Date) -> Int {
  claim result == length(start, end)

  time.days_between(start, end) + 1
}

// How many of the days from `start` to `end` lie in this month.
pub spec fn days_within(start: time.Date, end: time.Date, month: Int) -> Int {
  if month < months.of(start) or month > months.of(end) { return 0 }
  first = if month == months.of(start) { start.day } else { 1 }
  last = if month == months.of(end) {
    end.day
  } else {
    time.month_length(month / 12, month % 12 + 1)
  }

  last - first + 1
}

// Each month's share is less than a hundredth of an hour from its days' part of the hours.
pub spec fn is_shared_by_days(
  start: time.Date,
  end: time.Date,
  hours: Hours,
  shares: [Hours],
) -> Bool {
  days = length(start, end)
  shares.size == months.of(end) - months.of(start) + 1 and every at, share in shares {
    (share - 0.01) * days
      < hours * days_within(start, end, months.of(start) + at)
      < (share + 0.01) * days
  }
}

pub type Checked =
  | valid(Period)
  | beyond_limits(start: time.Date, end: time.Date, reason: Text)  // real, but too long or too old
  | invalid(reason: Text)

pub data WrongAnswer {}
pub data Crashed {}

pub spec fn Period.has_dates(self, dates: Dates) -> Bool {
  time.date_text(@start) == dates.start.bytes and time.date_text(@end) == dates.end.bytes
}

pub spec fn has_right_dates(checked: Map<Dates, Checked>) -> Bool {
  every dates, verdict in checked {
    if verdict is :valid(period) { period.has_dates(dates) }
  }
}

// Has Python validate and divide all of these periods, in one call.
pub fn check_all(all: [Dates]) -> Map<Dates, Checked> {
  claim if succeeds { has_right_dates(result) }

  // An exception in the Python, or the end of its process, is a panic in the call.
  verdicts = tasks.isolated(() => PayCalendar.divide(all, max_days)) catch _ { fail Crashed {} }
  if verdicts.size != all.size { fail WrongAnswer {} }

  var checked = Map<Dates, Checked>()
  for at, dates in all {
    checked[dates] = match verdicts[at] {
      :valid(division) => checked_division(dates, division) else fail WrongAnswer {}
      :too_long => checked_too_long(dates) else fail WrongAnswer {}
      :bad_start => :invalid("the start isn't a real date in the form YYYY-MM-DD")
      :bad_end => :invalid("the end isn't a real date in the form YYYY-MM-DD")
      :backwards => :invalid("the pay period ends before it starts")
    }
  }

  checked
}

// Python doesn't divide a period that's too long, since a mistyped year can give it 96,000 months.
// Returns none unless the period really is.
fn checked_too_long(dates: Dates) -> Checked? {
  start = try time.Date.parse(dates.start)
  end = try time.Date.parse(dates.end)
  if day_count(start, end) <= max_days { return none }
  :beyond_limits(start, end, "the pay period is longer than {max_days} days")
}

// Returns none unless the division is of these dates, and has each month's days right.
fn checked_division(dates: Dates, division: Division) -> Checked? {
  claim if result is some(:valid(period)) { period.has_dates(dates) }

  Division { start, end, days_by_month } = division
  if "{start}" != dates.start or "{end}" != dates.end or end < start { return none }
  if day_count(start, end) > max_days { return none }
  if days_by_month.size != months.of(end) - months.of(start) + 1 { return none }
  if days_by_month.is_empty() or not days_by_month.all(days => 1 <= days <= 31) { return none }
  if days_by_month.sum() != day_count(start, end) { return none }

  for at, days in days_by_month {
    month = months.of(start) + at
    days_before = if at == 0 { start.day - 1 } else { 0 }
    is_last = at == days_by_month.size - 1
    last_day = if is_last { end.day } else { time.days_in_month(month / 12, month % 12 + 1) }
    if days != last_day - days_before { return none }
  }

  if start.year < first_year {
    return :beyond_limits(start, end, "the pay period starts before {first_year}")
  }

  :valid(Period { start, end, days_by_month })
}

pub fn Period.first_month(self) -> Month { months.of(@start) }

// Returns each month's part of the hours, in proportion to its days, from the first month on.
pub fn Period.shares(self, hours: Hours) -> List<Hours> {
  proved require hours >= 0

  claim result.sum() == hours and every share in result { share >= 0 }
  claim is_shared_by_days(@start, @end, hours, result)

  hours.split_by_weights(@days_by_month) else panic("every month of a period has a day")
}
