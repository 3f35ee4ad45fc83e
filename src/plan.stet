// The thresholds that a fund's plan sets.
import json { Json }
import time
import ./months { Month }

pub type Hours = Decimal(2)
pub type Dollars = Decimal(2)

// The limit of a century is only there to keep arithmetic on months in range.
pub type MonthCount = Int where 0 <= it <= 1200

pub type Rate = Dollars where it > 0, "must be above 0"
pub type MonthLimit = Int where 1 <= it <= 1200
pub type DueDay = Int where 1 <= it <= 28

pub data Plan {
  hours_per_month: Hours,  // what a month of coverage costs
  hours_to_qualify: Hours,  // what a new worker has to build up
  waiting_months: MonthCount,  // how long a new worker then waits
  savings_cap: Hours,  // the most that stays saved, once a month is paid for
  hours_to_reinstate: Hours,  // what a worker whose coverage lapsed has to build up
  reinstatement_months: MonthCount,  // how long they have for that
  lag_months: MonthCount,  // how many months lie between work and the coverage that it pays for
  self_pay_rate: Rate? = none,  // what a missing hour costs to buy
  self_pay_months: MonthLimit? = none,  // how many months in a row can be bought
  self_pay_day: DueDay? = none,  // the day of the month to be covered on which its price is due
}
  where hours_per_month > 0, "hours_per_month must be above 0",
    hours_to_reinstate >= hours_per_month, "hours_to_reinstate can't be below hours_per_month",
    hours_to_qualify >= hours_to_reinstate, "hours_to_qualify can't be below hours_to_reinstate",
    savings_cap >= hours_per_month, "savings_cap can't be below hours_per_month",
    (self_pay_rate is none) == (self_pay_months is none)
      and (self_pay_rate is none) == (self_pay_day is none),
    "self_pay_rate, self_pay_months and self_pay_day must be given together",
    self_pay_rate is not some(rate) or hours_per_month.mul(Dollars(rate), :ceiling) is not none,
    "self_pay_rate makes a month's price too large to count"

pub Plan is Json { null_is_none = false }

// This is strict, so that a rule that the program doesn't have can't be set and silently ignored.
pub fn Plan.read(source: [u8]) -> Plan { json.decode_strict<Plan>(source) }

// The month of coverage that a month of work pays for.
pub fn Plan.month_paid_by(self, work_month: Month) -> Month { work_month + 1 + @lag_months }

pub fn Plan.has_self_pay(self) -> Bool { @self_pay_rate is not none }

// Whether this day is no later than the one on which the price of this month is due.
pub fn Plan.is_by_due_day(self, month: Month, day: time.Date) -> Bool {
  claim result
    == (@self_pay_day is some(last)
      and (months.of(day) < month or (months.of(day) == month and day.day <= last)))

  due_day = @self_pay_day else return false
  (months.of(day), Int(day.day)) <= (month, Int(due_day))
}
