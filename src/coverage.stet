// One worker's coverage, if no more hours are reported for this month or earlier ones.
// It's worked out from the reports and payments alone, and is never told when a report arrived.
import ./bank { Entry, Standing }
import ./counted_money { counted_by_month, counted_for }
import ./ledger
import ./months { Month }
import ./payments { Payment }
import ./plan { Dollars, Hours, Plan }
import ./reports { Report }
import ./timesheet { Timesheet }

// There's an entry for each month of work on the timesheet, and the last is this month's.
pub type Coverage {
  pub readonly plan: Plan,
  pub readonly sheet: Timesheet,
  pub readonly payments: List<Payment>,
  pub readonly entries: List<Entry>,
}
  claim @entries.size == @sheet.hours.size and @entries.size > 0
  claim every at, entry in @entries { entry.worked == @sheet.hours[at] }
  claim every at, entry in @entries {
    entry.counted == counted_for(@plan, @payments, @sheet.first_month + at + 1 + @plan.lag_months)
  }
  claim ledger.follows_plan(@plan, @entries)
  claim @sheet.hours.sum()
    == @entries.sum(entry => entry.spent)
      + ledger.saved(@entries)
      + @entries.sum(entry => entry.forfeited)

pub spec fn Coverage.this_month(self) -> Int { @sheet.first_month + @entries.size - 1 }

// The position of the entry that pays for this month of coverage. There may be no such entry.
pub spec fn Coverage.position_for(self, month: Int) -> Int {
  month - 1 - @plan.lag_months - @sheet.first_month
}

// Whether hours were taken from the worker, or bought by them, for this month of coverage.
pub spec fn Coverage.has_paid_for(self, month: Int) -> Bool {
  at = @position_for(month)
  0 <= at < @entries.size and @entries[at].spent + @entries[at].bought > 0
}

pub fn Coverage.of(
  plan: Plan,
  reports: [Report],
  take payments: List<Payment>,
  this_month: Month,
) -> Coverage {
  proved require every report in reports { report.ends_by(this_month) }

  claim result.plan == plan
    and result.payments == old payments
    and result.sheet.has_latest_of(reports)
  claim timesheet.spans(result.sheet.first_month, result.entries.size, reports, this_month)
  claim result.entries
    == ledger.entries_for(plan, result.sheet.hours, result.entries.map(entry => entry.counted))
  claim result.sheet.in_force.values().sum(report => report.hours)
    == result.spent() + result.saved() + result.forfeited()

  sheet = Timesheet.of(reports, this_month)
  counted =
    counted_by_month(plan, payments, plan.month_paid_by(sheet.first_month), sheet.hours.size)
  Coverage { plan, entries: ledger.entries_for(plan, sheet.hours, counted), sheet, payments }
}

pub fn Coverage.reported(self) -> Hours {
  claim result == @sheet.in_force.values().sum(report => report.hours)

  @sheet.hours.sum()
}

pub fn Coverage.spent(self) -> Hours { ledger.spent(@entries) }
pub fn Coverage.bought(self) -> Hours { ledger.bought(@entries) }
pub fn Coverage.saved(self) -> Hours { ledger.saved(@entries) }
pub fn Coverage.forfeited(self) -> Hours { ledger.forfeited(@entries) }

// The totals that are printed add up, for every worker that `fund.workers` can return.
pub proof fn totals_add_up(coverage: Coverage) {
  claim coverage.reported() == coverage.spent() + coverage.saved() + coverage.forfeited()
  claim coverage.spent() + coverage.bought()
    == coverage.plan.hours_per_month * coverage.covered_months().size
  claim 0 <= coverage.saved() <= coverage.plan.savings_cap and coverage.forfeited() >= 0
}

pub fn Coverage.work_month(self, at: Int) -> Month { @sheet.first_month + at }

pub fn Coverage.month_paid(self, at: Int) -> Month {
  claim @position_for(result) == at

  @plan.month_paid_by(@work_month(at))
}

// The position of the first entry that pays for a month that hasn't begun.
fn Coverage.first_open(self) -> Int {
  claim result == max(@position_for(@this_month() + 1), 0)

  max(@entries.size - 1 - @plan.lag_months, 0)
}

pub fn Coverage.standing_now(self) -> Standing {
  spec at = @position_for(@this_month())
  claim result == if at < 0 { :qualifying } else { @entries[at].account.standing }
  claim (result is :covered) == @has_paid_for(@this_month())

  ledger.opening_account(@entries, @first_open()).standing
}

// The months that the worker paid for, in order.
pub fn Coverage.covered_months(self) -> List<Month> {
  claim every month: Month { result.has(month) == @has_paid_for(month) }
  claim every at in 1..result.size { result[at - 1] < result[at] }

  // Nobody pays for more months than they get, or gets more than they pay for.
  claim @entries.sum(entry => entry.spent) + @entries.sum(entry => entry.bought)
    == @plan.hours_per_month * result.size

  var covered = List<Month>()
  for at, entry in @entries {
    invariant every month: Month {
      covered.has(month) == (@has_paid_for(month) and @position_for(month) < at)
    }

    invariant every month in covered { @position_for(month) < at }

    if entry.account.is_covered() { covered.push(@month_paid(at)) }
  }

  covered
}

// Only a month whose work has begun has an entry, so no other can be bought.
pub spec fn Coverage.can_buy(self, month: Int) -> Bool {
  at = @position_for(month)
  0 <= at < @entries.size
    and bank.can_buy(@plan, ledger.opening_account(@entries, at), @entries[at].worked)
}

// By how much the saved and worked hours fall short of this month of coverage.
pub spec fn Coverage.missing_for(self, month: Int) -> Hours {
  at = @position_for(month)
  if at < 0 or at >= @entries.size { return 0 }
  @plan.hours_per_month - ledger.opening_account(@entries, at).saved - @entries[at].worked
}

// Returns the price of this month of coverage, bought or not, or none if it can't be bought.
pub fn Coverage.price_of(self, month: Month) -> Dollars? {
  claim (result is not none) == @can_buy(month)
  claim if result is some(price) { bank.is_price_of(@plan, price, @missing_for(month)) }

  at = month - @month_paid(0)
  entry = try @entries.get(at)
  bank.price(@plan, ledger.opening_account(@entries, at), entry.worked)
}

pub fn Coverage.has_bought(self, month: Month) -> Bool {
  claim result == (@can_buy(month) and @has_paid_for(month))

  @entries.get(month - @month_paid(0)) is some(entry) and entry.bought > 0
}

// How many more hours this entry's month of work needs for the worker to be covered, or waiting.
// A month that was bought needs none. For any other, its payments are ignored.
pub fn Coverage.short_by(self, at: Int) -> Hours {
  require 0 <= at < @entries.size

  spec before = ledger.opening_account(@entries, at)
  spec worked = @entries[at].worked
  claim if @entries[at].bought > 0 {
    result == 0
  } else {
    result >= 0
      and bank.is_enough(@plan, before, worked + result)
      and (result == 0 or not bank.is_enough(@plan, before, worked + result - 0.01))
  }

  if @entries[at].bought > 0 { return 0 }
  needed = bank.hours_needed(@plan, ledger.opening_account(@entries, at))
  max(needed - @entries[at].worked, 0)
}

// A worker who is told that a month is short gets what they were promised exactly if that month's
// total grows by so much or they buy the rest, while their payments and earlier months stay as they
// were. Later months don't matter.
pub proof fn shortage_is_exact(told: Coverage, later: Coverage, at: Int) {
  require told.plan == later.plan, told.payments == later.payments
  require told.sheet.first_month == later.sheet.first_month
  require 0 <= at < min(told.entries.size, later.entries.size)
  require every earlier in 0..at { told.sheet.hours[earlier] == later.sheet.hours[earlier] }
  require later.sheet.hours[at] >= told.sheet.hours[at]

  spec is_made_up = later.sheet.hours[at] - told.sheet.hours[at] >= told.short_by(at)
  spec month = told.sheet.first_month + at + 1 + told.plan.lag_months
  spec standing = later.entries[at].account.standing
  claim match ledger.opening_account(told.entries, at).standing {
    :covered | :lapsed(_) =>
      (is_made_up or later.entries[at].bought > 0) == later.has_paid_for(month)
    :qualifying => is_made_up == bank.is_covered_in(told.plan.waiting_months, standing)
    :waiting(left) => is_made_up and bank.is_covered_in(left - 1, standing)
  }

  ledger.hours_decide_entries(told.plan, told.entries, later.entries, at)
  spec before = ledger.opening_account(told.entries, at)
  prove before == ledger.opening_account(later.entries, at)
  prove told.entries[at].counted == later.entries[at].counted
  prove if told.entries[at].bought > 0 { later.entries[at].account.standing is :covered } by {
    bank.more_hours_keep_a_bought_month(told.plan, before, told.entries[at], later.entries[at])
  }
}

fn Coverage.loses_coverage(self, at: Int) -> Bool {
  proved require 0 <= at < @entries.size

  claim result == (@has_paid_for(@month_paid(at) - 1) and not @has_paid_for(@month_paid(at)))

  ledger.opening_account(@entries, at).is_covered() and not @entries[at].account.is_covered()
}

// The position of the first entry that would end the worker's coverage, in a month still to come.
pub fn Coverage.shortfall(self) -> Int? {
  claim if result is some(at) { @first_open() <= at < @entries.size and @loses_coverage(at) }
  claim every at in @first_open()..(result else @entries.size) { not @loses_coverage(at) }

  for at in @first_open()..@entries.size {
    if @loses_coverage(at) { return at }
  }

  none
}
