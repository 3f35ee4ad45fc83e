// One worker's months of coverage that have begun, kept up to date as rows come in. A long history
// has many steps, so each one works out again only the months that it can have changed.
import ./bank { Entry }
import ./counted_money { Tally }
import ./ledger
import ./months { Month }
import ./payments { Payment }
import ./plan { Plan }
import ./reports { Report }
import ./timesheet { Timesheet }

// There's an entry for each month that has begun. Positions are those of the timesheet.
pub type Books {
  pub readonly sheet: Timesheet,
  tally: Tally,
  entries: List<Entry>,

  // The rows since the last revision have touched only the positions from here up to `stale_end`.
  stale_start: Int,
  stale_end: Int,
}
  claim @entries.size <= @sheet.hours.size and @sheet.hours.size == @tally.counted.size
  claim ledger.follows_plan(@tally.plan, @entries)
  claim 0 <= @stale_start
  claim every at, entry in @entries {
    @stale_start <= at < @stale_end
      or (entry.worked == @sheet.hours[at] and entry.counted == @tally.counted[at])
  }

pub data Difference { gained: List<Month> = [], lost: List<Month> = [] }

pub fn Books.new(plan: Plan, take sheet: Timesheet) -> Books {
  tally = Tally.new(plan, plan.month_paid_by(sheet.first_month), sheet.hours.size)
  Books { stale_start: sheet.hours.size, stale_end: 0, sheet, tally, entries: [] }
}

// Enters the months of coverage up to this one.
pub fn Books.begin(edit self, month: Month) {
  require month - @tally.first_month < @sheet.hours.size

  claim identical(@sheet, old @sheet)
  claim @entries.size == max(old @entries.size, month - @tally.first_month + 1)

  for at in @entries.size..month - @tally.first_month + 1 {
    before = ledger.opening_account(@entries, at)
    @entries.push(bank.close_month(@tally.plan, before, @sheet.hours[at], @tally.counted[at]))
  }
}

pub fn Books.add_report(edit self, report: Report) {
  proved require report.is_within(@sheet.first_month, @sheet.hours.size)

  at = report.first_month - @sheet.first_month
  @mark_stale(at, at + report.shares.size)
  @sheet.receive(report)
}

pub fn Books.add_payment_or_refund(edit self, row: Payment) {
  at = row.month - @tally.first_month
  if 0 <= at < @entries.size { @mark_stale(at, at + 1) }
  @tally.add(row)
}

fn Books.mark_stale(edit self, start: Int, end: Int) {
  proved require start >= 0

  @stale_start = min(@stale_start, start)
  @stale_end = max(@stale_end, end)
}

spec fn Books.covers(self, month: Int) -> Bool {
  at = month - @tally.first_month
  0 <= at < @entries.size and @entries[at].account.standing is :covered
}

// Brings the entries up to date with the rows that were added, and returns what that changed.
pub fn Books.revise(edit self) -> Difference {
  claim identical(@sheet, old @sheet)
    and @tally == old @tally
    and @entries.size == old @entries.size
  claim every at, entry in @entries {
    entry.worked == @sheet.hours[at] and entry.counted == @tally.counted[at]
  }

  // No month is lost or gained without being listed, and none is listed that wasn't.
  claim every month: Month {
    result.lost.has(month) == ((old self).covers(month) and not @covers(month))
  }

  claim every month: Month {
    result.gained.has(month) == (@covers(month) and not (old self).covers(month))
  }

  var difference = Difference {}
  for at in @stale_start..@entries.size {
    was = @entries[at].account
    before = ledger.opening_account(@entries, at)
    @entries[at] = bank.close_month(@tally.plan, before, @sheet.hours[at], @tally.counted[at])

    now = @entries[at].account
    month = @tally.first_month + at
    if now.is_covered() and not was.is_covered() { difference.gained.push(month) }
    if was.is_covered() and not now.is_covered() { difference.lost.push(month) }

    // The later months have the same account to start from, and the same hours and money.
    if now == was and at + 1 >= @stale_end { break }
  }

  @stale_start = @entries.size
  @stale_end = 0
  difference
}
