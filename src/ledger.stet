// Runs a worker's months through the bank, from their first.
import ./bank { Account, Entry }
import ./plan { Dollars, Hours, Plan }

// The account before the month at this position.
pub fn opening_account(entries: [Entry], at: Int) -> Account {
  claim if at == 0 {
    result.standing is :qualifying and result.saved == 0 and result.bought_in_a_row == 0
  } else {
    result == entries[at - 1].account
  }

  if at == 0 { bank.new_account } else { entries[at - 1].account }
}

pub fn saved(entries: [Entry]) -> Hours { opening_account(entries, entries.size).saved }
pub fn spent(entries: [Entry]) -> Hours { entries.sum(entry => entry.spent) }
pub fn bought(entries: [Entry]) -> Hours { entries.sum(entry => entry.bought) }
pub fn forfeited(entries: [Entry]) -> Hours { entries.sum(entry => entry.forfeited) }

// Each month keeps the plan's rules, starting from the account that the month before left.
pub spec fn follows_plan(plan: Plan, entries: [Entry]) -> Bool {
  every at, entry in entries {
    entry.worked >= 0
      and bank.is_sound(plan, opening_account(entries, at))
      and bank.keeps_rules(plan, opening_account(entries, at), entry)
  }
}

// Returns an entry for each of these consecutive months of work. `counted` has the money that
// counts toward the month of coverage that each pays for.
pub fn entries_for(plan: Plan, hours: [Hours], counted: [Dollars]) -> List<Entry> {
  proved require counted.size == hours.size
  proved require every worked in hours { worked >= 0 }

  claim result.size == hours.size and follows_plan(plan, result)
  claim hours.sum() == spent(result) + saved(result) + forfeited(result)
  claim every at, entry in result { entry.worked == hours[at] and entry.counted == counted[at] }
  claim every entry in result { 0 <= entry.account.saved <= plan.savings_cap }
  claim every at, entry in result {
    bank.is_sound(plan, opening_account(result, at))
      and entry == bank.close_month(plan, opening_account(result, at), hours[at], counted[at])
  }

  var entries = List<Entry>(), account = bank.new_account
  for done, worked in hours {
    invariant entries.size == done and account == opening_account(entries, done)
    invariant hours[..done].sum()
      == entries.sum(entry => entry.spent) + account.saved + entries.sum(entry => entry.forfeited)

    entry = bank.close_month(plan, account, worked, counted[done])
    account = entry.account
    entries.push(entry)
  }

  entries
}

// The rules leave no choice: the same hours and money give the same entries, whatever comes later.
pub proof fn hours_decide_entries(plan: Plan, one: [Entry], other: [Entry], count: Int) {
  require follows_plan(plan, one), follows_plan(plan, other)
  require 0 <= count <= min(one.size, other.size)
  require every at in 0..count {
    one[at].worked == other[at].worked and one[at].counted == other[at].counted
  }

  claim every at in 0..count { one[at] == other[at] }

  if count > 0 { hours_decide_entries(plan, one, other, count - 1) }
}

// A worker who reaches the threshold in month `start` waits just the waiting period, and is then
// covered, whether or not they work meanwhile. It holds for all that `entries_for` returns.
pub proof fn wait_is_exact(plan: Plan, entries: [Entry], start: Int, waited: Int) {
  require follows_plan(plan, entries)
  require 0 <= start, 0 <= waited <= plan.waiting_months, start + waited < entries.size
  require opening_account(entries, start).standing is :qualifying
  require opening_account(entries, start).saved + entries[start].worked >= plan.hours_to_qualify

  claim bank.is_covered_in(plan.waiting_months - waited, entries[start + waited].account.standing)

  if waited > 0 { wait_is_exact(plan, entries, start, waited - 1) }
}

// The worker was covered by the work of month `last_covered`, and by none after it and before month
// `end`.
pub spec fn is_uncovered_since(entries: [Entry], last_covered: Int, end: Int) -> Bool {
  0 <= last_covered < end <= entries.size
    and entries[last_covered].account.standing is :covered
    and every at in last_covered + 1..end { entries[at].account.standing is not :covered }
}

// After the month that fell short, a worker has just the plan's number of months to be reinstated.
// In each, they're covered exactly if they reach the threshold. After the last they start over.
// Only the first of these months can have bought hours, as `close_month` claims.
pub proof fn reinstatement_is_exact(plan: Plan, entries: [Entry], last_covered: Int, at: Int) {
  require follows_plan(plan, entries),
    is_uncovered_since(entries, last_covered, at),
    at < entries.size
  require at <= last_covered + 1 + plan.reinstatement_months

  spec hours = entries[at - 1].account.saved + entries[at].worked + entries[at].bought
  spec threshold = if at == last_covered + 1 {
    plan.hours_per_month
  } else {
    plan.hours_to_reinstate
  }

  claim if hours >= threshold {
    entries[at].account.standing is :covered
  } else {
    bank.starts_over_in(
      last_covered + 1 + plan.reinstatement_months - at,
      entries[at].account.standing,
    )
  }

  if at > last_covered + 1 { reinstatement_is_exact(plan, entries, last_covered, at - 1) }
}

// Nobody's savings are taken early. A worker who forfeits hours that would fit under the cap fell
// short exactly `reinstatement_months` ago, and hasn't been covered since.
pub proof fn savings_last_until_time_is_up(plan: Plan, entries: [Entry], at: Int) {
  require follows_plan(plan, entries), 0 <= at < entries.size
  require entries[at].forfeited > 0, entries[at].account.saved < plan.savings_cap

  claim is_uncovered_since(entries, at - 1 - plan.reinstatement_months, at + 1)

  if at > 0 { countdown_is_true(plan, entries, at - 1) }
}

proof fn countdown_is_true(plan: Plan, entries: [Entry], at: Int) {
  require follows_plan(plan, entries), 0 <= at < entries.size

  claim if entries[at].account.standing is :lapsed(left) {
    1 <= left <= plan.reinstatement_months
      and is_uncovered_since(entries, at - 1 - (plan.reinstatement_months - left), at + 1)
  }

  if at > 0 { countdown_is_true(plan, entries, at - 1) }
}

// Nobody buys more months in a row than the plan allows, and nobody is stopped sooner.
pub proof fn bought_in_a_row_is_true(plan: Plan, entries: [Entry], end: Int) {
  require follows_plan(plan, entries), 0 <= end <= entries.size

  spec count = opening_account(entries, end).bought_in_a_row
  claim 0 <= count <= min(end, plan.self_pay_months else 0)
  claim every at in end - count..end { entries[at].bought > 0 }
  claim count == end or entries[end - count - 1].bought == 0

  if end > 0 { bought_in_a_row_is_true(plan, entries, end - 1) }
}
