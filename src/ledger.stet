// Runs a worker's months through the bank, from their first.
import ./bank { Account, Entry }
import ./plan { Hours, Plan }

// The account before the month at this position.
pub fn opening_account(entries: [Entry], at: Int) -> Account {
  if at == 0 { bank.new_account } else { entries[at - 1].account }
}

pub fn saved(entries: [Entry]) -> Hours { opening_account(entries, entries.size).saved }
pub fn spent(entries: [Entry]) -> Hours { entries.sum(entry => entry.spent) }
pub fn forfeited(entries: [Entry]) -> Hours { entries.sum(entry => entry.forfeited) }

// Returns an entry for each of these consecutive months of work.
pub fn entries_for(plan: Plan, hours: [Hours]) -> List<Entry> {
  proved require every worked in hours { worked >= 0 }

  claim result.size == hours.size
  claim hours.sum() == spent(result) + saved(result) + forfeited(result)
  claim every entry in result { 0 <= entry.account.saved <= plan.savings_cap }
  claim every at, entry in result {
    bank.is_sound(plan, opening_account(result, at))
      and entry == bank.close_month(plan, opening_account(result, at), hours[at])
  }

  claim every at, entry in result { bank.keeps_wait(plan, opening_account(result, at), entry) }

  var entries = List<Entry>(), account = bank.new_account
  for done, worked in hours {
    invariant entries.size == done and account == opening_account(entries, done)
    invariant hours[..done].sum()
      == entries.sum(entry => entry.spent) + account.saved + entries.sum(entry => entry.forfeited)

    entry = bank.close_month(plan, account, worked)
    account = entry.account
    entries.push(entry)
  }

  entries
}

// A worker who reaches the threshold in month `start` waits just the waiting period, and is then
// covered, whether or not they work meanwhile. It holds for all that `entries_for` returns.
pub proof fn wait_is_exact(plan: Plan, entries: [Entry], start: Int, waited: Int) {
  require every at, entry in entries { bank.keeps_wait(plan, opening_account(entries, at), entry) }
  require 0 <= start, 0 <= waited <= plan.waiting_months, start + waited < entries.size
  require opening_account(entries, start).standing is :qualifying
  require opening_account(entries, start).saved + entries[start].worked >= plan.hours_to_qualify

  claim bank.is_covered_in(plan.waiting_months - waited, entries[start + waited].account.standing)

  if waited > 0 { wait_is_exact(plan, entries, start, waited - 1) }
}
