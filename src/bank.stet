// The hour bank's rules: what one month's work does to one worker's account.
import ./plan { Dollars, Hours, Plan }

pub type Standing =
  | qualifying  // new, or starting over
  | waiting(months_left: Int)
  | covered
  | lapsed(months_left: Int)  // not covered, but can still be reinstated

pub data Account { standing: Standing, saved: Hours, bought_in_a_row: Int = 0 }

// One month of work. `account` has the standing in the month that this work pays for.
pub data Entry {
  worked: Hours,
  counted: Dollars,  // what was paid in time for that month of coverage and not sent back
  spent: Hours,      // this leaves out the bought hours
  bought: Hours,
  forfeited: Hours,
  account: Account,
}

pub const new_account = Account { standing: :qualifying, saved: 0 }

pub fn Account.is_covered(self) -> Bool { @standing is :covered }

pub spec fn is_sound(plan: Plan, account: Account) -> Bool {
  0 <= account.saved <= plan.savings_cap
    and (account.standing is not :waiting(_) or account.saved >= plan.hours_per_month)
}

// All that the plan says about one month of work.
pub spec fn keeps_rules(plan: Plan, before: Account, entry: Entry) -> Bool {
  is_sound(plan, entry.account)
    and before.saved + entry.worked == entry.spent + entry.account.saved + entry.forfeited
    and entry.spent + entry.bought
      == (if entry.account.standing is :covered { plan.hours_per_month } else { 0 })
    and keeps_self_pay(plan, before, entry)
    and keeps_wait(plan, before, entry)
    and keeps_reinstatement(plan, before, entry)
    and keeps_savings(plan, before, entry)
}

// A month that's paid for in full is bought, by buying just the missing hours. Less buys nothing.
pub spec fn keeps_self_pay(plan: Plan, before: Account, entry: Entry) -> Bool {
  missing = plan.hours_per_month - before.saved - entry.worked
  if can_buy(plan, before, entry.worked) and pays_for(plan, entry.counted, missing) {
    entry.bought == missing and entry.account.bought_in_a_row == before.bought_in_a_row + 1
  } else {
    entry.bought == 0 and entry.account.bought_in_a_row == 0
  }
}

pub spec fn can_buy(plan: Plan, before: Account, worked: Hours) -> Bool {
  before.standing is :covered
    and before.saved + worked < plan.hours_per_month
    and plan.self_pay_months is some(limit)
    and before.bought_in_a_row < limit
}

// Whether this money is at least the hours times the rate, before any rounding.
pub spec fn pays_for(plan: Plan, money: Dollars, hours: Hours) -> Bool {
  plan.self_pay_rate is some(rate) and money.units * 100 >= hours.units * rate.units
}

// The price is the hours times the rate, rounded up to a cent.
pub spec fn is_price_of(plan: Plan, price: Dollars, hours: Hours) -> Bool {
  pays_for(plan, price, hours) and not pays_for(plan, price - 0.01, hours)
}

// A new worker starts to wait on reaching the threshold, and the wait counts down to coverage.
pub spec fn keeps_wait(plan: Plan, before: Account, entry: Entry) -> Bool {
  match before.standing {
    :qualifying if before.saved + entry.worked < plan.hours_to_qualify =>
      entry.account.standing is :qualifying
    :qualifying => is_covered_in(plan.waiting_months, entry.account.standing)
    :waiting(months_left) => is_covered_in(months_left - 1, entry.account.standing)
    :covered | :lapsed(_) => entry.account.standing is not :waiting(_)
  }
}

pub spec fn is_covered_in(months: Int, standing: Standing) -> Bool {
  if months <= 0 { standing is :covered } else { standing is :waiting(left) and left == months }
}

// A worker who can't pay lapses for the plan's number of months. They're covered again on reaching
// the threshold, and until then the months count down to starting over.
pub spec fn keeps_reinstatement(plan: Plan, before: Account, entry: Entry) -> Bool {
  hours = before.saved + entry.worked + entry.bought
  after = entry.account.standing
  match before.standing {
    :covered if hours < plan.hours_per_month => starts_over_in(plan.reinstatement_months, after)
    :lapsed(left) if hours < plan.hours_to_reinstate => starts_over_in(left - 1, after)
    :covered | :lapsed(_) => after is :covered
    :qualifying | :waiting(_) => after is not :lapsed(_)
  }
}

pub spec fn starts_over_in(months: Int, standing: Standing) -> Bool {
  if months <= 0 { standing is :qualifying } else { standing is :lapsed(left) and left == months }
}

// A worker who starts over has just that month's hours. Anyone else only forfeits from a full bank.
pub spec fn keeps_savings(plan: Plan, before: Account, entry: Entry) -> Bool {
  if entry.account.standing is :qualifying and before.standing is :covered | :lapsed(_) {
    entry.account.saved == min(entry.worked, plan.savings_cap)
  } else {
    entry.forfeited == 0 or (entry.forfeited > 0 and entry.account.saved == plan.savings_cap)
  }
}

// The next month's standing, for a worker who has these hours, counting saved and bought ones.
fn next_standing(plan: Plan, standing: Standing, hours: Hours) -> Standing {
  match standing {
    :qualifying if hours < plan.hours_to_qualify => :qualifying
    :qualifying => wait_for(plan.waiting_months)
    :waiting(months_left) => wait_for(months_left - 1)
    :covered if hours < plan.hours_per_month => lapse_for(plan.reinstatement_months)
    :lapsed(months_left) if hours < plan.hours_to_reinstate => lapse_for(months_left - 1)
    :covered | :lapsed(_) => :covered
  }
}

fn wait_for(months: Int) -> Standing {
  if months > 0 { :waiting(months) } else { :covered }
}

fn lapse_for(months: Int) -> Standing {
  if months > 0 { :lapsed(months) } else { :qualifying }
}

// Returns what it costs to buy the month that this work pays for, or none if it can't be bought.
pub fn price(plan: Plan, before: Account, worked: Hours) -> Dollars? {
  proved require is_sound(plan, before) and worked >= 0

  claim (result is not none) == can_buy(plan, before, worked)
  claim if result is some(asked) {
    asked > 0 and is_price_of(plan, asked, plan.hours_per_month - before.saved - worked)
  }

  (some(rate), some(limit)) = (plan.self_pay_rate, plan.self_pay_months) else return none
  missing = plan.hours_per_month - before.saved - worked
  if not before.is_covered() or missing <= 0 or before.bought_in_a_row >= limit { return none }
  rate.mul(missing, :ceiling) else panic("a whole month's price fits")
}

pub fn close_month(plan: Plan, before: Account, worked: Hours, counted: Dollars) -> Entry {
  proved require is_sound(plan, before) and worked >= 0

  claim result.worked == worked and result.counted == counted and keeps_rules(plan, before, result)

  // Nobody loses coverage that they have the hours to pay for.
  claim if before.standing is :covered {
    (result.account.standing is :covered)
      == (before.saved + worked >= plan.hours_per_month or result.bought > 0)
  }

  // Nobody buys an hour that they don't need, or pays to qualify or be reinstated.
  claim result.bought >= 0 and result.spent >= 0
  claim if result.bought > 0 {
    before.standing is :covered
      and result.account.standing is :covered
      and result.spent == before.saved + worked
      and result.account.saved == 0
      and result.forfeited == 0
  }

  // Hours are only forfeited from a full bank, or when the time to be reinstated has run out.
  claim result.forfeited >= 0
  claim if result.forfeited > 0 and result.account.saved < plan.savings_cap {
    result.account.standing is :qualifying
      and result.forfeited == before.saved
      and ((before.standing is :lapsed(months_left) and months_left <= 1)
        or (before.standing is :covered and plan.reinstatement_months == 0))
  }

  is_bought = price(plan, before, worked) is some(asked) and counted >= asked
  bought: Hours = if is_bought { plan.hours_per_month - before.saved - worked } else { 0 }
  bought_in_a_row = if is_bought { before.bought_in_a_row + 1 } else { 0 }

  standing = next_standing(plan, before.standing, before.saved + worked + bought)
  spent: Hours = if standing is :covered { plan.hours_per_month - bought } else { 0 }

  // A worker who starts over loses their old savings, but keeps the hours that they just worked.
  starts_over = standing is :qualifying and before.standing is not :qualifying
  expired: Hours = if starts_over { before.saved } else { 0 }

  left = before.saved - expired + worked - spent
  saved = min(left, plan.savings_cap)
  account = Account { standing, saved, bought_in_a_row }
  Entry { worked, counted, spent, bought, forfeited: expired + (left - saved), account }
}

// Whether these hours alone leave a worker covered or, if they're new, waiting to be.
pub fn is_enough(plan: Plan, before: Account, worked: Hours) -> Bool {
  proved require is_sound(plan, before) and worked >= 0

  standing = close_month(plan, before, worked, counted: 0).account.standing
  standing is :covered or (standing is :waiting(_) and before.standing is :qualifying | :waiting(_))
}

// The fewest hours of work in a month that are enough.
pub fn hours_needed(plan: Plan, account: Account) -> Hours {
  claim result >= 0

  threshold: Hours = match account.standing {
    :qualifying => plan.hours_to_qualify
    :waiting(_) => 0
    :covered => plan.hours_per_month
    :lapsed(_) => plan.hours_to_reinstate
  }

  max(threshold - account.saved, 0)
}

// The hours needed are enough, and a hundredth of an hour less isn't.
pub proof fn hours_needed_are_exact(plan: Plan, before: Account, worked: Hours) {
  require is_sound(plan, before), worked >= 0

  claim (worked >= hours_needed(plan, before)) == is_enough(plan, before, worked)
}

// Money that bought a month is still enough if more hours are reported for it.
pub proof fn more_hours_keep_a_bought_month(plan: Plan, before: Account, one: Entry, more: Entry) {
  require keeps_rules(plan, before, one), keeps_rules(plan, before, more)
  require one.bought > 0, more.worked >= one.worked, more.counted == one.counted

  claim more.account.standing is :covered
}
