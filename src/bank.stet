// The hour bank's rules: what one month's work does to one worker's account.
import ./plan { Hours, Plan }

pub type Standing =
  | qualifying  // new, or starting over
  | waiting(months_left: Int)
  | covered
  | lapsed(months_left: Int)  // not covered, but can still be reinstated

pub data Account { standing: Standing, saved: Hours }

// One month of work. `account` has the standing in the month that this work pays for.
pub data Entry { worked: Hours, spent: Hours, forfeited: Hours, account: Account }

pub const new_account = Account { standing: :qualifying, saved: 0 }

pub fn Account.is_covered(self) -> Bool { @standing is :covered }

pub spec fn is_sound(plan: Plan, account: Account) -> Bool {
  0 <= account.saved <= plan.savings_cap
    and (account.standing is not :waiting(_) or account.saved >= plan.hours_per_month)
}

// All that the plan says about one month of work.
pub spec fn keeps_rules(plan: Plan, before: Account, entry: Entry) -> Bool {
  is_sound(plan, entry.account)
    and before.saved + entry.worked == entry.spent + entry.account.saved + entry.forfeited
    and entry.spent == (if entry.account.standing is :covered { plan.hours_per_month } else { 0 })
    and keeps_wait(plan, before, entry)
    and keeps_reinstatement(plan, before, entry)
    and keeps_savings(plan, before, entry)
}

// A new worker starts to wait on reaching the threshold, and the wait counts down to coverage.
pub spec fn keeps_wait(plan: Plan, before: Account, entry: Entry) -> Bool {
  match before.standing {
    :qualifying if before.saved + entry.worked < plan.hours_to_qualify =>
      entry.account.standing is :qualifying
    :qualifying => is_covered_in(plan.waiting_months, entry.account.standing)
    :waiting(months_left) => is_covered_in(months_left - 1, entry.account.standing)
    :covered | :lapsed(_) => entry.account.standing is not :waiting(_)
  }
}

pub spec fn is_covered_in(months: Int, standing: Standing) -> Bool {
  if months <= 0 { standing is :covered } else { standing is :waiting(left) and left == months }
}

// A worker who can't pay lapses for the plan's number of months. They're covered again on reaching
// the threshold, and until then the months count down to starting over.
pub spec fn keeps_reinstatement(plan: Plan, before: Account, entry: Entry) -> Bool {
  hours = before.saved + entry.worked
  after = entry.account.standing
  match before.standing {
    :covered if hours < plan.hours_per_month => starts_over_in(plan.reinstatement_months, after)
    :lapsed(left) if hours < plan.hours_to_reinstate => starts_over_in(left - 1, after)
    :covered | :lapsed(_) => after is :covered
    :qualifying | :waiting(_) => after is not :lapsed(_)
  }
}

pub spec fn starts_over_in(months: Int, standing: Standing) -> Bool {
  if months <= 0 { standing is :qualifying } else { standing is :lapsed(left) and left == months }
}

// A worker who starts over has just that month's hours. Anyone else only forfeits from a full bank.
pub spec fn keeps_savings(plan: Plan, before: Account, entry: Entry) -> Bool {
  if entry.account.standing is :qualifying and before.standing is :covered | :lapsed(_) {
    entry.account.saved == min(entry.worked, plan.savings_cap)
  } else {
    entry.forfeited == 0 or (entry.forfeited > 0 and entry.account.saved == plan.savings_cap)
  }
}

// The next month's standing, for a worker who has these hours, counting the saved ones.
fn next_standing(plan: Plan, standing: Standing, hours: Hours) -> Standing {
  match standing {
    :qualifying if hours < plan.hours_to_qualify => :qualifying
    :qualifying => wait_for(plan.waiting_months)
    :waiting(months_left) => wait_for(months_left - 1)
    :covered if hours < plan.hours_per_month => lapse_for(plan.reinstatement_months)
    :lapsed(months_left) if hours < plan.hours_to_reinstate => lapse_for(months_left - 1)
    :covered | :lapsed(_) => :covered
  }
}

fn wait_for(months: Int) -> Standing {
  if months > 0 { :waiting(months) } else { :covered }
}

fn lapse_for(months: Int) -> Standing {
  if months > 0 { :lapsed(months) } else { :qualifying }
}

pub fn close_month(plan: Plan, before: Account, worked: Hours) -> Entry {
  proved require is_sound(plan, before) and worked >= 0

  claim result.worked == worked and keeps_rules(plan, before, result)

  // Nobody loses coverage that they have the hours to pay for.
  claim if before.standing is :covered {
    (result.account.standing is :covered) == (before.saved + worked >= plan.hours_per_month)
  }

  // Hours are only forfeited from a full bank, or when the time to be reinstated has run out.
  claim result.forfeited >= 0
  claim if result.forfeited > 0 and result.account.saved < plan.savings_cap {
    result.account.standing is :qualifying
      and result.forfeited == before.saved
      and ((before.standing is :lapsed(months_left) and months_left <= 1)
        or (before.standing is :covered and plan.reinstatement_months == 0))
  }

  standing = next_standing(plan, before.standing, before.saved + worked)
  spent: Hours = if standing is :covered { plan.hours_per_month } else { 0 }

  // A worker who starts over loses their old savings, but keeps the hours that they just worked.
  starts_over = standing is :qualifying and before.standing is not :qualifying
  expired: Hours = if starts_over { before.saved } else { 0 }

  left = before.saved - expired + worked - spent
  saved = min(left, plan.savings_cap)
  Entry { worked, spent, forfeited: expired + (left - saved), account: Account { standing, saved } }
}

// Whether a month with these hours leaves a worker covered or, if they're new, waiting to be.
pub fn is_enough(plan: Plan, before: Account, worked: Hours) -> Bool {
  proved require is_sound(plan, before) and worked >= 0

  standing = close_month(plan, before, worked).account.standing
  standing is :covered or (standing is :waiting(_) and before.standing is :qualifying | :waiting(_))
}

// The fewest hours of work in a month that are enough.
pub fn hours_needed(plan: Plan, account: Account) -> Hours {
  claim result >= 0

  threshold: Hours = match account.standing {
    :qualifying => plan.hours_to_qualify
    :waiting(_) => 0
    :covered => plan.hours_per_month
    :lapsed(_) => plan.hours_to_reinstate
  }

  max(threshold - account.saved, 0)
}

// The hours needed are enough, and a hundredth of an hour less isn't.
pub proof fn hours_needed_are_exact(plan: Plan, before: Account, worked: Hours) {
  require is_sound(plan, before), worked >= 0

  claim (worked >= hours_needed(plan, before)) == is_enough(plan, before, worked)
}
