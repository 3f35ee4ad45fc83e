import ./samples { sample_plan, self_pay_plan }

// Returns the new standing, and the hours spent, saved and forfeited.
fn after(
  standing: Standing,
  saved: Hours,
  worked: Hours,
  plan: Plan = sample_plan,
) -> (Standing, Hours, Hours, Hours) {
  entry = close_month(plan, Account { standing, saved }, worked, counted: 0)
  (entry.account.standing, entry.spent, entry.account.saved, entry.forfeited)
}

test "a new worker builds up hours, waits, and is then covered" {
  expect after(:qualifying, 150, 149.99) == (:qualifying, 0, 299.99, 0)
  expect after(:qualifying, 150, 150) == (:waiting(1), 0, 300, 0)
  expect after(:waiting(2), 300, 0) == (:waiting(1), 0, 300, 0)
  expect after(:waiting(1), 300, 0) == (:covered, 130, 170, 0)
}

test "with no waiting period, qualifying starts coverage" {
  plan = Plan { ..sample_plan, waiting_months: 0 }
  expect after(:qualifying, 150, 150, plan) == (:covered, 130, 170, 0)
}

test "the cap applies after the month is paid for" {
  expect after(:covered, 390, 130) == (:covered, 130, 390, 0)
  expect after(:covered, 390, 130.01) == (:covered, 130, 390, 0.01)
  expect after(:qualifying, 250, 200) == (:waiting(1), 0, 390, 60)
}

test "savings make up for a slow month, until they fall short" {
  expect after(:covered, 100, 30) == (:covered, 130, 0, 0)
  expect after(:covered, 100, 29.99) == (:lapsed(2), 0, 129.99, 0)
}

test "a lapsed worker is reinstated without waiting, up to the last month" {
  expect after(:lapsed(2), 100, 99.99) == (:lapsed(1), 0, 199.99, 0)
  expect after(:lapsed(2), 100, 100) == (:covered, 130, 70, 0)
  expect after(:lapsed(1), 100, 100) == (:covered, 130, 70, 0)
}

test "a worker who isn't reinstated in time starts over with just that month's hours" {
  expect after(:lapsed(1), 100, 99.99) == (:qualifying, 0, 99.99, 100)

  plan = Plan { ..sample_plan, reinstatement_months: 0 }
  expect after(:covered, 100, 20, plan) == (:qualifying, 0, 20, 100)
}

test "the hours needed depend on the standing" {
  expect hours_needed(sample_plan, Account { standing: :qualifying, saved: 100 }) == 200
  expect hours_needed(sample_plan, Account { standing: :waiting(1), saved: 300 }) == 0
  expect hours_needed(sample_plan, Account { standing: :covered, saved: 100 }) == 30
  expect hours_needed(sample_plan, Account { standing: :covered, saved: 300 }) == 0
  expect hours_needed(sample_plan, Account { standing: :lapsed(1), saved: 100 }) == 100
}

const covered = Account { standing: :covered, saved: 40 }

test "a month's price is the missing hours times the rate, rounded up to a cent" {
  expect price(self_pay_plan, covered, 80) == 97.50
  expect price(self_pay_plan, covered, 79.99) == 97.60
  expect price(self_pay_plan, covered, 89.97) == 0.30
  expect price(Plan { ..self_pay_plan, self_pay_rate: 0.01 }, covered, 89.99) == 0.01
  expect price(self_pay_plan, covered, 90) is none
  expect price(sample_plan, covered, 80) is none
}

test "a worker who pays the price spends all their hours, and buys just the missing ones" {
  entry = close_month(self_pay_plan, covered, 80, counted: each(97.50, 5000))
  expect (entry.spent, entry.bought, entry.forfeited) == (120, 10, 0)
  expect entry.account == Account { standing: :covered, saved: 0, bought_in_a_row: 1 }
}

test "a cent less buys nothing" {
  entry = close_month(self_pay_plan, covered, 80, counted: 97.49)
  expect (entry.spent, entry.bought) == (0, 0)
  expect entry.account == Account { standing: :lapsed(2), saved: 120 }
}

test "nobody pays to qualify or be reinstated" {
  before = Account { standing: each(Standing.qualifying, :lapsed(2)), saved: 40 }
  entry = close_month(self_pay_plan, before, 80, counted: 5000)
  expect price(self_pay_plan, before, 80) is none
  expect entry.bought == 0 and not entry.account.is_covered()
}
