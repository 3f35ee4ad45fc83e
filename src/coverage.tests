import ./samples { month, monthly_reports, sample_plan }

// The hours are those of each month from January 2026.
fn coverage(hours: [Hours], this_month: Str, plan: Plan = sample_plan) -> Coverage {
  Coverage.of(plan, monthly_reports(hours), month(this_month))
}

test "work pays for the month after the lag" {
  plan = Plan { ..sample_plan, waiting_months: 0, lag_months: 0 }
  expect coverage([300], "2026-06", plan).covered_months().map(months.name)
    == ["2026-02", "2026-03"]
  expect coverage([300], "2026-06", Plan { ..plan, lag_months: 2 })
      .covered_months()
      .map(months.name)
    == ["2026-04", "2026-05"]
}

test "this month's standing comes from the work that paid for it" {
  expect coverage([300], "2026-01").standing_now() == :qualifying
  expect coverage([300], "2026-02").standing_now() == :qualifying
  expect coverage([300], "2026-03").standing_now() == :waiting(1)
  expect coverage([300], "2026-04").standing_now() == :covered
  expect coverage([300], "2026-06").standing_now() == :lapsed(2)
  expect coverage([300], "2026-08").standing_now() == :qualifying
}

test "months with no report are charged like any other" {
  idle = coverage([400], "2026-03")
  expect (idle.reported(), idle.spent(), idle.saved(), idle.forfeited()) == (400, 260, 130, 10)
}
