import ./samples { month, monthly_reports, payment, sample_plan, self_pay_plan }

// The hours are those of each month from January 2026.
fn coverage(hours: [Hours], this_month: Str, plan: Plan = sample_plan) -> Coverage {
  Coverage.of(plan, monthly_reports(hours), [], month(this_month))
}

test "work pays for the month after the lag" {
  plan = Plan { ..sample_plan, waiting_months: 0, lag_months: 0 }
  expect coverage([300], "2026-06", plan).covered_months().map(months.name)
    == ["2026-02", "2026-03"]
  expect coverage([300], "2026-06", Plan { ..plan, lag_months: 2 })
      .covered_months()
      .map(months.name)
    == ["2026-04", "2026-05"]
}

test "this month's standing comes from the work that paid for it" {
  expect coverage([300], "2026-01").standing_now() == :qualifying
  expect coverage([300], "2026-02").standing_now() == :qualifying
  expect coverage([300], "2026-03").standing_now() == :waiting(1)
  expect coverage([300], "2026-04").standing_now() == :covered
  expect coverage([300], "2026-06").standing_now() == :lapsed(2)
  expect coverage([300], "2026-08").standing_now() == :qualifying
}

test "months with no report are charged like any other" {
  idle = coverage([400], "2026-03")
  expect (idle.reported(), idle.spent(), idle.saved(), idle.forfeited()) == (400, 260, 130, 10)
}

// Returns the month of work that falls short, by how much, and the month that would be lost.
fn warning(hours: [Hours], this_month: Str) -> Text {
  worker = coverage(hours, this_month)
  at = worker.shortfall() else return "none"
  "{months.name(worker.work_month(at))} {worker.short_by(at)} {months.name(worker.month_paid(at))}"
}

test "a worker is warned from the month of work until the month that it pays for" {
  expect warning([300], "2026-03") == "none"
  expect warning([300], "2026-04") == "2026-04 90.00 2026-06"
  expect warning([300], "2026-05") == "2026-04 90.00 2026-06"
  expect warning([300], "2026-06") == "none"
}

test "hours that are already reported count toward what's needed" {
  expect warning([300, 0, 0, 89.99], "2026-04") == "2026-04 0.01 2026-06"
  expect warning([300, 0, 0, 90], "2026-04") == "none"
}

test "a gap is warned of even if later work would reinstate the worker" {
  expect warning([300, 0, 0, 0, 200], "2026-05") == "2026-04 90.00 2026-06"
}

test "a worker who isn't covered needs the hours to qualify or to be reinstated" {
  expect coverage([100, 50], "2026-02").short_by(1) == 150
  expect coverage([300, 0, 0, 0, 10], "2026-05").short_by(4) == 150
}

// April's work leaves this worker 10 hours short of June, which costs 97.50.
fn short_of_june(payments: [Payment]) -> Coverage {
  Coverage.of(self_pay_plan, monthly_reports([300, 0, 0, 80]), payments, month("2026-06"))
}

test "a month is bought by its own payments that came by the due day, or are excused" {
  half = payment("2026-06", 48.75, "2026-06-10")
  late = payment("2026-06", 48.75, each("2026-06-11", "2026-07-01"))
  expect short_of_june([half, half]).bought() == 10
  expect short_of_june([half, payment("2026-06", 48.75, "2026-05-31")]).bought() == 10
  expect short_of_june([half, Payment { ..late, is_excused: true }]).bought() == 10
  expect short_of_june([half, late]).bought() == 0
  expect short_of_june([half, payment(each("2026-05", "2026-07"), 5000, "2026-05-01")]).bought()
    == 0
}

test "a bought month needs no hours, and any other needs them all, whatever was paid" {
  expect short_of_june([payment("2026-06", 97.50, "2026-06-01")]).short_by(3) == 0
  expect short_of_june([payment("2026-06", 97.49, "2026-06-01")]).short_by(3) == 10
}
