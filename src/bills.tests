import ./plan { Plan }
import ./samples { date, month, monthly_reports, payment, sample_plan, self_pay_plan }

// The hours are those of each month from January 2026.
fn coverage(
  hours: [Hours],
  as_of: Str,
  payments: [Payment],
  plan: Plan = self_pay_plan,
) -> Coverage {
  Coverage.of(plan, monthly_reports(hours), payments, months.of(date(as_of)))
}

fn billed(
  hours: [Hours],
  as_of: Str,
  payments: [Payment] = [],
  plan: Plan = self_pay_plan,
) -> Text {
  bill = of(coverage(hours, as_of, payments, plan), date(as_of)) else return "none"
  "{months.name(bill.month)} {bill.hours} {bill.to_pay}"
}

test "a month is billed from the end of its month of work through its due day" {
  expect billed([300, 0, 0, 80], "2026-04-30") == "none"
  expect billed([300, 0, 0, 80], "2026-05-01") == "2026-06 10.00 97.50"
  expect billed([300, 0, 0, 80], "2026-06-10") == "2026-06 10.00 97.50"
  expect billed([300, 0, 0, 80], "2026-06-11") == "none"
  expect billed([300, 0, 0, 80], "2026-05-01", plan: sample_plan) == "none"
}

test "a bill is for what's left to pay, and buying a month brings on the next one's" {
  expect billed([300, 0, 0, 80], "2026-06-05", [payment("2026-06", 97.49, "2026-06-01")])
    == "2026-06 10.00 0.01"
  june = payment("2026-06", 500, "2026-06-01")
  expect billed([300, 0, 0, 80], "2026-06-05", [june]) == "2026-07 130.00 1267.50"
  expect billed([300, 0, 0, 80], "2026-07-05", [june, payment("2026-07", 1267.50, "2026-07-01")])
    == "none"
}

test "money that was sent back is billed again" {
  payments = [payment("2026-06", 97.50, "2026-06-01"), payment("2026-06", -20, "2026-06-02")]
  expect billed([300, 0, 0, 80], "2026-06-05", payments) == "2026-06 10.00 20.00"
}

test "of two months that could be billed, it's the first whose due day hasn't passed" {
  plan = Plan { ..self_pay_plan, lag_months: 3 }
  expect billed([300, 0, 0, 80, 80], "2026-08-10", plan: plan) == "2026-08 10.00 97.50"
  expect billed([300, 0, 0, 80, 80], "2026-08-11", plan: plan) == "2026-10 60.00 585.00"
}
