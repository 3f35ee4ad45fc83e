import ./months
import ./samples { date, monthly_reports, payment, self_pay_plan }

fn figures(all: [Settlement]) -> List<Text> {
  all.map(each => {
    price = each.price.map(price => "{price}") else "none"
    money = "{each.paid} {each.used} {each.held} {each.refund} {each.sent}"
    "{months.name(each.month)} {price} {money}"
  })
}

// April's work leaves this worker 10 hours short of June, which costs 97.50.
fn settled(payments: [Payment], as_of: Str) -> List<Text> {
  reports = monthly_reports([300, 0, 0, 80])
  coverage = Coverage.of(self_pay_plan, reports, payments, months.of(date(as_of)))
  figures(of(self_pay_plan, coverage, payments, date(as_of)))
}

test "what isn't used is held through the due day, and then owed" {
  too_much = [payment("2026-06", 100, "2026-06-01")]
  expect settled(too_much, "2026-06-10") == ["2026-06 97.50 100.00 97.50 2.50 0.00 0.00"]
  expect settled(too_much, "2026-06-11") == ["2026-06 97.50 100.00 97.50 0.00 2.50 0.00"]

  too_little = [payment("2026-06", 97.49, "2026-06-01")]
  expect settled(too_little, "2026-06-10") == ["2026-06 97.50 97.49 0.00 97.49 0.00 0.00"]
  expect settled(too_little, "2026-06-11") == ["2026-06 97.50 97.49 0.00 0.00 97.49 0.00"]
}

test "money that came too late is owed back with the rest" {
  payments = [payment("2026-06", 50, "2026-06-10"), payment("2026-06", 50, "2026-06-11")]
  expect settled(payments, "2026-06-11") == ["2026-06 97.50 100.00 0.00 0.00 100.00 0.00"]
}

test "money never moves to another month, however far off its own is" {
  payments =
    ["9999-12", "2026-07", "0000-01", "2026-05"].map(month => payment(month, 500, "2026-05-01"))
  expect settled(payments, "2026-06-01") == [
    "0000-01 none 500.00 0.00 0.00 500.00 0.00",
    "2026-05 none 500.00 0.00 0.00 500.00 0.00",
    "2026-07 none 500.00 0.00 500.00 0.00 0.00",
    "9999-12 none 500.00 0.00 500.00 0.00 0.00",
  ]
}

test "a worker with no account can buy nothing" {
  payments = [payment("2026-06", 20, "2026-05-01")]
  expect figures(of(self_pay_plan, none, payments, date("2026-05-01")))
    == ["2026-06 none 20.00 0.00 20.00 0.00 0.00"]
}

test "what's sent back comes off what's held, and then off what's owed" {
  payments = [payment("2026-06", 100, "2026-06-01"), payment("2026-06", -2, "2026-06-05")]
  expect settled(payments, "2026-06-10") == ["2026-06 97.50 100.00 97.50 0.50 0.00 2.00"]
  expect settled(payments, "2026-06-11") == ["2026-06 97.50 100.00 97.50 0.00 0.50 2.00"]
}

test "a cent that's sent back isn't also used" {
  payments = [payment("2026-06", 100, "2026-06-01"), payment("2026-06", -2.51, "2026-06-20")]
  expect settled(payments, "2026-06-20") == ["2026-06 97.50 100.00 0.00 0.00 97.49 2.51"]
}

test "sending back a late payment leaves the month bought" {
  payments = [
    payment("2026-06", 97.50, "2026-06-01"),
    payment("2026-06", 97.50, "2026-06-11"),
    payment("2026-06", -97.50, "2026-06-20"),
  ]
  expect settled(payments, "2026-06-20") == ["2026-06 97.50 195.00 97.50 0.00 0.00 97.50"]
}
