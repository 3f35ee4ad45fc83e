const source = `
  {"hours_per_month": 130, "hours_to_qualify": 300, "waiting_months": 1, "savings_cap": 390.5,
   "hours_to_reinstate": 200, "reinstatement_months": 3, "lag_months": 0}
  `

fn refusal(before: Str, after: Str) -> Text {
  _ = Plan.read(source.replace(before, after)) catch e { return "{e}" }
  "accepted"
}

test "a plan is read" {
  expect Plan.read(source) == Plan {
    hours_per_month: 130,
    hours_to_qualify: 300,
    waiting_months: 1,
    savings_cap: 390.5,
    hours_to_reinstate: 200,
    reinstatement_months: 3,
    lag_months: 0,
  }
}

test "thresholds that contradict each other are refused" {
  expect refusal("130", "0").contains("hours_per_month must be above 0")
  expect refusal("200", "129.99").contains("hours_to_reinstate can't be below hours_per_month")
  expect refusal("300", "199.99").contains("hours_to_qualify can't be below hours_to_reinstate")
  expect refusal("390.5", "129.99").contains("savings_cap can't be below hours_per_month")
}

test "a missing, unknown or malformed threshold is refused" {
  expect refusal(`, "lag_months": 0`, "").contains("lag_months")
  expect refusal(`"lag_months": 0`, `"lag_months": 0, "grace": 1`)
    == "line 2: the name at column 73 isn't allowed here"
  expect refusal(`"waiting_months": 1`, `"waiting_months": -1`).contains("waiting_months")
  expect refusal("390.5", "390.555").contains("savings_cap")
}

const self_pay = `"self_pay_rate": 9.75, "self_pay_months": 2, "self_pay_day": 10`

fn self_pay_refusal(before: Str, after: Str) -> Text {
  refusal("}", ", {self_pay.replace(before, after)}}")
}

test "a plan may let workers buy hours" {
  plan = Plan.read(source.replace("}", ", {self_pay}}"))
  expect plan
    == Plan { ..Plan.read(source), self_pay_rate: 9.75, self_pay_months: 2, self_pay_day: 10 }
  expect plan.has_self_pay() and not Plan.read(source).has_self_pay()
}

test "the terms of self-pay come together, or not at all" {
  term = each(`"self_pay_rate": 9.75`, `"self_pay_months": 2`, `"self_pay_day": 10`)
  others = self_pay.split_text(", ").filter(other => other != term).join(", ")
  expect refusal("}", ", {term}}").contains("must be given together")
  expect refusal("}", ", {others}}").contains("must be given together")
  expect refusal("}", ", {term.cut(':').0}: null}").contains("self_pay_")
}

test "the terms of self-pay have to be in range" {
  expect self_pay_refusal("9.75", each("0.01", "1000000")) == "accepted"
  expect self_pay_refusal("9.75", each("0", "-1", "9.755", "1000000000000000"))
    .contains("self_pay_rate")
  expect self_pay_refusal("2", each("1", "1200")) == "accepted"
  expect self_pay_refusal("2", each("0", "1201", "1.5")).contains("self_pay_months")
  expect self_pay_refusal("10", each("1", "28")) == "accepted"
  expect self_pay_refusal("10", each("0", "29")).contains("self_pay_day")
}
