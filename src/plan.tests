const source = `
  {"hours_per_month": 130, "hours_to_qualify": 300, "waiting_months": 1, "savings_cap": 390.5,
   "hours_to_reinstate": 200, "reinstatement_months": 3, "lag_months": 0}
  `

fn refusal(before: Str, after: Str) -> Text {
  _ = Plan.read(source.replace(before, after)) catch e { return "{e}" }
  "accepted"
}

test "a plan is read" {
  expect Plan.read(source) == Plan {
    hours_per_month: 130,
    hours_to_qualify: 300,
    waiting_months: 1,
    savings_cap: 390.5,
    hours_to_reinstate: 200,
    reinstatement_months: 3,
    lag_months: 0,
  }
}

test "thresholds that contradict each other are refused" {
  expect refusal("130", "0").contains("hours_per_month must be above 0")
  expect refusal("200", "129.99").contains("hours_to_reinstate can't be below hours_per_month")
  expect refusal("300", "199.99").contains("hours_to_qualify can't be below hours_to_reinstate")
  expect refusal("390.5", "129.99").contains("savings_cap can't be below hours_per_month")
}

test "a missing, unknown or malformed threshold is refused" {
  expect refusal(`, "lag_months": 0`, "").contains("lag_months")
  expect refusal(`"lag_months": 0`, `"lag_months": 0, "grace": 1`)
    == "line 2: the name at column 73 isn't allowed here"
  expect refusal(`"waiting_months": 1`, `"waiting_months": -1`).contains("waiting_months")
  expect refusal("390.5", "390.555").contains("savings_cap")
}
