{
  "hours_per_month": 130,
  "hours_to_qualify": 300,
  "waiting_months": 1,
  "savings_cap": 390,
  "hours_to_reinstate": 200,
  "reinstatement_months": 2,
  "lag_months": 1,
  "self_pay_rate": 9.75,
  "self_pay_months": 2,
  "self_pay_day": 10
}
