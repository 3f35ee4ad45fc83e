// Values that several modules' tests use.
import time
import ./plan { Plan }

pub const sample_plan = Plan {
  hours_per_month: 130,
  hours_to_qualify: 300,
  waiting_months: 1,
  savings_cap: 390,
  hours_to_reinstate: 200,
  reinstatement_months: 2,
  lag_months: 1,
}

pub fn date(text: Str) -> time.Date { time.Date.read(text) else panic("that's a date") }
