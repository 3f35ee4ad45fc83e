// Months as numbers, so that a month's place in a list is a subtraction.
import time

// The number of months since January of the year 0.
pub type Month = Int

pub fn of(date: time.Date) -> Month {
  claim result / 12 == date.year and result % 12 + 1 == date.month

  date.year * 12 + date.month - 1
}

pub fn name(month: Month) -> Text { "{(month / 12).zero_pad(4)}-{(month % 12 + 1).zero_pad(2)}" }

// Names months that are in order, joining each run, as in "2026-01 to 2026-03, 2026-07".
pub fn list(months: [Month]) -> Text {
  if months.is_empty() { return "none" }

  var runs = List<Text>(), run_start = 0
  for at, month in months {
    if months.get(at + 1) == month + 1 { continue }
    runs.push(
      if run_start == at { name(month) } else { "{name(months[run_start])} to {name(month)}" }
    )
    run_start = at + 1
  }

  runs.join(", ")
}

expect list([]) == "none"
expect list([24_311, 24_312, 24_313, 24_318]) == "2025-12 to 2026-02, 2026-07"
