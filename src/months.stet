// Months as numbers, so that a month's place in a list is a subtraction.
import time

// The number of months since January of the year 0.
pub type Month = Int

pub fn of(date: time.Date) -> Month { date.year * 12 + date.month - 1 }

pub fn name(month: Month) -> Text { "{(month / 12).zero_pad(4)}-{(month % 12 + 1).zero_pad(2)}" }
