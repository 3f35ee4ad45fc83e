// Asks Python's calendar which pay periods are real, and how their days fall into months.
// pay_calendar.py answers the port.
import time

// A pay period's first and last days, as an employer wrote them.
pub data Dates { start: Text, end: Text }

pub data Division { start: time.Date, end: time.Date, days_by_month: List<Int> }
pub type Verdict = valid(Division) | bad_start | bad_end | backwards | too_long

pub port PayCalendar {
  // Returns a verdict for each period, in order. One of more than `max_days` isn't divided.
  divide(periods: [Dates], max_days: Int) readonly -> List<Verdict>
}
