// These tests call the real Python, apart from those that set its answer.
import ./samples { date }

fn check(start: Str, end: Str) -> Checked {
  dates = Dates { start, end }
  check_all([dates]).get(dates) else panic("each period gets an answer")
}

fn shares(start: Str, end: Str, hours: Hours) -> List<Hours> {
  :valid(period) = check(start, end) else panic("the period is valid")
  period.shares(hours)
}

fn refusal(start: Str, end: Str) -> Text {
  if check(start, end) is :invalid(reason) { reason } else { "accepted" }
}

test "hours are shared by the days in each month" {
  expect shares("2026-01-05", "2026-01-11", 40) == [40]
  expect shares("2026-01-31", "2026-01-31", 8) == [8]
  expect shares("2026-12-28", "2027-01-03", 42) == [24, 18]
  expect shares("2026-01-26", "2026-02-01", 40) == [34.29, 5.71]
  expect shares("2026-01-31", "2026-03-01", 30) == [1, 28, 1]
  expect shares("2026-01-31", "2026-02-01", 0.01) == [0.01, 0]
  expect shares("9999-11-30", "9999-12-31", 32) == [1, 31]
}

test "leap years follow the Gregorian calendar" {
  expect shares("2028-02-28", "2028-03-01", 3) == [2, 1]
  expect shares("2000-02-28", "2000-03-01", 3) == [2, 1]
  expect shares("2100-02-28", "2100-03-01", 2) == [1, 1]
}

test "a date that isn't one is refused" {
  text = each("2026-02-29", "2026-13-01", "0000-01-01", "20260105", "2026-W05-1", "2026-1-5", "")
  expect refusal(text, "2026-12-31") == "the start isn't a real date in the form YYYY-MM-DD"
  expect refusal("2026-01-01", text) == "the end isn't a real date in the form YYYY-MM-DD"
}

test "a period can't end before it starts" {
  expect refusal("2026-01-02", "2026-01-01") == "the pay period ends before it starts"
}

test "Python agrees with counting the days one at a time" (offset: u16, length: u8) {
  start = date("1990-01-01").plus_days(offset) else panic("that's in range")
  end = start.plus_days(length) else panic("that's in range")
  if length >= 100 {
    expect check("{start}", "{end}")
      == :beyond_limits(start, end, "the pay period is longer than 100 days")
    return
  }

  var counted = Map<time.YearMonth, Int>()
  for day in start.through(end) { counted.increment(day.year_month()) }

  :valid(period) = check("{start}", "{end}") else panic("the period is valid")
  expect period.days_by_month == counted.values()
}

test "a wrong answer from Python is refused" {
  start = date("2026-01-26")
  end = date("2026-02-01")
  wrong = each(
    Division { start, end, days_by_month: [7] },
    Division { start, end, days_by_month: [6, 2] },
    Division { start, end, days_by_month: [7, 0] },
    Division { start, end, days_by_month: [5, 2] },
    Division { start, end, days_by_month: [1, 6] },
    Division { start: date("2026-01-27"), end, days_by_month: [5, 1] },
  )
  PayCalendar.divide.answer_next([:valid(wrong)])
  expect check("2026-01-26", "2026-02-01") fails WrongAnswer {}
}

test "an answer that moves a leap day to another month is refused" {
  start = date("2028-01-30")
  end = date("2028-03-02")
  wrong: List<Int> = each([3, 28, 2], [2, 28, 3])
  PayCalendar.divide.answer_next([:valid(Division { start, end, days_by_month: wrong })])
  expect check("2028-01-30", "2028-03-02") fails WrongAnswer {}
}

test "Python can't call a period too long when it isn't, or divide one that is" {
  PayCalendar.divide.answer_next([:too_long])
  expect check("2026-01-01", each("2026-04-10", "soon")) fails WrongAnswer {}

  long = Division {
    start: date("2026-01-01"),
    end: date("2026-04-11"),
    days_by_month: [31, 28, 31, 11],
  }

  PayCalendar.divide.answer_next([:valid(long)])
  expect check("2026-01-01", "2026-04-11") fails WrongAnswer {}
}

test "a missing answer from Python is refused" {
  PayCalendar.divide.answer_next([])
  expect check("2026-01-26", "2026-02-01") fails WrongAnswer {}
}
