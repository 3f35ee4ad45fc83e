// The model's reports and payments. Days and months are numbers, from `first_day`.
import time
import ../plan { Plan }

pub type Small = Int where 0 <= it <= 3
pub type Name = ann | bob | cy

// Periods start on few days, so that reports often correct each other or overlap.
pub type Slot = Int where 0 <= it < 12

pub type Delay = Int where 0 <= it <= 250
pub type Tens = Int where 0 <= it <= 60

// Slots are 20 days apart, so one length just touches the next slot, and one shares a day with it.
pub table Length | days: Int {
  touching       | 20
  one_day        | 1
  week           | 7
  sharing        | 21
  two_months     | 62
  long           | 100
}

pub data ReportRow {
  name: Name,
  slot: Slot,
  length: Length,
  is_acme: Bool,
  revision: Small,
  tens: Tens,
  odd: Small,
  delay: Delay,
}

pub fn ReportRow.start(self) -> Int { @slot * 20 }
pub fn ReportRow.end(self) -> Int { @start() + @length.days - 1 }
pub fn ReportRow.received(self) -> Int { @end() + @delay }

pub fn ReportRow.employer(self) -> Text {
  if @is_acme { "acme" } else { "bolt" }
}

// The program refuses more than 24 hours a day.
pub fn ReportRow.hundredths(self) -> Int { min(@tens * 1000 + @odd, 2400 * @length.days) }

pub fn ReportRow.shares_a_day(self, other: ReportRow) -> Bool {
  @name == other.name
    and @is_acme == other.is_acme
    and max(@start(), other.start()) <= min(@end(), other.end())
}

pub fn ReportRow.is_about(self, other: ReportRow) -> Bool {
  @shares_a_day(other) and @slot == other.slot and @length == other.length
}

// `month` is the index of the month to be covered, and `received` is the number of a day.
// A refund's cents are below 0.
pub data PaymentRow { name: Name, month: Int, cents: Int, received: Int, is_excused: Bool }

pub const first_day = time.Date { year: 2027, month: 11, day: 20 }

pub fn day(number: Int) -> time.Date { first_day.plus_days(number) else panic("that's in range") }

pub fn month_index(number: Int) -> Int {
  first_day.year_month().months_until(day(number).year_month())
}

pub fn month_name(index: Int) -> Text {
  "{first_day.year_month().plus_months(index) else panic("that's in range")}"
}

pub fn due_day(plan: Plan, month: Int) -> Int {
  date = first_day.plus_months(month) else panic("that's in range")
  time.days_between(first_day, date.with_day(plan.self_pay_day else panic("it has self-pay")))
}

pub fn amount(hundredths: Int) -> Text { "{hundredths / 100}.{(hundredths % 100).zero_pad(2)}" }
