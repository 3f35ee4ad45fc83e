// Compares the program with a slow model of README.md's rules, from the CSV text on. The model
// counts days one at a time, keeps hours as whole hundredths, and calls none of the program's code.
import time
import ./fund { Worker }
import ./intake
import ./months
import ./plan { Hours, Plan }

type Small = Int where 0 <= it <= 3

// Periods are 20 days long, so they often cross a month's end. There are few of them, so that
// reports often correct each other.
type Slot = Int where 0 <= it < 12
type Delay = Int where 0 <= it <= 250

data Sent { slot: Slot, is_acme: Bool, revision: Small, tens: Tens, odd: Small, delay: Delay }
type Tens = Int where 0 <= it <= 30

data Terms { qualify: Small, wait: Small, cap: Small, reinstate: Small, window: Small, lag: Small }

const first_day = time.Date { year: 2027, month: 11, day: 20 }

fn day(number: Int) -> time.Date { first_day.plus_days(number) else panic("that's in range") }

fn month_index(number: Int) -> Int {
  first_day.year_month().months_until(day(number).year_month())
}

fn month_name(index: Int) -> Text {
  "{first_day.year_month().plus_months(index) else panic("that's in range")}"
}

fn Sent.start(self) -> Int { @slot * 20 }
fn Sent.end(self) -> Int { @slot * 20 + 19 }
fn Sent.received(self) -> Int { @end() + @delay }
fn Sent.hundredths(self) -> Int { @tens * 1000 + @odd }
fn Sent.is_about(self, other: Sent) -> Bool { @slot == other.slot and @is_acme == other.is_acme }

// The program refuses two versions of one revision, so a repeat gets the hours of the first.
fn without_conflicts(all: [Sent]) -> List<Sent> {
  all.map(sent => {
    first = all.first_where(other => other.is_about(sent) and other.revision == sent.revision)
      else panic("it's in the list")
    Sent { ..sent, tens: first.tens, odd: first.odd }
  })
}

fn Terms.plan(self) -> Plan {
  Plan {
    hours_per_month: 100,
    hours_to_qualify: Hours(100 + 50 * (@reinstate + @qualify)),
    waiting_months: @wait,
    savings_cap: Hours(100 + 100 * @cap),
    hours_to_reinstate: Hours(100 + 50 * @reinstate),
    reinstatement_months: @window,
    lag_months: @lag,
  }
}

fn run(plan: Plan, all: [Sent], today: Int) -> Worker? {
  var text = "employer,worker,start,end,hours,received,revision\n"
  for sent in all {
    employer = if sent.is_acme { "acme" } else { "bolt" }
    text.add(
      "{employer},ann,{day(sent.start())},{day(sent.end())},{Hours.units(sent.hundredths())},"
    )
    text.add("{day(sent.received())},{sent.revision}\n")
  }

  by_worker = intake.read([intake.Source { name: "in", text }]) catch _ {
    panic("the rows are valid")
  }

  var workers = fund.workers(plan, by_worker, day(today)) catch _ { panic("no periods overlap") }
  workers.pop()
}

fn monthly_hours(known: [Sent], today: Int) -> List<Int> {
  var hours = List.filled(month_index(today) + 1, 0)
  for at, sent in known {
    is_replaced = known.any(other => other.is_about(sent) and other.revision > sent.revision)
    is_repeat = known[..at].any(other => other.is_about(sent) and other.revision == sent.revision)
    if is_replaced or is_repeat { continue }

    // With two months, the first one's share is rounded to the nearest hundredth, and up in a tie.
    month = month_index(sent.start())
    var days = 0
    for number in sent.start()..=sent.end() {
      if month_index(number) == month { days += 1 }
    }

    share = (sent.hundredths() * days + 10) / 20
    hours[month] += share
    hours[month_index(sent.end())] += sent.hundredths() - share
  }

  hours
}

data Outcome { covered: List<Int> = [], saved: Int = 0, forfeited: Int = 0 }

fn outcome(plan: Plan, hours: [Int]) -> Outcome {
  var out = Outcome {}, starts_in: Int? = none, last_paid: Int? = none
  for month, worked in hours {
    out.saved += worked
    var pays = false
    if last_paid is some(last) {
      threshold = if last == month - 1 { plan.hours_per_month } else { plan.hours_to_reinstate }
      pays = out.saved >= threshold.units
      if not pays and month - last > plan.reinstatement_months {
        out.forfeited += out.saved - worked
        out.saved = worked
        starts_in = none
        last_paid = none
      }
    } else {
      if starts_in is none and out.saved >= plan.hours_to_qualify.units {
        starts_in = month + plan.waiting_months
      }

      pays = starts_in == month
    }

    if pays {
      out.saved -= plan.hours_per_month.units
      out.covered.push(month + 1 + plan.lag_months)
      last_paid = month
    }

    if out.saved > plan.savings_cap.units {
      out.forfeited += out.saved - plan.savings_cap.units
      out.saved = plan.savings_cap.units
    }
  }

  out
}

// The covered months that had begun by `today`, going by the reports received up to `last_day`.
fn begun_months(plan: Plan, all: [Sent], last_day: Int, today: Int) -> List<Int> {
  hours = monthly_hours(all.filter(sent => sent.received() <= last_day), today)
  outcome(plan, hours).covered.filter(month => month <= month_index(today))
}

type Today = Int where 100 <= it <= 500

test "coverage, warnings and replayed changes match the model" (
  terms: Terms,
  drawn: List<Sent>,
  today: Today,
) {
  plan = terms.plan()
  known = without_conflicts(drawn).filter(sent => sent.received() <= today)
  worker = run(plan, without_conflicts(drawn), today) else {
    expect known.is_empty()
    return
  }

  coverage = worker.coverage
  hours = monthly_hours(known, today)
  model = outcome(plan, hours)
  this_month = month_index(today)
  expect coverage.covered_months().map(months.name) == model.covered.map(month_name)
  expect (coverage.standing_now() is :covered) == model.covered.has(this_month)
  expect coverage.reported().units == hours.sum()
  expect coverage.spent() == plan.hours_per_month * model.covered.size
  expect (coverage.saved().units, coverage.forfeited().units) == (model.saved, model.forfeited)

  // The warning names the first month to be lost, and the hours that are just enough to keep it.
  last_covered = model.covered.first_where(
    month => this_month <= month <= this_month + plan.lag_months
      and not model.covered.has(month + 1)
  )
  expect coverage.shortfall().map(at => months.name(coverage.month_paid(at)))
    == last_covered.map(month => month_name(month + 1))
  if last_covered is some(month) and coverage.shortfall() is some(at) {
    var more = copy hours
    more[month - plan.lag_months] += coverage.short_by(at).units
    expect outcome(plan, more).covered.has(month + 1)
    more[month - plan.lag_months] -= 1
    expect not outcome(plan, more).covered.has(month + 1)
  }

  var changes = List<(time.Date, List<Text>, List<Text>)>()
  for received in Set.of(known.map(sent => sent.received())).keys().sorted() {
    before = begun_months(plan, known, received - 1, received)
    after = begun_months(plan, known, received, received)
    gained = after.filter(month => not before.has(month)).map(month_name)
    lost = before.filter(month => not after.has(month)).map(month_name)
    if before != after { changes.push((day(received), gained, lost)) }
  }

  expect worker.changes.map(
    it => (it.received, it.gained.map(months.name), it.lost.map(months.name))
  ) == changes
}

test "late reports end with the same accounts as ones on time" (terms: Terms, drawn: List<Sent>) {
  late = without_conflicts(drawn)
  on_time = late.reversed().map(sent => Sent { ..sent, delay: 0 })
  expect run(terms.plan(), late, 500)?.coverage.entries
    == run(terms.plan(), on_time, 500)?.coverage.entries
}
