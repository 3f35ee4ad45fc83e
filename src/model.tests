// Compares what the program prints with a slow model of README.md's rules, from the CSV text on.
// The model counts days one at a time, keeps hours as whole hundredths, finds the hours needed by
// trying them, and calls none of the program's code.
import time
import ./csv_file { Source }
import ./fund { Worker }
import ./intake
import ./plan { Hours, Plan }
import ./statement

type Small = Int where 0 <= it <= 3
type Name = ann | bob | cy

// Periods start on few days, so that reports often correct each other or overlap.
type Slot = Int where 0 <= it < 12
type Delay = Int where 0 <= it <= 250
type Tens = Int where 0 <= it <= 60

// Slots are 20 days apart, so one length just touches the next slot, and one shares a day with it.
table Length | days: Int {
  touching   | 20
  one_day    | 1
  week       | 7
  sharing    | 21
  two_months | 62
  long       | 100
}

data Sent {
  name: Name,
  slot: Slot,
  length: Length,
  is_acme: Bool,
  revision: Small,
  tens: Tens,
  odd: Small,
  delay: Delay,
}

data Terms { qualify: Small, wait: Small, cap: Small, reinstate: Small, window: Small, lag: Small }

const first_day = time.Date { year: 2027, month: 11, day: 20 }

fn day(number: Int) -> time.Date { first_day.plus_days(number) else panic("that's in range") }

fn month_index(number: Int) -> Int {
  first_day.year_month().months_until(day(number).year_month())
}

fn month_name(index: Int) -> Text {
  "{first_day.year_month().plus_months(index) else panic("that's in range")}"
}

fn Sent.start(self) -> Int { @slot * 20 }
fn Sent.end(self) -> Int { @start() + @length.days - 1 }
fn Sent.received(self) -> Int { @end() + @delay }

fn Sent.employer(self) -> Text {
  if @is_acme { "acme" } else { "bolt" }
}

// The program refuses more than 24 hours a day.
fn Sent.hundredths(self) -> Int { min(@tens * 1000 + @odd, 2400 * @length.days) }

fn Sent.shares_a_day(self, other: Sent) -> Bool {
  @name == other.name
    and @is_acme == other.is_acme
    and max(@start(), other.start()) <= min(@end(), other.end())
}

fn Sent.is_about(self, other: Sent) -> Bool {
  @shares_a_day(other) and @slot == other.slot and @length == other.length
}

// The program refuses periods that overlap, so a report that would takes the other one's dates.
fn without_overlaps(all: [Sent]) -> List<Sent> {
  var kept = List<Sent>()
  for sent in all {
    first = kept.first_where(other => other.shares_a_day(sent)) else sent
    kept.push(Sent { ..sent, slot: first.slot, length: first.length })
  }

  kept
}

// Or the employer withdraws the report later, so that the periods overlap only for a time.
// These have to leave revision 3 free for that.
fn with_overlaps_withdrawn(all: [Sent]) -> List<Sent> {
  var kept = List<Sent>(), withdrawals = List<Sent>()
  for sent in all {
    if kept.all(other => other.is_about(sent) or not other.shares_a_day(sent)) {
      kept.push(sent)
    } else {
      delay = min(sent.delay + 4 * sent.tens, 250)
      withdrawals.push(Sent { ..sent, revision: 3, tens: 0, odd: 0, delay })
    }
  }

  all + withdrawals
}

// The program refuses two versions of one revision, so a repeat gets the hours of the first.
fn without_conflicts(all: [Sent]) -> List<Sent> {
  all.map(sent => {
    first = all.first_where(other => other.is_about(sent) and other.revision == sent.revision)
      else panic("it's in the list")
    Sent { ..sent, tens: first.tens, odd: first.odd }
  })
}

fn Terms.plan(self) -> Plan {
  Plan {
    hours_per_month: 100,
    hours_to_qualify: Hours(100 + 50 * (@reinstate + @qualify)),
    waiting_months: @wait,
    savings_cap: Hours(100 + 100 * @cap),
    hours_to_reinstate: Hours(100 + 50 * @reinstate),
    reinstatement_months: @window,
    lag_months: @lag,
  }
}

fn read(all: [Sent]) -> Map<Text, List<intake.Arrival>> {
  var text = "employer,worker,start,end,hours,received,revision\n"
  for sent in all {
    text.add("{sent.employer()},{sent.name.name},{day(sent.start())},{day(sent.end())},")
    text.add("{Hours.units(sent.hundredths())},{day(sent.received())},{sent.revision}\n")
  }

  intake.read([Source { name: "in", text }])
}

fn run(plan: Plan, all: [Sent], today: Int) -> List<Worker> {
  fund.workers(plan, read(all), Map(), day(today))
}

// Returns the first copy of the highest revision of each report.
fn in_force(known: [Sent]) -> List<Sent> {
  var counted = List<Sent>()
  for sent in known {
    is_replaced = known.any(other => other.is_about(sent) and other.revision > sent.revision)
    if not is_replaced and not counted.any(other => other.is_about(sent)) { counted.push(sent) }
  }

  counted
}

fn monthly_hours(known: [Sent], today: Int) -> List<Int> {
  var hours = List.filled(month_index(today) + 1, 0)
  for sent in in_force(known) {
    // Each day adds its part to its month, in fractions of a hundredth.
    var parts = List.filled(hours.size, 0), left = sent.hundredths()
    for number in sent.start()..=sent.end() { parts[month_index(number)] += sent.hundredths() }
    for month, edit part in parts {
      hours[month] += part / sent.length.days
      left -= part / sent.length.days
      part %= sent.length.days
    }

    // The odd hundredths go to the largest remainders, and in a tie to the earlier month.
    for _ in 0..left {
      month = parts.find(parts.max() else 0) else panic("there's a month")
      hours[month] += 1
      parts[month] = 0
    }
  }

  hours
}

// What one month of work led to.
data Outcome { standing: Text, spent: Int, saved: Int, forfeited: Int }

fn outcomes(plan: Plan, hours: [Int]) -> List<Outcome> {
  var all = List<Outcome>(), saved = 0, starts_in: Int? = none, last_paid: Int? = none
  for month, worked in hours {
    saved += worked
    var pays = false, forfeited = 0
    if last_paid is some(last) {
      threshold = if last == month - 1 { plan.hours_per_month } else { plan.hours_to_reinstate }
      pays = saved >= threshold.units
      if not pays and month - last > plan.reinstatement_months {
        forfeited += saved - worked
        saved = worked
        starts_in = none
        last_paid = none
      }
    } else {
      if starts_in is none and saved >= plan.hours_to_qualify.units {
        starts_in = month + plan.waiting_months
      }

      pays = starts_in == month
    }

    spent = if pays { plan.hours_per_month.units } else { 0 }
    saved -= spent
    if pays { last_paid = month }
    if saved > plan.savings_cap.units {
      forfeited += saved - plan.savings_cap.units
      saved = plan.savings_cap.units
    }

    standing = if pays {
      "covered"
    } else if last_paid is not none {
      "lapsed"
    } else if starts_in is not none {
      "waiting"
    } else {
      "qualifying"
    }

    all.push(Outcome { standing, spent, saved, forfeited })
  }

  all
}

fn covered_months(plan: Plan, hours: [Int]) -> List<Int> {
  var covered = List<Int>()
  for month, outcome in outcomes(plan, hours) {
    if outcome.spent > 0 { covered.push(month + 1 + plan.lag_months) }
  }

  covered
}

// The fewest hundredths that, added to this month, leave the worker covered or waiting.
fn short_by(plan: Plan, hours: [Int], month: Int) -> Int {
  var low = 0, high = 100_000
  while low < high {
    middle = (low + high) / 2
    var more = copy hours[..month + 1]
    more[month] += middle
    standing = outcomes(plan, more)[month].standing
    if standing == "covered" or standing == "waiting" { high = middle } else { low = middle + 1 }
  }

  low
}

// The month of work that would first cost the worker a month that hasn't begun.
fn shortfall(plan: Plan, hours: [Int]) -> Int? {
  covered = covered_months(plan, hours)
  this_month = hours.size - 1
  last_covered = try covered.first_where(
    month => this_month <= month <= this_month + plan.lag_months and not covered.has(month + 1)
  )
  last_covered - plan.lag_months
}

// The covered months that had begun by `today`, going by these reports.
fn begun_months(plan: Plan, counted: [Sent], today: Int) -> List<Int> {
  covered_months(plan, monthly_hours(counted, today)).filter(month => month <= month_index(today))
}

// The reports that count on a day. No two of those with hours share a day. A period that counted
// the day before keeps its place, and the others get theirs in order of their dates.
fn counted_on(today: Int, known: [Sent], day_before: [Sent]) -> List<Sent> {
  var counted = List<Sent>()
  current = in_force(known.filter(sent => sent.received() <= today).sorted_by(Sent.received))
  for sent in current.sorted_by(sent => {
    is_new = not day_before.any(other => other.is_about(sent) and other.hundredths() > 0)
    (is_new, sent.start(), sent.end())
  }) {
    is_free = not counted.any(other => other.shares_a_day(sent) and other.hundredths() > 0)
    if is_free or sent.hundredths() == 0 { counted.push(sent) }
  }

  counted
}

// The rest of the model gives a statement's rows, with " | " between their cells.
fn row(cells: [Text]) -> Text { cells.join(" | ") }

fn amount(hundredths: Int) -> Text { "{hundredths / 100}.{(hundredths % 100).zero_pad(2)}" }

fn month_list(months: [Int]) -> Text {
  firsts = months.filter(month => not months.has(month - 1))
  lasts = months.filter(month => not months.has(month + 1))
  var runs = List<Text>()
  for at, first in firsts {
    ending = if lasts[at] == first { "" } else { " to {month_name(lasts[at])}" }
    runs.push("{month_name(first)}{ending}")
  }

  if runs.is_empty() { "none" } else { runs.join(", ") }
}

fn summary_row(plan: Plan, name: Name, hours: [Int]) -> Text {
  all = outcomes(plan, hours)
  this_month = hours.size - 1
  needy_month = shortfall(plan, hours) else this_month
  row([
    name.name,
    all.get(this_month - 1 - plan.lag_months)?.standing else "qualifying",
    amount(hours.sum()),
    amount(all.sum(outcome => outcome.spent)),
    amount(all[this_month].saved),
    amount(all.sum(outcome => outcome.forfeited)),
    "{amount(short_by(plan, hours, needy_month))} in {month_name(needy_month)}",
    month_list(covered_months(plan, hours)),
  ])
}

fn month_rows(plan: Plan, known: [Sent], hours: [Int]) -> List<Text> {
  var rows = List<Text>()
  for month, outcome in outcomes(plan, hours) {
    if known.all(sent => month < month_index(sent.start())) { continue }
    amounts = [
      hours[month],
      outcome.spent,
      outcome.forfeited,
      outcome.saved,
      short_by(plan, hours, month),
    ]
    month_paid = month_name(month + 1 + plan.lag_months)
    rows.push(row([month_name(month), row(amounts.map(amount)), month_paid, outcome.standing]))
  }

  rows
}

fn warning_rows(plan: Plan, name: Name, hours: [Int]) -> List<Text> {
  month = shortfall(plan, hours) else return []
  month_lost = month_name(month + 1 + plan.lag_months)
  [row([name.name, amount(short_by(plan, hours, month)), month_name(month), month_lost])]
}

fn with_caution(warnings: [Text]) -> List<Text> {
  if warnings.is_empty() { return [] }
  warnings
    + ["A pay period that crosses the month's start or end counts only in part, by calendar days."]
}

fn change_rows(plan: Plan, name: Name, known: [Sent]) -> List<Text> {
  var rows = List<Text>(), counted = List<Sent>()
  for received in Set.of(known.map(sent => sent.received())).keys().sorted() {
    day_before = counted
    counted = counted_on(received, known, day_before)
    before = begun_months(plan, day_before, received)
    after = begun_months(plan, counted, received)
    if before == after { continue }

    late = counted.filter(
      sent => not day_before.has(sent)
        and month_index(sent.start()) + plan.lag_months < month_index(received)
    )
    rows.push(row([
      name.name,
      "{day(received)}",
      Set.of(late.map(sent => sent.employer())).keys().sorted().join(", "),
      month_list(after.filter(month => not before.has(month))),
      month_list(before.filter(month => not after.has(month))),
    ]))
  }

  rows
}

// Every row that isn't known by today is counted, in a section of its own.
fn ending(all: [Sent], today: Int) -> List<List<Text>> {
  known_count = all.count(sent => sent.received() <= today)
  if known_count == all.size { return [] }
  latest = all.sorted_by(Sent.received)[all.size - 1].received()
  [["Rows left out: {all.size - known_count}, the latest received on {day(latest)}"]]
}

// Returns the rows of each of a statement's sections, without its three tables' titles and
// headings.
fn printed_rows(printed: Str) -> List<List<Text>> {
  var sections = List<List<Text>>()
  for at, section in printed.split_text("\n\n").list() {
    sections.push(
      section.lines()[if at < 3 { 2 } else { 0 }..].map(
        line => row(
          line.split_text("  ").filter(cell => not cell.is_blank()).map(cell => "{cell.trim()}")
        )
      )
    )
  }

  sections
}

fn expect_model_statements(plan: Plan, all: [Sent], today: Int) {
  by_worker = read(all)
  workers = fund.workers(plan, by_worker, Map(), day(today))
  var summary = List<Text>(), warnings = List<Text>(), changes = List<Text>()
  for name in Name.all {
    known = all.filter(sent => sent.name == name and sent.received() <= today)
    if known.is_empty() { continue }

    hours = monthly_hours(known, today)
    own_warnings = warning_rows(plan, name, hours)
    own_changes = change_rows(plan, name, known)
    worker = workers.first_where(worker => worker.name == name.name) else panic("they're listed")
    own_left_out = fund.left_out(by_worker[name.name], day(today))
    expect printed_rows(statement.of_worker(worker, [], own_left_out, day(today)))
      == [month_rows(plan, known, hours), with_caution(own_warnings), own_changes]
        + ending(all.filter(sent => sent.name == name), today)

    summary.push(summary_row(plan, name, hours))
    warnings.append(own_warnings)
    changes.append(own_changes)
  }

  left_out = fund.all_left_out(by_worker, day(today))
  expect printed_rows(statement.of_fund(plan, workers, [], left_out, day(today)))
    == [summary, with_caution(warnings), changes] + ending(all, today)
}

type Today = Int where 0 <= it <= 600

test "coverage, needs, warnings and replayed changes match the model" (
  terms: Terms,
  drawn: List<Sent>,
  today: Today,
) {
  expect_model_statements(terms.plan(), without_conflicts(without_overlaps(drawn)), today)
}

// With all of the reports, a worker's corrections and reinstatements are much more common.
test "one busy worker's statements match the model" (
  terms: Terms,
  drawn: List<Sent>,
  today: Today,
) {
  all = drawn.map(sent => Sent { ..sent, name: :ann })
  expect_model_statements(terms.plan(), without_conflicts(without_overlaps(all)), today)
}

test "statements match the model when periods overlapped until one was withdrawn" (
  terms: Terms,
  drawn: List<Sent>,
) {
  all = drawn.map(sent => Sent { ..sent, name: :ann, revision: sent.revision % 3 })
  expect_model_statements(terms.plan(), with_overlaps_withdrawn(without_conflicts(all)), 600)
}

test "late reports end with the same accounts as ones on time" (terms: Terms, drawn: List<Sent>) {
  late = without_conflicts(without_overlaps(drawn))
  on_time = late.reversed().map(sent => Sent { ..sent, delay: 0 })
  expect run(terms.plan(), late, 600).map(worker => (worker.name, worker.coverage.entries))
    == run(terms.plan(), on_time, 600).map(worker => (worker.name, worker.coverage.entries))
}

// Returns the line of each row that the program refuses, in order.
fn refused_lines(all: [Sent], today: Int) -> List<Int> {
  plan = Terms { qualify: 0, wait: 0, cap: 0, reinstate: 0, window: 0, lag: 0 }.plan()
  _ = run(plan, all, today) catch intake.Refused(refused) {
    return refused.problems
      .map(problem => problem.split(':').get(1)?.to_int() else panic("it has a line"))
      .sorted()
  }

  []
}

// Returns the line of each row whose position passes the test. The first line has the headings.
fn lines_where(all: [Sent], is_bad: fn(Int) -> Bool) -> List<Int> {
  var lines = List<Int>()
  for at in 0..all.size {
    if is_bad(at) { lines.push(at + 2) }
  }

  lines
}

test "just the periods that overlap an earlier one are refused" (drawn: List<Sent>, today: Today) {
  all = without_conflicts(drawn)
  counted =
    in_force(all.filter(sent => sent.received() <= today)).filter(sent => sent.hundredths() > 0)
  expect refused_lines(all, today) == lines_where(all, at => {
    sent = all[at]
    counted.has(sent)
      and all.find(sent) == at
      and counted.any(
        other => other.shares_a_day(sent)
          and (other.start(), other.end()) < (sent.start(), sent.end())
      )
  })
}

test "just the second versions of a revision are refused, even if they came after the day" (
  drawn: List<Sent>,
  today: Today,
) {
  all = without_overlaps(drawn)
  agreed = without_conflicts(all)
  expect refused_lines(all, today)
    == lines_where(all, at => all[at].hundredths() != agreed[at].hundredths())
}
