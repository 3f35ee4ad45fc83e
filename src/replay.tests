import ./samples { date, month, payment, read_reports, sample_plan, self_pay_plan }

// By themselves, January's hours cover April and May, and leave 40 saved.
const january = "acme,ann,2026-01-01,2026-01-31,300,2026-02-10,0"

fn history_of(rows: [Str], plan: Plan, payments: [Payment]) -> History {
  history(plan, read_reports(rows.map(row => "{row}"))["ann"], payments, month("2026-12"))
}

fn losses(rows: [Str], payments: [Payment]) -> List<Text> {
  history_of(rows, self_pay_plan, payments).losses
    .map(loss => "{loss.day} {loss.kind.name} {months.list(loss.lost)}")
}

fn replayed(rows: [Str], plan: Plan = sample_plan, payments: [Payment] = []) -> List<Text> {
  history_of(rows, plan, payments).changes.map(change => {
    employers = change.employers.join(" ")
    "{change.received} {employers} +{months.list(change.gained)} -{months.list(change.lost)}"
  })
}

test "a report is late once the month that it pays for has begun" {
  expect replayed([january, "bolt,ann,2026-04-01,2026-04-30,90,2026-05-31,0"]).is_empty()
  expect replayed([january, "bolt,ann,2026-04-01,2026-04-30,90,2026-06-01,0"])
    == ["2026-06-01 bolt +2026-06 -none"]
}

test "a late report that changes no month isn't listed" {
  expect replayed([january, "bolt,ann,2026-04-01,2026-04-30,10,2026-09-01,0"]).is_empty()
}

test "corrections are replayed by the day received, whatever the order of the rows" {
  expect replayed([
    "acme,ann,2026-01-01,2026-01-31,390,2026-10-01,2",
    "acme,ann,2026-01-01,2026-01-31,299,2026-09-01,1",
    january,
  ]) == ["2026-09-01 acme +none -2026-04 to 2026-05", "2026-10-01 acme +2026-04 to 2026-06 -none"]
}

test "a report that arrives after its correction changes nothing" {
  expect replayed([
    "acme,ann,2026-01-01,2026-01-31,300,2026-02-10,1",
    "acme,ann,2026-01-01,2026-01-31,10,2026-09-01,0",
  ]).is_empty()
}

test "a change names only the employers whose late reports took effect" {
  expect replayed([
    january,
    "acme,ann,2026-01-01,2026-01-31,300,2026-06-01,0",
    "cord,ann,2026-05-01,2026-05-31,10,2026-06-01,0",
    "bolt,ann,2026-04-01,2026-04-30,90,2026-06-01,0",
  ]) == ["2026-06-01 bolt +2026-06 -none"]
}

test "moving hours to other dates on one day is a single change" {
  expect replayed([
    january,
    "acme,ann,2026-01-01,2026-01-31,0,2026-09-01,1",
    "acme,ann,2026-02-01,2026-02-28,300,2026-09-01,0",
  ]) == ["2026-09-01 acme +2026-06 -2026-04"]
}

test "added hours can start coverage sooner, and so end it sooner" {
  expect replayed([
    "acme,ann,2026-01-01,2026-01-31,299,2026-02-10,0",
    "acme,ann,2026-02-01,2026-02-28,1,2026-03-10,0",
    "bolt,ann,2026-01-05,2026-01-05,1,2026-09-01,0",
  ]) == ["2026-09-01 bolt +2026-04 -2026-06"]
}

test "a report that's sent again with other dates isn't counted twice before it's withdrawn" {
  received = each("2026-02-03", "2026-06-01")
  expect replayed([
    "acme,ann,2026-01-01,2026-01-31,160,2026-02-01,0",
    "acme,ann,2026-01-02,2026-01-31,160,{received},0",
    "acme,ann,2026-01-01,2026-01-31,0,2026-06-09,1",
  ]) == []
}

test "a report that overlaps takes effect on the day that the other is withdrawn" {
  expect replayed([
    january,
    "acme,ann,2026-01-02,2026-01-31,390,2026-02-20,0",
    "bolt,ann,2026-04-01,2026-04-30,90,2026-06-01,0",
    "acme,ann,2026-01-01,2026-01-31,0,2026-09-01,1",
    "bolt,ann,2026-05-01,2026-05-31,40,2026-06-10,0",
  ]) == ["2026-06-01 bolt +2026-06 -none", "2026-09-01 acme +2026-07 -none"]
}

test "a change is judged on the payments received by its day" {
  rows = [
    january,
    "acme,ann,2026-04-01,2026-04-30,80,2026-05-08,0",
    "acme,ann,2026-04-01,2026-04-30,78,2026-06-05,1",
  ]
  first = payment("2026-06", 97.50, "2026-06-01")
  expect replayed(rows, self_pay_plan, [first, payment("2026-06", 19.50, "2026-06-05")]).is_empty()
  expect replayed(rows, self_pay_plan, [first, payment("2026-06", 19.50, "2026-06-06")])
    == ["2026-06-05 acme +none -2026-06"]
}

test "a payment isn't a change, even on the day of a late report" {
  rows = [january, "bolt,ann,2026-04-01,2026-04-30,10,2026-06-05,0"]
  expect replayed(rows, self_pay_plan, [payment("2026-06", 877.50, "2026-06-05")]).is_empty()

  // This buys June only once the late hours have lowered its price.
  expect replayed(rows, self_pay_plan, [payment("2026-06", 780, "2026-06-05")])
    == ["2026-06-05 bolt +2026-06 -none"]
}

test "a change is judged on the refunds sent before its day, and a refund isn't one" {
  rows = [
    january,
    "acme,ann,2026-04-01,2026-04-30,80,2026-05-08,0",
    "acme,ann,2026-04-01,2026-04-30,78,2026-06-20,1",
  ]
  paid = payment("2026-06", 117, "2026-06-01")
  expect replayed(rows, self_pay_plan, [paid, payment("2026-06", -19.50, "2026-06-19")])
    == ["2026-06-20 acme +none -2026-06"]
  sent = each("2026-06-20", "2026-06-21")
  expect replayed(rows, self_pay_plan, [paid, payment("2026-06", -19.50, sent)]).is_empty()

  // This refund loses June by itself, on the day of the correction.
  expect replayed(rows, self_pay_plan, [paid, payment("2026-06", -117, "2026-06-20")]).is_empty()
}

test "a refund's loss is listed only if the month had begun" {
  paid = payment("2026-06", 877.50, "2026-05-20")
  expect losses([january], [paid, payment("2026-06", -0.01, "2026-05-31")]).is_empty()
  expect losses([january], [paid, payment("2026-06", -0.01, "2026-06-01")])
    == ["2026-06-01 refund 2026-06"]
}

test "a day's refunds are one step, which comes after its payments" {
  expect losses(
    [january],
    [
      payment("2026-07", -1, "2026-07-05"),
      payment("2026-06", -1, "2026-07-05"),
      payment("2026-07", 1267.50, "2026-07-05"),
      payment("2026-06", 877.50, "2026-06-05"),
    ],
  ) == ["2026-07-05 refund 2026-06 to 2026-07"]
}

test "a payment's loss stays listed when that day's refund or report wins the months back" {
  rows = [
    january,
    "acme,ann,2026-04-01,2026-04-30,80,2026-05-08,0",
    "acme,ann,2026-05-01,2026-05-31,80,2026-06-08,0",
  ]
  excused = Payment { ..payment("2026-06", 97.50, "2026-07-20"), is_excused: true }
  expect losses(rows, [payment("2026-06", -97.50, "2026-07-20"), excused])
    == ["2026-07-20 payment 2026-07", "2026-07-20 refund 2026-06"]

  with_more = rows[..] + ["bolt,ann,2026-05-01,2026-05-31,50,2026-07-20,0"]
  expect losses(with_more, [excused]) == ["2026-07-20 payment 2026-07"]
  expect replayed(with_more, self_pay_plan, [excused]) == ["2026-07-20 bolt +2026-07 -none"]
}

type Worked = Int where 0 <= it <= 400
type Delay = Int where 0 <= it <= 90

// A month's report, and how long after it the employer sent a copy, and then withdrew one of them.
data Resent { hours: Worked, delay: Delay, copied: Delay, withdrawn: Delay, keeps_copy: Bool }

test "sending the same hours with other dates never gains or loses a month" (drawn: List<Resent>) {
  no_hours = "acme,ann,2025-05-01,2025-05-31,0,2025-06-01,0"
  var once: List<Text> = [no_hours], twice: List<Text> = [no_hours]
  for at, sent in drawn.first_items(10) {
    name = months.name(month("2025-06") + at)
    day_sent = date("{name}-28").plus_days(sent.delay) else panic("that's in range")
    day_copied = day_sent.plus_days(sent.copied) else panic("that's in range")
    day_withdrawn = day_copied.plus_days(sent.withdrawn) else panic("that's in range")
    first = "acme,ann,{name}-01,{name}-28"
    second = "acme,ann,{name}-02,{name}-28"
    once.push("{first},{sent.hours},{day_sent},0")
    twice.push("{first},{sent.hours},{day_sent},0")
    twice.push("{second},{sent.hours},{day_copied},0")
    twice.push("{if sent.keeps_copy { first } else { second }},0,{day_withdrawn},1")
  }

  expect replayed(twice.map(row => row[..])) == replayed(once.map(row => row[..]))
}
