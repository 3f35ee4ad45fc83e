import ./pay_calendar { PayCalendar }
import ./samples { date, header }

fn problems_in_all(sources: [Source]) -> List<Text> {
  _ = read(sources) catch Refused(refused) { return refused.problems }
  []
}

fn problems_in(text: Str) -> List<Text> { problems_in_all([Source { name: "in", text }]) }

fn problem(row: Str) -> Text { problems_in("{header}{row}\n").join("; ") }

test "rows from several files are grouped by worker" {
  by_worker = read([
    Source { name: "a", text: "{header}acme,ann,2026-01-26,2026-02-01,42,2026-02-10,3\n,,,,,,\n" },
    Source {
      name: "b",
      text: "\u{feff}Worker, Employer,Job,Start,End,Hours,Received\r\n"
        + "bob,bolt,pier,2026-01-05,2026-01-11,8,2026-01-11\r\n"
        + "ann\u{a0},bolt,pier, 2026-01-05 ,2026-01-11,7.5,2026-01-12\r\n",
    },
  ])
  expect by_worker.keys() == ["ann", "bob"]
  expect by_worker["ann"].map(it => (it.place, it.received, it.report.revision, it.report.shares))
    == [("a:2", date("2026-02-10"), 3, [36, 6]), ("b:3", date("2026-01-12"), 0, [7.5])]
}

test "a row that can't be right is refused, with its place" {
  expect problem("acme,ann,2026-02-23,2026-02-29,40,2026-03-05,")
    == "in:2: the end isn't a real date in the form YYYY-MM-DD"
  expect problem(",ann,2026-01-05,2026-01-11,40,2026-01-12,") == "in:2: the employer is blank"
  expect problem("acme, ,2026-01-05,2026-01-11,40,2026-01-12,") == "in:2: the worker is blank"
  expect problem("acme,ann,2026-01-05,2026-01-11,-0.01,2026-01-12,")
    == "in:2: the hours are negative"
  expect problem("acme,ann,2026-01-05,2026-01-11,168,2026-01-12,") == ""
  expect problem("acme,ann,2026-01-05,2026-01-11,168.01,2026-01-12,")
    == "in:2: there are more hours than the pay period has"
  expect problem("acme,ann,2026-01-05,2026-01-11,40,2026-01-10,")
    == "in:2: it was received before the pay period ended"
}

// Each row mends the fault that the one before was refused for.
test "a row with several faults gets the first of them as its reason" {
  (row, reason) = each(
    (",,1926-01-01,1925-01-31,-1,1900-01-01,", "the pay period ends before it starts"),
    (",,1926-01-01,1927-01-31,-1,1900-01-01,", "the employer is blank"),
    ("acme,,1926-01-01,1927-01-31,-1,1900-01-01,", "the worker is blank"),
    ("acme,ann,1926-01-01,1927-01-31,-1,1900-01-01,", "the hours are negative"),
    ("acme,ann,1926-01-01,1927-01-31,9999,1900-01-01,", "there are more hours than"),
    ("acme,ann,1926-01-01,1927-01-31,8,1900-01-01,", "it was received before"),
    ("acme,ann,1926-01-01,1927-01-31,8,2026-01-01,", "the pay period is longer than 100 days"),
    ("acme,ann,1926-01-01,1926-01-31,8,2026-01-01,", "the pay period starts before 1950"),
  )
  expect problems_in("{header}{row}\n") is [only] and only.starts_with("in:2: {reason}")
  expect problem("acme,ann,1926-01-01,1926-01-31,8,1900-01-01,")
    == "in:2: it was received before the pay period ended"
}

test "a cell that doesn't fit its column is refused" {
  expect problem("acme,ann,2026-01-05,2026-01-11,7.125,2026-01-12,").starts_with("in:2: hours: ")
  expect problem("acme,ann,2026-01-05,2026-01-11,,2026-01-12,").starts_with("in:2: hours: ")
  expect problem("acme,ann,2026-01-05,2026-01-11,8,soon,").starts_with("in:2: received: ")
  expect problem("acme,ann,2026-01-05,2026-01-11,8,2026-01-12,-1").starts_with("in:2: revision: ")
}

test "a file without the columns, or that isn't CSV, is refused" {
  expect problems_in("") == ["in: there's no column named employer"]
  expect problems_in(header.replace("hours", "hrs")) == ["in: there's no column named hours"]
  expect problem("acme,ann") == "in:2: a row has a different number of cells than the header"
  expect problem("acme,\"ann\nacme,bob") == "in:2: a quote isn't closed"
  expect problems_in("\"{header}") == ["in: a quote isn't closed, on line 1"]
}

test "a revision may be sent again, but not with other hours" {
  row = "acme,ann,2026-01-05,2026-01-11"
  expect problem("{row},40,2026-01-12,\n{row},40,2026-02-12,0") == ""
  expect problem("{row},40,2026-01-12,\n{row},32,2026-02-12,1") == ""
  expect problem("{row},40,2026-01-12,\n{row},32,2026-02-12,")
    == "in:3: the hours differ from in:2, but the revision is the same"
}

test "every bad row is listed" {
  row = "acme,ann,2026-01-05,2026-01-11"
  expect problems_in("{header}{row},x,2026-01-12,\n{row},-1,2026-01-12,\n").size == 2
}

test "a row with a cell missing doesn't hide the bad rows after it" {
  row = "acme,ann,2026-01-05,2026-01-11"
  expect problems_in("{header}{row},8,2026-01-12\n{row},-1,2026-01-12,\n").size == 2
}

table Sample       | is_bad: Bool | text: Str {
  good             | false        | "acme,ann,2026-01-05,2026-01-11,8,2026-01-12,"
  two_lines        | false        | "\"a,\nb\",ann,2026-01-05,2026-01-11,8,2026-01-12,"
  empty            | false        | ""
  blank_cells      | false        | ",,,,,,"
  short            | true         | "acme,ann,2026-01-05,2026-01-11,8,2026-01-12"
  long             | true         | "acme,Lee, Ann,2026-01-05,2026-01-11,8,2026-01-12,"
  stray_quote      | true         | "acme,a\"nn,2026-01-05,2026-01-11,8,2026-01-12,"
  text_after_quote | true         | "acme,\"a\"nn,2026-01-05,2026-01-11,8,2026-01-12,"
  stray_return     | true         | "acme,a\rnn,2026-01-05,2026-01-11,8,2026-01-12,"
  bad_cell         | true         | "acme,ann,2026-01-05,2026-01-11,x,2026-01-12,"
  bad_period       | true         | "acme,ann,2026-01-05,2026-01-32,8,2026-02-12,"
  bad_hours        | true         | "acme,ann,2026-01-05,2026-01-11,-8,2026-01-12,"
}

test "just the bad rows are listed, by file and line, whatever is before them" (
  rows: List<Sample>,
  is_windows: Bool,
) {
  var text = header.replace("\n", ""), places = List<Text>()
  for row in rows {
    text.add(if is_windows { "\r\n" } else { "\n" })
    if row.is_bad { places.push("in:{text.count("\n") + 1}") }
    text.add(row.text)
  }

  expect problems_in(text).map(problem => "{problem.cut_text(": ").0}").sorted() == places.sorted()
}

test "two columns that are ignored may have the same heading" {
  row = "acme,ann,2026-01-05,2026-01-11,8,2026-01-12,"
  expect problems_in("Note,note,{header}a,b,{row}\n") == []
}

table Extra | heading: Str {
  unnamed   | ""
  note      | "note"
  capital   | " Note"
  quoted    | "\"a \"\"b\"\",\nc\""
  near_miss | "hours 2"
}

test "other columns change nothing, whatever their headings and wherever they are" (
  extras: List<(Extra, u8)>,
) {
  var headings = [
    "Employer", " worker", "start", "END ", "hours", "received", "\"revision\n\"",
  ].map(heading => "{heading}")
  var cells = "acme,ann,2026-01-26,2026-02-01,42,2026-02-10,3".split(',').list()
  for (extra, position) in extras {
    at = position % (cells.size + 1)
    headings.insert(at, extra.heading)
    cells.insert(at, "9")
  }

  text = "{headings.join(",")}\n{cells.join(",")}\n"
  [arrival] = read([Source { name: "in", text }])["ann"] else panic("there's one row")
  expect arrival.report == samples.report("acme", "2026-01-26", "2026-02-01", 42, revision: 3)
  expect (arrival.received, arrival.place) == (date("2026-02-10"), "in:{text.count("\n")}")
}

test "a column that's used can't be given twice" {
  heading = each("hours", " Hours", "REVISION")
  expect problems_in("{heading},{header}").join("; ").contains("two columns have the same name")
}

// The spellings in a group differ only in capitals or an accent's encoding.
table Spelling   | group: Int | text: Str {
  plain          | 1          | "Jose"
  plain_capitals | 1          | "JOSE"
  accent         | 2          | "Jos\u{e9}"
  accent_apart   | 2          | "Jose\u{301}"
  capitals       | 2          | "JOS\u{c9}"
  capitals_apart | 2          | "JOSE\u{301}"
  two_accents    | 3          | "L\u{1ec7}"
  other_order    | 3          | "le\u{302}\u{323}"
  sharp_s        | 4          | "Strauß"
  double_s       | 4          | "STRAUSS"
  wide           | 5          | "\u{ff2a}ose"
  split          | 6          | "Jo se"
}

table Figures | is_bad: Bool | text: Str {
  good        | false        | "2026-01-05,2026-01-11,8,2026-01-12,"
  no_hours    | false        | "2026-01-05,2026-01-11,0,2062-01-12,1"
  bad_period  | true         | "2026-01-05,2026-01-32,8,2026-02-12,"
  bad_cell    | true         | "2026-01-05,2026-01-11,x,2026-01-12,"
  two_lines   | true         | "2026-01-05,2026-01-11,8,\"2026-01-12\r\","
}

data Named { employer: Spelling, worker: Spelling, figures: Figures, is_padded: Bool }

fn second_spellings(role: Str, all: [(Text, Spelling)]) -> List<Text> {
  var problems = List<Text>()
  for at, (place, spelling) in all {
    if all[..at].any(earlier => earlier.1 == spelling) { continue }
    (first_place, first) =
      all[..at].first_where(earlier => earlier.1.group == spelling.group) else continue
    problems.push(
      "{place}: the {role} \"{spelling.text}\" differs from \"{first.text}\" at {first_place}"
        + " only in capitals or an accent's encoding"
    )
  }

  problems
}

test "each spelling of a name after the first is listed once, whatever else is in its row" (
  one_file: List<Named>,
  other_file: List<Named>,
) {
  var sources = List<Source>(), all = List<(Text, Named)>()
  for (name, rows) in [("a", one_file), ("b", other_file)] {
    var text = "{header}"
    for at, row in rows {
      pad = if row.is_padded { "\u{a0}" } else { "" }
      text.add("{pad}{row.employer.text},{row.worker.text}{pad},{row.figures.text}\n")
      all.push(("{name}:{at + 2}", row))
    }

    sources.push(Source { name, text })
  }

  expected = second_spellings("employer", all.map(((place, row)) => (place, row.employer)))
    + second_spellings("worker", all.map(((place, row)) => (place, row.worker)))
  problems = problems_in_all(sources)
  expect problems.filter(problem => problem.contains("capitals")) == expected
  expect problems.size == expected.size + all.count(((_, row)) => row.figures.is_bad)
}

type Length = Int where 1 <= it <= 200
type DayHours = Int where 0 <= it <= 24

test "just the periods over 100 days are refused, whatever the hours, revision and day received" (
  offset: u16,
  length: Length,
  hours: DayHours,
  revision: u8,
  delay: u16,
) {
  start = date("1990-01-01").plus_days(offset) else panic("that's in range")
  end = start.plus_days(length - 1) else panic("that's in range")
  received = end.plus_days(delay) else panic("that's in range")
  expect problem("acme,ann,{start},{end},{hours},{received},{revision}")
    == if length > 100 { "in:2: the pay period is longer than 100 days" } else { "" }
}

table Year   | text: Str {
  two_digits | "0026"
  too_early  | "1949"
  earliest   | "1950"
  usual      | "2026"
  last       | "9999"
}

test "whatever years are typed, none before 1950 counts and Python divides only a few months" {
  start = each(Year.all)
  end = each(Year.all)
  problems = problem("acme,ann,{start.text}-01-01,{end.text}-01-31,{each(0, 8)},9999-12-31,")
  expect problems.is_empty() == (start == end and start.text >= "1950")

  for call in PayCalendar.divide.calls {
    expect call.result is some(verdicts)
      and verdicts.all(
        verdict => verdict is not :valid(division) or division.days_by_month.size <= 5
      )
  }
}
