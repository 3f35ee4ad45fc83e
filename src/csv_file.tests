import time

data Sample { worker: Text, received: time.Date, excused: Text? }

Sample is csv.Csv

fn read(text: Str) -> (List<Sample>, List<Text>) {
  var rows = List<Sample>(), problems = List<Text>()
  each_row<Sample>(Source { name: "in", text }, "excused", edit problems, found => {
    if found is :good(placed) { rows.push(placed.row) }
  })

  (rows, problems)
}

table Ending | text: Str {
  unix       | "\n"
  windows    | "\r\n"
  missing    | ""
  old_mac    | "\r"
  mainframe  | "\u{85}"
  line       | "\u{2028}"
  paragraph  | "\u{2029}"
  tab        | "\u{b}"
  page       | "\u{c}"
}

table Note  | text: Str {
  blank     | ""
  ditto     | "\""
  dated     | "called on 2026-06-09"
  two_lines | "\"by check,\nnumber 12\""
  unclosed  | "\"by check"
  inches    | "a pipe of 6\""
}

// Puts a cell in among a row's others.
fn with_cell(row: Str, position: Int, cell: Str) -> Text {
  var cells = row.split(',').list()
  cells.insert(position, cell)
  cells.join(",")
}

test "every row is read or the file is refused, whatever its notes and line endings" {
  position = each(0..=2)
  after_headings = each(Ending.all)

  // Rows with nothing between them are on one line, so a pair of quotes there is just a note.
  between_rows = each(Ending.all.filter(ending => ending is not :missing))
  for notes in Note.all.flat_map(first => Note.all.map(second => [first, second])) {
    for count in 1..=2 {
      lines = notes[..count].map(note => with_cell("ann,2026-06-10", position, note.text))
      (rows, problems) = read(
        with_cell("worker,received", position, "notes")
          + after_headings.text
          + lines.join(between_rows.text)
      )
      if problems.is_empty() {
        expect rows.size == count
      } else {
        expect [after_headings, between_rows].any(ending => ending is not :unix | :windows)
          or notes[..count].any(note => note is :ditto | :unclosed | :inches)
      }
    }
  }
}

fn places(text: Str) -> List<Text> { read(text).1.map(problem => "{problem.cut_text(": ").0}") }

test "a date is found anywhere in a heading, or in a cell that spans lines" {
  text = each("2026-08-07", "a2026-08-07b", "12026-08-071", "é 2026-02-30")
  expect places("worker,received,{text}\n") == ["in:1"]
  expect places("worker,received,notes\nann,2026-06-10,\"{text}\n\"") == ["in:2"]
  expect places("worker,received,notes\nann,2026-06-10,\"\n{text}\"") == ["in:2"]
  expect places("worker,received,notes\nann,2026-06-10,\"{text}\"").is_empty()
}

test "less than a date may be in a heading, or in a cell that spans lines" {
  text = each("2026-08", "2026-08-7", "026-08-07", "2026/08/07", "555-12-3456", "2026-\n08-07")
  expect places("worker,received,\"{text}\"\nann,2026-06-10,\"{text}\n\"").is_empty()
}

test "a row with a date that's out of place is named by the line where it starts" {
  expect places("\n\nworker,received,\"a\n2026-08-07\"\n") == ["in:3"]
  expect places("worker,receivedann,2026-06-10") == ["in:1"]
  expect places("worker,received,\"a\nb\"\n\n\"a\nnn\",\"2026-06-10\n\",\nbob,soon,")
    == ["in:4", "in:7"]
}

table Mark    | is_space: Bool | text: Str {
  space       | true           | " "
  no_break    | true           | "\u{a0}"
  wide_space  | true           | "\u{3000}"
  zero_width  | false          | "\u{200b}"
  question    | false          | "?"
  underscore  | false          | "_"
  digit       | false          | "1"
  curly_quote | false          | "\u{201c}"
}

table Suffix | text: Str {
  nothing    | ""
  by         | " by"
  yes_or_no  | " (Y/N)"
}

type Place = Int where 0 <= it <= 7
type Marks = List<(Mark, Place)> where it.size <= 3

// Each heading has the letters of "excused", with marks before, among or after them.
test "an excuse is read or its file is refused, however the heading is dressed up" (
  capitals: [Bool; 7],
  marks: Marks,
  suffix: Suffix,
) {
  var heading = ""
  for at in 0..=7 {
    for (mark, place) in marks {
      if place == at { heading.add(mark.text) }
    }

    if at < 7 {
      heading.push(if capitals[at] { "EXCUSED"[at] } else { "excused"[at] })
    }
  }

  heading.add(suffix.text)
  text = "worker,received,{heading}\nann,2026-06-10,yes\n"
  if suffix is :nothing and marks.all(((mark, place)) => mark.is_space and place is 0 | 7) {
    expect read(text).0.map(row => row.excused else "") == ["yes"]
  } else {
    expect places(text) == ["in:1"]

    // Beside the real column, it's just another one.
    expect read("worker,received,{heading},excused\nann,2026-06-10,no,yes\n").0
        .map(row => row.excused else "")
      == ["yes"]
  }
}

test "a heading whose letters don't begin with the optional column's name is ignored" {
  heading = each("excuse", "unexcused", "Not excused", "éexcused", "revision", "?")
  expect places("worker,received,{heading}\nann,2026-06-10,yes\n").is_empty()
}
