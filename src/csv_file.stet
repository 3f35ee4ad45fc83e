// Reads the CSV files that the fund is sent, by their headings, and says where each problem is.
import csv
import unicode

pub data Source { name: Text, text: Text }
pub data BadRow { reason: Text }

// `place` is the row's file and line.
pub data Placed<Row> { place: Text, row: Row }

// A bad row's problem has been listed, but some of its cells may still be worth reading.
pub type Found<Row> = good(Placed<Row>) | bad(place: Str, cells: Cells)

pub type Cells { reader: read csv.LineReader }

pub fn Cells.get(self, column: Str) -> Str? { @reader.get(column) }

// Lists all that's wrong with the file, in order, and passes on each row that isn't blank and can
// be split into its columns. `receive` can fail to list a problem of its own.
pub fn each_row<Row: csv.Csv + Owned>(
  source: Source,
  optional_column: Str,
  edit problems: List<Text>,
  receive: fn(take Found<Row>) fails BadRow,
) {
  // This reads by lines, so that it can go on after a row that's malformed.
  lines = source.text.split_inclusive('\n')
  var reader = csv.named_line_reader_with(any_length)
  headings_end = take_headings(
    edit reader,
    lines,
    csv.column_names<Row>(),
    optional_column,
  ) catch e {
    return problems.push(match e {
      BadHeading(heading) => "{source.name}:{heading.line}: {heading.reason}"
      MissingColumn(column) => "{source.name}: there's no column named {column.name}"
      csv.ParseError(error) => "{source.name}: {error}"
    })
  }

  for at in headings_end..=lines.size {
    step = if lines.get(at) is some(line) { reader.add_line(line) } else { reader.end() }
    if step is :need_input { continue }

    // The reader was given the headings as one line.
    place = "{source.name}:{reader.line + headings_end - 1}"
    if step is :invalid(kind) {
      problems.push("{place}: {kind.message()}")
      continue
    }

    if reader.row.all(cell => cell.is_blank()) { continue }

    found: Found<Row> = {
      refuse_hidden_row(reader.row)
      :good(Placed { row: decode<Row>(reader, optional_column), place })
    } catch e {
      problems.push("{place}: {e.reason}")
      :bad(place, Cells { reader })
    }

    receive(found) catch e { problems.push("{place}: {e.reason}") }
  }
}

// Between ditto marks on two rows, the second row becomes part of a cell of the first.
fn refuse_hidden_row(cells: [Text]) {
  if cells.any(cell => spans_lines(cell) and has_date(cell)) {
    fail BadRow { reason: "a cell that spans lines has a date, so its quotes may hide a row" }
  }
}

fn decode<Row: csv.Csv + Owned>(reader: csv.LineReader, optional_column: Str) -> Row {
  options = csv.RecordOptions { allow_missing: [optional_column], trim_cells: true }
  reader.decode<Row>(options) catch e { fail BadRow { reason: "{e.column}: {e.message}" } }
}

const any_length = csv.Options { max_row_bytes: Size.largest() }

data Headings { cells: List<Text>, first_line: Int, last_line: Int }
data BadHeading { line: Int, reason: Text }
data MissingColumn { name: Text }

// Judges the file's headings and gives them to the reader. Returns the line on which they end.
fn take_headings(
  edit reader: csv.LineReader,
  lines: [Str],
  columns: [Text],
  optional_column: Str,
) -> Int {
  headings = read_headings(lines)
  if headings.cells.any(heading => has_date(heading)) {
    reason = "a heading has a date, so rows may have run into the headings"
    fail BadHeading { line: headings.first_line, reason }
  }

  fields = headings.cells.map(heading => field_for(heading, columns))
  if not fields.has(optional_column)
      and headings.cells.first_where(heading => looks_like(heading, optional_column))
        is some(near) {
    reason = "the heading \"{near}\" looks like {optional_column}, but no column has just that name"
    fail BadHeading { line: headings.first_line, reason }
  }

  for column in columns {
    if column != optional_column and not fields.has(column) { fail MissingColumn { name: column } }
  }

  if reader.add_line(fields.join(",")) is :invalid(kind) {
    fail csv.ParseError { line: Size(headings.last_line), kind }
  }

  headings.last_line
}

fn read_headings(lines: [Str]) -> Headings {
  var reader = csv.line_reader_with(any_length)
  for at in 0..=lines.size {
    step = if lines.get(at) is some(line) { reader.add_line(line) } else { reader.end() }
    match step {
      :need_input => {}
      :invalid(kind) => fail csv.ParseError { line: Size(reader.error_line()), kind }
      :row => return Headings { cells: reader.row, first_line: reader.line, last_line: at + 1 }
    }
  }

  Headings { cells: [], first_line: 1, last_line: lines.size }
}

// Returns the field that a column holds, or "" if it's ignored.
fn field_for(heading: Str, columns: [Text]) -> Text {
  name = unicode.trim(heading).lower_ascii()
  if columns.has(name) { name } else { "" }
}

// Whether the heading's letters alone, in any case, begin with the column's name.
fn looks_like(heading: Str, column: Str) -> Bool {
  letters = unicode.fold_full(heading).char_list().filter(letter => unicode.is_letter(letter))
  letters.first_items(column.size) == column.char_list()
}

// Every row has a date, so this finds one that has run into other text. The day needn't be real,
// since a bad row mustn't vanish either.
fn has_date(text: [u8]) -> Bool {
  for at in 0..=text.size - 10 {
    if text[at..at + 10] is [a, b, c, d, '-', e, f, '-', g, h]
        and [a, b, c, d, e, f, g, h].all(byte => byte.is_digit()) {
      return true
    }
  }

  false
}

// These are all of Unicode's line endings.
fn spans_lines(cell: Str) -> Bool {
  for letter in cell.chars {
    if letter is '\n'..='\r' | '\u{85}' | '\u{2028}' | '\u{2029}' { return true }
  }

  false
}
