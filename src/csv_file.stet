// Reads the CSV files that the fund is sent, by their headings, and says where each problem is.
import csv
import unicode

pub data Source { name: Text, text: Text }
pub data BadRow { reason: Text }

// Calls `read` with the file and line of each row that has a Row's columns and isn't blank.
// This reads by lines, so that it can go on after a row that's malformed.
pub fn each_row<Row: csv.Csv>(
  source: Source,
  optional_column: Str,
  edit problems: List<Text>,
  read: fn(Str, csv.LineReader) fails BadRow,
) {
  lines = source.text.split_inclusive('\n')
  columns = csv.column_names<Row>()
  headings = read_headings(lines)
  if headings.cells.any(heading => has_date(heading)) {
    reason = "a heading has a date, so rows may have run into the headings"
    return problems.push("{source.name}:{headings.first_line}: {reason}")
  }

  fields = headings.cells.map(heading => field_for(heading, columns))
  if not fields.has(optional_column)
      and headings.cells.first_where(heading => looks_like(heading, optional_column))
        is some(near) {
    reason = "the heading \"{near}\" looks like {optional_column}, but no column has just that name"
    return problems.push("{source.name}:{headings.first_line}: {reason}")
  }

  for column in columns {
    if column != optional_column and not fields.has(column) {
      return problems.push("{source.name}: there's no column named {column}")
    }
  }

  var reader = csv.named_line_reader_with(any_length)
  if reader.add_line(fields.join(",")) is :invalid(kind) {
    fail csv.ParseError { line: Size(headings.last_line), kind }
  }

  for at in headings.last_line..=lines.size {
    step = if lines.get(at) is some(line) { reader.add_line(line) } else { reader.end() }
    if step is :need_input { continue }

    // The reader was given the headings as one line.
    place = "{source.name}:{reader.line + headings.last_line - 1}"
    if step is :invalid(kind) {
      problems.push("{place}: {kind.message()}")
      continue
    }

    if reader.row.all(cell => cell.is_blank()) { continue }
    read(place, reader) catch e { problems.push("{place}: {e.reason}") }
  }
}

pub fn decode<Row: csv.Csv + Owned>(reader: csv.LineReader, optional_column: Str) -> Row {
  if reader.row.any(cell => spans_lines(cell) and has_date(cell)) {
    fail BadRow { reason: "a cell that spans lines has a date, so its quotes may hide a row" }
  }

  options = csv.RecordOptions { allow_missing: [optional_column], trim_cells: true }
  reader.decode<Row>(options) catch e { fail BadRow { reason: "{e.column}: {e.message}" } }
}

const any_length = csv.Options { max_row_bytes: Size.largest() }

data Headings { cells: List<Text>, first_line: Int, last_line: Int }

fn read_headings(lines: [Str]) -> Headings {
  var reader = csv.line_reader_with(any_length)
  for at in 0..=lines.size {
    step = if lines.get(at) is some(line) { reader.add_line(line) } else { reader.end() }
    match step {
      :need_input => {}
      :invalid(kind) => fail csv.ParseError { line: Size(reader.error_line()), kind }
      :row => return Headings { cells: reader.row, first_line: reader.line, last_line: at + 1 }
    }
  }

  Headings { cells: [], first_line: 1, last_line: lines.size }
}

// Returns the field that a column holds, or "" if it's ignored.
fn field_for(heading: Str, columns: [Text]) -> Text {
  name = unicode.trim(heading).lower_ascii()
  if columns.has(name) { name } else { "" }
}

// Whether the heading's letters alone, in any case, begin with the column's name.
fn looks_like(heading: Str, column: Str) -> Bool {
  letters = unicode.fold_full(heading).char_list().filter(letter => unicode.is_letter(letter))
  letters.first_items(column.size) == column.char_list()
}

// Every row has a date, so this finds one that has run into other text. The day needn't be real,
// since a bad row mustn't vanish either.
fn has_date(text: [u8]) -> Bool {
  for at in 0..=text.size - 10 {
    if text[at..at + 10] is [a, b, c, d, '-', e, f, '-', g, h]
        and [a, b, c, d, e, f, g, h].all(byte => byte.is_digit()) {
      return true
    }
  }

  false
}

// These are all of Unicode's line endings.
fn spans_lines(cell: Str) -> Bool {
  for letter in cell.chars {
    if letter is '\n'..='\r' | '\u{85}' | '\u{2028}' | '\u{2029}' { return true }
  }

  false
}
