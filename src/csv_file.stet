// Reads the CSV files that the fund is sent, by their headings, and says where each problem is.
import csv

pub data Source { name: Text, text: Text }
pub data BadRow { reason: Text }

// Calls `read` with the file and line of each row that has a Row's columns and isn't blank.
// This reads by lines, so that it can go on after a row that's malformed.
pub fn each_row<Row: csv.Csv>(
  source: Source,
  optional_column: Str,
  edit problems: List<Text>,
  read: fn(Str, csv.LineReader) fails BadRow,
) {
  lines = source.text.split_inclusive('\n')
  columns = csv.column_names<Row>()
  (headings, heading_lines) = read_headings(lines, columns)
  for column in columns {
    if column != optional_column and not headings.has(column) {
      return problems.push("{source.name}: there's no column named {column}")
    }
  }

  var reader = csv.named_line_reader_with(any_length)
  if reader.add_line(headings.join(",")) is :invalid(kind) {
    fail csv.ParseError { line: Size(heading_lines), kind }
  }

  for at in heading_lines..=lines.size {
    step = if lines.get(at) is some(line) { reader.add_line(line) } else { reader.end() }
    if step is :need_input { continue }

    // The reader was given the headings as one line.
    place = "{source.name}:{reader.line + heading_lines - 1}"
    if step is :invalid(kind) {
      problems.push("{place}: {kind.message()}")
      continue
    }

    if reader.row.all(cell => cell.is_blank()) { continue }
    read(place, reader) catch e { problems.push("{place}: {e.reason}") }
  }
}

pub fn decode<Row: csv.Csv + Owned>(reader: csv.LineReader, optional_column: Str) -> Row {
  options = csv.RecordOptions { allow_missing: [optional_column], trim_cells: true }
  reader.decode<Row>(options) catch e { fail BadRow { reason: "{e.column}: {e.message}" } }
}

const any_length = csv.Options { max_row_bytes: Size.largest() }

// Returns the field that each column holds, or "" if it's ignored, and how many lines that took.
fn read_headings(lines: [Str], columns: [Text]) -> (List<Text>, Int) {
  var reader = csv.line_reader_with(any_length)
  for at in 0..=lines.size {
    step = if lines.get(at) is some(line) { reader.add_line(line) } else { reader.end() }
    match step {
      :need_input => {}
      :invalid(kind) => fail csv.ParseError { line: Size(reader.error_line()), kind }
      :row => return (reader.row.map(heading => field_for(heading, columns)), at + 1)
    }
  }

  ([], lines.size)
}

fn field_for(heading: Str, columns: [Text]) -> Text {
  name = heading.trim().lower_ascii()
  if columns.has(name) { name } else { "" }
}
