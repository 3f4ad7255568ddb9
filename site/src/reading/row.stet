// Splits pasted text into rows of cells.
import csv
import unicode
import ./stamp { DateStyle, Stamp }

pub data Problem { line: Int, message: Text }

pub data Row { line: Int, cells: List<Text> }

// A cell that the row or the sheet doesn't have is blank.
pub fn Row.cell(self, column: Size?) -> Str {
  position = column else return ""
  @cells.get(position) else ""
}

// Reads a time from this row, or fails with a Problem that names its line.
pub fn Row.stamp(self, text: Str, style: DateStyle) -> Stamp {
  stamp.parse(text, style)
    else fail Problem { line: @line, message: "{quoted(text)} isn't a time, such as 14:05:30." }
}

// Quotes a cell for a message, however long it is.
pub fn quoted(cell: Str) -> Text {
  if cell.size > 40 { "“{cell.first_bytes(40)}…”" } else { "“{cell}”" }
}

// Cells are trimmed, and blank rows are left out. Fails with a Problem if the quotes are so broken
// that the rows can't be told apart.
pub fn split_text(text: Str) -> List<Row> {
  separator = separator_of(text)
  var rows = split(text, separator) catch error {
    fail Problem { line: error.line, message: "The quotes or line breaks here can't be read." }
  }

  if rows.first_where(row => row.cells.any(cell => holds_a_row(cell, separator))) is some(row) {
    fail Problem { line: row.line, message: "A quote here runs on into the rows below it." }
  }

  for edit row in rows {
    row.cells = row.cells.map(cell => with_plain_spaces(unicode.trim(cell)))
  }

  rows.retain(row => row.cells.any(cell => not cell.is_empty()))
  rows
}

fn separator_of(text: Str) -> csv.Separator {
  // Cells that are copied from a spreadsheet have tabs between them, and their commas aren't
  // quoted.
  has_tabs = text.trim().cut('\n').0.trim().has('\t')
  if has_tabs { '\t' } else { csv.guess_separator(text) }
}

// A quoted note may have several lines, but a line with a cell that's a time was meant as a row.
fn holds_a_row(cell: Str, separator: csv.Separator) -> Bool {
  cell.has('\n')
    and cell.lines()
      .any(line => line.has(separator) and line.split(separator).list().any(stamp.is_time))
}

fn split(text: Str, separator: csv.Separator) -> List<Row> {
  repaired =
    csv.repair(text, separator, csv.Leniency { quotes: :allow_bare, trim_around_quotes: true })
  var reader = csv.reader(repaired, separator)
  var rows = List<Row>()
  while reader.next() {
    rows.push(Row { line: reader.line, cells: reader.row.map(cell => Text(cell)) })
  }

  rows
}

// Text from a document or a web page may have spaces that only look like the usual one.
fn with_plain_spaces(cell: Str) -> Text {
  var plain = ""
  for letter in cell.chars {
    plain.push_char(if unicode.category(letter) == :space_separator { ' ' } else { letter })
  }

  plain
}
