// A list's rows, and the headings above them if it has a header.
import ../row { Row }
import ../stamp
import ./heading { Heading }

pub data Sheet { headings: List<Heading>, rows: List<Row> }

// Fails with a Problem if the text can't be split into rows.
pub fn parse(text: Str) -> Sheet {
  var rows = row.split_text(text)
  headings = header_of(rows) else return Sheet { headings: [], rows }
  rows.remove(0)
  Sheet { headings, rows }
}

// The first row is a header if it holds no time, and has a heading for the times or the dates.
fn header_of(rows: [Row]) -> List<Heading>? {
  first = try rows.first()
  if first.cells.any(stamp.is_time) { return none }
  headings = first.cells.map(cell => Heading(cell))
  if headings.any(it => it.is_about(:time)) { return headings }
  for column, own in headings {
    if own.is_day() and has_dates(rows[1..], column) { return headings }
  }

  none
}

pub fn has_dates(rows: [Row], column: Size) -> Bool {
  rows.any(it => stamp.has_date(it.cell(column)))
}

pub fn Sheet.has_header(self) -> Bool { not @headings.is_empty() }

// Every column that some row has, whether or not it has a heading.
pub fn Sheet.columns(self) -> List<Size> {
  List.filled_by(@rows.map(it => it.cells.size).max() else 0, column => Size(column))
}

pub fn Sheet.is_blank(self, column: Size?) -> Bool { @rows.all(it => it.cell(column).is_empty()) }

// The different things that a column says, apart from blanks.
pub fn Sheet.values_in(self, column: Size) -> Set<Text> {
  Set.of(@rows.map(it => Text(it.cell(column))).filter(cell => not cell.is_empty()))
}
