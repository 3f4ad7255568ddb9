// Splits pasted text into rows, and finds columns by their headings.
import csv
import unicode
import ./columns/heading { Heading, Topic }
import ./stamp { DateStyle, Stamp }

pub data Problem { line: Int, message: Text }

pub data Row { line: Int, cells: List<Text> }

// A cell that the row or the sheet doesn't have is blank.
pub fn Row.cell(self, column: Size?) -> Str {
  position = column else return ""
  @cells.get(position) else ""
}

// There are no headings if the text has no header.
pub data Sheet { headings: List<Heading>, rows: List<Row> }

// Fails with a Problem if the quotes are so broken that the rows can't be told apart.
pub fn parse(text: Str) -> Sheet {
  separator = separator_of(text)
  var rows = split(text, separator) catch error {
    fail Problem { line: error.line, message: "The quotes or line breaks here can't be read." }
  }

  if rows.first_where(row => row.cells.any(cell => holds_a_row(cell, separator))) is some(row) {
    fail Problem { line: row.line, message: "A quote here runs on into the rows below it." }
  }

  for edit row in rows {
    row.cells = row.cells.map(cell => with_plain_spaces(unicode.trim(cell)))
  }

  rows.retain(row => row.cells.any(cell => not cell.is_empty()))

  first = rows.first() else return Sheet { headings: [], rows }
  headings = with_days_as_dates(first.cells.map(cell => Heading(cell)), rows[1..])
  names_time = headings.any(it => it.is_about(:time))
  if not names_time or first.cells.any(is_time) { return Sheet { headings: [], rows } }

  rows.remove(0)
  Sheet { headings, rows }
}

// A column with such a heading counts as Date if it holds dates, and not the days of the week.
// Beside a real Date it doesn't, since a broadcast day runs on past midnight.
fn with_days_as_dates(take headings: List<Heading>, rows: [Row]) -> List<Heading> {
  if headings.any(it => it.is_plain_date()) { return headings }
  for column in 0..headings.size {
    if headings[column].is_day() and has_dates(rows, column) {
      headings[column] = heading.plain_date
    }
  }

  headings
}

fn has_dates(rows: [Row], column: Size) -> Bool {
  rows.any(row => stamp.has_date(row.cell(column)))
}

pub fn is_time(cell: Str) -> Bool { any_stamp(cell) is not none }

fn any_stamp(cell: Str) -> Stamp? {
  DateStyle.all.filter_map(style => stamp.parse(cell, style)).first()
}

fn separator_of(text: Str) -> csv.Separator {
  // Cells that are copied from a spreadsheet have tabs between them, and their commas aren't
  // quoted.
  has_tabs = text.trim().cut('\n').0.trim().has('\t')
  if has_tabs { '\t' } else { csv.guess_separator(text) }
}

// A quoted note may have several lines, but a line with a cell that's a time was meant as a row.
fn holds_a_row(cell: Str, separator: csv.Separator) -> Bool {
  cell.has('\n')
    and cell.lines().any(line => line.has(separator) and line.split(separator).list().any(is_time))
}

fn split(text: Str, separator: csv.Separator) -> List<Row> {
  repaired =
    csv.repair(text, separator, csv.Leniency { quotes: :allow_bare, trim_around_quotes: true })
  var reader = csv.reader(repaired, separator)
  var rows = List<Row>()
  while reader.next() {
    rows.push(Row { line: reader.line, cells: reader.row.map(cell => Text(cell)) })
  }

  rows
}

// Text from a document or a web page may have spaces that only look like the usual one.
fn with_plain_spaces(cell: Str) -> Text {
  var plain = ""
  for letter in cell.chars {
    plain.push_char(if unicode.category(letter) == :space_separator { ' ' } else { letter })
  }

  plain
}

// In a sheet with no header, a column is in its usual place.
pub fn Sheet.column(self, topics: [Topic], usual: Size? = none) -> Size? {
  if @headings.is_empty() { return usual }
  heading.find(@headings, topics)
}

// Every column that some row has, whether or not it has a heading.
pub fn Sheet.columns(self) -> List<Size> {
  List.filled_by(@rows.map(row => row.cells.size).max() else 0, column => Size(column))
}

pub fn Sheet.is_blank(self, column: Size?) -> Bool { @rows.all(row => row.cell(column).is_empty()) }

pub fn Sheet.product_column(self) -> Size? { @column([:product, :item], usual: 1) }

// The different things that a column says, apart from blanks.
pub fn Sheet.values_in(self, column: Size?) -> Set<Text> {
  Set.of(@rows.map(row => Text(row.cell(column))).filter(cell => not cell.is_empty()))
}

// A row's time is in one column, and its date may be in another.
pub data TimeColumns { time: Size?, date: Size? }

// Of several columns that hold times, it's the one with the plainest heading.
pub fn Sheet.time_columns(self) -> TimeColumns {
  if @headings.is_empty() { return TimeColumns { time: 0, date: none } }

  candidates = List
    .filled_by(@headings.size, column => Size(column))
    .filter(column => @headings[column].is_about(:time))
    .filter(column => not @is_about_other_event(column))
    .sorted_by(column => @headings[column].time_rank())
  timed = candidates.first_where(column => @first_stamp(column) is not none)
  time = if timed is none { @column([:time]) } else { timed }
  if @first_stamp(time)?.date is not none { return TimeColumns { time, date: none } }
  TimeColumns { time, date: candidates.first_where(it => it != time and @headings[it].is_date()) }
}

// The columns that hold dates, and that for all their headings say could be the rows' own.
pub fn Sheet.columns_with_dates(self) -> List<Size> {
  @columns().filter(column => not @is_about_other_event(column) and has_dates(@rows, column))
}

fn Sheet.is_about_other_event(self, column: Size) -> Bool {
  @headings.get(column) is some(own) and own.is_about(:other_event)
}

// The first few rows show what a column holds, even if one of them has a mistake. A column of
// dates may have midnight after each, so that time shows nothing.
fn Sheet.first_stamp(self, column: Size?) -> Stamp? {
  @rows[..min(@rows.size, 10)]
    .filter_map(row => any_stamp(row.cell(column)))
    .first_where(when => when.date is none or when.seconds > 0)
}

pub fn Row.when(self, columns: TimeColumns) -> Text {
  time = @cell(columns.time)
  "{without_spare_time(@cell(columns.date), time)} {time}".trim()
}

// An export may write midnight after each date, or the row's time once more.
fn without_spare_time(date: Str, time: Str) -> Str {
  start = stamp.clock_start(date) else return date
  own = any_stamp(date) else return date
  if own.seconds == 0 or own.seconds == any_stamp(time)?.seconds { date[..start] } else { date }
}

// Reads a time from this row, or fails with a Problem that names its line.
pub fn Row.stamp(self, text: Str, style: DateStyle) -> Stamp {
  stamp.parse(text, style)
    else fail Problem { line: @line, message: "{quoted(text)} isn't a time, such as 14:05:30." }
}

// Quotes a cell for a message, however long it is.
pub fn quoted(cell: Str) -> Text {
  if cell.size > 40 { "“{cell.first_bytes(40)}…”" } else { "“{cell}”" }
}
