// Splits pasted text into rows, and finds columns by their headings.
import csv
import unicode
import ./stamp { DateStyle, Stamp }

pub data Problem { line: Int, message: Text }

pub data Row { line: Int, cells: List<Text> }

// A cell that the row or the sheet doesn't have is blank.
pub fn Row.cell(self, column: Size?) -> Str {
  position = column else return ""
  @cells.get(position) else ""
}

// Each heading is kept as its words, in lower case. There are none if the text has no header.
pub data Sheet { headings: List<List<Text>>, rows: List<Row> }

const time_words: List<Text> = ["time", "timestamp", "start", "placed", "created", "date"]

// Fails with a Problem if the quotes are so broken that the rows can't be told apart.
pub fn parse(text: Str) -> Sheet {
  separator = separator_of(text)
  var rows = split(text, separator) catch error {
    fail Problem { line: error.line, message: "The quotes or line breaks here can't be read." }
  }

  if rows.first_where(row => row.cells.any(cell => holds_a_row(cell, separator))) is some(row) {
    fail Problem { line: row.line, message: "A quote here runs on into the rows below it." }
  }

  for edit row in rows {
    row.cells = row.cells.map(cell => with_plain_spaces(unicode.trim(cell)))
  }

  rows.retain(row => row.cells.any(cell => not cell.is_empty()))

  first = rows.first() else return Sheet { headings: [], rows }
  headings = first.cells.map(words_of)
  names_time = headings.any(heading => heading.any(word => time_words.has(word)))
  if not names_time or first.cells.any(is_time) { return Sheet { headings: [], rows } }

  rows.remove(0)
  Sheet { headings, rows }
}

pub fn is_time(cell: Str) -> Bool {
  DateStyle.all.any(style => stamp.parse(cell, style) is not none)
}

fn separator_of(text: Str) -> csv.Separator {
  // Cells that are copied from a spreadsheet have tabs between them, and their commas aren't
  // quoted.
  has_tabs = text.trim().cut('\n').0.trim().has('\t')
  if has_tabs { '\t' } else { csv.guess_separator(text) }
}

// A quoted note may have several lines, but a line with a cell that's a time was meant as a row.
fn holds_a_row(cell: Str, separator: csv.Separator) -> Bool {
  cell.has('\n')
    and cell.lines().any(line => line.has(separator) and line.split(separator).list().any(is_time))
}

fn split(text: Str, separator: csv.Separator) -> List<Row> {
  repaired =
    csv.repair(text, separator, csv.Leniency { quotes: :allow_bare, trim_around_quotes: true })
  var reader = csv.reader(repaired, separator)
  var rows = List<Row>()
  while reader.next() {
    rows.push(Row { line: reader.line, cells: reader.row.map(cell => Text(cell)) })
  }

  rows
}

// Text from a document or a web page may have spaces that only look like the usual one.
fn with_plain_spaces(cell: Str) -> Text {
  var plain = ""
  for letter in cell.chars {
    plain.push_char(if unicode.category(letter) == :space_separator { ' ' } else { letter })
  }

  plain
}

fn words_of(text: Str) -> List<Text> {
  var words = List<Text>()
  for word in text.lower_ascii().replace("_", " ").replace("-", " ").words() { words.push(word) }
  words
}

// Finds the column whose heading has the earliest of these words. In a sheet with no header, it's
// in its usual place.
pub fn Sheet.column(self, words: [Text], usual: Size? = none) -> Size? {
  if @headings.is_empty() { return usual }
  words.filter_map(word => @headed(word)).first()
}

// "Product" and "Product name" are preferred to a heading such as "Product ID".
fn Sheet.headed(self, word: Text) -> Size? {
  plain = @headings.find_where(heading => heading == [word] or heading == [word, "name"])
  if plain is none { @headings.find_where(heading => heading.has(word)) } else { plain }
}

pub fn Sheet.product_column(self) -> Size? { @column(["product", "item", "sku"], usual: 1) }

// The different things that a column says, apart from blanks.
pub fn Sheet.values_in(self, column: Size?) -> Set<Text> {
  Set.of(@rows.map(row => Text(row.cell(column))).filter(cell => not cell.is_empty()))
}

// A row's time is in one column, and its date may be in another.
pub data TimeColumns { time: Size?, date: Size? }

pub fn Sheet.time_columns(self) -> TimeColumns {
  date = @headings.find_where(heading => heading.has("date") and not heading.has("time"))
  start = @headings.find_where(heading => heading.has("start") and not heading.has("date"))
  time = if start is none { @column(time_words, usual: 0) } else { start }
  TimeColumns { time, date: if date == time { none } else { date } }
}

pub fn Row.when(self, columns: TimeColumns) -> Text {
  "{@cell(columns.date)} {@cell(columns.time)}".trim()
}

// Reads a time from this row, or fails with a Problem that names its line.
pub fn Row.stamp(self, text: Str, style: DateStyle) -> Stamp {
  stamp.parse(text, style)
    else fail Problem { line: @line, message: "{quoted(text)} isn't a time, such as 14:05:30." }
}

// Quotes a cell for a message, however long it is.
pub fn quoted(cell: Str) -> Text {
  if cell.size > 40 { "“{cell.first_bytes(40)}…”" } else { "“{cell}”" }
}
