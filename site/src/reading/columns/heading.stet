// What a column's heading says. Every word that the page knows in a heading is in this file.

// Where a column is found by a topic, its earlier words are preferred.
pub table Topic | words: List<Text> {
  time          | ["time", "timestamp", "start", "placed", "created", "date"]
  product       | ["product"]
  item          | ["item", "sku"]
  kind          | ["kind", "type", "moment", "segment", "event"]
  note          | ["note", "notes", "description", "title"]
  end           | ["end", "until"]
  length        | ["duration", "length"]

  // A heading with one of these is about something other than the row's own time or date.
  other_event   | ["ship", "shipped", "shipping", "delivery", "delivered", "dispatch", "due", "birth", "end", "wait"]

  // These add nothing to a heading such as "Time".
  filler        | ["order", "air", "on", "at", "of"]

  // These choose no column, but are often run together with words that do.
  companion     | ["name", "code", "id", "sale", "purchase", "transaction", "call", "broadcast"]
}

// Each of these may be above dates, or above the days of the week.
const day_headings: List<List<Text>> = [["day"], ["order", "day"], ["ordered", "on"]]

// Only these can be told apart without a capital between them, or "update" would be a date.
const known_words: List<Text> =
  (Topic.all.map(topic => topic.words) + day_headings).flat_map(words => words)

// The words are in lower case.
pub type Heading { words: List<Text> }

pub fn Heading.new(cell: Str) -> Heading { Heading { words: words_of(cell) } }

pub const plain_date = Heading { words: ["date"] }

pub fn Heading.is_about(self, topic: Topic) -> Bool { @words.any(word => topic.words.has(word)) }

pub fn Heading.is_day(self) -> Bool { day_headings.has(@words) }

pub fn Heading.is_date(self) -> Bool { @words.has("date") }

pub fn Heading.is_plain_date(self) -> Bool { @is_date() and @odd_words() == 0 }

// The plainest heading for a time has the lowest rank. "Start" comes before "Time", which beside
// it would be a length.
pub fn Heading.time_rank(self) -> (Int, Bool, Bool) {
  (@odd_words(), not @words.has("start"), not @words.has("time"))
}

fn Heading.odd_words(self) -> Int {
  @words.count(word => not Topic.time.words.has(word) and not Topic.filler.words.has(word))
}

// Whether one of its words is h:mm or hh:mm, in any brackets. A longer h:mm:ss isn't.
pub fn Heading.says_hours_and_minutes(self) -> Bool {
  @words.any(word => {
    unit = word.bytes.filter(byte => byte is 'a'..='z' | ':')
    unit == "h:mm".bytes or unit == "hh:mm".bytes
  })
}

// Finds the column whose heading has the earliest of these topics' words. "Product" and "Product
// name" are preferred to a heading such as "Product ID".
pub fn find(headings: [Heading], topics: [Topic]) -> Size? {
  for word in topics.flat_map(topic => topic.words) {
    if headings.find_where(it => it.is_just(word)) is some(column) { return column }
    if headings.find_where(it => it.words.has(word)) is some(column) { return column }
  }

  none
}

// Finds every column that's headed just by one of a topic's words, in the order of those words.
pub fn find_plain(headings: [Heading], topic: Topic) -> List<Size> {
  columns = List.filled_by(headings.size, column => Size(column))
  topic.words.flat_map(word => columns.filter(column => headings[column].is_just(word)))
}

fn Heading.is_just(self, word: Text) -> Bool { @words == [word] or @words == [word, "name"] }

fn words_of(heading: Str) -> List<Text> {
  spaced = heading.replace("_", " ").replace("-", " ").replace("/", " ")
  spaced.replace("(", " (").replace("[", " [").words().list().flat_map(run => {
    as_known_words(run)
      else cut_at_capitals(run).flat_map(part => as_known_words(part) else [part.lower_ascii()])
  })
}

fn as_known_words(run: Str) -> List<Text>? {
  letters = run.lower_ascii()
  var words = List<Text>(), at = 0
  while at < letters.size {
    word = try known_words.filter(it => letters[at..].starts_with(it)).max_by(it => it.size)
    at += word.size
    words.push(word)
  }

  words
}

// A capital begins a word if there's a small letter beside it, as in "UTCTime" and "CustomerID".
fn cut_at_capitals(run: Str) -> List<Text> {
  var parts = List<Text>(), start = 0
  for at in 1..run.size {
    follows_small = run[at - 1] is 'a'..='z'
    ends_capitals = run[at - 1] is 'A'..='Z' and run.bytes.get(at + 1) is some('a'..='z')
    if run[at] is 'A'..='Z' and (follows_small or ends_capitals) {
      parts.push(run[start..at])
      start = at
    }
  }

  parts + [Text(run[start..])]
}
