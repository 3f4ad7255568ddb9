// Reads a column's heading as words, even where they're run together.

// Only these can be told apart without a capital between them, or "update" would be a date.
const known_words: List<Text> = [
  "time", "timestamp", "start", "placed", "created", "date", "day", "order", "ordered", "air", "on",
  "at", "of", "ship", "shipped", "shipping", "delivery", "delivered", "dispatch", "due", "birth",
  "end", "until", "wait", "product", "item", "sku", "name", "code", "id", "kind", "type", "moment",
  "segment", "event", "note", "notes", "description", "title", "duration", "length", "sale",
  "purchase", "transaction", "call", "broadcast",
]

// The words are in lower case.
pub fn words_of(heading: Str) -> List<Text> {
  spaced = heading.replace("_", " ").replace("-", " ").replace("/", " ")
  spaced.replace("(", " (").replace("[", " [").words().list().flat_map(run => {
    as_known_words(run)
      else cut_at_capitals(run).flat_map(part => as_known_words(part) else [part.lower_ascii()])
  })
}

// Whether one of these words is h:mm or hh:mm, in any brackets. A longer h:mm:ss isn't.
pub fn says_hours_and_minutes(words: [Text]) -> Bool {
  words.any(word => {
    unit = word.bytes.filter(byte => byte is 'a'..='z' | ':')
    unit == "h:mm".bytes or unit == "hh:mm".bytes
  })
}

fn as_known_words(run: Str) -> List<Text>? {
  letters = run.lower_ascii()
  var words = List<Text>(), at = 0
  while at < letters.size {
    word = try known_words.filter(it => letters[at..].starts_with(it)).max_by(it => it.size)
    at += word.size
    words.push(word)
  }

  words
}

// A capital begins a word if there's a small letter beside it, as in "UTCTime" and "CustomerID".
fn cut_at_capitals(run: Str) -> List<Text> {
  var parts = List<Text>(), start = 0
  for at in 1..run.size {
    follows_small = run[at - 1] is 'a'..='z'
    ends_capitals = run[at - 1] is 'A'..='Z' and run.bytes.get(at + 1) is some('a'..='z')
    if run[at] is 'A'..='Z' and (follows_small or ends_capitals) {
      parts.push(run[start..at])
      start = at
    }
  }

  parts + [Text(run[start..])]
}

fn spelled(heading: Str) -> Text { words_of(heading).join(" ") }

test spelled {
  "Date/Time"        => "date time"
  "SignupDateUTC"    => "signup date utc"
  "UTCTime"          => "utc time"
  "DATEOFBIRTH"      => "date of birth"
  "TimeStamp"        => "timestamp"
  "Duration(m:ss)"   => "duration (m:ss)"
  "Último OrderDate" => "Último order date"
  "Update"           => "update"
  "weekend"          => "weekend"
}

test "no letter of a heading is lost" (heading: Text) {
  letters =
    heading.lower_ascii().bytes.filter(it => not it.is_space() and it is not '_' | '-' | '/')
  expect words_of(heading).join("").bytes == letters
}
