// The ways that an export joins a heading's words.

pub type Joining = spaces | underscores | capitals | camel | lower | upper

pub fn Joining.apply(self, heading: Str) -> Text {
  words = heading.lower_ascii().words().list().map(word => Text(word))
  capitalized = words.map(word => "{word[..1].upper_ascii()}{word[1..]}")
  match self {
    :spaces => heading
    :underscores => words.join("_")
    :capitals => capitalized.join("")
    :camel => "{words[0]}{capitalized[1..].join("")}"
    :lower => words.join("")
    :upper => words.join("").upper_ascii()
  }
}
