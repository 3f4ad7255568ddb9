// Reads a time as people and spreadsheets write it, with or without a date.
import time { Date }
import ../rules/clock { hour, minute }

pub type DateStyle = day_first | month_first

// A broadcast clock may run past midnight, as in 25:30, so `seconds` can be more than a day.
pub data Stamp { date: Date?, seconds: Int, has_zone: Bool = false }

const clock_characters = ascii_set("0123456789:.")

pub fn parse(cell: Str, style: DateStyle) -> Stamp? {
  text = cell.trim().lower_ascii()
  start = try clock_start(text)
  end = text.bytes.skip(start, clock_characters)

  before = text[..start].trim()
  date = if before.is_empty() { none } else { some(try parse_date(before, style)) }
  suffix = text[end..].trim().replace(".m.", "m")
  (seconds, zone) = try apply_half_day(try parse_clock(text[start..end]), suffix)

  // Without a date, what looks like an offset is more likely a range, as in 14:00-14:05.
  if not zone.is_empty() and (date is none or not is_zone(zone)) { return none }
  Stamp { date, seconds, has_zone: not zone.is_empty() }
}

// This is for when it doesn't matter which way round a date is.
pub fn parse_either_way(cell: Str) -> Stamp? {
  DateStyle.all.filter_map(style => parse(cell, style)).first()
}

pub fn is_time(cell: Str) -> Bool { parse_either_way(cell) is not none }

// Where the hours begin, after any date.
pub fn clock_start(text: Str) -> Size? {
  var start = try text.find(':')
  while start > 0 and text[start - 1].is_digit() { start -= 1 }
  start
}

// Whether a cell is a date, alone or with a time.
pub fn has_date(cell: Str) -> Bool {
  // A whole export may be searched, and this rules out most of its cells quickly.
  if cell.bytes.count(byte => byte is '-' | '/' | '.') < 2 or not cell[0].is_digit() {
    return false
  }

  DateStyle.all.any(style => {
    parse_date(cell, style) is not none or parse(cell, style)?.date is not none
  })
}

// Reads a length such as 2:30, in minutes and seconds, or 00:02:30.
pub fn parse_length(text: Str) -> Int? {
  [minutes, seconds] = try numbers(text.cut('.').0, ':') else return parse_clock(text)
  if minutes >= 48 * 60 or seconds >= 60 { return none }
  minutes * minute + seconds
}

// Reads hours, minutes and any seconds. A fraction of a second is dropped, and so are a timecode's
// frames.
pub fn parse_clock(text: Str) -> Int? {
  parts = try numbers(text.cut('.').0, ':')
  if not (2 <= parts.size <= 4) { return none }
  (hours, minutes, seconds) = (parts[0], parts[1], parts.get(2) else 0)
  if hours >= 48 or minutes >= 60 or seconds >= 60 { return none }
  hours * hour + minutes * minute + seconds
}

// Applies an "am" or "pm" at the start of the suffix, and returns what's left of that too.
fn apply_half_day(seconds: Int, suffix: Str) -> (Int, Text)? {
  rest = suffix.strip_prefix("am") else suffix.strip_prefix("pm") else return (seconds, suffix)
  if seconds >= 13 * hour { return none }
  half_day = if suffix.starts_with("pm") { 12 * hour } else { 0 }
  (seconds % (12 * hour) + half_day, rest.trim())
}

fn is_zone(text: Str) -> Bool {
  offset =
    text.strip_prefix("+") else text.strip_prefix("-") else return text is "z" | "utc" | "gmt"
  numbers(offset, ':') is not none
}

fn parse_date(text: Str, style: DateStyle) -> Date? {
  bare = text.strip_suffix("t") else text.strip_suffix(",") else text
  [first, second, third] =
    try numbers(bare.replace("/", "-").replace(".", "-"), '-') else return none
  if first > 31 { return Date.of(first, second, third) }
  year = if third < 100 { 2000 + third } else { third }
  match style {
    :day_first => Date.of(year, second, first)
    :month_first => Date.of(year, first, second)
  }
}

fn numbers(text: Str, separator: Ascii) -> List<Int>? {
  var found = List<Int>()
  for part in text.split(separator) { found.push(try part.parse_digits(10)) }
  found
}
