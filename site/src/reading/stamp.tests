import ../rules/clock { time_text }

fn shown(text: Str, style: DateStyle = :day_first) -> Text {
  stamp = parse(text, style) else return "none"
  if stamp.date is some(date) {
    "{date} {time_text(stamp.seconds)}"
  } else {
    time_text(stamp.seconds)
  }
}

test "times of day" {
  expect shown(" 9:05 ") == "09:05"
  expect shown("14:03:22.500") == "14:03:22" and shown("14:03:22:12") == "14:03:22"
  expect shown("2:03 PM") == "14:03" and shown("12:10am") == "00:10" and shown("12:10pm") == "12:10"
  expect parse("25:30", :day_first)?.seconds == 91_800
}

test "dates and zones" {
  expect shown("2027-01-08T14:03:22Z") == "2027-01-08 14:03:22"
  expect shown("08/01/2027 14:03") == "2027-01-08 14:03"
  expect shown("1/8/27, 2:03:09 PM", style: :month_first) == "2027-01-08 14:03:09"
  expect parse("2027-01-08 14:03:22 -0500", :day_first)?.has_zone == true
  expect parse("14:03", :day_first)?.has_zone == false
}

test "what isn't a time is refused" {
  text =
    each("", "14", "14:", ":30", "14:60", "48:00", "14:00 pm", "é9:00", "9:00é", "31/2/27 9:00")
  expect shown(text) == "none"
}

test "a range isn't mistaken for a time with a zone" { expect shown("14:00-14:05") == "none" }

test "lengths" {
  expect ["2:30", "01:02:30", "3"].map(parse_length) == [some(150), some(3750), none]
}

test "an hour can be written as sixty minutes" { expect parse_length("60:00") == 3600 }

test "any length in minutes and seconds reads back" (seconds: u16) {
  expect parse_length("{seconds / 60}:{(seconds % 60).zero_pad(2)}") == Int(seconds)
}

test "a time that the page writes reads back" (seconds: u32) {
  expect parse(time_text(seconds), :day_first)?.seconds == Int(seconds) % 86_400
}

test "no text makes it panic" (before: Text, after: Text) {
  _ = parse("{before}1:23{after}", :day_first)
}
