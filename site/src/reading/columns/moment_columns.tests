import ../../rules/clock { minute, time_text }
import ../../testing/lists { at }
import ../../testing/mop_and_quilt { orders, show, usual_figures, usual_orders }
import ../../testing/outcome { figures }
import ../paste { Reading }
import ../row { Problem }

test "a length is read as its heading says" {
  (unit, demo, countdown) =
    each(("h:mm", "0:12", "0:10"), ("h:mm", "0:12:00", "0:10:00"), ("m:ss", "12:00", "10:00"))
  moments = """
    Time, Product, Kind, Duration ({unit})
    8:52, Mop, demo, {demo}
    9:04, Quilt, countdown, {countdown}
    """
  expect figures(paste.parse(moments, usual_orders()))[..3]
    == ["92 = 90 + 2", "Demonstrations 6.7", "Countdowns 1.0"]
}

test "an hour's sellout doesn't end after a minute" {
  moments = """
    Time, Product, Kind, Duration (h:mm)
    9:00, Mop, demo
    9:04, Quilt, sold out, 1:00
    9:04, Quilt, countdown
    9:08, end
    """
  mops = orders("Time, Product", line => if line.product == "Mop" { "@time, Mop" } else { "" })
  expect figures(paste.parse(moments, mops))[..3]
    == ["82 = 80 + 2", "Demonstrations 20.0", "Countdowns unrated"]
}

table LengthHeading | text: Str            | is_in_hours: Bool {
  plain             | "Duration"           | false
  minutes           | "Length (mm:ss)"     | false
  full              | "Duration (h:mm:ss)" | false
  hours             | "Duration (h:mm)"    | true
  capitals          | "LENGTH HH:MM"       | true
  joined            | "Duration(hh:mm)"    | true
  square            | "Duration[h:mm]"     | true
  elapsed           | "Duration ([h]:mm)"  | true
}

type Minutes = Int where 1 <= it <= 720
type Length { minutes: Minutes, has_three_parts: Bool }

fn Length.under(self, heading: LengthHeading) -> Text {
  in_hours = "{@minutes / 60}:{(@minutes % 60).zero_pad(2)}"
  if @has_three_parts { return "{in_hours}:00" }
  if heading.is_in_hours { in_hours } else { "{@minutes}:00" }
}

fn Length.end(self) -> Text { time_text(at(0) + @minutes * minute) }

// The unit in the heading of the start says nothing about the lengths.
test "however their lengths are written, a moment and a sellout end when an End would say" (
  heading: LengthHeading,
  demo: Length,
  sellout: Length,
) {
  by_length = """
    Time (h:mm), Product, Kind, {heading.text}
    9:00, Mop, demo, {demo.under(heading)}
    9:00, Mop, sold out, {sellout.under(heading)}
    """
  by_end =
    "Time, Product, Kind, End\n9:00, Mop, demo, {demo.end()}\n9:00, Mop, sold out, {sellout.end()}"
  reading = paste.parse(by_length, "9:05")
  expect reading.day is not none and reading == paste.parse(by_end, "9:05")
}

test "the other words for a start, an end, a product, a kind and a note are known" {
  moments = """
    Start, Until, SKU, Event, Title
    9:00, 9:04, Mop, demo, Spills
    9:04, 9:08, Quilt, last chance, Hurry
    """
  reading = paste.parse(moments, orders("Placed, Item", _ => "@time, @name"))
  expect figures(reading) == usual_figures and reading.cautions.is_empty()
  expect reading.day.map(day => day.pitches.map(it => it.title()).join(", ")) == "Spills, Hurry"
}

test "an End is used before a Duration" {
  moments = """
    Time, Product, Kind, End, Duration
    9:00, Mop, demo, 9:04, 1:00
    9:04, Quilt, countdown, , 4:00
    """
  expect figures(paste.parse(moments, usual_orders())) == usual_figures
}

fn with_sellout_of(length: Str) -> Reading {
  moments = "Time, Product, Kind, Duration (h:mm)\n{show}\n9:00, Quilt, sold out, {length}"
  paste.parse(moments, usual_orders())
}

test "a length in hours and minutes goes up to 47:59" {
  expect figures(with_sellout_of("47:59"))[..3]
    == ["92 = 80 + 12", "Demonstrations 20.0", "Countdowns unrated"]
  expect with_sellout_of("48:00").running_order_problems
    == [Problem { line: 5, message: "“48:00” isn't a length, such as 2:30." }]
}
