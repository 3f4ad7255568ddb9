import ../rules/airtime
import ../rules/clock { Span, time_text }
import ../testing/lists { morning }
import ../testing/outcome { outcome_of }
import ../testing/readings { orders_in }

test "orders are sorted, matched to products, and covered by the day's span" {
  reading = parse(morning, "9:30,QUILT\n8:00,kettle\n8:00,kettle")
  expect orders_in(reading) == ["28800 Kettle", "28800 Kettle", "34200 Quilt"]
  expect reading.day?.span == Span { start: 28_800, end: 34_201 }
  expect reading.cautions.is_empty() and reading.flaws() == (0, 0)
}

test "a bad order is left out, but a bad moment stops the whole day" {
  reading = parse(morning, "soon,Kettle\n9:05,Kettle")
  expect orders_in(reading).size == 1 and reading.flaws() == (0, 1)
  expect parse("{morning}\nlater,Kettle,sold out", "9:05,Kettle").day is none
  expect parse(morning, "").day is none and parse("", "9:05,Kettle").day is none
}

type Name = kettle | quilt
type Word = demo | price | countdown | ads | sellout | restock
type Gap = Int where 1 <= it <= 600
type Second = Int where 0 <= it <= 3000

// Each line comes some seconds after the last. The show starts just before midnight.
type Entry { gap: Gap, name: Name, word: Word }
const show_start = 86_000

// The model plays the entries through a second at a time, and knows nothing of spans.
fn is_out_of_stock(entries: [Entry], name: Str, second: Int) -> Bool {
  var now = show_start, is_out = false
  for entry in entries {
    now += entry.gap
    if now <= second and entry.name.name == name and entry.word is :sellout | :restock {
      is_out = entry.word == :sellout
    }
  }

  is_out
}

fn moments_text(entries: [Entry]) -> Text {
  var text = "23:50,kettle,talk\n23:51,quilt,talk\n", now = show_start
  for entry in entries {
    now += entry.gap

    // A restock with no sellout before it is refused, as running_order.tests shows.
    if entry.word == :restock and not is_out_of_stock(entries, entry.name.name, now - 1) {
      continue
    }

    text.add("{time_text(now)},{entry.name.name},{entry.word.name}\n")
  }

  "{text}{time_text(now + 60)},end"
}

test "the rules hold from the pasted text to the report" (
  drawn: List<Entry>,
  calls: List<(Second, Name)>,
) {
  entries = drawn[..min(drawn.size, 12)]
  orders = calls.map(((second, name)) => "{time_text(show_start + second)},{name.name}\n").join("")
  day = parse(moments_text(entries), "{orders}23:49,quilt").day else panic("the lists are valid")
  report = outcome_of(day).report
  expect report.credited() + report.background == calls.size + 1

  for i, order in day.orders {
    :pitch(position) = report.credits[i].source else continue
    expect day.pitches[position].product == order.product
      and day.pitches[position].span.start < order.time
  }

  for position, pitch in day.pitches {
    var sold_out = 0
    for second in pitch.span.start..pitch.span.end {
      if is_out_of_stock(entries, day.products[pitch.product], second) { sold_out += 1 }
    }

    expect airtime.whole_seconds(report.scores[position].airtime.sold_out) == sold_out
  }
}

table Cell | text: Str {
  early    | "0:00"
  late     | "47:59:59"
  noon     | "12:00"
  ancient  | "0032-01-01 0:00"
  distant  | "9999-12-31 47:00"
  mop      | "Mop"
  demo     | "demo"
  sold_out | "sold out"
  end      | "end"
  heading  | "time"
  quote    | "\""
}

test "no jumble of cells makes it panic" (rows: List<(Cell, Cell, Cell)>) {
  text = rows.map(row => "{row.0.text},{row.1.text},{row.2.text}").join("\n")
  for moments in [text, Text(morning), "{morning}\n{text}"] { _ = parse(moments, text) }
}

test "a full stop or a no-break space doesn't hide a sellout, a product or a time" {
  reading = parse(
    "21:00,Air fryer,demo\n21:05,Air fryer,Sold out.\n21:10,end",
    "9:03\u{202f}PM,Air\u{a0}fryer\n9:04 p.m.,Air fryer",
  )
  expect reading.day?.sellouts.size == 1
  expect orders_in(reading) == ["75780 Air fryer", "75840 Air fryer"]
}

table Space | text: Str {
  plain     | " "
  double    | "  "
  no_break  | "\u{a0}"
  narrow    | "\u{202f}"
  wide      | "\u{3000}"
}

table Emphasis | before: Str | after: Str {
  plain        | ""          | ""
  full_stop    | ""          | "."
  stars        | "**"        | "**"
  brackets     | "["         | "]"
  dashes       | "— "        | " —"
}

fn typeset(space: Space, emphasis: Emphasis, pm: Str) -> Reading {
  kinds: List<Text> = ["price reveal", "sold out", "last call", "back in stock", "off air"]
  var moments = ""
  for i, kind in kinds {
    moments.add("9:0{i} {pm},Air fryer,{emphasis.before}{kind}{emphasis.after}\n")
  }

  parse(moments.replace(" ", space.text), "9:30{space.text}{pm},Air fryer")
}

test "spacing and punctuation make no difference to a day" (space: Space, emphasis: Emphasis) {
  (plain, fancy) = (typeset(:plain, :plain, "pm"), typeset(space, emphasis, each("PM", "p.m.")))
  expect fancy.day?.pitches == plain.day?.pitches and fancy.day?.orders == plain.day?.orders
  expect fancy.day?.sellouts == plain.day?.sellouts and fancy.day?.sellouts.size == 1
}
