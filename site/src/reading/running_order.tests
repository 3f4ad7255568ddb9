import ../testing/lists { late_show, morning }
import ../testing/outcome { outcome_of }
import ./paste

// The pitches and the sellouts, or else the problems.
fn lines_of(text: Str) -> List<Text> {
  order = parse(sheet.parse(text), :day_first)
  if not order.problems.is_empty() { return order.problems.map(it => "{it.line}: {it.message}") }
  names = order.catalog.names
  order.pitches.map(
    it => Text("{it.span.text()} {names[it.product]} {it.kind.name} {it.note}".trim())
  ) + order.sellouts.map(it => "{it.span.text()} {names[it.product]} sold out")
}

test "a moment lasts until the next line, and a break is nobody's airtime" {
  text =
    "9:00, Kettle, demo, Boils\n9:04, kettle, Countdown\n9:05, break\n9:08, Quilt, Q&A\n9:10,,end"
  expect lines_of(text) == [
    "09:00–09:04 Kettle demonstration Boils",
    "09:04–09:05 Kettle countdown",
    "09:08–09:10 Quilt talk",
  ]
}

test "a column can give the end or the length" {
  expected: List<Text> = ["23:58–00:01 Quilt talk"]
  expect lines_of("End time,Type,Item,Start\n0:01,talk,Quilt,23:58") == expected
  expect lines_of("Time,Duration,Product,Kind\n23:58,3:00,Quilt,talk") == expected
}

test "a show can run past midnight" {
  text = each(
    "23:50,Quilt,talk\n0:10,end",
    "23:50,Quilt,talk\n24:10,end",
    "8/1/27 23:50,Quilt,talk\n9/1/27 0:10,end",
  )
  expect parse(sheet.parse(text), :day_first).span() == Span { start: 85_800, end: 87_000 }
}

test "a moment can last from noon until midnight" {
  expect lines_of("12:00,Quilt,talk\n0:00,end") == ["12:00–00:00 Quilt talk"]
}

test "stock lines go anywhere, and don't cut a pitch short" {
  text =
    "9:00,Quilt,talk\n9:30,Quilt,back in stock\n9:40,end\n9:10,Quilt,sold out\n9:12,Quilt,sold out"
  expect lines_of(text) == ["09:00–09:40 Quilt talk", "09:10–09:30 Quilt sold out"]
}

test "a product that isn't restocked stays sold out after the show" {
  order = parse(sheet.parse("9:00,Quilt,talk\n9:10,Quilt,sold out\n9:11,end"), :day_first)
  expect order.sellouts[0].span.has(23 * hour)
}

test "each mistake is named with its line" {
  (text, message) = each(
    ("9:00,Quilt,talk\n9.05,end", "2: “9.05” isn't a time, such as 14:05:30."),
    ("9:00,Quilt\n9:05,end", "1: This needs a product and a kind of moment."),
    ("9:00,9:05,Quilt,talk", "1: End times need a header: Start, End, Product, Kind."),
    ("9:00,sold out", "1: This needs a product and a kind of moment."),
    ("9:00,Quilt,talk", "1: When does this end? Add a last line such as “21:00, end”."),
    ("9:00,Quilt,talk\n8:00,end", "2: This is earlier than the line above it."),
    ("9:00,Quilt,talk\n9:00,end", "1: This ends as soon as it starts."),
    (
      "1/1/27 9:00,Quilt,talk\n5/1/27 9:05,end",
      "2: This is on a later day. Chart one day at a time.",
    ),
    ("9:00,Quilt,talk\n9:02,Qilt,sold out\n9:05,end", "2: “Qilt” is never on air."),
    ("9:00,Quilt,talk\n9:02,Quilt,restock\n9:05,end", "2: “Quilt” hadn't sold out by then."),
    (
      "time,end,item,kind\n9:00,9:06,A,talk\n9:05,9:07,B,talk",
      "2: This ends after the next line has started.",
    ),
    (
      "time,end,item,kind\n9:00,8:00,A,talk",
      "2: This lasts over 12 hours, or ends before it starts.",
    ),
    ("time,end,item,kind\n8/1/27 9:00,7/1/27 9:05,A,talk", "2: This ends before it starts."),
    ("time,length,item,kind\n9:00,3,A,talk", "2: “3” isn't a length, such as 2:30."),
  )
  expect lines_of(text) == [message]
}

test "a sellout that's announced during another lasts as long as either" {
  (end, expected) = each(("9:20", "09:20"), ("9:08", "09:10"), ("", "09:30"))
  restock = if end.is_empty() { "9:30,,Quilt,back in stock" } else { "" }
  text = """
    Start,End,Product,Kind
    9:00,9:40,Quilt,talk
    9:05,9:10,Quilt,sold out
    9:07,{end},Quilt,sold out
    {restock}
    """
  expect lines_of(text) == ["09:00–09:40 Quilt talk", "09:05–{expected} Quilt sold out"]
}

// There are few minutes, so that lines often tie or overlap. A length of 0 is left blank.
type Minute = Int where 0 <= it <= 6
type StockLine { at: Minute, is_mop: Bool, is_restock: Bool, length: Minute }
type StockLines = List<StockLine> where it.size <= 8

// Plays the lines through a minute at a time, and knows nothing of spans. Returns whether the
// product was sold out in each minute, or none if it's restocked while it has stock, other than at
// the very End of one of its sellouts.
fn play_stock(lines: [StockLine], is_mop: Bool) -> List<Bool>? {
  var minutes = List<Bool>(), minutes_left = 0
  var ends = Set<Int>()
  for now in 0..15 {
    for line in lines.filter(it => it.at == now and it.is_mop == is_mop) {
      if line.is_restock and minutes_left == 0 and not ends.has(now) { return none }
      length = if line.length == 0 { 99 } else { line.length }
      if not line.is_restock { ends.add(now + length) }
      minutes_left = if line.is_restock { 0 } else { max(minutes_left, length) }
    }

    minutes.push(minutes_left > 0)
    minutes_left = max(minutes_left - 1, 0)
  }

  minutes
}

test "stock lines in any order give just the minutes that they announce" (lines: StockLines) {
  var text = "Time,Length,Product,Kind\n0:00,5:00,Mop,demo\n0:05,5:00,Quilt,demo\n"
  var accepted = List<StockLine>()
  for line in lines {
    length = if line.length == 0 { "" } else { "{line.length}:00" }
    product = if line.is_mop { "Mop" } else { "Quilt" }
    kind = if line.is_restock { "back in stock" } else { "sold out" }
    longer = "{text}0:0{line.at},{length},{product},{kind}\n"
    order = parse(sheet.parse(longer), :day_first)
    played = [true, false].filter_map(is_mop => play_stock(accepted + [line], is_mop))
    expect order.problems.is_empty() == (played.size == 2)
    if played.size < 2 { continue }

    for number, minutes in played {
      for now, is_out in minutes {
        covering = order.sellouts.count(it => it.product == number and it.span.has(now * 60))
        expect covering == if is_out { 1 } else { 0 }
      }
    }

    text = longer
    accepted.push(line)
  }
}

// The hours at which each sellout starts and ends.
fn sellout_hours(text: Str) -> List<(Int, Int)> {
  sellouts = parse(sheet.parse(text), :day_first).sellouts
  sellouts.map(it => (it.span.start.floor_div(hour), it.span.end.floor_div(hour)))
}

test "a morning's sellout, above a show that passes midnight, is before it" {
  expect sellout_hours("9:00,Ring,sold out\n23:50,Ring,demo\n0:10,end") == [(9, 72)]
}

test "a sellout lasts until the date of its End" {
  text = """
    Start,End,Product,Kind
    2027-01-08 9:00,2027-01-08 9:30,Mop,demo
    2027-01-07 10:00,2027-01-08 11:00,Mop,sold out
    """
  expect sellout_hours(text) == [(-14, 11)]
}

test "a date that can't be set against the show's isn't ignored" {
  expect lines_of("2027-01-07 15:00,Mop,sold out\n9:00,Mop,demo\n9:10,end")
    == ["1: This has a date, so line 2 needs one too."]
}

type HourOfDay = Int where 0 <= it < 24
type ShowHours = Int where 1 <= it <= 12
type HoursAway = Int where -24 <= it <= 23
type SelloutHours = Int where 1 <= it <= 26

// The hours are counted from the midnight that begins 8 January.
fn written(hours: Int, has_date: Bool) -> Text {
  on_clock = "{hours.floor_mod(24)}:00"
  if has_date { "{8 + hours.floor_div(24)}/1/27 {on_clock}" } else { on_clock }
}

test "a sellout with dates is just when it says, or else it's refused" (
  start: HourOfDay,
  away: HoursAway,
  length: SelloutHours,
) {
  (is_show_dated, is_sellout_dated) = each((true, true), (false, true), (true, false))
  gone = start + away
  text = """
    Start,End,Product,Kind
    {written(start, is_show_dated)},{written(start + 1, false)},Mop,demo
    {written(gone, is_sellout_dated)},{written(gone + length, true)},Mop,sold out
    """
  if is_show_dated and is_sellout_dated {
    expect sellout_hours(text) == [(gone, gone + length)]
  } else {
    expect parse(sheet.parse(text), :day_first).problems.map(it => it.line) == [3]
  }
}

test "a sellout in its place among the lines, on the day that a show starts, needs no date" (
  start: HourOfDay,
  length: ShowHours,
  gone: HourOfDay,
) {
  cues: List<(Int, Text)> = [(start, "demo"), (start + length, "end"), (gone, "sold out")]
  lines = cues.sorted().map(((hours, kind)) => "{written(hours, false)},Mop,{kind}")

  // A time that's within two hours of the show belongs with it, wherever it's written.
  near = [gone - 24, gone + 24].first_where(it => start - 2 <= it < start + length + 2)
  expect sellout_hours(lines.join("\n")) == [(near else Int(gone), 72)]
}

test "a sellout with no date is on the side of the show that it's written on" {
  evening = "21:00,Kettle,demo\n21:20,end"
  (moments, hours) = each(
    ("{morning}\n22:00,Kettle,sold out", 22),
    ("22:00,Kettle,sold out\n{morning}", -2),
    ("8:00,Kettle,sold out\n{evening}", 8),
    ("{evening}\n8:00,Kettle,sold out", 32),
  )
  expect paste.parse(moments, "9:05,Kettle").day.map(day => day.sellouts[0].span.start)
    == hours * hour
}

test "a sellout that's near the show can be written on either side of it" {
  (moments, hours) = each(
    ("{morning}\n8:00,Kettle,sold out", 8),
    (Text("0:30,Kettle,demo\n0:40,end\n23:00,Kettle,sold out"), -1),
    ("1:00,Ring,sold out\n{late_show}", 25),
  )
  expect paste.parse(moments, "9:05,Kettle").day.map(day => day.sellouts[0].span.start)
    == hours * hour
}

const brief_sellout = "Start,End,Product,Kind\n9:00,9:10,Mop,demo\n9:02,9:05,Mop,sold out"

test "a restock at the very End of a sellout changes nothing, but one after it is refused" {
  orders = "8:50,Mop\n9:30,Mop"
  day = paste.parse("{brief_sellout}\n9:05,,Mop,back in stock", orders).day
  expect day == paste.parse(brief_sellout, orders).day
  expect day.map(it => outcome_of(it).report.scores[0].minutes().to_fixed(2)) == "5.74"
  expect paste.parse("{brief_sellout}\n9:05:01,,Mop,back in stock", orders).running_order_problems
    == [Problem { line: 4, message: "“Mop” hadn't sold out by then." }]
}
