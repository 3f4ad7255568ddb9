import ../rules/airtime
import ../rules/clock { Span, full_day, hour, time_text }
import ../rules/report { Report }
import ../rules/reveals
import ../testing/lists { late_show, morning }
import ../testing/readings { orders_in }

test "orders are sorted, matched to products, and covered by the day's span" {
  reading = parse(morning, "9:30,QUILT\n8:00,kettle\n8:00,kettle")
  expect orders_in(reading) == ["28800 Kettle", "28800 Kettle", "34200 Quilt"]
  expect reading.day?.span == Span { start: 28_800, end: 34_201 }
  expect reading.cautions.is_empty() and reading.flaws() == (0, 0)
}

test "an order with no date is on the day of the show, however far from it" {
  expect orders_in(parse(morning, "23:00,Quilt")) == ["82800 Quilt"]
}

test "a sellout with no date is on the side of the show that it's written on" {
  evening = "21:00,Kettle,demo\n21:20,end"
  (moments, hours) = each(
    ("{morning}\n22:00,Kettle,sold out", 22),
    ("22:00,Kettle,sold out\n{morning}", -2),
    ("8:00,Kettle,sold out\n{evening}", 8),
    ("{evening}\n8:00,Kettle,sold out", 32),
  )
  expect parse(moments, "9:05,Kettle").day.map(day => day.sellouts[0].span.start) == hours * hour
}

test "a sellout that's near the show can be written on either side of it" {
  (moments, hours) = each(
    ("{morning}\n8:00,Kettle,sold out", 8),
    (Text("0:30,Kettle,demo\n0:40,end\n23:00,Kettle,sold out"), -1),
    ("1:00,Ring,sold out\n{late_show}", 25),
  )
  expect parse(moments, "9:05,Kettle").day.map(day => day.sellouts[0].span.start) == hours * hour
}

test "bare times go to the only product, but never to one of several" {
  expect orders_in(parse(late_show, "23:55")) == ["86100 Ring"]
  reading = parse(morning, "9:05\n9:06,Mop")
  expect orders_in(reading) == ["32700 No product given", "32760 Mop"]
  expect reading.cautions == [
    "2 orders can only be background, as the product is never on air: “No product given”, “Mop”.",
  ]
}

test "orders after midnight follow a late show, however their dates are written" {
  orders = each(
    "0:05\n23:45",
    "24:05\n23:45",
    "2027-01-09 00:05\n2027-01-08 23:45",
    "9/1/27 0:05\n8/1/27 23:45",
    "1/9/27 12:05 am\n1/8/27 11:45 pm",
  )
  expect orders_in(parse(late_show, orders)) == ["85500 Ring", "86700 Ring"]
}

test "yesterday's order can't pass for one of today's" {
  reading = parse(morning, "2027-01-07 9:05,Kettle\n2027-01-08 9:05,Kettle\n2027-01-08 9:06,Kettle")
  expect orders_in(reading).size == 2
  expect reading.order_problems
    == [Problem { line: 1, message: "This isn't on the day of the show (2027-01-08)." }]
}

test "a bad order is left out, but a bad moment stops the whole day" {
  reading = parse(morning, "soon,Kettle\n9:05,Kettle")
  expect orders_in(reading).size == 1 and reading.flaws() == (0, 1)
  expect parse("{morning}\nlater,Kettle,sold out", "9:05,Kettle").day is none
  expect parse(morning, "").day is none and parse("", "9:05,Kettle").day is none
}

// Those cautions depend on the lag, and so are the page's.
test "reading the orders raises no doubt about where they begin or stop" {
  long_show = "9:00,Mop,demo\n9:10,break\n11:00,Mop,demo\n11:10,end"
  expect parse(long_show, "9:05\n11:05").cautions.is_empty()
  expect parse(long_show, "9:05").cautions.is_empty()
  expect parse(long_show, "11:05").cautions.is_empty()
}

test "guesses are pointed out" {
  expect parse("9:00,Mop,Q&A\n9:10,end", "2027-01-08T09:05:00Z").cautions == [
    "These kinds of moment count as talk: “Q&A”.",
    "Time zones are ignored, so check that both lists use the same clock.",
  ]
}

type Name = kettle | quilt
type Word = demo | price | countdown | ads | sellout | restock
type Gap = Int where 1 <= it <= 600
type Second = Int where 0 <= it <= 3000

// Each line comes some seconds after the last. The show starts just before midnight.
type Entry { gap: Gap, name: Name, word: Word }
const show_start = 86_000

// The model plays the entries through a second at a time, and knows nothing of spans.
fn is_out_of_stock(entries: [Entry], name: Str, second: Int) -> Bool {
  var now = show_start, is_out = false
  for entry in entries {
    now += entry.gap
    if now <= second and entry.name.name == name and entry.word is :sellout | :restock {
      is_out = entry.word == :sellout
    }
  }

  is_out
}

fn moments_text(entries: [Entry]) -> Text {
  var text = "23:50,kettle,talk\n23:51,quilt,talk\n", now = show_start
  for entry in entries {
    now += entry.gap

    // A restock with no sellout before it is refused, as running_order.tests shows.
    if entry.word == :restock and not is_out_of_stock(entries, entry.name.name, now - 1) {
      continue
    }

    text.add("{time_text(now)},{entry.name.name},{entry.word.name}\n")
  }

  "{text}{time_text(now + 60)},end"
}

test "the rules hold from the pasted text to the report" (
  drawn: List<Entry>,
  calls: List<(Second, Name)>,
) {
  entries = drawn[..min(drawn.size, 12)]
  orders = calls.map(((second, name)) => "{time_text(show_start + second)},{name.name}\n").join("")
  day = parse(moments_text(entries), "{orders}23:49,quilt").day else panic("the lists are valid")
  report = Report(day, reveals.estimate(day).lag)
  expect report.credited() + report.background == calls.size + 1

  for i, order in day.orders {
    :pitch(position) = report.credits[i].source else continue
    expect day.pitches[position].product == order.product
      and day.pitches[position].span.start < order.time
  }

  for position, pitch in day.pitches {
    var sold_out = 0
    for second in pitch.span.start..pitch.span.end {
      if is_out_of_stock(entries, day.products[pitch.product], second) { sold_out += 1 }
    }

    expect airtime.whole_seconds(report.scores[position].airtime.sold_out) == sold_out
  }
}

table Cell | text: Str {
  early    | "0:00"
  late     | "47:59:59"
  noon     | "12:00"
  ancient  | "0032-01-01 0:00"
  distant  | "9999-12-31 47:00"
  mop      | "Mop"
  demo     | "demo"
  sold_out | "sold out"
  end      | "end"
  heading  | "time"
  quote    | "\""
}

test "no jumble of cells makes it panic" (rows: List<(Cell, Cell, Cell)>) {
  text = rows.map(row => "{row.0.text},{row.1.text},{row.2.text}").join("\n")
  for moments in [text, Text(morning), "{morning}\n{text}"] { _ = parse(moments, text) }
}

fn hours_in(reading: Reading) -> List<Int> {
  reading.day.map(day => day.orders.map(order => order.time.floor_div(hour))) else []
}

test "last night's orders, at the top of a day's export, don't follow tonight's show" {
  reading = parse("23:40,Ring,demo\n0:00,end", "0:01\n0:02\n6:00\n12:00\n18:00\n23:45")
  expect hours_in(reading) == [0, 0, 6, 12, 18, 23]
}

test "orders after midnight, at the foot of an export, aren't put in the morning before the show" {
  reading = parse("21:00,Ring,demo\n21:30,end", "21:05\n23:00\n0:30")
  expect hours_in(reading) == [21, 23] and reading.order_problems.size == 1
}

fn asks_for_dates(reading: Reading) -> Bool {
  reading.cautions.has("Some orders could be from the day before or after, so add their dates.")
}

test "a long list that jumps about is asked for its dates, if any order changes day" {
  expect asks_for_dates(parse(late_show, "0:05\n13:00\n23:55\n10:00"))
  expect not asks_for_dates(parse(morning, "0:05\n13:00\n23:55\n10:00"))
}

type MinuteOfDay = Int where 0 <= it < 1440
type ShowMinutes = Int where 1 <= it <= 720
type QuietMinutes = Int where 0 <= it <= 480

// The time is counted from the midnight that begins 8 January.
fn with_date(time: Int) -> Text {
  "2027-01-{(8 + time.floor_div(full_day)).zero_pad(2)} {time_text(time)}"
}

// The export grows outward from an order in the show's first second.
test "an export of under a day is read the same with its dates and without" (
  start: MinuteOfDay,
  length: ShowMinutes,
  gaps: List<(QuietMinutes, Bool)>,
  is_latest_first: Bool,
) {
  var times: List<Int> = [start * 60]
  for (gap, is_later) in gaps {
    (first, last) = (times[0], times[times.size - 1])
    if last - first + gap * 60 >= full_day { continue }
    if is_later { times.push(last + gap * 60) } else { times.insert(0, first - gap * 60) }
  }

  if is_latest_first { times.reverse() }
  moments = "{with_date(start * 60)},Ring,demo\n{with_date((start + length) * 60)},end"
  dated = parse(moments, times.map(with_date).join("\n"))
  undated = parse(moments, times.map(time_text).join("\n"))

  // A list that reaches into the show's hours on a second day could be either day's.
  aired = Span { start: start * 60, end: (start + length) * 60 }
  is_ambiguous = times.any(time => aired.has(time - full_day) or aired.has(time + full_day))
  expect asks_for_dates(undated) == is_ambiguous and not asks_for_dates(dated)
  if is_ambiguous { return }

  expect dated.day is not none and orders_in(undated) == orders_in(dated)
  expect undated.order_problems == dated.order_problems
}

test "a full stop or a no-break space doesn't hide a sellout, a product or a time" {
  reading = parse(
    "21:00,Air fryer,demo\n21:05,Air fryer,Sold out.\n21:10,end",
    "9:03\u{202f}PM,Air\u{a0}fryer\n9:04 p.m.,Air fryer",
  )
  expect reading.day?.sellouts.size == 1
  expect orders_in(reading) == ["75780 Air fryer", "75840 Air fryer"]
}

table Space | text: Str {
  plain     | " "
  double    | "  "
  no_break  | "\u{a0}"
  narrow    | "\u{202f}"
  wide      | "\u{3000}"
}

table Emphasis | before: Str | after: Str {
  plain        | ""          | ""
  full_stop    | ""          | "."
  stars        | "**"        | "**"
  brackets     | "["         | "]"
  dashes       | "— "        | " —"
}

fn typeset(space: Space, emphasis: Emphasis, pm: Str) -> Reading {
  kinds: List<Text> = ["price reveal", "sold out", "last call", "back in stock", "off air"]
  var moments = ""
  for i, kind in kinds {
    moments.add("9:0{i} {pm},Air fryer,{emphasis.before}{kind}{emphasis.after}\n")
  }

  parse(moments.replace(" ", space.text), "9:30{space.text}{pm},Air fryer")
}

test "spacing and punctuation make no difference to a day" (space: Space, emphasis: Emphasis) {
  (plain, fancy) = (typeset(:plain, :plain, "pm"), typeset(space, emphasis, each("PM", "p.m.")))
  expect fancy.day?.pitches == plain.day?.pitches and fancy.day?.orders == plain.day?.orders
  expect fancy.day?.sellouts == plain.day?.sellouts and fancy.day?.sellouts.size == 1
}

fn with_kind(kind: Str) -> Reading {
  parse(
    "9:00, Mop, demo\n9:05, Mop, {kind}\n9:06, Mop, countdown\n9:10, end",
    "8:50, Mop\n9:30, Mop",
  )
}

test "a kind that speaks of stock in other words is refused, and not taken for talk" {
  kind = each("sold out - waitlist", "Nearly SOLD OUT", "Sold out?")
  message = "“{kind}” is unclear about the stock. Write just “sold out” or “back in stock”, or another kind."
  expect with_kind(kind).running_order_problems == [Problem { line: 2, message }]
  expect with_kind(kind).day is none
}

test "a plain sellout is still one, other unknown kinds are still talk, and notes aren't read" {
  expect with_kind("Sold out.").day?.sellouts.size == 1
  expect with_kind("banter").cautions == ["These kinds of moment count as talk: “banter”."]
  expect with_kind("talk, sold out - waitlist").day?.sellouts.size == 0
}

table StockPhrase | text: Str {
  sold_out        | "sold out"
  sellout         | "sellout"
  sell_out        | "sell out"
  sellouts        | "sellouts"
  out_of_stock    | "out of stock"
  back_in_stock   | "back in stock"
  restock         | "restock"
  restocked       | "re stocked"
  restocking      | "restocking"
}

// Run together, some of these have a phrase's letters, as "upsell outro" and "more stock" do.
type OtherWord = nearly | waitlist | upsell | outro | sold | outfits | more | stock
type OtherWords = List<OtherWord> where it.size <= 3

table Joiner | text: Str {
  space      | " "
  hyphen     | "-"
  dash       | " — "
  underscore | "_"
  stop       | ". "
  bracket    | " ("
  question   | "? "
  no_break   | "\u{a0}"
}

test "an unknown kind is talk just when it doesn't speak of stock, however it's written" (
  before: OtherWords,
  phrase: StockPhrase?,
  after: OtherWords,
  joiner: Joiner,
) {
  words = before.map(it => Text(it.name))
    + [Text(phrase?.text else "banter")]
    + after.map(it => Text(it.name))
  kind = words.join(" ").replace(" ", joiner.text)
  reading = with_kind(each(kind, kind.upper_ascii()))
  is_talk = reading.day is some(day) and day.pitches.any(pitch => pitch.kind == :talk)
  expect is_talk == (phrase is none)
  if phrase is not none and words.size > 1 {
    expect reading.running_order_problems.map(it => it.line) == [2]
  }
}

const brief_sellout = "Start,End,Product,Kind\n9:00,9:10,Mop,demo\n9:02,9:05,Mop,sold out"

test "a restock at the very End of a sellout changes nothing, but one after it is refused" {
  orders = "8:50,Mop\n9:30,Mop"
  day = parse("{brief_sellout}\n9:05,,Mop,back in stock", orders).day
  expect day == parse(brief_sellout, orders).day
  expect day.map(it => Report(it, reveals.estimate(it).lag).scores[0].minutes().to_fixed(2))
    == "5.74"
  expect parse("{brief_sellout}\n9:05:01,,Mop,back in stock", orders).running_order_problems
    == [Problem { line: 4, message: "“Mop” hadn't sold out by then." }]
}

test "a name that's on air is never a variant, and a variant goes to the longest name that fits" {
  (first, second) = each(("Mop", "Mop - Pro"), (Text("Mop - Pro"), Text("Mop")))
  reading = parse(
    "9:00,{first},demo\n9:10,{second},demo\n9:20,end",
    "9:00,MOP - PRO\n9:01,Mop - Pro (Blue)\n9:02,Mop - Pro - Blue\n9:03,Mop - Pro kit\n9:04,Mop (Pro)",
  )
  expect reading.day?.products == [first, second]
  expect orders_in(reading)
    == ["32400 Mop - Pro", "32460 Mop - Pro", "32520 Mop - Pro", "32580 Mop", "32640 Mop"]
}

test "only a product that's on air has variants, and only among the orders" {
  expect orders_in(parse(morning, "9:00,Lamp\n9:01,Lamp - Red"))
    == ["32400 Lamp", "32460 Lamp - Red"]
  expect orders_in(parse("9:00,Mop - Blue,demo\n9:10,end", "9:00,Mop\n9:01,Mop - Red"))
    == ["32400 Mop", "32460 Mop - Red"]
  expect parse("{morning}\n9:15,Quilt (King),sold out", "9:05,Quilt").running_order_problems
    == [Problem { line: 4, message: "“Quilt (King)” is never on air." }]
}

test "the caution for variants has only charted orders, and each name once, the earliest first" {
  orders = """
    2027-01-08 9:15,Quilt (King)
    2027-01-07 9:05,Kettle - Red
    soon,Kettle - Green
    2027-01-08 9:05,Kettle - Blue
    2027-01-08 9:01,KETTLE  -  BLUE
    2027-01-08 9:06,Lamp - Red
    2027-01-08 9:07,Kettle
    """
  expect parse(morning, orders).cautions == [
    "The chart leaves out 2 lines of your orders, starting at line 2.",
    "1 order can only be background, as the product is never on air: “Lamp - Red”.",
    "3 orders are for variants, and count as their products: “Kettle - Blue”, “Quilt (King)”.",
  ]
  expect parse(late_show, "23:55\n{"23:56,Ring (7)\n".repeat(1200)}").cautions
    == ["1,200 orders are for variants, and count as their products: “Ring (7)”."]
}

table Ware | text: Str {
  mop      | "Mop"
  mop_pro  | "Mop - Pro"
  quilt    | "Air quilt (Down)"
  lamp     | "Lamp"
  red_lamp | "Lamp - Red"
  mop_head | "Mop head"
  blank    | ""
}

table Detail | text: Str {
  color      | " - Blue"
  size       | " (King)"
  spaced     | "\u{a0} -  é"
  both       | " - Twin (Red)"
  unclosed   | " (2 - Pro"
}

// The columns of an export. Where there's a Show, it names a product too.
table Layout | header: Str             | row: Str {
  bare       | ""                      | "@time,@name"
  headed     | "Product,Time"          | "@name,@time"
  unheaded   | "Time,Ref,Description"  | "@time,A1,@name"
  show_first | "Time,Show,Description" | "@time,@show,@name"
  show_last  | "Time,Description,Show" | "@time,@name,@show"
  bare_show  | ""                      | "@time,,@show,@name"
}

type Sale { second: Second, ware: Ware, detail: Detail?, is_shouted: Bool, is_day_before: Bool }

fn export_of(layout: Layout, sales: [Sale], names: [Text], aired: [Ware]) -> Text {
  var text = "{layout.header}\n"
  for i, sale in sales {
    time = with_date(9 * hour + sale.second - if sale.is_day_before { full_day } else { 0 })
    row = layout.row.replace("@time", time).replace("@show", aired[i % aired.size].text)
    text.add("{row.replace("@name", names[i])}\n")
  }

  text
}

test "apart from the caution, a day is the same whether its orders name products or variants" (
  sales: List<Sale>,
  layout: Layout,
  has_one_product: Bool,
) {
  aired: List<Ware> = if has_one_product { [:mop] } else { [:mop, :mop_pro, :quilt] }
  var moments = ""
  for i, ware in aired { moments.add("2027-01-08 9:{i}0,{ware.text},demo\n") }
  moments.add("2027-01-08 9:30,end\n9:05,Mop,sold out")

  // Where the Pro isn't on air, it's a variant of the mop.
  own_names = sales.map(sale => {
    Text(if has_one_product and sale.ware == :mop_pro { "Mop" } else { sale.ware.text })
  })

  names = sales.map(sale => {
    (some(detail), true) = (sale.detail, aired.has(sale.ware)) else return Text(sale.ware.text)
    name = "{sale.ware.text}{detail.text}"
    if sale.is_shouted { name.upper_ascii() } else { name }
  })

  plain = parse(moments, export_of(layout, sales, own_names, aired))
  varied = parse(moments, export_of(layout, sales, names, aired))
  others = varied.cautions.filter(caution => not caution.contains("variant"))
  expect plain == Reading { ..varied, cautions: others }
}
