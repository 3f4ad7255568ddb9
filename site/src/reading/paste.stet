// Turns a producer's two lists into a Day.
import time { Date }
import ../rules/clock { Span, full_day, hour }
import ../rules/day { Day, Order }
import ./catalog { Catalog, Naming }
import ./columns/product_column { Choice }
import ./columns/sheet { Sheet }
import ./columns/time_columns
import ./order_times
import ./row { Problem, quoted }
import ./running_order { RunningOrder }
import ./stamp { DateStyle, Stamp }
import ./stock { Notice }

const unnamed_product = "No product given"

pub data Reading {
  // This is none unless the whole running order, and at least one order, could be read.
  day: Day? = none,
  running_order_problems: List<Problem> = [],
  // If there's a day, each of these lines is left out of it.
  order_problems: List<Problem> = [],
  // These are guesses and oddities that the producer should check.
  cautions: List<Text> = [],
}

// The day is sold out at just those times that the rows announce.
spec fn has_stock_of(day: Day, rows: Sheet, style: DateStyle) -> Bool {
  any notices: List<Notice> {
    running_order.are_stock_lines(notices, day.products, rows, style)
      and stock.are_announced(day.sellouts, notices)
  }
}

// A date such as 3/4/27 is read whichever way round leaves fewer lines unread.
pub fn parse(moments: Str, orders: Str) -> Reading {
  // Every row that's read as a sellout reaches the day, at its time of day, and no other does.
  claim if result.day is some(day) {
    sheet.parse(moments) returns rows and any style: DateStyle { has_stock_of(day, rows, style) }
  }

  // Every row of orders is either charted or reported.
  claim if result.day is some(day) {
    sheet.parse(orders) returns rows
      and day.orders.size + result.order_problems.size == rows.rows.size
  }

  moment_rows = sheet.parse(moments) catch problem {
    return Reading { running_order_problems: [problem] }
  }

  order_rows = sheet.parse(orders) catch problem { return Reading { order_problems: [problem] } }
  day_first = parse_as(moment_rows, order_rows, :day_first)
  if day_first.flaws() == (0, 0) { return day_first }
  month_first = parse_as(moment_rows, order_rows, :month_first)
  if month_first.flaws() < day_first.flaws() { month_first } else { day_first }
}

fn Reading.flaws(self) -> (Int, Int) { (@running_order_problems.size, @order_problems.size) }

type OrderLine { number: Int, stamp: Stamp, name: Text, naming: Naming }

fn parse_as(moment_rows: Sheet, order_rows: Sheet, style: DateStyle) -> Reading {
  claim if result.day is some(day) { has_stock_of(day, moment_rows, style) }
  claim if result.day is some(day) {
    day.orders.size + result.order_problems.size == order_rows.rows.size
  }

  var show = running_order.parse(moment_rows, style)
  var problems = List<Problem>()
  products = product_column.choose(order_rows, show.catalog) catch problem {
    return Reading { running_order_problems: show.problems, order_problems: [problem] }
  }

  lines = parse_orders(order_rows, products.column, show.catalog, style, edit problems)
  (some(aired), true) = (show.span(), show.problems.is_empty())
    else return Reading { running_order_problems: show.problems, order_problems: problems }

  if show.date is none { show.date = likeliest_date(show, aired, lines) }
  var catalog = copy show.catalog
  placed = order_times.place(show, aired, lines.map(line => line.stamp))
  orders = place_orders(show, lines, placed.times, edit catalog, edit problems)
  problems.sort_by(problem => problem.line)
  if orders.is_empty() { return Reading { order_problems: problems } }

  day = Day(aired, catalog.names, show.pitches, orders, show.sellouts)
  var doubts = cautions(day, show, lines, problems)
    + column_cautions(order_rows, products, show.catalog)
    + date_cautions(order_rows, lines)
    + variant_cautions(show, lines, placed.times)
  if placed.is_guess {
    doubts.push("Some orders could be from the day before or after, so add their dates.")
  }

  Reading { cautions: doubts, day, order_problems: problems }
}

fn column_cautions(rows: Sheet, products: Choice, on_air: Catalog) -> List<Text> {
  if products.column is some(column) and products.is_guess {
    return ["Each order's product is taken from column {column + 1}, so check that it's there."]
  }

  if products.column is none
      and on_air.names is [only]
      and rows.rows.any(row => row.cells.size > 1) {
    return ["The orders have no Product column, so they're all taken to be for {quoted(only)}."]
  }

  []
}

fn date_cautions(rows: Sheet, lines: [OrderLine]) -> List<Text> {
  if lines.any(line => line.stamp.date is not none) { return [] }
  time_columns.possible_dates(rows).map(column => {
    "The dates in column {column + 1} aren't used. If they're the orders' own, head it Date."
  })
}

fn parse_orders(
  rows: Sheet,
  products: Size?,
  on_air: Catalog,
  style: DateStyle,
  edit problems: List<Problem>,
) -> List<OrderLine> {
  claim result.size + problems.size == rows.rows.size + old problems.size

  times = time_columns.choose(rows)
  var lines = List<OrderLine>()
  for row in rows.rows {
    when = row.stamp(times.text_in(row), style) catch problem {
      problems.push(problem)
      continue
    }

    name = row.cell(products)
    lines.push(OrderLine { number: row.line, stamp: when, name, naming: on_air.look_up(name) })
  }

  lines
}

// If only the orders have dates, the show was on the day when most of them came in during it.
fn likeliest_date(show: RunningOrder, aired: Span, lines: [OrderLine]) -> Date? {
  var votes = Map<Date, Int>()
  for line in lines {
    placed = show.place(line.stamp)
    written = line.stamp.date else continue
    date = written.plus_days((line.stamp.seconds - placed) / full_day) else continue
    votes.get_or_insert(date, 0) += if aired.has(placed) { 1 } else { 0 }
  }

  votes.keys().max_by(date => votes.get(date) else 0)
}

// A product that's never on air is added to the catalog.
fn place_orders(
  show: RunningOrder,
  lines: [OrderLine],
  times: [Int],
  edit catalog: Catalog,
  edit problems: List<Problem>,
) -> List<Order> {
  claim every order in result { order.product < catalog.names.size }
  claim result.size + problems.size == lines.size + old problems.size
  claim (old catalog.names).is_prefix_of(catalog.names)

  // A bare time can be given a product only if the two lists have just one between them, or it
  // might go to another's pitch.
  are_all_on_air = lines.all(it => it.name.is_empty() or it.naming != :unknown)
  unnamed: Text = if show.catalog.names is [only] and are_all_on_air {
    only
  } else {
    unnamed_product
  }

  var orders = List<Order>()
  for i, line in lines {
    placed = times[i]
    if show.is_on_day(placed) {
      name = match line.naming {
        :variant_of(product) => show.catalog.names[product]
        else => if line.name.is_empty() { unnamed } else { line.name }
      }

      orders.push(Order { time: placed, product: catalog.find_or_add(name) })
    } else {
      date = show.date.map(it => " ({it})") else ""
      problems.push(Problem {
        line: line.number,
        message: "This isn't on the day of the show{date}.",
      })
    }
  }

  orders
}

fn cautions(day: Day, show: RunningOrder, lines: [OrderLine], left_out: [Problem]) -> List<Text> {
  var found = List<Text>()
  if left_out.first() is some(first) {
    count = left_out.size.with_noun("line", "lines")
    found.push("The chart leaves out {count} of your orders, starting at line {first.line}.")
  }

  if not show.unknown_kinds.is_empty() {
    found.push("These kinds of moment count as talk: {listed(show.unknown_kinds)}.")
  }

  pitched = Set.of(day.pitches.map(pitch => pitch.product))
  strays = day.orders.filter(order => not pitched.has(order.product))
  if not strays.is_empty() {
    names = listed(Set.of(strays.map(order => day.products[order.product])))
    count = strays.size.with_noun("order", "orders")
    found.push("{count} can only be background, as the product is never on air: {names}.")
  }

  if lines.any(line => line.stamp.has_zone) {
    found.push("Time zones are ignored, so check that both lists use the same clock.")
  }

  found
}

// As for products that are never on air, each name is given once, in its first spelling, and the
// one with the earliest order comes first.
fn variant_cautions(show: RunningOrder, lines: [OrderLine], times: [Int]) -> List<Text> {
  var variants = Catalog(), orders = List<Order>()
  for i, line in lines {
    if line.naming is :variant_of(_) and show.is_on_day(times[i]) {
      orders.push(Order { time: times[i], product: variants.find_or_add(line.name) })
    }
  }

  if orders.is_empty() { return [] }
  orders.sort_by(order => order.time)
  names = listed(Set.of(orders.map(order => variants.names[order.product])))
  if orders.size == 1 {
    return ["1 order is for a variant, and counts as its product: {names}."]
  }

  ["{orders.size.with_commas()} orders are for variants, and count as their products: {names}."]
}

fn listed(names: Set<Text>) -> Text {
  var shown = List<Text>()
  for name in names {
    if shown.size == 3 { return "{shown.join(", ")} and {names.size - 3} more" }
    shown.push(quoted(name))
  }

  shown.join(", ")
}
