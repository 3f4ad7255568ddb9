// Words the guesses and oddities in two lists that the producer should check. Cautions that depend
// on the lag, or on what's saved, are in state/study.stet.
import ../rules/day { Day }
import ./catalog { Catalog }
import ./columns/product_column { Choice }
import ./columns/sheet { Sheet }
import ./columns/time_columns
import ./order_list { OrderLine, OrderList }
import ./order_times { Placed, Sale }
import ./row { Problem, quoted }
import ./running_order { RunningOrder }

// They're shown in this order.
pub fn of_lists(
  day: Day,
  show: RunningOrder,
  order_rows: Sheet,
  list: OrderList,
  placed: Placed,
  left_out: [Problem],
) -> List<Text> {
  about_lines_left_out(left_out)
    + about_unknown_kinds(show.unknown_kinds)
    + about_products_never_on_air(day)
    + about_time_zones(list.lines)
    + about_product_column(order_rows, list.products, show.catalog)
    + about_unused_dates(order_rows, list.lines)
    + about_variants(placed.sales)
    + about_guessed_days(placed)
}

fn about_lines_left_out(left_out: [Problem]) -> List<Text> {
  first = left_out.first() else return []
  count = left_out.size.with_noun("line", "lines")
  ["The chart leaves out {count} of your orders, starting at line {first.line}."]
}

fn about_unknown_kinds(kinds: Set<Text>) -> List<Text> {
  if kinds.is_empty() { return [] }
  ["These kinds of moment count as talk: {listed(kinds)}."]
}

fn about_products_never_on_air(day: Day) -> List<Text> {
  pitched = Set.of(day.pitches.map(pitch => pitch.product))
  strays = day.orders.filter(order => not pitched.has(order.product))
  if strays.is_empty() { return [] }
  names = listed(Set.of(strays.map(order => day.products[order.product])))
  count = strays.size.with_noun("order", "orders")
  ["{count} can only be background, as the product is never on air: {names}."]
}

fn about_time_zones(lines: [OrderLine]) -> List<Text> {
  if not lines.any(line => line.stamp.has_zone) { return [] }
  ["Time zones are ignored, so check that both lists use the same clock."]
}

fn about_product_column(rows: Sheet, products: Choice, on_air: Catalog) -> List<Text> {
  if products.column is some(column) and products.is_guess {
    return ["Each order's product is taken from column {column + 1}, so check that it's there."]
  }

  if products.column is none
      and on_air.names is [only]
      and rows.rows.any(row => row.cells.size > 1) {
    return ["The orders have no Product column, so they're all taken to be for {quoted(only)}."]
  }

  []
}

fn about_unused_dates(rows: Sheet, lines: [OrderLine]) -> List<Text> {
  if lines.any(line => line.stamp.date is not none) { return [] }
  time_columns.possible_dates(rows).map(column => {
    "The dates in column {column + 1} aren't used. If they're the orders' own, head it Date."
  })
}

fn about_variants(sales: [Sale]) -> List<Text> {
  variants = variants_in_turn(sales)
  if variants.is_empty() { return [] }
  names = listed(Set.of(variants))
  if variants.size == 1 {
    return ["1 order is for a variant, and counts as its product: {names}."]
  }

  ["{variants.size.with_commas()} orders are for variants, and count as their products: {names}."]
}

// The name on each order for a variant, from the earliest. As for products that are never on air,
// a name keeps the first spelling that the list gave it.
fn variants_in_turn(sales: [Sale]) -> List<Text> {
  var spellings = Map<Text, Text>(), timed = List<(Int, Text)>()
  for sale in sales {
    if sale.naming is not :variant_of(_) { continue }
    timed.push((sale.time, spellings.get_or_insert(catalog.key_of(sale.name), sale.name)))
  }

  timed.sort_by(((time, _)) => time)
  timed.map(((_, name)) => name)
}

fn about_guessed_days(placed: Placed) -> List<Text> {
  if not placed.is_guess { return [] }
  ["Some orders could be from the day before or after, so add their dates."]
}

fn listed(names: Set<Text>) -> Text {
  var shown = List<Text>()
  for name in names {
    if shown.size == 3 { return "{shown.join(", ")} and {names.size - 3} more" }
    shown.push(quoted(name))
  }

  shown.join(", ")
}
