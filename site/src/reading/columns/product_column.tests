import test_tabs { css }
import ../../testing/lists { Line, at, late_show, morning }
import ../../testing/mop_and_quilt { expect_usual_figures, orders, show, usual_figures }
import ../../testing/outcome { figures }
import ../../testing/page_steps { open_day, totals }
import ../../testing/readings { orders_in }
import ../paste

const from_column_2: List<Text> = [
  "Each order's product is taken from column 2, so check that it's there.",
]

const clash = "Columns 2 and 3 give different products. "
  + "Head the right one Product: the one that says what was ordered."

fn on_air(line: Line) -> Text {
  if line.time < at(4) { "Mop" } else { "Quilt" }
}

test "a column headed Item is preferred to one that only has the word product" {
  text = each(
    orders("Time, Item, Product on air", line => "@time, @name, {on_air(line)}"),
    orders("Time, Item, Product code", line => "@time, @name, P{line.product.size}"),
  )
  reading = paste.parse(show, text)
  expect figures(reading) == usual_figures and reading.cautions.is_empty()
}

fn note_on(line: Line) -> Text {
  if line.time == at(4) { return "Mop - call back" }
  if line.time == at(5) { "gift" } else if line.time == at(6) { "new caller" } else { "" }
}

test "neither a price nor a few notes take the place of the column that names the products" {
  text = each(
    orders("Time, Description, Item price", _ => "@time, @name, 19.99"),
    orders("Time, Description, Notes", line => "@time, @name, {note_on(line)}"),
  )
  reading = paste.parse(show, text)
  expect figures(reading) == usual_figures and reading.cautions == from_column_2
}

test "a list with two columns of products is refused, until one is headed Product" with test_tabs {
  set_time_limit(120s)
  text = orders("Time, Product on air, Product ordered", line => "@time, {on_air(line)}, @name")
  tab = open_day(show, text)
  expect tab.texts(css(".problems p")) == ["Line 3: {clash}"]
  expect totals(tab)[0] == "4,650" and not tab.is_visible("Leave out 1 line")
  tab.type(css("textarea[aria-label=Orders]"), "")
  tab.paste(css("textarea[aria-label=Orders]"), text.replace("Product ordered", "Product"))
  tab.click("Chart it")
  expect_usual_figures(tab)
  expect tab.count(css(".cautions")) == 0
}

fn show_of(line: Line) -> Text {
  if not (at(0) <= line.time < at(120)) { return "Web" }
  if line.time < at(6) { "Mop - live" } else { "Quilt - live" }
}

test "a column that names the show isn't used for being the most varied" {
  text = orders("Time, Description, Show", line => "@time, @name, {show_of(line)}")
  reading = paste.parse(show, text)
  expect reading.day is none and reading.order_problems.map(it => it.message) == [clash]
}

test "if no column names a product on air, one with the word product is still used" {
  text = orders("Time, Product ordered", _ => "@time, Lamp")
  expect figures(paste.parse("9:00, Mop, demo\n9:04, end", text))[0] == "92 = 0 + 92"
}

table Wording  | text: Str         | is_plain: Bool {
  product      | "Product"         | true
  product_name | "product_name"    | true
  item         | "Item"            | true
  sku_name     | "SKU name"        | true
  ordered      | "Product ordered" | false
  bought       | "Item bought"     | false
  description  | "Description"     | false
}

// A rival names products on air on most lines, and not always those that were ordered.
table Spare | heading: Str     | is_rival: Bool {
  on_air    | "Product on air" | true
  programme | "Show"           | true
  code      | "Product code"   | false
  price     | "Item price"     | false
  sku       | "SKU"            | false
  color     | "Variant"        | false
  notes     | "Notes"          | false
  reminders | "Reminders"      | false
}

// The lamp is never on air.
type Ware = mop | quilt | lamp
type Wares = List<Ware> where it.size <= 20

fn Spare.cell(self, line: Int, ware: Ware) -> Text {
  match self {
    :on_air => "Quilt"
    :programme => if line == 0 { "Web" } else if line < 5 { "Mop - live" } else { "Quilt - live" }
    :code | :sku => "P{Int(ware)}"
    :price => "19.99"
    :color => "{ware.name} - Blue"
    :notes => if line == 0 { "Quilt - call back" } else if line < 4 { "note {line}" } else { "" }
    :reminders => if line < 3 { "Mop - call back" } else if line == 3 { "gift" } else { "" }
  }
}

fn export_of(heading: Str, spares: [(Spare, Bool)], wares: [Ware]) -> Text {
  var rows: List<Text> = ["Time,{heading}"]
  for ware in wares { rows.push("9:05,{ware.name}") }
  for (spare, is_first) in spares {
    for i in 0..rows.size {
      cell = if i == 0 { Text(spare.heading) } else { spare.cell(i - 1, wares[i - 1]) }
      rows[i] = if is_first { "{cell},{rows[i]}" } else { "{rows[i]},{cell}" }
    }
  }

  rows.join("\n")
}

test "whatever columns are beside it, each order keeps its product, or she's asked which is right" (
  heading: Wording,
  spares: List<(Spare, Bool)>,
  others: Wares,
) {
  wares = List.filled(11, Ware.mop) + others
  var reading = paste.parse(show, export_of(heading.text, spares, wares))
  is_in_doubt = not heading.is_plain and spares.any(it => it.0.is_rival)
  expect (reading.day is none) == is_in_doubt
  if is_in_doubt {
    reading = paste.parse(show, export_of("Product", spares, wares))
  }

  day = reading.day else panic("a list with a Product column is charted")
  expect day.orders.map(order => Int(order.product)) == wares.map(ware => Int(ware))
}

fn products_in(moments: Str, text: Str) -> List<Text> {
  day = paste.parse(moments, text).day else return ["refused"]
  day.orders.map(order => day.products[order.product])
}

test "a rival has to name products on a tenth as many lines" {
  (lines, first) = each((10, "refused"), (11, "Mop"))
  text = "Time,Notes,Description\n9:05,Quilt - ask,Mop\n{"9:05,,Mop\n".repeat(lines - 1)}"
  expect products_in(show, text)[0] == first
}

test "of columns that agree, it's the one with the most lines, and the leftmost on a tie" {
  expect paste.parse(show, "Time,A,B\n9:05,Mop,Mop\n9:06,Quilt,Quilt").cautions == from_column_2
  expect products_in(show, "Time,A,B\n9:05,Mop,Mop\n9:06,,Quilt") == ["Mop", "Quilt"]
}

test "Product is used whatever it says, but Item only if it names a product on air" {
  expect products_in(show, "Time,Item,Product\n9:05,Mop,Lamp") == ["Lamp"]
  expect products_in(show, "Time,Item,Product\n9:05,Mop,") == ["No product given"]
  expect products_in(show, "Time,Product,Product name\n9:05,,Mop") == ["Mop"]
  expect products_in(show, "Time,Item,SKU,Show\n9:05,7,Mop,Quilt") == ["Mop"]
  expect paste.parse(show, "Time,Product ordered\n9:05,Mop").cautions == from_column_2
}

test "an order for a product that's never on air doesn't go to a show's only product" {
  mop_show = "9:00, Mop, demo\n9:04, end"
  expect products_in(mop_show, "Time,Show,Name\n9:05,Mop,Mop\n9:06,Mop,Lamp") == ["refused"]
  expect products_in(mop_show, "Time,Product,Name\n9:05,,Mop\n9:06,,Lamp") == ["Mop", "Lamp"]
}

table ProductHeading | text: Str {
  product            | "Product"
  item_name          | "Item name"
  joined             | "ProductName"
  plural             | "Products"
  description        | "Description"
  foreign            | "Artikel"
}

table Bought | text: Str {
  ring       | "Ring"
  mop        | "Mop"
  blank      | ""
}

test "however an export is laid out, the only product has just its own orders" (
  heading: ProductHeading,
  others: List<Bought>,
  is_time_last: Bool,
) {
  bought = others + [Bought.ring]
  var rows: List<List<Text>> = [["Time", "Price", heading.text, "Customer"]]
  for i, item in bought { rows.push(["23:55", "19.99", item.text, "Caller {i}"]) }
  text = rows.map(row => if is_time_last { row.reversed().join(",") } else { row.join(",") })
  expect orders_in(paste.parse(late_show, text.join("\n"))).map(order => order == "86100 Ring")
    == bought.map(item => item == :ring or (item == :blank and not bought.has(:mop)))
}

test "a guess at the orders' products is pointed out" {
  expect paste.parse(late_show, "Time,Show,Name\n23:55,Ring,Ring\n23:56,,Ring").cautions.last()
    == "Each order's product is taken from column 3, so check that it's there."
  expect paste.parse(late_show, "Time,Code\n23:55,R7").cautions
    == ["The orders have no Product column, so they're all taken to be for “Ring”."]
  expect paste.parse(late_show, "Time\n23:55").cautions.is_empty()
}

test "with no header, variants don't make a column that names only the show the most varied" {
  orders = """
    9:05,,Kettle - Part 1,Kettle
    9:06,,kettle (Part 2),Quilt
    9:07,,KETTLE,Kettle
    """
  expect orders_in(paste.parse(morning, orders)) == ["32700 Kettle", "32760 Quilt", "32820 Kettle"]
  expect paste.parse(morning, "Time,Ref,Show,Name\n{orders}").order_problems.map(it => it.line)
    == [3]
}
