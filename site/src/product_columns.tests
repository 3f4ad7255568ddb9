// Exports in which more than one column could be taken for the product.
import test_tabs { css }
import ./driving { open_day, totals }
import ./reading/paste
import ./reading/sheet { Problem }
import ./the_hour { Line }
import ./the_show { at, figures, orders, show, usual_figures }

const from_column_2: List<Text> = [
  "Each order's product is taken from column 2, so check that it's there.",
]

const clash = "Columns 2 and 3 give different products. Head the right one Product."

fn on_air(line: Line) -> Text {
  if line.time < at(4) { "Mop" } else { "Quilt" }
}

test "a column headed Item is preferred to one that only has the word product" {
  text = each(
    orders("Time, Item, Product on air", line => "@time, @name, {on_air(line)}"),
    orders("Time, Item, Product code", line => "@time, @name, P{line.product.size}"),
  )
  reading = paste.parse(show, text)
  expect figures(reading) == usual_figures and reading.cautions.is_empty()
}

fn note_on(line: Line) -> Text {
  if line.time == at(4) { return "Mop - call back" }
  if line.time == at(5) { "gift" } else if line.time == at(6) { "new caller" } else { "" }
}

test "neither a price nor a few notes take the place of the column that names the products" {
  text = each(
    orders("Time, Description, Item price", _ => "@time, @name, 19.99"),
    orders("Time, Description, Notes", line => "@time, @name, {note_on(line)}"),
  )
  reading = paste.parse(show, text)
  expect figures(reading) == usual_figures and reading.cautions == from_column_2
}

test "a list with two columns of products is refused, until one is headed Product" with test_tabs {
  text = orders("Time, Product on air, Product ordered", line => "@time, {on_air(line)}, @name")
  tab = open_day(show, text)
  expect tab.texts(css(".problems p")) == ["Line 3: {clash}"]
  expect totals(tab)[0] == "4,650" and not tab.is_visible("Leave out 1 line")
  tab.type(css("textarea[aria-label=Orders]"), text.replace("Product ordered", "Product"))
  tab.click("Chart it")
  expect totals(tab)[..3] == ["92", "90", "2"] and tab.count(css(".cautions")) == 0
  expect tab.texts(css(".standing b")) == ["20.0", "2.5"]
  expect tab.texts(css("#verdict")) == ["Demonstrations moved viewers most."]
}

fn show_of(line: Line) -> Text {
  if not (at(0) <= line.time < at(120)) { return "Web" }
  if line.time < at(6) { "Mop - live" } else { "Quilt - live" }
}

test "a column that names the show isn't used for being the most varied" {
  text = orders("Time, Description, Show", line => "@time, @name, {show_of(line)}")
  reading = paste.parse(show, text)
  expect reading.day is none and reading.order_problems.map(it => it.message) == [clash]
}

test "if no column names a product on air, one with the word product is still used" {
  text = orders("Time, Product ordered", _ => "@time, Lamp")
  expect figures(paste.parse("9:00, Mop, demo\n9:04, end", text))[0] == "92 = 0 + 92"
}
