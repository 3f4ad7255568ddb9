// What was read from some text, in a form that's easy to compare.
import ../reading/columns/moment_columns
import ../reading/columns/sheet
import ../reading/paste { Reading }

// Each row's line, time and product, in the columns that a running order would use.
pub fn times_and_products(text: Str) -> List<Text> {
  rows = sheet.parse(text)
  columns = moment_columns.choose(rows)
  rows.rows.map(it => "{it.line}|{columns.start.text_in(it)}|{it.cell(columns.product)}")
}

// Each charted order's time, in seconds, and its product.
pub fn orders_in(reading: Reading) -> List<Text> {
  day = reading.day else return []
  day.orders.map(order => "{order.time} {day.products[order.product]}")
}
