// Reads the list of orders. Each line has a time, and perhaps a date and the name of a product.
import ./catalog { Catalog, Naming }
import ./columns/product_column { Choice }
import ./columns/sheet { Sheet }
import ./columns/time_columns
import ./row { Problem }
import ./stamp { DateStyle, Stamp }

pub data OrderLine { number: Int, stamp: Stamp, name: Text, naming: Naming }

// There's a problem for each row whose time can't be read.
pub data OrderList { lines: List<OrderLine>, problems: List<Problem>, products: Choice }

// Fails with a Problem if there's no telling which column has the products.
pub fn parse(rows: Sheet, on_air: Catalog, style: DateStyle) -> OrderList {
  claim if succeeds { result.lines.size + result.problems.size == rows.rows.size }

  products = product_column.choose(rows, on_air)
  times = time_columns.choose(rows)
  var lines = List<OrderLine>(), problems = List<Problem>()
  for row in rows.rows {
    when = row.stamp(times.text_in(row), style) catch problem {
      problems.push(problem)
      continue
    }

    name = row.cell(products.column)
    lines.push(OrderLine { number: row.line, stamp: when, name, naming: on_air.look_up(name) })
  }

  OrderList { lines, problems, products }
}
