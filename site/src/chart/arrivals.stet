// Counts orders by when they came in, and by what they were credited to.
import ../rules/clock { minute }
import ../rules/credit { Source }
import ../rules/day { Product }
import ../rules/report { Report }

// `below` is the number of orders that are stacked before this part of its column.
pub data Part { source: Source, orders: Int, below: Int }

pub data Column { key start: Int, orders: Int, parts: List<Part> }

// Columns begin on multiples of `seconds`, and empty ones are left out.
pub fn columns(report: Report, seconds: Int, product: Product?) -> List<Column> {
  var counts = Map<Int, Map<Source, Int>>()
  for i, order in report.day.orders {
    if product is not none and product != order.product { continue }
    edit column = counts.get_or_insert(order.time.floor_div(seconds) * seconds, Map())
    column.get_or_insert(report.credits[i].source, 0) += 1
  }

  counts.map((start, sources) => stack(start, sources))
}

// Every column is stacked in the same order, so that each pitch's orders form one band.
fn stack(start: Int, counts: Map<Source, Int>) -> Column {
  var column = Column { start, orders: 0, parts: [] }
  for source in counts.keys()
      .sorted_by(it => if it is :pitch(position) { Int(position) } else { -1 }) {
    orders = counts.get(source) else panic("it's one of the keys")
    column.parts.push(Part { source, orders, below: column.orders })
    column.orders += orders
  }

  column
}

// The middle of the minute in which most orders came in.
pub fn busiest_time(report: Report) -> Int {
  start = columns(report, minute, none).max_by(column => column.orders)?.start
  (start else report.day.span.start) + minute / 2
}
