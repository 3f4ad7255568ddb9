// Turns a producer's two lists into a Day.
import ../rules/day { Day }
import ./cautions
import ./columns/sheet { Sheet }
import ./order_list
import ./order_products
import ./order_times
import ./row { Problem }
import ./running_order
import ./stamp { DateStyle }
import ./stock { Notice }

pub data Reading {
  // This is none unless the whole running order, and at least one order, could be read.
  day: Day? = none,
  running_order_problems: List<Problem> = [],
  // If there's a day, each of these lines is left out of it.
  order_problems: List<Problem> = [],
  // These are guesses and oddities that the producer should check.
  cautions: List<Text> = [],
}

// The day is sold out at just those times that the rows announce.
spec fn has_stock_of(day: Day, rows: Sheet, style: DateStyle) -> Bool {
  any notices: List<Notice> {
    running_order.are_stock_lines(notices, day.products, rows, style)
      and stock.are_announced(day.sellouts, notices)
  }
}

// A date such as 3/4/27 is read whichever way round leaves fewer lines unread.
pub fn parse(moments: Str, orders: Str) -> Reading {
  // Every row that's read as a sellout reaches the day, at its time of day, and no other does.
  claim if result.day is some(day) {
    sheet.parse(moments) returns rows and any style: DateStyle { has_stock_of(day, rows, style) }
  }

  // Every row of orders is either charted or reported.
  claim if result.day is some(day) {
    sheet.parse(orders) returns rows
      and day.orders.size + result.order_problems.size == rows.rows.size
  }

  moment_rows = sheet.parse(moments) catch problem {
    return Reading { running_order_problems: [problem] }
  }

  order_rows = sheet.parse(orders) catch problem { return Reading { order_problems: [problem] } }
  day_first = parse_as(moment_rows, order_rows, :day_first)
  if day_first.flaws() == (0, 0) { return day_first }
  month_first = parse_as(moment_rows, order_rows, :month_first)
  if month_first.flaws() < day_first.flaws() { month_first } else { day_first }
}

fn Reading.flaws(self) -> (Int, Int) { (@running_order_problems.size, @order_problems.size) }

fn parse_as(moment_rows: Sheet, order_rows: Sheet, style: DateStyle) -> Reading {
  claim if result.day is some(day) { has_stock_of(day, moment_rows, style) }
  claim if result.day is some(day) {
    day.orders.size + result.order_problems.size == order_rows.rows.size
  }

  var show = running_order.parse(moment_rows, style)
  list = order_list.parse(order_rows, show.catalog, style) catch problem {
    return Reading { running_order_problems: show.problems, order_problems: [problem] }
  }

  (some(aired), true) = (show.span(), show.problems.is_empty())
    else return Reading { running_order_problems: show.problems, order_problems: list.problems }

  if show.date is none {
    show.date = order_times.likeliest_date(show, aired, list.lines)
  }

  placed = order_times.place(show, aired, list.lines)
  left_out = (list.problems + placed.problems).sorted_by(problem => problem.line)
  if placed.sales.is_empty() { return Reading { order_problems: left_out } }

  var catalog = copy show.catalog
  for_blanks = order_products.name_for_blanks(show.catalog, list.lines)
  orders = order_products.assign(placed.sales, for_blanks, edit catalog)
  day = Day(aired, catalog.names, show.pitches, orders, show.sellouts)
  doubts = cautions.of_lists(day, show, order_rows, list, placed, left_out)
  Reading { day, order_problems: left_out, cautions: doubts }
}
