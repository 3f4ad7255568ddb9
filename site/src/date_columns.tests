// Lists whose dates are under some other heading than Date.
import test_tabs { css }
import ./driving { open_day, totals }
import ./reading/paste
import ./rules/clock { time_text }
import ./the_show { at, figures, orders, usual_figures }

const dated_show = """
  Date, Time, Product, Kind
  2027-01-08, 9:00, Mop, demo
  2027-01-08, 9:04, Quilt, countdown
  2027-01-08, 9:08, end
  """

// Above the day's orders are 200 for the quilt, from the day before.
fn two_days(heading: Str) -> Text {
  yesterday = List.filled_by(200, i => "\n2027-01-07, {time_text(at(7) + i)}, Quilt")
  orders("{heading}, Time, Product{yesterday.join("")}", _ => "2027-01-08, @time, @name")
}

test "yesterday's orders are left out, under any of these headings" {
  reading = paste.parse(dated_show, two_days(each("OrderDate", "Day", "Order day", "Ordered on")))
  expect figures(reading) == usual_figures and reading.order_problems.size == 200
}

test "the page offers to leave them out" with test_tabs {
  set_time_limit(120s)
  tab = open_day(dated_show, two_days("OrderDate"))
  tab.click("Leave out 200 lines")
  expect totals(tab)[..3] == ["92", "90", "2"]
  expect tab.texts(css("#verdict")) == ["Demonstrations moved viewers most."]
}

fn not_used(column: Int) -> Text {
  "The dates in column {column} aren't used. If they're the orders' own, head it Date."
}

test "dates that aren't used get a caution, unless they're known to be about something else" {
  (heading, cell, is_pointed_out) = each(
    ("Day", "Friday", false),
    ("DeliveryDate", "2027-01-12", false),
    ("Customer since", "2020-03-04", true),
  )
  reading = paste.parse(dated_show, orders("{heading}, Time, Product", _ => "{cell}, @time, @name"))
  expect figures(reading) == usual_figures
  expect reading.cautions == if is_pointed_out { [not_used(1)] } else { [] }
}
