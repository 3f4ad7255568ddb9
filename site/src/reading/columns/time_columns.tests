import test_tabs
import ../../rules/clock { time_text }
import ../../testing/joinings { Joining }
import ../../testing/lists { at }
import ../../testing/mop_and_quilt { dated_show, expect_usual_figures, orders, usual_figures }
import ../../testing/outcome { figures }
import ../../testing/page_steps { open_day }
import ../../testing/readings { times_and_products }
import ../paste

test "a column about shipping or waiting isn't taken for the order's time or date" {
  expect times_and_products("Created at,Product,Wait time\n9:03,Mop,2:30") == ["2|9:03|Mop"]
  expect times_and_products("Created at,Product,Ship date\n2027-01-08 9:03,Mop,2027-01-11")
    == ["2|2027-01-08 9:03|Mop"]
}

test "a date that's padded with midnight isn't taken for the time" {
  expect choose(sheet.parse("Date,Sale time\n2027-01-08 00:00:00,9:03")).time == 1
}

table When   | headings: Str          | cells: Str           | meant: Str {
  time       | "Time"                 | "9:03"               | "9:03"
  air_time   | "Air time"             | "9:03"               | "9:03"
  created_at | "Created at"           | "8/1/27 9:03"        | "8/1/27 9:03"
  order_date | "Order date"           | "8/1/27 9:03"        | "8/1/27 9:03"
  slashed    | "Date/Time"            | "8/1/27 9:03"        | "8/1/27 9:03"
  apart      | "Sale date,Order time" | "8/1/27,9:03"        | "8/1/27 9:03"
  repeated   | "Date,Timestamp"       | "8/1/27,8/1/27 9:03" | "8/1/27 9:03"
}

table Spare | heading: Str    | cell: Str {
  ship_date | "Ship date"     | "11/1/27"
  birth     | "Date of birth" | "2/3/61"
  delivery  | "Delivery time" | "12/1/27 14:00"
  wait      | "Wait time"     | "2:30"
  call      | "Call time"     | "4:10"
  end       | "End time"      | "9:10"
  zone      | "Time zone"     | "GMT"
  offer     | "Offer start"   | "8:00"
}

test "spare columns on either side make no difference to a row's time" (
  when: When,
  spares: List<(Spare, Bool)>,
) {
  var headings = "{when.headings},Product", cells = "{when.cells},Mop"
  for (spare, is_first) in spares {
    headings = if is_first { "{spare.heading},{headings}" } else { "{headings},{spare.heading}" }
    cells = if is_first { "{spare.cell},{cells}" } else { "{cells},{spare.cell}" }
  }

  expect times_and_products("{headings}\n{cells}") == ["2|{when.meant}|Mop"]
}

// Above the day's orders are 200 for the quilt, from the day before.
fn two_days(header: Str) -> Text {
  yesterday = List.filled_by(200, i => "\n2027-01-07, {time_text(at(7) + i)}, Quilt")
  orders("{header}{yesterday.join("")}", _ => "2027-01-08, @time, @name")
}

test "yesterday's orders are left out, under any of these headings" {
  heading = each("OrderDate", "Day", "Order day", "Ordered on")
  reading = paste.parse(dated_show, two_days("{heading}, Time, Product"))
  expect figures(reading) == usual_figures and reading.order_problems.size == 200
}

test "the page offers to leave them out" with test_tabs {
  set_time_limit(120s)
  (moments, header) = each(
    (Text(dated_show), "OrderDate, Time, Product"),
    (
      "2027-01-08 {mop_and_quilt.show.replace("\n", "\n2027-01-08 ")}",
      "transactiondate, purchasetime, itemname",
    ),
  )
  tab = open_day(moments, two_days(header))
  tab.click("Leave out 200 lines")
  expect_usual_figures(tab)
}

fn not_used(column: Int) -> Text {
  "The dates in column {column} aren't used. If they're the orders' own, head it Date."
}

test "dates that aren't used get a caution, unless they're known to be about something else" {
  (heading, cell, is_pointed_out) = each(
    ("Day", "Friday", false),
    ("DeliveryDate", "2027-01-12", false),
    ("Customer since", "2020-03-04", true),
  )
  reading = paste.parse(dated_show, orders("{heading}, Time, Product", _ => "{cell}, @time, @name"))
  expect figures(reading) == usual_figures
  expect reading.cautions == if is_pointed_out { [not_used(1)] } else { [] }
}

// The page knows nothing of some of these words.
type DateWord = order | ordered | on | day | date | sale | booked | when
type DateWords = List<DateWord> where 1 <= it.size <= 3

test "whatever their dates are headed, yesterday's orders are never credited in silence" (
  words: DateWords,
  joining: Joining,
  is_last: Bool,
) {
  heading = joining.apply(words.map(word => word.name).join(" "))
  (yesterday, today) = each(("2027-01-07", "2027-01-08"), ("7/1/27", "8/1/27"))
  rows = [(heading, "Time,Product"), (yesterday, "9:07,Quilt"), (today, "9:05,Mop")]
  text = rows.map(((date, rest)) => if is_last { "{rest},{date}" } else { "{date},{rest}" })
  reading = paste.parse(dated_show, text.join("\n"))
  is_left_out = reading.order_problems.map(it => it.line) == [2]
  expect is_left_out != reading.cautions.has(not_used(if is_last { 3 } else { 1 }))
}

fn cautions_for(text: Str) -> List<Text> { paste.parse(dated_show, text).cautions }

test "one date far down a column gets the caution, even with no header, unless there are others" {
  expect cautions_for("{"9:05,Mop\n".repeat(50)}9:06,Mop,1/27/27 9:06") == [not_used(3)]
  expect cautions_for("Time,Product,Since\n8/1/27 9:05,Mop,4/3/20").is_empty()
  expect cautions_for("Time,Product,Phone,Shipped on\n9:05,Mop,555-123-4567,9/1/27").is_empty()
}

test "a Day doesn't take the place of a real Date" {
  late_show = "8/1/27 23:50,Mop,demo\n9/1/27 0:10,end"
  reading = paste.parse(late_show, "Day,Date,Time\n8/1/27,9/1/27,0:05")
  expect reading.day?.orders == paste.parse(late_show, "9/1/27 0:05").day?.orders
}

test "a date may have midnight or the order's own time after it, but no other" {
  (heading, padding) = (each("Date", "OrderDate", "Ordered on"), each(" 00:00:00", "T09:05:00"))
  text = "{heading},Time,Product\n2027-01-07{padding},9:05,Quilt\n2027-01-08{padding},9:05,Mop"
  expect paste.parse(dated_show, text) == paste.parse(dated_show, text.replace(padding, ""))
  expect paste.parse(dated_show, "{heading},Time,Product\n2027-01-08 9:05,2:30,Mop").day is none
}
