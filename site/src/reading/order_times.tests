import ../rules/clock { time_text }
import ../testing/lists { late_show, morning, with_date }
import ../testing/readings { orders_in }
import ./paste { Reading }

test "an order with no date is on the day of the show, however far from it" {
  expect orders_in(paste.parse(morning, "23:00,Quilt")) == ["82800 Quilt"]
}

test "orders after midnight follow a late show, however their dates are written" {
  orders = each(
    "0:05\n23:45",
    "24:05\n23:45",
    "2027-01-09 00:05\n2027-01-08 23:45",
    "9/1/27 0:05\n8/1/27 23:45",
    "1/9/27 12:05 am\n1/8/27 11:45 pm",
  )
  expect orders_in(paste.parse(late_show, orders)) == ["85500 Ring", "86700 Ring"]
}

test "yesterday's order can't pass for one of today's" {
  reading =
    paste.parse(morning, "2027-01-07 9:05,Kettle\n2027-01-08 9:05,Kettle\n2027-01-08 9:06,Kettle")
  expect orders_in(reading).size == 2
  expect reading.order_problems
    == [Problem { line: 1, message: "This isn't on the day of the show (2027-01-08)." }]
}

fn hours_in(reading: Reading) -> List<Int> {
  reading.day.map(day => day.orders.map(order => order.time.floor_div(hour))) else []
}

test "last night's orders, at the top of a day's export, don't follow tonight's show" {
  reading = paste.parse("23:40,Ring,demo\n0:00,end", "0:01\n0:02\n6:00\n12:00\n18:00\n23:45")
  expect hours_in(reading) == [0, 0, 6, 12, 18, 23]
}

test "orders after midnight, at the foot of an export, aren't put in the morning before the show" {
  reading = paste.parse("21:00,Ring,demo\n21:30,end", "21:05\n23:00\n0:30")
  expect hours_in(reading) == [21, 23] and reading.order_problems.size == 1
}

fn asks_for_dates(reading: Reading) -> Bool {
  reading.cautions.has("Some orders could be from the day before or after, so add their dates.")
}

test "a long list that jumps about is asked for its dates, if any order changes day" {
  expect asks_for_dates(paste.parse(late_show, "0:05\n13:00\n23:55\n10:00"))
  expect not asks_for_dates(paste.parse(morning, "0:05\n13:00\n23:55\n10:00"))
}

type MinuteOfDay = Int where 0 <= it < 1440
type ShowMinutes = Int where 1 <= it <= 720
type QuietMinutes = Int where 0 <= it <= 480

// The export grows outward from an order in the show's first second.
test "an export of under a day is read the same with its dates and without" (
  start: MinuteOfDay,
  length: ShowMinutes,
  gaps: List<(QuietMinutes, Bool)>,
  is_latest_first: Bool,
) {
  var times: List<Int> = [start * 60]
  for (gap, is_later) in gaps {
    (first, last) = (times[0], times[times.size - 1])
    if last - first + gap * 60 >= full_day { continue }
    if is_later { times.push(last + gap * 60) } else { times.insert(0, first - gap * 60) }
  }

  if is_latest_first { times.reverse() }
  moments = "{with_date(start * 60)},Ring,demo\n{with_date((start + length) * 60)},end"
  dated = paste.parse(moments, times.map(with_date).join("\n"))
  undated = paste.parse(moments, times.map(time_text).join("\n"))

  // A list that reaches into the show's hours on a second day could be either day's.
  aired = Span { start: start * 60, end: (start + length) * 60 }
  is_ambiguous = times.any(time => aired.has(time - full_day) or aired.has(time + full_day))
  expect asks_for_dates(undated) == is_ambiguous and not asks_for_dates(dated)
  if is_ambiguous { return }

  expect dated.day is not none and orders_in(undated) == orders_in(dated)
  expect undated.order_problems == dated.order_problems
}
