// Days whose orders begin after their callers have. The lag is 3 minutes, guessed or set.
import test_tabs { css }
import ./rules/clock { minute }
import ./testing/lists { rush }
import ./testing/page_steps { Row, airtime_lines, downloaded, open_at_3m, open_day, row_of, totals }

with test_tabs

const mop_show = "9:00, Mop, demo\n9:20, Mop, countdown\n9:40, end"

// Six orders a minute from 9:23:00, and a last one at 10:00.
fn mop_orders() -> Text { "{rush("Mop", 120, 23 * minute, 10)}10:00:00, Mop" }

fn caution_at(time: Str) -> Text {
  "The first order is at {time}, after some moments' callers would have ordered. "
    + "Their airtime isn't all counted, so try an earlier export."
}

test "an opening pitch is rated by the airtime whose callers would be on the list" {
  tab = open_at_3m(mop_show, mop_orders())
  expect downloaded(tab)[1..3].map(line => Text(line.split(',').list()[6])) == ["0.97", "19.50"]
  expect airtime_lines(tab, "Demonstration")
    == ["Airtime counted 58s", "Not counted: before the first order 19m 02s"]
  expect tab.texts(css(".cautions p")) == [caution_at("09:23")]
}

test "a pitch whose callers all came before the first order isn't rated, and nothing beats it" {
  tab = open_day(
    "9:00, Mop, demo\n9:05, break\n9:25, Mop, countdown\n9:30, end",
    "{rush("Mop", 50, 23 * minute, 12)}10:00:00, Mop",
  )
  expect row_of(tab, "demonstration") == Row { minutes: "0.0 of 5.0", orders: 0, rate: "Not rated" }
  expect downloaded(tab)[2].split(',').list()[6] == "5.00"
  expect tab.texts(css("#verdict")) == ["Too few kinds of moment to compare."]
  expect totals(tab)[0] == "51" and totals(tab)[1..3].filter_map(it => it.to_int()).sum() == 51
  expect airtime_lines(tab, "Demonstration")
    == ["Airtime counted 0s", "Not counted: before the first order 5m"]
  expect tab.texts(css(".details .rate")) == ["Not rated The list of orders begins too late"]
}

test "one early order, wherever it's listed, shows that any product's silence was real" {
  tab = open_at_3m("8:50, Quilt, talk\n{mop_show}", "{mop_orders()}\n8:50, Quilt")
  expect row_of(tab, "demonstration").minutes == "20.0" and tab.count(css(".cautions")) == 0
}

// Of the first ten minutes' callers, nearly the lag's mean of 3m 28s find the stock gone.
test "time that a sellout takes anyway isn't put down to the list's start" {
  tab = open_day("9:00, Mop, demo\n9:10, Mop, sold out\n9:20, end", "9:23, Mop\n10:00, Mop")
  expect airtime_lines(tab, "Demonstration") == [
    "Airtime counted 0s",
    "Not counted: sold out 10m",
    "Not counted: callers found it gone 3m 26s",
    "Not counted: before the first order 6m 34s",
  ]
  expect tab.count(css(".cautions")) == 0
}

test "the caution follows the lag in use" {
  tab = open_day("9:00, Mop, demo\n9:10, end", "9:07, Mop\n10:00, Mop")
  expect tab.count(css(".cautions")) == 0
  tab.type("Usual lag", "30")
  expect tab.texts(css(".cautions p")) == [caution_at("09:07")]
}

test "a list that begins hours late gets that caution alone" {
  tab = open_day("9:00, Mop, demo\n9:10, break\n11:00, Mop, countdown\n11:10, end", "11:05\n11:30")
  expect tab.texts(css(".cautions p")) == [caution_at("11:05")]
}

test "an order that's left out of the chart doesn't make the list begin earlier" {
  tab = open_day(
    "2027-01-08 9:00, Mop, demo\n2027-01-08 9:10, end",
    "2027-01-06 8:00\n2027-01-08 9:30",
  )
  tab.click("Leave out 1 line")
  expect tab.texts(css(".cautions p"))[1..] == [caution_at("09:30")]
}
