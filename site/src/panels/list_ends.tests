// What the panels show of days whose list of orders stops before their callers have, or begins
// after them. The lag is 3 minutes, guessed or set.
import test_tabs { css }
import ../rules/clock { hour, minute }
import ../testing/lists { rush }
import ../testing/page_steps {
  Row, airtime_lines, downloaded, open_at_3m, open_day, row_of, totals,
}

with test_tabs

const fryer_show = "14:00, Fryer, demo\n14:16, Fryer, countdown\n14:20, end"
const mop_show = "9:00, Mop, demo\n9:10, end"
const show_with_testimonial = "9:00, Mop, demo\n9:10, Quilt, testimonial\n9:15, end"

// An order for another product makes a list begin with the show, and adds to no pitch's background.
const pan_caution = "1 order can only be background, as the product is never on air: “Pan”."

// A pan opens the list. Ten a minute come from 14:03, and then this many at twenty a minute
// from 14:19.
fn fryer_orders(closing: Int) -> Text {
  "14:00, Pan\n"
    + rush("Fryer", 160, 5 * hour + 3 * minute, 6)
    + rush("Fryer", closing, 5 * hour + 19 * minute, 3)
}

// A pan opens the list, and twelve a minute come from 9:03:00 to 9:09:55.
fn mop_orders() -> Text { "9:00, Pan\n{rush("Mop", 84, 3 * minute, 5)}" }

fn ends_soon_at(time: Str) -> Text {
  "The last order is at {time}, before some moments' callers had time to order. "
    + "Their airtime isn't all counted, so try a longer export."
}

test "a closing countdown is rated by the airtime whose callers had time to order" {
  tab = open_at_3m(fryer_show, fryer_orders(20))
  (demo, countdown) = (row_of(tab, "demonstration"), row_of(tab, "countdown"))
  expect totals(tab)[0] == "181"
  expect countdown.minutes == "1.1 of 4.0" and countdown.is_rated(17.0, 25.0)
  expect demo.minutes == "15.4 of 16.0" and demo.is_rated(9.5, 11.0)
  expect tab.texts(css("#verdict")) != ["Demonstrations moved viewers most."]
  expect tab.texts(css(".credited text")) == [demo.rate, countdown.rate]
  expect tab.texts(css(".standing b")) == [countdown.rate, demo.rate]
  expect tab.texts(css(".cautions p")) == [pan_caution, ends_soon_at("14:19:57")]
}

test "with the later orders too, all of the countdown counts" {
  tab = open_at_3m(fryer_show, "{fryer_orders(80)}14:40:00, Fryer")
  expect totals(tab) == ["242", "239", "3", "3m"]
  expect row_of(tab, "demonstration") == Row { minutes: "16.0", orders: 163, rate: "10.2" }
  expect row_of(tab, "countdown") == Row { minutes: "4.0", orders: 76, rate: "19.0" }
  expect tab.texts(css(".cautions p")) == [pan_caution]
}

test "a short show's only pitch keeps its orders, and its airtime follows the lag" {
  tab = open_day(mop_show, mop_orders())
  demo = row_of(tab, "demonstration")
  expect demo.orders >= 80 and demo.minutes == "6.5 of 10.0"
  expect airtime_lines(tab, "Demonstration")
    == ["Airtime counted 6m 30s", "Not counted: after the last order 3m 30s"]
  tab.type("Usual lag", "60")
  expect row_of(tab, "demonstration").minutes == "8.8 of 10.0"
}

test "a pitch after the last order isn't rated, and changes nothing before it" {
  tab = open_day(show_with_testimonial, mop_orders())
  demo = row_of(tab, "demonstration")
  expect row_of(tab, "testimonial") == Row { minutes: "0.0 of 5.0", orders: 0, rate: "Not rated" }
  expect demo.orders >= 80 and demo.minutes == "6.5 of 10.0"
  expect tab.texts(css("#verdict")) == ["Too few kinds of moment to compare."]
  expect tab.count(css(".credited")) == 1 and tab.count(css(".sellout")) == 0
  expect downloaded(tab)[2] == "09:10,Quilt,Testimonial,Testimonial,0,5.00,0.00,,"
  expect airtime_lines(tab, "Testimonial")
    == ["Airtime counted 0s", "Not counted: after the last order 5m"]
  expect tab.texts(css(".details .rate")) == ["Not rated The list of orders ends too soon"]
}

test "one late order, wherever it's listed, shows that any product's silence was real" {
  tab = open_day(show_with_testimonial, "9:40:00, Mop\n{mop_orders()}")
  expect totals(tab) == ["86", "84", "2", "3m"]
  expect row_of(tab, "demonstration") == Row { minutes: "10.0", orders: 84, rate: "8.4" }
  expect row_of(tab, "testimonial") == Row { minutes: "5.0", orders: 0, rate: "0.0" }
  expect tab.texts(css(".cautions p")) == [pan_caution]
}

test "callers who'd have found the stock gone anyway aren't taken off again" {
  tab = open_day("{mop_show}\n9:08, Mop, sold out", mop_orders())
  expect totals(tab) == ["85", "60", "25", "3m"]
  expect row_of(tab, "demonstration").minutes == "4.6 of 10.0"
  expect airtime_lines(tab, "Demonstration") == [
    "Airtime counted 4m 37s",
    "Not counted: sold out 2m",
    "Not counted: callers found it gone 3m 23s",
  ]
  expect tab.texts(css(".cautions p")) == [pan_caution]
}

test "a sellout and the list's end can each take a part of one pitch" {
  tab = open_day("{mop_show}\n9:05, Mop, sold out\n9:07, Mop, back in stock", mop_orders())
  demo = row_of(tab, "demonstration")
  expect 55 <= demo.orders <= 60 and demo.minutes == "3.5 of 10.0"
  expect airtime_lines(tab, "Demonstration") == [
    "Airtime counted 3m 29s",
    "Not counted: sold out 2m",
    "Not counted: callers found it gone 1m 39s",
    "Not counted: after the last order 2m 52s",
  ]
}

test "the caution about the list's end follows the lag in use" {
  tab = open_day(mop_show, mop_orders())
  expect tab.texts(css(".cautions p")) == [pan_caution, ends_soon_at("09:09:55")]
  tab.type("Usual lag", "30")
  expect tab.texts(css(".cautions p")) == [pan_caution]
}

test "a list that stops hours early gets that caution alone, as nothing will look weak" {
  tab = open_day("9:00, Mop, demo\n9:10, break\n11:00, Mop, countdown\n11:10, end", "9:05")
  expect tab.texts(css(".cautions p")) == [ends_soon_at("09:05")]
}

test "an order that's left out of the chart doesn't make the list run on" {
  tab = open_day(
    "2027-01-08 9:00, Mop, demo\n2027-01-08 9:10, end",
    "2027-01-08 9:00\n2027-01-08 9:09:55\n2027-01-10 9:40",
  )
  tab.click("Leave out 1 line")
  expect tab.texts(css(".cautions p"))[1..] == [ends_soon_at("09:09:55")]
}

const long_mop_show = "9:00, Mop, demo\n9:20, Mop, countdown\n9:40, end"

// Six orders a minute from 9:23:00, and a last one at 10:00.
fn late_mop_orders() -> Text { "{rush("Mop", 120, 23 * minute, 10)}10:00:00, Mop" }

fn begins_late_at(time: Str) -> Text {
  "The first order is at {time}, after some moments' callers would have ordered. "
    + "Their airtime isn't all counted, so try an earlier export."
}

test "an opening pitch is rated by the airtime whose callers would be on the list" {
  tab = open_at_3m(long_mop_show, late_mop_orders())
  expect downloaded(tab)[1..3].map(line => Text(line.split(',').list()[6])) == ["0.97", "19.50"]
  expect airtime_lines(tab, "Demonstration")
    == ["Airtime counted 58s", "Not counted: before the first order 19m 02s"]
  expect tab.texts(css(".cautions p")) == [begins_late_at("09:23")]
}

test "a pitch whose callers all came before the first order isn't rated, and nothing beats it" {
  tab = open_day(
    "9:00, Mop, demo\n9:05, break\n9:25, Mop, countdown\n9:30, end",
    "{rush("Mop", 50, 23 * minute, 12)}10:00:00, Mop",
  )
  expect row_of(tab, "demonstration") == Row { minutes: "0.0 of 5.0", orders: 0, rate: "Not rated" }
  expect downloaded(tab)[2].split(',').list()[6] == "5.00"
  expect tab.texts(css("#verdict")) == ["Too few kinds of moment to compare."]
  expect totals(tab)[0] == "51" and totals(tab)[1..3].filter_map(it => it.to_int()).sum() == 51
  expect airtime_lines(tab, "Demonstration")
    == ["Airtime counted 0s", "Not counted: before the first order 5m"]
  expect tab.texts(css(".details .rate")) == ["Not rated The list of orders begins too late"]
}

test "one early order, wherever it's listed, shows that any product's silence was real" {
  tab = open_at_3m("8:50, Quilt, talk\n{long_mop_show}", "{late_mop_orders()}\n8:50, Quilt")
  expect row_of(tab, "demonstration").minutes == "20.0" and tab.count(css(".cautions")) == 0
}

// Of the first ten minutes' callers, nearly the lag's mean of 3m 28s find the stock gone.
test "time that a sellout takes anyway isn't put down to the list's start" {
  tab = open_day("9:00, Mop, demo\n9:10, Mop, sold out\n9:20, end", "9:23, Mop\n10:00, Mop")
  expect airtime_lines(tab, "Demonstration") == [
    "Airtime counted 0s",
    "Not counted: sold out 10m",
    "Not counted: callers found it gone 3m 26s",
    "Not counted: before the first order 6m 34s",
  ]
  expect tab.count(css(".cautions")) == 0
}

test "the caution about the list's start follows the lag in use" {
  tab = open_day("9:00, Mop, demo\n9:10, end", "9:07, Mop\n10:00, Mop")
  expect tab.count(css(".cautions")) == 0
  tab.type("Usual lag", "30")
  expect tab.texts(css(".cautions p")) == [begins_late_at("09:07")]
}

test "a list that begins hours late gets that caution alone" {
  tab = open_day("9:00, Mop, demo\n9:10, break\n11:00, Mop, countdown\n11:10, end", "11:05\n11:30")
  expect tab.texts(css(".cautions p")) == [begins_late_at("11:05")]
}

test "an order that's left out of the chart doesn't make the list begin earlier" {
  tab = open_day(
    "2027-01-08 9:00, Mop, demo\n2027-01-08 9:10, end",
    "2027-01-06 8:00\n2027-01-08 9:30",
  )
  tab.click("Leave out 1 line")
  expect tab.texts(css(".cautions p"))[1..] == [begins_late_at("09:30")]
}
