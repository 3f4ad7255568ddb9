// Days whose orders stop before their callers have. The lag is 3 minutes, guessed or set.
import test_tabs { css }
import ./rules/clock { hour, minute }
import ./testing/lists { rush }
import ./testing/page_steps { Row, airtime_lines, downloaded, open_at_3m, open_day, row_of, totals }

with test_tabs

const fryer_show = "14:00, Fryer, demo\n14:16, Fryer, countdown\n14:20, end"
const mop_show = "9:00, Mop, demo\n9:10, end"
const mop_and_quilt_show = "9:00, Mop, demo\n9:10, Quilt, testimonial\n9:15, end"

// An order for another product makes a list begin with the show, and adds to no pitch's background.
const pan_caution = "1 order can only be background, as the product is never on air: “Pan”."

// A pan opens the list. Ten a minute come from 14:03, and then this many at twenty a minute
// from 14:19.
fn fryer_orders(closing: Int) -> Text {
  "14:00, Pan\n"
    + rush("Fryer", 160, 5 * hour + 3 * minute, 6)
    + rush("Fryer", closing, 5 * hour + 19 * minute, 3)
}

// A pan opens the list, and twelve a minute come from 9:03:00 to 9:09:55.
fn mop_orders() -> Text { "9:00, Pan\n{rush("Mop", 84, 3 * minute, 5)}" }

fn caution_at(time: Str) -> Text {
  "The last order is at {time}, before some moments' callers had time to order. "
    + "Their airtime isn't all counted, so try a longer export."
}

test "a closing countdown is rated by the airtime whose callers had time to order" {
  tab = open_at_3m(fryer_show, fryer_orders(20))
  (demo, countdown) = (row_of(tab, "demonstration"), row_of(tab, "countdown"))
  expect totals(tab)[0] == "181"
  expect countdown.minutes == "1.1 of 4.0" and countdown.is_rated(17.0, 25.0)
  expect demo.minutes == "15.4 of 16.0" and demo.is_rated(9.5, 11.0)
  expect tab.texts(css("#verdict")) != ["Demonstrations moved viewers most."]
  expect tab.texts(css(".credited text")) == [demo.rate, countdown.rate]
  expect tab.texts(css(".standing b")) == [countdown.rate, demo.rate]
  expect tab.texts(css(".cautions p")) == [pan_caution, caution_at("14:19:57")]
}

test "with the later orders too, all of the countdown counts" {
  tab = open_at_3m(fryer_show, "{fryer_orders(80)}14:40:00, Fryer")
  expect totals(tab) == ["242", "239", "3", "3m"]
  expect row_of(tab, "demonstration") == Row { minutes: "16.0", orders: 163, rate: "10.2" }
  expect row_of(tab, "countdown") == Row { minutes: "4.0", orders: 76, rate: "19.0" }
  expect tab.texts(css(".cautions p")) == [pan_caution]
}

test "a short show's only pitch keeps its orders, and its airtime follows the lag" {
  tab = open_day(mop_show, mop_orders())
  demo = row_of(tab, "demonstration")
  expect demo.orders >= 80 and demo.minutes == "6.5 of 10.0"
  expect airtime_lines(tab, "Demonstration")
    == ["Airtime counted 6m 30s", "Not counted: after the last order 3m 30s"]
  tab.type("Usual lag", "60")
  expect row_of(tab, "demonstration").minutes == "8.8 of 10.0"
}

test "a pitch after the last order isn't rated, and changes nothing before it" {
  tab = open_day(mop_and_quilt_show, mop_orders())
  demo = row_of(tab, "demonstration")
  expect row_of(tab, "testimonial") == Row { minutes: "0.0 of 5.0", orders: 0, rate: "Not rated" }
  expect demo.orders >= 80 and demo.minutes == "6.5 of 10.0"
  expect tab.texts(css("#verdict")) == ["Too few kinds of moment to compare."]
  expect tab.count(css(".credited")) == 1 and tab.count(css(".sellout")) == 0
  expect downloaded(tab)[2] == "09:10,Quilt,Testimonial,Testimonial,0,5.00,0.00,,"
  expect airtime_lines(tab, "Testimonial")
    == ["Airtime counted 0s", "Not counted: after the last order 5m"]
  expect tab.texts(css(".details .rate")) == ["Not rated The list of orders ends too soon"]
}

test "one late order, wherever it's listed, shows that any product's silence was real" {
  tab = open_day(mop_and_quilt_show, "9:40:00, Mop\n{mop_orders()}")
  expect totals(tab) == ["86", "84", "2", "3m"]
  expect row_of(tab, "demonstration") == Row { minutes: "10.0", orders: 84, rate: "8.4" }
  expect row_of(tab, "testimonial") == Row { minutes: "5.0", orders: 0, rate: "0.0" }
  expect tab.texts(css(".cautions p")) == [pan_caution]
}

test "callers who'd have found the stock gone anyway aren't taken off again" {
  tab = open_day("{mop_show}\n9:08, Mop, sold out", mop_orders())
  expect totals(tab) == ["85", "60", "25", "3m"]
  expect row_of(tab, "demonstration").minutes == "4.6 of 10.0"
  expect airtime_lines(tab, "Demonstration") == [
    "Airtime counted 4m 37s",
    "Not counted: sold out 2m",
    "Not counted: callers found it gone 3m 23s",
  ]
  expect tab.texts(css(".cautions p")) == [pan_caution]
}

test "a sellout and the list's end can each take a part of one pitch" {
  tab = open_day("{mop_show}\n9:05, Mop, sold out\n9:07, Mop, back in stock", mop_orders())
  demo = row_of(tab, "demonstration")
  expect 55 <= demo.orders <= 60 and demo.minutes == "3.5 of 10.0"
  expect airtime_lines(tab, "Demonstration") == [
    "Airtime counted 3m 29s",
    "Not counted: sold out 2m",
    "Not counted: callers found it gone 1m 39s",
    "Not counted: after the last order 2m 52s",
  ]
}

test "the caution follows the lag in use" {
  tab = open_day(mop_show, mop_orders())
  expect tab.texts(css(".cautions p")) == [pan_caution, caution_at("09:09:55")]
  tab.type("Usual lag", "30")
  expect tab.texts(css(".cautions p")) == [pan_caution]
}

test "a list that stops hours early gets that caution alone, as nothing will look weak" {
  tab = open_day("9:00, Mop, demo\n9:10, break\n11:00, Mop, countdown\n11:10, end", "9:05")
  expect tab.texts(css(".cautions p")) == [caution_at("09:05")]
}

test "an order that's left out of the chart doesn't make the list run on" {
  tab = open_day(
    "2027-01-08 9:00, Mop, demo\n2027-01-08 9:10, end",
    "2027-01-08 9:00\n2027-01-08 9:09:55\n2027-01-10 9:40",
  )
  tab.click("Leave out 1 line")
  expect tab.texts(css(".cautions p"))[1..] == [caution_at("09:09:55")]
}
