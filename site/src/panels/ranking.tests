import test_tabs { css }
import ../rules/clock { minute }
import ../testing/crowded_hour { open_hour }
import ../testing/lists { rush }
import ../testing/mop_and_quilt { countdown_orders }
import ../testing/page_steps { headline_of, lag_evidence, open_day, open_one_rush, totals }
import ../testing/small_day { open_small_day }

with test_tabs

test "each kind is rated by its pooled airtime, without the sold-out minutes" {
  tab = open_small_day()
  expect tab.texts(css("#verdict")) == ["Countdowns moved viewers most."]
  expect tab.texts(css(".standing")) == [
    "Countdowns 60 in 2.0 min 30.0 ±9.7",
    "Demonstrations 60 in 5.0 min 12.0 ±3.9",
    "Testimonials 30 in 6.0 min 5.0 ±2.3",
    "Price reveals 31 in 1.0 min 31.0 ±13.9",
  ]
  bars = tab.bounding_boxes(css(".standing .bar"))
  expect bars.map(bar => (30.0 * bar.width / bars[0].width).to_fixed(0)) == ["30", "12", "5", "31"]
  dots = tab.bounding_boxes(css(".kind-demonstration .dot")).map(dot => dot.x + dot.width / 2.0)
  expect dots.map(x => (30.0 * (x - bars[0].x) / bars[0].width).to_fixed(0)) == ["10", "20"]
}

test "the comparison follows the zoom" {
  tab = open_small_day()
  tab.click("Zoom in")
  tab.click("Zoom in")
  expect tab.texts(css(".standing b")) == ["10.0", "5.0"]
  expect tab.texts(css("#verdict")) == ["Demonstrations moved viewers most."]
}

test "one product can be looked at alone, until another day is opened" {
  tab = open_small_day()
  tab.type("Product to show", "Quilt")
  expect tab.texts(css(".standing b")) == ["30.0", "5.0", "Not rated"]
  expect tab.count(css(".credited")) == 2 and tab.count(css(".received.kind-demonstration")) == 0
  tab.click("Saturday at home")
  expect tab.value("Product to show") == ""
}

const depends: List<Text> = [
  "The winner depends on the lag.",
  "Countdowns lead at 1m, and demonstrations at 7m.",
]

test "no winner is named that depends on the guess, until she sets the lag" {
  tab = open_one_rush()
  expect headline_of(tab) == depends
  tab.type("Usual lag", "60")
  expect headline_of(tab) == ["Countdowns moved viewers most."]
  tab.type("Usual lag", "180")
  expect headline_of(tab) == ["Demonstrations moved viewers most."]
  tab.click("Go back to the estimate")
  expect headline_of(tab) == depends
}

test "a winner that's first at both ends of the guess's range is named" {
  tab = open_day(mop_and_quilt.show, countdown_orders(["Mop"], ["Quilt"]))
  expect totals(tab)[3] == "3m" and tab.is_visible("usual lag, guessed")
  expect tab.texts(css(".standing b")) == ["20.0", "2.5"]
  expect headline_of(tab) == ["Countdowns moved viewers most."]
}

// The quilt's testimonial wins at any lag, and only the mop's winner is in doubt.
test "the ends are judged by the moments in view, and by the product that's chosen" {
  tab = open_day(
    "9:00, Mop, demo\n9:04, Mop, countdown\n9:08, break\n10:40, Quilt, testimonial\n10:40:20, end",
    "8:30:00, Mop\n{rush("Mop", 60, 5 * minute, 1)}{rush("Quilt", 35, 103 * minute, 3)}12:00:00, Mop",
  )
  expect headline_of(tab) == depends
  tab.click("Whole day")
  expect headline_of(tab) == ["Testimonials moved viewers most."]
  tab.type("Product to show", "Mop")
  expect headline_of(tab) == depends
}

test "a fitted lag's winner is judged at the ends of its own range" {
  set_time_limit(120s)
  tab = open_hour(crowded_hour.callers(5, 3, 5 * minute))
  expect lag_evidence(tab)[1].ends_with("its range is 3m 48s to 6m 16s.")
  expect headline_of(tab) == [
    "The winner depends on the lag.",
    "Countdowns lead at 3m 48s, and demonstrations at 6m 16s.",
  ]
}

// The kettle's 25 callers come every 15 seconds from the reveal's middle. Luck is 4.75 callers, so
// the lag is the 13th's, and its range runs from the 8th to the 18th.
test "no winner is named that depends on a measured lag, until she sets it" {
  set_time_limit(120s)
  tab = open_day(
    "9:00, Mop, demo\n9:04, Mop, countdown\n9:08, Kettle, price reveal\n9:09, end",
    "8:30, Mop\n{rush("Mop", 90, 5 * minute + 15, 1)}{rush("Kettle", 25, 510, 15)}11:00, Mop",
  )
  expect lag_evidence(tab) == [
    "Half of the orders prompted by 1 isolated price reveal came within 3m.",
    "Allowing for luck, its range is 1m 45s to 4m 15s.",
  ]
  expect headline_of(tab) == [
    "The winner depends on the lag.",
    "Countdowns lead at 1m 45s, and demonstrations at 4m 15s.",
  ]
  tab.type("Usual lag", "181")
  expect headline_of(tab) == ["Demonstrations moved viewers most."]
}

test "one doubtful order doesn't hide a clear winner" {
  set_time_limit(120s)
  rushes = rush("Mop", 24, 2 * minute, 15)
    + rush("Mop", 4, 8 * minute, 60)
    + rush("Mop", 150, 12 * minute, 2)
  tab = open_day(
    "9:00, Mop, demo\n9:06, Mop, testimonial\n9:10, Mop, countdown\n9:15, end",
    "8:30:00, Mop\n{rushes}11:00:00, Mop",
  )
  expect totals(tab)[..3] == ["180", "178", "2"]
  expect tab.texts(css(".standing b")) == ["30.0", "4.5", "0.3"]
  margins = tab.texts(css(".standing b + small")).filter_map(it => it.strip_prefix("±")?.to_float())
  expect margins[0] == 6.1 and margins[2] < 15.0
  expect tab.texts(css("#verdict")) == ["Countdowns moved viewers most."]
}
