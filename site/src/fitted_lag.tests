// Days whose reveals can't measure the lag.
import test_tabs { BrowserTab, css }
import ./rules/clock { minute }
import ./testing/crowded_hour { quick_callers, slow_callers, trickle }
import ./testing/lists { Line, rush }
import ./testing/mop_and_quilt { countdown_orders }
import ./testing/page_steps { downloaded, headline_of, lag_evidence, open_day, totals }

with test_tabs

fn open_hour(lines: [Line]) -> BrowserTab {
  open_day(crowded_hour.moments(), crowded_hour.orders(lines))
}

// Ninety orders come from 9:05, a minute into the countdown.
fn open_one_rush() -> BrowserTab {
  open_day(
    "9:00, Mop, demo\n9:04, Mop, countdown\n9:08, end",
    "8:30:00, Mop\n{rush("Mop", 90, 5 * minute, 1)}11:00:00, Mop",
  )
}

test "quick callers get a fitted lag, and their countdowns win" {
  set_time_limit(120s)
  tab = open_hour(quick_callers())
  expect totals(tab)[0] == "776" and totals(tab)[3] == "56s" and tab.is_visible("usual lag, fitted")
  expect headline_of(tab) == ["Countdowns moved viewers most."]
  expect lag_evidence(tab) == [
    "No price reveal is isolated, so the reveals couldn't measure it.",
    "A lag of 56s best explains the day's orders, and its range is 41s to 1m 13s.",
  ]
  tab.click("Which reveals were used?")
  expect tab.count(css(".lag li")) == 3
  tab.type("Usual lag", "180")
  expect headline_of(tab) == ["Demonstrations moved viewers most."]
}

test "slow callers get a fitted lag, and their countdowns don't win" {
  set_time_limit(120s)
  tab = open_hour(slow_callers())
  expect totals(tab)[3] == "4m 25s" and tab.is_visible("usual lag, fitted")
  expect headline_of(tab) != ["Countdowns moved viewers most."]
  tab.type("Usual lag", "180")
  expect headline_of(tab) == ["Countdowns moved viewers most."]
}

// The picture is 300 wide, from 15 seconds to 60 times that.
fn lag_at(x: Str) -> Text { (15.0 * F64(60).pow(number(x) / 300.0)).to_fixed(0) }

fn number(text: Str) -> F64 { text.to_float() else panic("it's a number") }

fn drawn(tab: BrowserTab, shape: Str, name: Str) -> Text {
  tab.attribute(css(".lag {shape}"), name) else panic("it's drawn")
}

test "the picture peaks at the fitted lag, and marks its range and the lag in use" {
  set_time_limit(120s)
  tab = open_hour(quick_callers())
  left = drawn(tab, ".range", "x")
  expect lag_at(left) == "41"
  expect lag_at("{number(left) + number(drawn(tab, ".range", "width"))}") == "73"
  expect lag_at(drawn(tab, "line", "x1")) == "56"

  // The picture is 110 high, and the lags of the range reach its upper half.
  points = drawn(tab, "polyline", "points")
    .split(' ')
    .list()
    .map(point => { (lag_at(point.cut(',').0), number(point.cut(',').1 else "")) })

  high = points.filter(it => it.1 <= 55.0)
  expect points[0].0 == "15" and points[points.size - 1].0 == "900"
  expect high[0].0 == "41" and high[high.size - 1].0 == "73" and high.has(("56", 0.0))
  tab.type("Usual lag", "300")
  expect lag_at(drawn(tab, "line", "x1")) == "300" and drawn(tab, ".range", "x") == left
}

fn figures(tab: BrowserTab) -> List<Text> {
  totals(tab) + tab.texts(css(".standing, .cautions p, .credited text, .moments td"))
}

// The list is cut short, so the airtime and the cautions depend on the lag too.
test "the figures and the download are those of the fitted lag, wherever she looks" {
  set_time_limit(120s)
  tab = open_hour(slow_callers().filter(it => 550 * minute <= it.time < 600 * minute))
  (fitted, usual) = (figures(tab), tab.value("Usual lag"))
  _ = downloaded(tab)
  tab.type("Usual lag", "60")
  expect figures(tab) != fitted
  tab.type("Usual lag", usual)
  _ = downloaded(tab)
  expect figures(tab) == fitted and tab.downloads()[1].text() == tab.downloads()[0].text()
  tab.click("Go back to the estimate")
  tab.click("Zoom in")
  tab.type("Product to show", "Quilt")
  expect totals(tab) == fitted[..4] and tab.is_visible("usual lag, fitted")
}

test "an even trickle gets the guess, as any lag would do" {
  set_time_limit(120s)
  tab = open_hour(trickle())
  expect tab.count(css(".lag svg")) == 0
  expect totals(tab)[3] == "3m" and tab.is_visible("usual lag, guessed")
  expect lag_evidence(tab) == [
    "No price reveal is isolated, so the estimate is only a guess of 3m.",
    "The reveals couldn't measure it, and the orders fit quick and slow callers alike. "
      + "Its range is 1m to 7m.",
  ]
}

test "a day with under 100 orders gets the guess, and is rated as it was" {
  tab = open_one_rush()
  expect totals(tab)[3] == "3m" and tab.is_visible("usual lag, guessed")
  expect lag_evidence(tab)[1]
    == "The reveals couldn't measure it, and there are too few orders to fit it to the day. "
      + "Its range is 1m to 7m."
  expect tab.texts(css(".standing .figures span")) == ["Demonstrations", "Countdowns"]
  expect tab.texts(css(".standing b")) == ["22.5", "0.0"]
}

const depends: List<Text> = [
  "The winner depends on the lag.",
  "Countdowns lead at 1m, and demonstrations at 7m.",
]

test "no winner is named that depends on the guess, until she sets the lag" {
  tab = open_one_rush()
  expect headline_of(tab) == depends
  tab.type("Usual lag", "60")
  expect headline_of(tab) == ["Countdowns moved viewers most."]
  tab.type("Usual lag", "180")
  expect headline_of(tab) == ["Demonstrations moved viewers most."]
  tab.click("Go back to the estimate")
  expect headline_of(tab) == depends
}

test "a winner that's first at both ends of the guess's range is named" {
  tab = open_day(mop_and_quilt.show, countdown_orders(["Mop"], ["Quilt"]))
  expect totals(tab)[3] == "3m" and tab.is_visible("usual lag, guessed")
  expect tab.texts(css(".standing b")) == ["20.0", "2.5"]
  expect headline_of(tab) == ["Countdowns moved viewers most."]
}

// The quilt's testimonial wins at any lag, and only the mop's winner is in doubt.
test "the ends are judged by the moments in view, and by the product that's chosen" {
  tab = open_day(
    "9:00, Mop, demo\n9:04, Mop, countdown\n9:08, break\n10:40, Quilt, testimonial\n10:40:20, end",
    "8:30:00, Mop\n{rush("Mop", 60, 5 * minute, 1)}{rush("Quilt", 35, 103 * minute, 3)}12:00:00, Mop",
  )
  expect headline_of(tab) == depends
  tab.click("Whole day")
  expect headline_of(tab) == ["Testimonials moved viewers most."]
  tab.type("Product to show", "Mop")
  expect headline_of(tab) == depends
}

test "a fitted lag's winner is judged at the ends of its own range" {
  set_time_limit(120s)
  tab = open_hour(crowded_hour.callers(5, 3, 5 * minute))
  expect lag_evidence(tab)[1].ends_with("its range is 3m 48s to 6m 16s.")
  expect headline_of(tab) == [
    "The winner depends on the lag.",
    "Countdowns lead at 3m 48s, and demonstrations at 6m 16s.",
  ]
}
