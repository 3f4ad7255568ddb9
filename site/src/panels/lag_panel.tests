import test_tabs { BrowserTab, css, open_tab }
import ../testing/crowded_hour { open_hour, quick_callers, slow_callers, trickle }
import ../testing/lists { rush }
import ../testing/page_steps {
  downloaded, headline_of, lag_evidence, open_day, open_one_rush, totals,
}
import ../testing/small_day { open_small_day }

with test_tabs

test "the panel shows the orders that the estimate rests on" {
  tab = open_small_day()
  expect tab.has_text(
    css(".lag"),
    "Half of the orders prompted by 1 isolated price reveal came within 1m.",
  )

  // 15 orders came in the second half minute, and 16 in the third.
  bars = tab.bounding_boxes(css(".lag rect"))
  expect bars.map(bar => (16.0 * bar.height / bars[1].height).to_fixed(0)) == ["15", "16"]
  expect tab.attribute(css(".lag rect:first-of-type"), "x") == "10"
  expect tab.attribute(css(".lag line"), "x1") == "20"
  tab.click("Which reveals were used?")
  tab.click("09:00 Kettle")
  expect tab.texts(css(".details h2")) == ["Teaser"]
}

test "the callers of two reveals are timed together" {
  tab = open_day(
    "9:00, Mop, price drop\n9:01, ad break\n10:00, Quilt, reveal\n10:01, off air",
    "8:30:00, Lamp\n{rush("Mop", 15, 90, 4)}{rush("Quilt", 16, 62 * minute + 30, 4)}11:00:00, Lamp",
  )
  expect totals(tab)[..3] == ["33", "31", "2"]
  expect lag_evidence(tab) == [
    "Half of the orders prompted by 2 isolated price reveals came within 2m.",
    "Allowing for luck, its range is 1m 40s to 2m 20s.",
  ]
}

test "the slider has the verdict beside it" {
  tab = open_small_day()
  tab.type("Usual lag", "70")
  expect tab.is_visible("With this lag, over the whole day: Countdowns moved viewers most.")
}

test "a lag that's only a guess says so, and why" {
  tab = open_day("9:00, Mop, price\n9:01, Mop, demo\n9:10, end", rush("Mop", 50, 120, 5))
  expect tab.is_visible("usual lag, guessed") and totals(tab)[3] == "3m"
  expect statuses(tab) == ["Too near another pitch for this product"]
}

fn statuses(tab: BrowserTab) -> List<Text> {
  tab.click("Which reveals were used?")
  tab.texts(css(".lag li small"))
}

test "a reveal is used only if the list covers it, and the 15 minutes after it" {
  set_time_limit(120s)
  (first, last, status, usual, origin) = each(
    ("9:00:00", "9:15:59", "Isolated", "1m", "measured"),
    ("9:00:01", "9:15:59", "The list of orders doesn't cover it", "3m", "guessed"),
    ("9:00:00", "9:15:58", "The list of orders doesn't cover it", "3m", "guessed"),
  )
  orders = "{first}, Quilt\n{rush("Mop", 31, 75, 1)}{last}, Quilt"
  tab = open_day("9:00, Mop, price reveal\n9:01, end", orders)
  expect statuses(tab) == [status]
  expect totals(tab)[3] == usual and tab.is_visible("usual lag, {origin}")
}

// The trickle begins at 8:40, long after the show does.
test "a flat trickle in a short list isn't taken for a rush" {
  tab = open_day(
    "7:00, Quilt, demo\n9:00, Mop, price reveal\n9:01, Quilt, demo\n12:00, end",
    rush("Mop", 120, -20 * 60, 20),
  )
  expect statuses(tab) == ["Isolated"] and totals(tab)[3] == "3m"
  expect tab.is_visible(
    "Too few orders followed 1 isolated price reveal, so the estimate is only a guess of 3m."
  )
}

// Nobody takes over five times the usual lag, so at 15 seconds these orders are all too late.
test "another lag credits the orders again, until it's undone or another day is opened" {
  set_time_limit(120s)
  tab = open_day(
    "9:00, Mop, countdown\n9:01, break\n11:00, Pan, talk\n11:05, end",
    "9:00, Pan\n{rush("Mop", 20, 180, 3)}",
  )
  expect totals(tab) == ["21", "20", "1", "3m"]
  tab.type("Usual lag", "15")
  expect totals(tab) == ["21", "0", "21", "15s"] and tab.is_visible("usual lag, set by you")
  tab.click("Go back to the estimate")
  expect totals(tab) == ["21", "20", "1", "3m"]
  tab.type("Usual lag", "15")
  tab.click("Saturday at home")
  expect totals(tab)[3] == "2m 47s" and tab.is_visible("usual lag, measured")
}

test "each sample shows its range, and opens on a winner" {
  tab = open_tab("/")
  expect lag_evidence(tab)[1] == "Allowing for luck, its range is 2m 31s to 3m 02s."
  expect headline_of(tab) == ["Countdowns moved viewers most."]
  tab.click("Late-night jewelry")
  expect lag_evidence(tab)[1] == "Allowing for luck, its range is 4m 16s to 5m 01s."
  expect headline_of(tab) == ["Testimonials moved viewers most."]
}

test "quick callers get a fitted lag, and their countdowns win" {
  set_time_limit(120s)
  tab = open_hour(quick_callers())
  expect totals(tab)[0] == "776" and totals(tab)[3] == "56s" and tab.is_visible("usual lag, fitted")
  expect headline_of(tab) == ["Countdowns moved viewers most."]
  expect lag_evidence(tab) == [
    "No price reveal is isolated, so the reveals couldn't measure it.",
    "A lag of 56s best explains the day's orders, and its range is 41s to 1m 13s.",
  ]
  tab.click("Which reveals were used?")
  expect tab.count(css(".lag li")) == 3
  tab.type("Usual lag", "180")
  expect headline_of(tab) == ["Demonstrations moved viewers most."]
}

test "slow callers get a fitted lag, and their countdowns don't win" {
  set_time_limit(120s)
  tab = open_hour(slow_callers())
  expect totals(tab)[3] == "4m 25s" and tab.is_visible("usual lag, fitted")
  expect headline_of(tab) != ["Countdowns moved viewers most."]
  tab.type("Usual lag", "180")
  expect headline_of(tab) == ["Countdowns moved viewers most."]
}

// The picture is 300 wide, from 15 seconds to 60 times that.
fn lag_at(x: Str) -> Text { (15.0 * F64(60).pow(number(x) / 300.0)).to_fixed(0) }

fn number(text: Str) -> F64 { text.to_float() else panic("it's a number") }

fn drawn(tab: BrowserTab, shape: Str, name: Str) -> Text {
  tab.attribute(css(".lag {shape}"), name) else panic("it's drawn")
}

test "the picture peaks at the fitted lag, and marks its range and the lag in use" {
  set_time_limit(120s)
  tab = open_hour(quick_callers())
  left = drawn(tab, ".range", "x")
  expect lag_at(left) == "41"
  expect lag_at("{number(left) + number(drawn(tab, ".range", "width"))}") == "73"
  expect lag_at(drawn(tab, "line", "x1")) == "56"

  // The picture is 110 high, and the lags of the range reach its upper half.
  points = drawn(tab, "polyline", "points")
    .split(' ')
    .list()
    .map(point => { (lag_at(point.cut(',').0), number(point.cut(',').1 else "")) })

  high = points.filter(it => it.1 <= 55.0)
  expect points[0].0 == "15" and points[points.size - 1].0 == "900"
  expect high[0].0 == "41" and high[high.size - 1].0 == "73" and high.has(("56", 0.0))
  tab.type("Usual lag", "300")
  expect lag_at(drawn(tab, "line", "x1")) == "300" and drawn(tab, ".range", "x") == left
}

fn figures(tab: BrowserTab) -> List<Text> {
  totals(tab) + tab.texts(css(".standing, .cautions p, .credited text, .moments td"))
}

// The list is cut short, so the airtime and the cautions depend on the lag too.
test "the figures and the download are those of the fitted lag, wherever she looks" {
  set_time_limit(120s)
  tab = open_hour(slow_callers().filter(it => 550 * minute <= it.time < 600 * minute))
  (fitted, usual) = (figures(tab), tab.value("Usual lag"))
  _ = downloaded(tab)
  tab.type("Usual lag", "60")
  expect figures(tab) != fitted
  tab.type("Usual lag", usual)
  _ = downloaded(tab)
  expect figures(tab) == fitted and tab.downloads()[1].text() == tab.downloads()[0].text()
  tab.click("Go back to the estimate")
  tab.click("Zoom in")
  tab.type("Product to show", "Quilt")
  expect totals(tab) == fitted[..4] and tab.is_visible("usual lag, fitted")
}

test "an even trickle gets the guess, as any lag would do" {
  set_time_limit(120s)
  tab = open_hour(trickle())
  expect tab.count(css(".lag svg")) == 0
  expect totals(tab)[3] == "3m" and tab.is_visible("usual lag, guessed")
  expect lag_evidence(tab) == [
    "No price reveal is isolated, so the estimate is only a guess of 3m.",
    "The reveals couldn't measure it, and the orders fit quick and slow callers alike. "
      + "Its range is 1m to 7m.",
  ]
}

test "a day with under 100 orders gets the guess, and is rated as it was" {
  tab = open_one_rush()
  expect totals(tab)[3] == "3m" and tab.is_visible("usual lag, guessed")
  expect lag_evidence(tab)[1]
    == "The reveals couldn't measure it, and there are too few orders to fit it to the day. "
      + "Its range is 1m to 7m."
  expect tab.texts(css(".standing .figures span")) == ["Demonstrations", "Countdowns"]
  expect tab.texts(css(".standing b")) == ["22.5", "0.0"]
}
