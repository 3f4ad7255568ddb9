import test_tabs { BrowserTab, css }
import ../testing/lists { rush }
import ../testing/page_steps { lag_evidence, open_day, totals }
import ../testing/small_day { open_small_day }

with test_tabs

test "the panel shows the orders that the estimate rests on" {
  tab = open_small_day()
  expect tab.has_text(
    css(".lag"),
    "Half of the orders prompted by 1 isolated price reveal came within 1m.",
  )

  // 15 orders came in the second half minute, and 16 in the third.
  bars = tab.bounding_boxes(css(".lag rect"))
  expect bars.map(bar => (16.0 * bar.height / bars[1].height).to_fixed(0)) == ["15", "16"]
  expect tab.attribute(css(".lag rect:first-of-type"), "x") == "10"
  expect tab.attribute(css(".lag line"), "x1") == "20"
  tab.click("Which reveals were used?")
  tab.click("09:00 Kettle")
  expect tab.texts(css(".details h2")) == ["Teaser"]
}

test "the callers of two reveals are timed together" {
  tab = open_day(
    "9:00, Mop, price drop\n9:01, ad break\n10:00, Quilt, reveal\n10:01, off air",
    "8:30:00, Lamp\n{rush("Mop", 15, 90, 4)}{rush("Quilt", 16, 62 * minute + 30, 4)}11:00:00, Lamp",
  )
  expect totals(tab)[..3] == ["33", "31", "2"]
  expect lag_evidence(tab) == [
    "Half of the orders prompted by 2 isolated price reveals came within 2m.",
    "Allowing for luck, its range is 1m 40s to 2m 20s.",
  ]
}

test "the slider has the verdict beside it" {
  tab = open_small_day()
  tab.type("Usual lag", "70")
  expect tab.is_visible("With this lag, over the whole day: Countdowns moved viewers most.")
}

test "a lag that's only a guess says so, and why" {
  tab = open_day("9:00, Mop, price\n9:01, Mop, demo\n9:10, end", rush("Mop", 50, 120, 5))
  expect tab.is_visible("usual lag, guessed") and totals(tab)[3] == "3m"
  expect statuses(tab) == ["Too near another pitch for this product"]
}

fn statuses(tab: BrowserTab) -> List<Text> {
  tab.click("Which reveals were used?")
  tab.texts(css(".lag li small"))
}

test "a reveal is used only if the list covers it, and the 15 minutes after it" {
  set_time_limit(120s)
  (first, last, status, usual, origin) = each(
    ("9:00:00", "9:15:59", "Isolated", "1m", "measured"),
    ("9:00:01", "9:15:59", "The list of orders doesn't cover it", "3m", "guessed"),
    ("9:00:00", "9:15:58", "The list of orders doesn't cover it", "3m", "guessed"),
  )
  orders = "{first}, Quilt\n{rush("Mop", 31, 75, 1)}{last}, Quilt"
  tab = open_day("9:00, Mop, price reveal\n9:01, end", orders)
  expect statuses(tab) == [status]
  expect totals(tab)[3] == usual and tab.is_visible("usual lag, {origin}")
}

// The trickle begins at 8:40, long after the show does.
test "a flat trickle in a short list isn't taken for a rush" {
  tab = open_day(
    "7:00, Quilt, demo\n9:00, Mop, price reveal\n9:01, Quilt, demo\n12:00, end",
    rush("Mop", 120, -20 * 60, 20),
  )
  expect statuses(tab) == ["Isolated"] and totals(tab)[3] == "3m"
  expect tab.is_visible(
    "Too few orders followed 1 isolated price reveal, so the estimate is only a guess of 3m."
  )
}

// Nobody takes over five times the usual lag, so at 15 seconds these orders are all too late.
test "another lag credits the orders again, until it's undone or another day is opened" {
  tab = open_day(
    "9:00, Mop, countdown\n9:01, break\n11:00, Pan, talk\n11:05, end",
    "9:00, Pan\n{rush("Mop", 20, 180, 3)}",
  )
  expect totals(tab) == ["21", "20", "1", "3m"]
  tab.type("Usual lag", "15")
  expect totals(tab) == ["21", "0", "21", "15s"] and tab.is_visible("usual lag, set by you")
  tab.click("Go back to the estimate")
  expect totals(tab) == ["21", "20", "1", "3m"]
  tab.type("Usual lag", "15")
  tab.click("Saturday at home")
  expect totals(tab)[3] == "2m 47s" and tab.is_visible("usual lag, measured")
}
