// Days whose reveals can't measure the lag.
import test_tabs { BrowserTab, css }
import ./driving { downloaded, open_day, rush, totals }
import ./rules/clock { minute }
import ./the_hour { Line, quick_callers, slow_callers, trickle }

with test_tabs

fn open_hour(lines: [Line]) -> BrowserTab { open_day(the_hour.moments(), the_hour.orders(lines)) }

fn headline(tab: BrowserTab) -> List<Text> { tab.texts(css("#verdict, .ends")) }

fn evidence(tab: BrowserTab) -> List<Text> { tab.texts(css(".lag hgroup p")) }

// Ninety orders come from 9:05, a minute into the countdown.
fn open_one_rush() -> BrowserTab {
  open_day(
    "9:00, Mop, demo\n9:04, Mop, countdown\n9:08, end",
    "8:30:00, Mop\n{rush("Mop", 90, 5 * minute, 1)}11:00:00, Mop",
  )
}

test "quick callers get a fitted lag, and their countdowns win" {
  set_time_limit(120s)
  tab = open_hour(quick_callers())
  expect totals(tab)[0] == "776" and totals(tab)[3] == "56s" and tab.is_visible("usual lag, fitted")
  expect headline(tab) == ["Countdowns moved viewers most."]
  expect evidence(tab) == [
    "No price reveal is isolated, so the reveals couldn't measure it.",
    "A lag of 56s best explains the day's orders, and its range is 41s to 1m 13s.",
  ]
  tab.click("Which reveals were used?")
  expect tab.count(css(".lag li")) == 3
  tab.type("Usual lag", "180")
  expect headline(tab) == ["Demonstrations moved viewers most."]
}

test "slow callers get a fitted lag, and their countdowns don't win" {
  set_time_limit(120s)
  tab = open_hour(slow_callers())
  expect totals(tab)[3] == "4m 25s" and tab.is_visible("usual lag, fitted")
  expect headline(tab) != ["Countdowns moved viewers most."]
  tab.type("Usual lag", "180")
  expect headline(tab) == ["Countdowns moved viewers most."]
}

fn figures(tab: BrowserTab) -> List<Text> {
  totals(tab) + tab.texts(css(".standing, .cautions p, .credited text, .moments td"))
}

// The list is cut short, so the airtime and the cautions depend on the lag too.
test "the figures and the download are those of the fitted lag, wherever she looks" {
  set_time_limit(120s)
  tab = open_hour(slow_callers().filter(it => 550 * minute <= it.time < 600 * minute))
  (fitted, usual) = (figures(tab), tab.value("Usual lag"))
  _ = downloaded(tab)
  tab.type("Usual lag", "60")
  expect figures(tab) != fitted
  tab.type("Usual lag", usual)
  _ = downloaded(tab)
  expect figures(tab) == fitted and tab.downloads()[1].text() == tab.downloads()[0].text()
  tab.click("Go back to the estimate")
  tab.click("Zoom in")
  tab.type("Product to show", "Quilt")
  expect totals(tab) == fitted[..4] and tab.is_visible("usual lag, fitted")
}

test "an even trickle gets the guess, as any lag would do" {
  set_time_limit(120s)
  tab = open_hour(trickle())
  expect totals(tab)[3] == "3m" and tab.is_visible("usual lag, guessed")
  expect evidence(tab) == [
    "No price reveal is isolated, so the estimate is only a guess of 3m.",
    "The reveals couldn't measure it, and the orders fit quick and slow callers alike. "
      + "Its range is 1m to 7m.",
  ]
}

test "a day with under 100 orders gets the guess, and is rated as it was" {
  tab = open_one_rush()
  expect totals(tab)[3] == "3m" and tab.is_visible("usual lag, guessed")
  expect evidence(tab)[1]
    == "The reveals couldn't measure it, and there are too few orders to fit it to the day. "
      + "Its range is 1m to 7m."
  expect tab.texts(css(".standing .figures span")) == ["Demonstrations", "Countdowns"]
  expect tab.texts(css(".standing b")) == ["22.5", "0.0"]
}

const depends: List<Text> = [
  "The winner depends on the lag.",
  "Countdowns lead at 1m, and demonstrations at 7m.",
]

test "no winner is named that depends on the guess, until she sets the lag" {
  tab = open_one_rush()
  expect headline(tab) == depends
  tab.type("Usual lag", "60")
  expect headline(tab) == ["Countdowns moved viewers most."]
  tab.type("Usual lag", "180")
  expect headline(tab) == ["Demonstrations moved viewers most."]
  tab.click("Go back to the estimate")
  expect headline(tab) == depends
}

test "a winner that's first at both ends of the guess's range is named" {
  tab = open_day(
    "9:00, Mop, demo\n9:04, Quilt, countdown\n9:08, end",
    "8:30:00, Mop\n{rush("Mop", 10, 3 * minute, 24)}{rush("Quilt", 80, 7 * minute, 3)}11:00:00, Mop",
  )
  expect totals(tab)[3] == "3m" and tab.is_visible("usual lag, guessed")
  expect tab.texts(css(".standing b")) == ["20.0", "2.5"]
  expect headline(tab) == ["Countdowns moved viewers most."]
}

// The quilt's testimonial wins at any lag, and only the mop's winner is in doubt.
test "the ends are judged by the moments in view, and by the product that's chosen" {
  tab = open_day(
    "9:00, Mop, demo\n9:04, Mop, countdown\n9:08, break\n10:40, Quilt, testimonial\n10:40:20, end",
    "8:30:00, Mop\n{rush("Mop", 60, 5 * minute, 1)}{rush("Quilt", 35, 103 * minute, 3)}12:00:00, Mop",
  )
  expect headline(tab) == depends
  tab.click("Whole day")
  expect headline(tab) == ["Testimonials moved viewers most."]
  tab.type("Product to show", "Mop")
  expect headline(tab) == depends
}

test "a fitted lag's winner is judged at the ends of its own range" {
  set_time_limit(120s)
  tab = open_hour(the_hour.callers(5, 3, 5 * minute))
  expect evidence(tab)[1].ends_with("its range is 3m 48s to 6m 16s.")
  expect headline(tab) == [
    "The winner depends on the lag.",
    "Countdowns lead at 3m 48s, and demonstrations at 6m 16s.",
  ]
}
