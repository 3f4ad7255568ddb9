// A weak pitch among strong ones, whose few orders could as well be its neighbors'.
import test_tabs { css }
import ./driving { open_day, rush, totals }
import ./rules/clock { minute }

test "one doubtful order doesn't hide a clear winner" with test_tabs {
  set_time_limit(120s)
  rushes = rush("Mop", 24, 2 * minute, 15)
    + rush("Mop", 4, 8 * minute, 60)
    + rush("Mop", 150, 12 * minute, 2)
  tab = open_day(
    "9:00, Mop, demo\n9:06, Mop, testimonial\n9:10, Mop, countdown\n9:15, end",
    "8:30:00, Mop\n{rushes}11:00:00, Mop",
  )
  expect totals(tab)[..3] == ["180", "178", "2"]
  expect tab.texts(css(".standing b")) == ["30.0", "4.5", "0.3"]
  margins = tab.texts(css(".standing b + small")).filter_map(it => it.strip_prefix("±")?.to_float())
  expect margins[0] == 6.1 and margins[2] < 15.0
  expect tab.texts(css("#verdict")) == ["Countdowns moved viewers most."]
}
