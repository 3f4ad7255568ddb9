import test_tabs { css, open_tab }
import ./driving { open_small_day, totals }

with test_tabs

test "the page opens on a sample day, and there's another to try" {
  tab = open_tab("/")
  expect totals(tab) == ["4,650", "4,033", "617", "2m 47s"]
  expect tab.count(css(".credited rect")) > 10 and tab.count(css(".received")) > 100
  tab.click("Late-night jewelry")
  expect totals(tab) == ["1,710", "1,555", "155", "4m 39s"]
}

test "her own day is still there after a sample, and after a reload" {
  tab = open_small_day()
  tab.click("Saturday at home")
  expect totals(tab)[0] == "4,650"
  tab.click("Your day")
  expect totals(tab)[0] == "183"
  tab.reload()
  expect totals(tab)[0] == "183"
}
