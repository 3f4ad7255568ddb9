import test_tabs { css, open_tab }
import ./rules/clock { time_text }
import ./testing/page_steps { headline_of, open_day, totals }
import ./testing/small_day { open_small_day }

with test_tabs

test "the page opens on a sample day, and there's another to try" {
  tab = open_tab("/")
  expect totals(tab) == ["4,650", "4,033", "617", "2m 47s"] and tab.count(css(".cautions")) == 0
  expect tab.count(css(".credited rect")) > 10 and tab.count(css(".received")) > 100
  tab.click("Late-night jewelry")
  expect totals(tab) == ["1,710", "1,555", "155", "4m 39s"] and tab.count(css(".cautions")) == 0
}

const readme: Str = embed "../../README.md"

test "the README's example can be pasted as it's shown, and gets the figures that it gives" {
  [_, moments, _, orders, ..] = readme.split_text("```\n").list() else panic("it has two lists")
  tab = open_day(moments, orders)
  expect totals(tab) == ["14", "12", "2", "3m"] and tab.is_visible("usual lag, guessed")
  expect tab.texts(css(".standing b")) == ["9.0", "0.3"] and tab.count(css(".cautions")) == 0
  expect headline_of(tab) == ["Countdowns moved viewers most."]
}

test "her own day is still there after a sample, and after a reload" {
  set_time_limit(120s)
  tab = open_small_day()
  tab.click("Saturday at home")
  expect totals(tab)[0] == "4,650"
  tab.click("Your day")
  expect totals(tab)[0] == "184"
  tab.reload()
  expect totals(tab)[0] == "184"
}

test "a whole channel's day, with 470 moments and 47,000 orders" {
  set_time_limit(120s)
  var moments = "", orders = ""
  for i in 0..470 {
    (start, product) = (i * 180, "Product {i / 10 % 24}")
    moments.add("{time_text(start)},{product},{Kind.all[i % 5].name}\n")
    for call in 0..100 {
      orders.add("2027-01-08 {time_text(start + 120 + call * 2)},{product}\n")
    }
  }

  tab = open_tab("/")
  tab.add_file("orders.csv", "text/csv", orders.bytes)
  tab.click("Paste your day")
  tab.paste("Running order", "{moments}23:30,end")
  tab.drop_files(css(".list-field:last-child"), ["orders.csv"])
  tab.click("Chart it")
  tab.click("Whole day")
  tab.type("Usual lag", "150")
  expect totals(tab)[0] == "47,000" and tab.count(css(".credited")) == 470
}

test "the smallest day there can be still draws" {
  tab = open_day("9:00, Mop, demo\n9:00:01, end", "9:00")
  expect totals(tab) == ["1", "0", "1", "3m"]
  expect tab.texts(css(".standing b")) == ["Not rated"] and tab.count(css(".received")) == 1
  expect tab.texts(css(".details .rate")) == ["Not rated Too little airtime"]
}

test "a day that's saved in another tab doesn't disturb this one until it's reloaded" {
  set_time_limit(120s)
  tab = open_small_day()
  tab.click("Next moment")
  other = open_tab("/")
  other.click("Edit your day")
  other.type(css("textarea[aria-label=Orders]"), "9:05, Kettle")
  other.click("Chart it")
  expect totals(tab)[0] == "184" and tab.is_visible("Unpin")
  tab.reload()
  expect totals(tab)[0] == "1" and tab.browser_messages() == ["Leave site?"]
}

test "the page and its dialog fit a phone" {
  tab = open_small_day()
  tab.resize(360, 740)
  expect not tab.overflows_horizontally(css("html"))
  tab.click("Edit your day")
  expect not tab.overflows_horizontally(css("dialog"))
}

test "nothing that's clicked at random breaks it" {
  set_time_limit(120s)
  open_small_day().run_random_steps(80)
}
