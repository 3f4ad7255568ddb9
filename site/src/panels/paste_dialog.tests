import json
import test_tabs { BrowserTab, css, open_blank_tab, open_tab, role }
import ../testing/mop_and_quilt { expect_usual_figures, show, usual_orders }
import ../testing/page_steps { fill_in, open_day, totals }
import ../testing/small_day { open_small_day, small_moments, small_orders }

with test_tabs

test "a pasted day is charted" { expect totals(open_small_day()) == ["184", "181", "3", "1m"] }

test "empty lists are refused, and the example fills them" {
  tab = open_tab("/")
  tab.click("Paste your day")
  tab.click("Chart it")
  expect tab.has_text(role(:alert), "A chart needs a running order")
  tab.click("Fill in an example")
  tab.click("Chart it")
  expect totals(tab)[0] == "1,710"
}

test "a mistake in the running order can't be skipped" {
  tab = open_day("9:00, Kettle, demo\n9.30, end", "9:05, Kettle")
  expect tab.texts(css(".problems p")) == ["Line 2: “9.30” isn't a time, such as 14:05:30."]
  expect not tab.is_visible("Leave out 1 line")
}

test "a line that may be a sellout is named, and nothing is charted" {
  tab = open_day("9:00, Mop, demo\n9:05, Mop, sold out - waitlist\n9:10, end", "8:50, Mop")
  expect tab.has_text(
    css(".problems p"),
    "Line 2: “sold out - waitlist” is unclear about the stock.",
  )
  expect totals(tab)[0] == "4,650"
}

test "a bad order is left out only if she says so, and the page goes on saying it" {
  tab = open_day(small_moments, "{small_orders()}noon, Kettle")
  expect tab.texts(css(".problems p")) == ["Line 185: “noon” isn't a time, such as 14:05:30."]
  tab.click("Leave out 1 line")
  expect totals(tab)[0] == "184"
  expect tab.has_text(css(".cautions"), "1 line of your orders, starting at line 185")
}

test "four bad orders are named, and the rest are counted" {
  set_time_limit(120s)
  tab = open_day(show, "{usual_orders()}{"soon, Mop\n".repeat(6)}")
  named = [94, 95, 96, 97].map(line => "Line {line}: “soon” isn't a time, such as 14:05:30.")
  expect tab.texts(css(".problems p")) == named + ["And 2 more."]
  tab.click("Leave out 6 lines")
  expect_usual_figures(tab)
}

test "the offer to leave lines out goes once the lists change" {
  tab = open_day(small_moments, "9:05, Kettle\nnoon, Kettle")
  expect tab.is_visible("Leave out 1 line")
  tab.type("Running order", "x")
  expect not tab.is_visible("Leave out 1 line")
}

test "closing the dialog keeps the draft, and leaves the chart alone" {
  tab = open_tab("/")
  fill_in(tab, small_moments, "9:05")
  tab.click("Close")
  expect totals(tab)[0] == "4,650"
  tab.click("Paste your day")
  expect tab.value("Running order") == small_moments
}

test "files can be dropped on the lists, if they're text" {
  tab = open_tab("/")
  tab.add_file("moments.csv", "text/csv", small_moments.bytes)
  tab.add_file("orders.csv", "text/csv", small_orders().bytes)
  tab.add_file("orders.xlsx", "application/zip", [0xff, 0xfe, 0x80])
  tab.click("Paste your day")
  tab.drop_files(css(".list-field:first-child"), ["moments.csv"])
  tab.drop_files(css(".list-field:last-child"), ["orders.xlsx"])
  expect tab.has_text(role(:alert), "That file isn't text.")
  tab.drop_files(css(".list-field:last-child"), ["orders.csv"])
  tab.click("Chart it")
  expect totals(tab)[0] == "184"
}

test "a day that can't be saved is still charted" {
  tab = open_tab("/")
  tab.set_storage_full(true)
  fill_in(tab, small_moments, small_orders())
  tab.click("Chart it")
  expect totals(tab)[0] == "184"
}

test "a forgotten day doesn't come back" {
  set_time_limit(120s)
  tab = open_small_day()
  tab.click("Edit your day")
  tab.click("Forget my day")
  tab.click("Forget it")
  expect totals(tab)[0] == "4,650"
  tab.reload()
  expect totals(tab)[0] == "4,650" and tab.is_visible("Paste your day")
}

// Opens the page in a browser where some version of it saved these lists.
fn open_saved(lists: Lists) -> BrowserTab {
  tab = open_blank_tab()
  tab.store(:local, "own-day", json.encode(lists))
  tab.visit("/")
  tab
}

const needs_mending = "Your saved day can't be charted as it is. Choose Edit your day to mend it."

test "a saved day that's no longer accepted doesn't just vanish" {
  moments = "9:00,Mop,demo\n9:10,end\n2027-01-08 9:05,Mop,sold out"
  tab = open_saved(Lists { moments, orders: "9:03" })
  expect tab.texts(css(".cautions p")) == [needs_mending]
  tab.click("Edit your day")
  tab.click("Chart it")
  expect tab.texts(css(".problems p")) == ["Line 3: This has a date, so line 1 needs one too."]
}

test "whatever is saved, it's charted or pointed out, and can be edited and forgotten" {
  set_time_limit(120s)
  lists = Lists { moments: each("9:00,Mop,demo\n9:10,end", "9:00"), orders: each("9:30", "\"", "") }
  tab = open_saved(lists)
  expect tab.is_visible(needs_mending) != (totals(tab)[0] == "1")
  tab.click("Edit your day")
  expect tab.value("Running order") == lists.moments
  tab.click("Forget my day")
  tab.click("Forget it")
  tab.reload()
  expect tab.is_visible("Paste your day") and not tab.is_visible(needs_mending)
}

test "a running order that's typed but refused isn't lost to a reload without asking" {
  tab = open_day("9:00, Kettle, demo", "9:05, Kettle")
  tab.reload()
  expect tab.browser_messages() == ["Leave site?"]
}

test "the browser asks before a reload just when that would lose something" {
  set_time_limit(120s)
  tab = open_saved(each(Lists {}, Lists { moments: "8:00,Mop,demo\n8:10,end", orders: "8:05" }))
  tab.set_storage_full(each(false, true))
  typed = each("9:00,Mop,demo\n9:10,end", "9:00")
  tab.click(css(".masthead .primary"))
  tab.type("Running order", typed)
  tab.type(css("textarea[aria-label=Orders]"), "9:05")
  tab.click(each("Close", "Chart it"))

  tab.reload()
  tab.click(css(".masthead .primary"))
  is_kept = tab.value("Running order") == typed
  expect tab.browser_messages().is_empty() == is_kept
}
