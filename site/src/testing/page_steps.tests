// The steps that page tests share.
import test_tabs { BrowserTab, css, open_tab }
import ../rules/clock { minute }
import ./lists { rush }

pub fn fill_in(tab: BrowserTab, moments: Str, orders: Str) {
  tab.click("Paste your day")
  tab.paste("Running order", moments)
  tab.paste(css("textarea[aria-label=Orders]"), orders)
}

pub fn open_day(moments: Str, orders: Str) -> BrowserTab {
  tab = open_tab("/")
  fill_in(tab, moments, orders)
  tab.click("Chart it")
  tab
}

// This is for a day whose figures were worked out for a lag of 3 minutes, but that has enough
// orders to be fitted another.
pub fn open_at_3m(moments: Str, orders: Str) -> BrowserTab {
  tab = open_day(moments, orders)
  tab.type("Usual lag", "180")
  tab
}

// The list covers only the middle of this hour's show, from 09:23:00 until 09:42:51.
pub fn open_partly_listed_day() -> BrowserTab {
  moments = "9:00, Mop, demo\n9:20, Mop, countdown\n9:40, Quilt, demo\n10:00, end"
  open_day(moments, rush("Mop", 120, 23 * minute, 10))
}

// Ninety orders come from 9:05, a minute into the countdown.
pub fn open_one_rush() -> BrowserTab {
  open_day(
    "9:00, Mop, demo\n9:04, Mop, countdown\n9:08, end",
    "8:30:00, Mop\n{rush("Mop", 90, 5 * minute, 1)}11:00:00, Mop",
  )
}

pub fn totals(tab: BrowserTab) -> List<Text> { tab.texts(css(".totals dd")) }

// The headline, and any line beneath it.
pub fn headline_of(tab: BrowserTab) -> List<Text> { tab.texts(css("#verdict, .ends")) }

pub fn lag_evidence(tab: BrowserTab) -> List<Text> { tab.texts(css(".lag hgroup p")) }

pub fn shown_times(tab: BrowserTab) -> Text { tab.texts(css("#shown"))[0] }

// The x coordinate that's this share of the way across the chart.
pub fn chart_x(tab: BrowserTab, across: F64) -> F64 {
  tab.bounding_box(css("#chart")).width * across
}

pub data Row { minutes: Text, orders: Int, rate: Text }

// Reads back the table's row for the one moment of this kind.
pub fn row_of(tab: BrowserTab, kind: Str) -> Row {
  [_, _, _, minutes, orders, rate] =
    tab.texts(css(".moments tr:has(.kind-{kind}) > *")) else panic("a row has six cells")

  Row { minutes, orders: orders.to_int() else panic("it's a number"), rate: rate.cut_text(" ±").0 }
}

pub fn Row.is_rated(self, low: F64, high: F64) -> Bool {
  @rate.to_float() is some(rate) and low <= rate <= high
}

// Pins a moment, and reads back the lines about its airtime.
pub fn airtime_lines(tab: BrowserTab, title: Str) -> List<Text> {
  tab.click(css(".row-link", text: title))
  tab.texts(css(".details dl div"))[2..]
}

pub fn downloaded(tab: BrowserTab) -> List<Text> {
  tab.click("Download CSV")
  tab.downloads()[0].text().lines().map(line => "{line}")
}
