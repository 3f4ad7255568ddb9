// A day that's small enough to work out by hand, and the steps that page tests share.
//
// The isolated reveal's 31 orders come 45 to 75 seconds after its middle, so the usual lag is one
// minute. After that, each group of orders has just one pitch that could have prompted it.
//
//   09:00 Kettle price reveal    1m   31 orders   31.0 a minute
//   09:20 Kettle demonstration   4m   40 orders   10.0, and the last 10 come during the quilt
//   09:24 Quilt testimonial      6m   30 orders    5.0
//   09:40 Quilt countdown        2m   60 orders   30.0
//   09:42 Kettle demonstration   1m   20 orders   20.0
//   09:50 Quilt demonstration   10m   sold out throughout
//
// Quilt orders at 09:00 and 09:21 come before its first pitch, and so are background. So is one at
// 09:59. The first and the last make the list cover all of those pitches' callers.
import test_tabs { BrowserTab, css, open_tab }
import ../rules/clock { hour, minute, time_text }

pub const small_moments = """
  9:00, Kettle, price reveal, Teaser
  9:01, break
  9:20, Kettle, demo, Boiling
  9:24, Quilt, testimonial, Maureen
  9:30, break
  9:40, Quilt, countdown, Hurry
  9:42, Kettle, demo, Pouring
  9:43, break
  9:50, Quilt, sold out
  9:50, Quilt, demo, Folding
  10:00, end
  """

pub fn small_orders() -> Text {
  rush("Quilt", 1, 0, 1)
    + rush("Kettle", 31, 75, 1)
    + rush("Quilt", 1, 21 * minute, 1)
    + rush("Kettle", 40, 21 * minute, 6)
    + rush("Quilt", 30, 25 * minute, 12)
    + rush("Quilt", 60, 41 * minute, 2)
    + rush("Kettle", 20, 43 * minute, 3)
    + rush("Quilt", 1, 59 * minute, 1)
}

// Orders that begin this many seconds after nine o'clock, and come `gap` seconds apart.
pub fn rush(product: Str, count: Int, start: Int, gap: Int) -> Text {
  var text = ""
  for i in 0..count {
    text.add("{time_text(9 * hour + start + i * gap)}, {product}\n")
  }

  text
}

pub fn fill_in(tab: BrowserTab, moments: Str, orders: Str) {
  tab.click("Paste your day")
  tab.paste("Running order", moments)
  tab.paste(css("textarea[aria-label=Orders]"), orders)
}

pub fn open_day(moments: Str, orders: Str) -> BrowserTab {
  tab = open_tab("/")
  fill_in(tab, moments, orders)
  tab.click("Chart it")
  tab
}

// This is for a day whose figures were worked out for a lag of 3 minutes, but that has enough
// orders to be fitted another.
pub fn open_at_3m(moments: Str, orders: Str) -> BrowserTab {
  tab = open_day(moments, orders)
  tab.type("Usual lag", "180")
  tab
}

pub fn open_small_day() -> BrowserTab { open_day(small_moments, small_orders()) }

// The list covers only the middle of this hour's show, from 09:23:00 until 09:42:51.
pub fn open_partly_listed_day() -> BrowserTab {
  moments = "9:00, Mop, demo\n9:20, Mop, countdown\n9:40, Quilt, demo\n10:00, end"
  open_day(moments, rush("Mop", 120, 23 * minute, 10))
}

pub fn totals(tab: BrowserTab) -> List<Text> { tab.texts(css(".totals dd")) }

pub fn shown_times(tab: BrowserTab) -> Text { tab.texts(css("#shown"))[0] }

// The x coordinate that's this share of the way across the chart.
pub fn chart_x(tab: BrowserTab, across: F64) -> F64 {
  tab.bounding_box(css("#chart")).width * across
}

pub data Row { minutes: Text, orders: Int, rate: Text }

// Reads back the table's row for the one moment of this kind.
pub fn row_of(tab: BrowserTab, kind: Str) -> Row {
  [_, _, _, minutes, orders, rate] =
    tab.texts(css(".moments tr:has(.kind-{kind}) > *")) else panic("a row has six cells")

  Row { minutes, orders: orders.to_int() else panic("it's a number"), rate: rate.cut_text(" ±").0 }
}

pub fn Row.is_rated(self, low: F64, high: F64) -> Bool {
  @rate.to_float() is some(rate) and low <= rate <= high
}

// Pins a moment, and reads back the lines about its airtime.
pub fn airtime_lines(tab: BrowserTab, title: Str) -> List<Text> {
  tab.click(css(".row-link", text: title))
  tab.texts(css(".details dl div"))[2..]
}

pub fn downloaded(tab: BrowserTab) -> List<Text> {
  tab.click("Download CSV")
  tab.downloads()[0].text().lines().map(line => "{line}")
}
