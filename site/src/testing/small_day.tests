// A day that's small enough to work out by hand.
//
// The isolated reveal's 31 orders come 45 to 75 seconds after its middle, so the usual lag is one
// minute. After that, each group of orders has just one pitch that could have prompted it.
//
//   09:00 Kettle price reveal    1m   31 orders   31.0 a minute
//   09:20 Kettle demonstration   4m   40 orders   10.0, and the last 10 come during the quilt
//   09:24 Quilt testimonial      6m   30 orders    5.0
//   09:40 Quilt countdown        2m   60 orders   30.0
//   09:42 Kettle demonstration   1m   20 orders   20.0
//   09:50 Quilt demonstration   10m   sold out throughout
//
// Quilt orders at 09:00 and 09:21 come before its first pitch, and so are background. So is one at
// 09:59. The first and the last make the list cover all of those pitches' callers.
import test_tabs { BrowserTab }
import ../rules/clock { minute }
import ./lists { rush }
import ./page_steps { open_day }

pub const small_moments = """
  9:00, Kettle, price reveal, Teaser
  9:01, break
  9:20, Kettle, demo, Boiling
  9:24, Quilt, testimonial, Maureen
  9:30, break
  9:40, Quilt, countdown, Hurry
  9:42, Kettle, demo, Pouring
  9:43, break
  9:50, Quilt, sold out
  9:50, Quilt, demo, Folding
  10:00, end
  """

pub fn small_orders() -> Text {
  rush("Quilt", 1, 0, 1)
    + rush("Kettle", 31, 75, 1)
    + rush("Quilt", 1, 21 * minute, 1)
    + rush("Kettle", 40, 21 * minute, 6)
    + rush("Quilt", 30, 25 * minute, 12)
    + rush("Quilt", 60, 41 * minute, 2)
    + rush("Kettle", 20, 43 * minute, 3)
    + rush("Quilt", 1, 59 * minute, 1)
}

pub fn open_small_day() -> BrowserTab { open_day(small_moments, small_orders()) }
