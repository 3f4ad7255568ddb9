// Pieces of the lists that tests paste.
import ../rules/clock { full_day, hour, minute, time_text }

// One line of orders.
pub data Line { time: Int, product: Text }

// This is so many minutes after nine o'clock.
pub fn at(minutes: Int) -> Int { 9 * hour + minutes * minute }

// Orders that begin this many seconds after nine o'clock, and come `gap` seconds apart.
pub fn rush(product: Str, count: Int, start: Int, gap: Int) -> Text {
  var text = ""
  for i in 0..count {
    text.add("{time_text(9 * hour + start + i * gap)}, {product}\n")
  }

  text
}

pub const morning = "9:00,Kettle,demo\n9:10,Quilt,demo\n9:20,end"
pub const late_show = "23:50,Ring,demo\n0:10,end"

// The time is counted from the midnight that begins 8 January.
pub fn with_date(time: Int) -> Text {
  "2027-01-{(8 + time.floor_div(full_day)).zero_pad(2)} {time_text(time)}"
}
