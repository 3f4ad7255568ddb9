// Times are whole seconds after the midnight that begins the broadcast day. They run on past 24
// hours, so that a late show needs no dates.

pub const minute = 60
pub const hour = 3600
pub const full_day = 86_400

// The evening before is included, since an export of orders may begin ahead of the show.
pub type Time = Int where -full_day <= it <= 3 * full_day

// A span includes its start, but not its end.
pub data Span { start: Time, end: Time } where start < end

pub fn Span.seconds(self) -> Int { @end - @start }

pub fn Span.has(self, time: Int) -> Bool { @start <= time < @end }

pub fn Span.middle(self) -> Time { @start + @seconds() / 2 }

pub fn Span.overlaps(self, start: Int, end: Int) -> Bool { @start < end and start < @end }

pub fn Span.shared_with(self, other: Span) -> Span? {
  (start, end) = (max(@start, other.start), min(@end, other.end))
  if start < end { Span { start, end } } else { none }
}

pub fn Span.text(self) -> Text { "{time_text(@start)}–{time_text(@end)}" }

// Writes a time as a studio clock shows it, leaving out seconds that are zero.
pub fn time_text(time: Int) -> Text {
  on_clock = time.floor_mod(full_day)
  short = "{(on_clock / hour).zero_pad(2)}:{(on_clock % hour / minute).zero_pad(2)}"
  if on_clock % minute == 0 { short } else { "{short}:{(on_clock % minute).zero_pad(2)}" }
}

// Writes a length with its units, so that it can't be mistaken for a time of day.
pub fn length_text(seconds: Int) -> Text {
  (minutes, rest) = (seconds / minute, seconds % minute)
  if minutes == 0 { return "{rest}s" }
  if rest == 0 { "{minutes}m" } else { "{minutes}m {rest.zero_pad(2)}s" }
}

expect time_text(9 * hour + 5 * minute) == "09:05"
expect time_text(25 * hour + 7) == "01:00:07"
expect time_text(-minute) == "23:59"
expect [0, 45, 120, 185].map(length_text) == ["0s", "45s", "2m", "3m 05s"]
