// The part of the day that the chart shows. It's kept in milliseconds so that a slow drag is
// smooth.
import ../rules/clock { Span, Time, full_day, minute }

const narrowest = 5 * minute * 1000

type Millis = Int where -8 * full_day * 1000 <= it <= 8 * full_day * 1000

pub type Viewport { pub readonly whole: Span, start: Millis, length: Millis }
  // No gesture can lose the chart: it always shows some of the day, and nothing outside it.
  claim @length >= 1000
  claim @whole.start * 1000 <= @start and @start + @length <= @whole.end * 1000

pub fn Viewport.new(whole: Span) -> Viewport {
  Viewport { whole, start: whole.start * 1000, length: whole.seconds() * 1000 }
}

pub fn Viewport.span(self) -> Span {
  Span { start: @start.floor_div(1000), end: (@start + @length).ceil_div(1000) }
}

// How far across the chart a time is, from 0 at its left edge to 1 at its right.
pub fn Viewport.across(self, time: Int) -> F64 { F64(time * 1000 - @start) / F64(@length) }

pub fn Viewport.time_at(self, across: F64) -> Time {
  shown = @span()
  (@start + @millis(across)).floor_div(1000).clamp(shown.start, shown.end - 1)
}

pub fn Viewport.can_zoom_in(self) -> Bool { @length > narrowest }

pub fn Viewport.can_zoom_out(self) -> Bool { @length < @whole.seconds() * 1000 }

// The time that's `across` the chart stays where it is, unless an end of the day is in the way.
pub fn Viewport.zoom(edit self, scale: F64, across: F64) {
  length = @allowed(@millis(1.0 / scale))
  @show(@start + round(F64(@length - length) * across), length)
}

// Moves later by this share of the chart's width.
pub fn Viewport.pan(edit self, share: F64) { @show(@start + @millis(share), @length) }

pub fn Viewport.center_on(edit self, time: Int) { @show(time * 1000 - @length / 2, @length) }

pub fn Viewport.frame(edit self, middle: Int, seconds: Int) {
  length = @allowed(seconds * 1000)
  @show(middle * 1000 - length / 2, length)
}

fn Viewport.show(edit self, start: Int, wanted_length: Int) {
  length = @allowed(wanted_length)
  @start = start.clamp(@whole.start * 1000, @whole.end * 1000 - length)
  @length = length
}

fn Viewport.allowed(self, length: Int) -> Int {
  min(max(length, narrowest), @whole.seconds() * 1000)
}

fn Viewport.millis(self, share: F64) -> Millis { round(F64(@length) * share) }

fn round(millis: F64) -> Millis {
  millis.round().to_int_clamped(-8 * full_day * 1000, 8 * full_day * 1000)
}
