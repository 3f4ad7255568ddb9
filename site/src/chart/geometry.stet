// Where things go on the chart, in pixels. From the top, it has the running order, the credited
// rates standing on one line, the ribbons, and the orders received hanging from another line.
import ../rules/clock { Span, hour, minute }
import ./viewport { Viewport }

pub const products_top = 26.0
pub const pitches_top = 50.0
pub const pitches_height = 28.0
pub const lane_height = 130.0
pub const credited_base = 248.0
pub const received_base = 296.0
pub const height = 452.0

// Both lanes have one scale, on which `top_rate` orders a minute fill a lane.
pub data Plot { viewport: Viewport, width: F64, top_rate: Int }

pub fn Plot.x(self, time: Int) -> F64 { tenths(@viewport.across(time) * @width) }

pub fn Plot.rise(self, rate: F64) -> F64 { tenths(rate / F64(@top_rate) * lane_height) }

pub fn Plot.shows(self, span: Span) -> Bool { @viewport.span().overlaps(span.start, span.end) }

// The left edge and the width of as much of a span as is on the chart.
pub fn Plot.extent(self, span: Span) -> (F64, F64) {
  left = @x(span.start).clamp(0.0, @width)
  (left, tenths(@x(span.end).clamp(0.0, @width) - left))
}

pub fn Plot.ticks(self) -> List<Int> {
  step =
    step_for(@viewport, @width, 64.0, [1, 2, 5, 10, 15, 30, 60, 120, 360].map(it => it * minute))
  shown = @viewport.span()
  var times = List<Int>()
  for number in shown.start.ceil_div(step)..shown.end.ceil_div(step) { times.push(number * step) }
  times
}

// A band that curves down from some airtime to the same span, `lag` seconds later.
pub fn Plot.ribbon(self, aired: Span, lag: Int) -> Text {
  down = bend(@x(aired.start), @x(aired.start + lag), received_base)
  up = bend(@x(aired.end + lag), @x(aired.end), credited_base)
  "M{@x(aired.start)},{credited_base} {down} H{@x(aired.end + lag)} {up} Z"
}

// A line down to an order's time, from the middle of as much of a pitch as had aired by then.
pub fn Plot.thread(self, aired: Span, time: Int) -> Text {
  prompted = (aired.start + time.clamp(aired.start, aired.end)) / 2
  "M{@x(prompted)},{credited_base} {bend(@x(prompted), @x(max(time, prompted)), received_base)}"
}

fn bend(from_x: F64, to_x: F64, to_y: F64) -> Text {
  middle = (credited_base + received_base) / 2.0
  "C{from_x},{middle} {to_x},{middle} {to_x},{to_y}"
}

pub fn column_seconds(viewport: Viewport, width: F64) -> Int {
  step_for(viewport, width, 4.0, [1, 2, 5, 10, 30].map(it => it * minute))
}

// The shortest of the steps that's at least this many pixels wide.
fn step_for(viewport: Viewport, width: F64, pixels: F64, steps: [Int]) -> Int {
  seconds = F64(viewport.span().seconds())
  steps.first_where(step => F64(step) / seconds * width >= pixels) else steps[steps.size - 1]
}

// The least round, even number that's no lower than a rate.
pub fn ceiling(rate: F64) -> Int {
  var unit = 1
  loop {
    for multiple in [2, 4, 6, 8, 10, 16, 20, 30, 40, 50] {
      if F64(multiple * unit) >= rate { return multiple * unit }
    }

    unit *= 10
  }
}

// Shortens a label to fit a width, or drops it if too little would be left.
pub fn fitted(label: Str, width: F64) -> Text {
  room = ((width - 8.0) / 6.6).to_int_clamped(0, 1000)
  if label.char_count() <= room { return label }
  if room < 5 { return "" }
  var short = ""
  for letter in label.chars {
    if short.char_count() == room - 1 { break }
    short.push_char(letter)
  }

  "{short.trim()}…"
}

fn tenths(pixels: F64) -> F64 { (pixels * 10.0).round() / 10.0 }

expect [0.0, 10.0, 41.5, 50.1, 999.0].map(ceiling) == [2, 10, 50, 60, 1000]

expect [200.0, 50.0, 20.0].map(width => fitted("Crème brûlée", width))
  == ["Crème brûlée", "Crème…", ""]
