// What part of the day the producer is looking at.
import ../chart/arrivals
import ../chart/viewport { Viewport }
import ../rules/clock { minute }
import ./study

pub var viewport = first_viewport()

var scrubbed_to = arrivals.busiest_time(study.report)
pub live playhead: Int = @scrubbed_to.clamp(@viewport.span().start, @viewport.span().end - 1)

// Call this when another day has been opened.
pub fn start_over() {
  @viewport = first_viewport()
  @scrubbed_to = arrivals.busiest_time(study.report)
}

// A day opens on its busiest stretch, close enough for the shift to be seen.
fn first_viewport() -> Viewport {
  var first = Viewport(study.day.span)
  minutes = if Window.size().0 < 700 { 30 } else { 75 }
  first.frame(arrivals.busiest_time(study.report), minutes * minute)
  first
}

pub fn scrub(time: Int) { @scrubbed_to = time }

pub fn zoom(scale: F64, across: F64) { @viewport.zoom(scale, across) }

pub fn pan(share: F64) { @viewport.pan(share) }

pub fn center_on(time: Int) { @viewport.center_on(time) }

pub fn show_whole_day() { @viewport = Viewport(study.day.span) }
