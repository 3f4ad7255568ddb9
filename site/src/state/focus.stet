// What part of the day the producer is looking at.
import ../chart/arrivals
import ../chart/viewport { Viewport }
import ../rules/clock { minute }
import ./study

pub var viewport = first_viewport()

// Call this when another day has been opened.
pub fn start_over() { @viewport = first_viewport() }

// A day opens on its busiest stretch, close enough for the shift to be seen.
fn first_viewport() -> Viewport {
  var first = Viewport(study.day.span)
  minutes = if Window.size().0 < 700 { 30 } else { 75 }
  first.frame(arrivals.busiest_time(study.day), minutes * minute)
  first
}

pub fn zoom(scale: F64, across: F64) { @viewport.zoom(scale, across) }

pub fn pan(share: F64) { @viewport.pan(share) }

pub fn center_on(time: Int) { @viewport.center_on(time) }

pub fn show_whole_day() { @viewport = Viewport(study.day.span) }
