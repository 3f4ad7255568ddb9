// What part of the day the producer is looking at.
import ../chart/arrivals
import ../chart/viewport { Viewport }
import ../rules/clock { minute }
import ./study

pub var viewport = first_viewport()

// Call this when another day has been opened.
pub fn start_over() { @viewport = first_viewport() }

// A day opens on its busiest stretch, close enough for the shift to be seen.
fn first_viewport() -> Viewport {
  var first = Viewport(study.day.span)
  minutes = if Window.size().0 < 700 { 30 } else { 75 }
  first.frame(arrivals.busiest_time(study.day), minutes * minute)
  first
}
