// What part of the day the producer is looking at.
import ../chart/arrivals
import ../chart/viewport { Viewport }
import ../rules/clock { minute }
import ../rules/comparison
import ../rules/day { Product }
import ./study

pub var viewport = first_viewport()

var scrubbed_to = arrivals.busiest_time(study.report)
pub live playhead: Int = @scrubbed_to.clamp(@viewport.span().start, @viewport.span().end - 1)

// This is none while all the products are shown.
pub var product: Product? = none

// The positions of the pitches in view, and the highest of their rates.
pub live pitches = comparison.pitches_in(study.report, @viewport.span(), @product)

pub live best_rate =
  @pitches.filter_map(position => study.report.scores[position].rate()).max() else 0.0

// Call this when another day has been opened.
pub fn start_over() {
  @product = none
  @viewport = first_viewport()
  @scrubbed_to = arrivals.busiest_time(study.report)
}

// A day opens on its busiest stretch, close enough for the shift to be seen.
fn first_viewport() -> Viewport {
  var first = Viewport(study.day.span)
  minutes = if Window.size().0 < 700 { 30 } else { 75 }
  first.frame(arrivals.busiest_time(study.report), minutes * minute)
  first
}

pub fn show_product(choice: Product?) { @product = choice }

pub fn includes(other: Product) -> Bool { @product is none or @product == other }

pub fn scrub(time: Int) { @scrubbed_to = time }

pub fn zoom(scale: F64, across: F64) { @viewport.zoom(scale, across) }

pub fn pan(share: F64) { @viewport.pan(share) }

pub fn center_on(time: Int) { @viewport.center_on(time) }

pub fn show_whole_day() { @viewport = Viewport(study.day.span) }
