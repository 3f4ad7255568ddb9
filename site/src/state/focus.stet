// What part of the day the producer is looking at.
import ../chart/arrivals
import ../chart/viewport { Viewport }
import ../rules/clock { minute }
import ../rules/comparison
import ../rules/day { Product }
import ./study

pub var viewport = first_viewport()

var scrubbed_to = arrivals.busiest_time(study.report)
pub live playhead: Int = @scrubbed_to.clamp(@viewport.span().start, @viewport.span().end - 1)

// This is none while all the products are shown.
pub var product: Product? = none

// The positions of the pitches in view, and the highest of their rates.
pub live pitches = comparison.pitches_in(study.report, @viewport.span(), @product)

pub live best_rate =
  @pitches.filter_map(position => study.report.scores[position].rate()).max() else 0.0

// The subject is the pitch whose figures are shown.
pub var pinned: Size? = none
pub live subject: Size? = if @pinned is none { study.day.pitch_at(@playhead) } else { @pinned }

// These cover the whole day, for the products that are shown.
pub live all_pitches = comparison.pitches_in(study.report, study.day.span, @product)
pub live day_standings = comparison.standings(study.report, @all_pitches)

// A sentence about those standings includes this, so that one product's don't pass for everyone's.
pub live for_product = @product.map(shown => " for {study.day.products[shown]}") else ""

live subject_start: Int = if @subject is some(position) { start_of(position) } else { @playhead }
pub live previous: Size? = @all_pitches.last_where(position => start_of(position) < @subject_start)
pub live next: Size? = @all_pitches.first_where(position => start_of(position) > @subject_start)

fn start_of(position: Size) -> Int { study.day.pitches[position].span.start }

// A view that has this as its key starts over with each day.
pub var days_opened = 1

// Call this when another day has been opened.
pub fn start_over() {
  @days_opened += 1
  study.try_lag(none)
  @product = none
  @pinned = none
  @viewport = first_viewport()
  @scrubbed_to = arrivals.busiest_time(study.report)
}

// A day opens on its busiest stretch, close enough for the shift to be seen.
fn first_viewport() -> Viewport {
  var first = Viewport(study.day.span)
  minutes = if Window.size().0 < 700 { 30 } else { 75 }
  first.frame(arrivals.busiest_time(study.report), minutes * minute)
  first
}

pub fn show_product(choice: Product?) {
  @product = choice
  @pinned = none
}

pub fn pin(choice: Size?) {
  @pinned = choice
  if choice is some(position) and not includes(study.day.pitches[position].product) {
    @product = none
  }
}

// Pins a pitch, and brings it into view.
pub fn go_to(target: Size?) {
  position = target else return
  aired = study.day.pitches[position].span
  pin(position)
  if aired.shared_with(@viewport.span()) != aired { center_on(aired.middle()) }
  scrub(aired.middle())
}

// This is for controls that are far enough down the page for the chart to be out of sight.
pub fn jump_to(position: Size) {
  go_to(position)
  Window.scroll_into_view("chart")
}

pub fn includes(other: Product) -> Bool { @product is none or @product == other }

pub fn scrub(time: Int) { @scrubbed_to = time }

pub fn zoom(scale: F64, across: F64) { @viewport.zoom(scale, across) }

pub fn pan(share: F64) { @viewport.pan(share) }

pub fn center_on(time: Int) { @viewport.center_on(time) }

pub fn show_whole_day() { @viewport = Viewport(study.day.span) }
