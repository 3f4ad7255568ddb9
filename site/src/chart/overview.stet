// The whole day in miniature. Its frame marks what the chart shows, and can be dragged.
import ../rules/clock { Span }
import ../state/focus
import ../state/study
import ./arrivals
import ./geometry { Plot }
import ./viewport { Viewport }

const width = 1000.0
const height = 36.0
const strip_height = 5.0

live whole = Viewport(study.day.span)
live plot = Plot { viewport: @whole, width, top_rate: 1 }

pub view Overview() {
  // While the frame is held, this is how many seconds its middle is from the pointer.
  var grip: Int? = none

  fn press(event: PointerEvent) {
    if event.button != 0 { return }
    (time, shown) = (time_under(event), focus.viewport.span())
    @grip = if shown.has(time) { shown.middle() - time } else { 0 }
    drag(event)
  }

  fn drag(event: PointerEvent) {
    if @grip is some(offset) { focus.center_on(time_under(event) + offset) }
  }

  <svg
    id="overview"
    viewBox="0 0 {width} {height}"
    preserveAspectRatio="none"
    role="img"
    aria-label="The whole day, {study.day.span.text()}"
    on.pointerdown={press(event)}
    on.pointermove={drag(event)}
    on.pointerup={@grip = none}
    on.pointercancel={@grip = none}
  >
    <Miniature/>
    (x, frame_width) = @plot.extent(focus.viewport.span())
    <rect class="frame" x={x} y="0" width={frame_width} height={height}/>
  </svg>
}

view Miniature() {
  for position, pitch in study.day.pitches key position {
    (x, pitch_width) = @plot.extent(pitch.span)
    <rect
      class="strip kind-{pitch.kind.name}"
      x={x}
      y="2"
      width={pitch_width}
      height={strip_height}
    />
  }

  <path class="skyline" d={skyline()}/>
}

fn time_under(event: PointerEvent) -> Int { @whole.time_at(event.x / event.width) }

fn skyline() -> Text {
  seconds = geometry.column_seconds(@whole, width)
  columns = arrivals.columns(study.report, seconds, none)
  most = columns.map(column => column.orders).max() else 1
  var path = ""
  for column in columns {
    (x, column_width) = @plot.extent(Span { start: column.start, end: column.start + seconds })
    rise = F64(column.orders) / F64(most) * (height - 2.0 * strip_height)
    path.add("M{x},{height} v-{rise.to_fixed(1)} h{column_width} V{height} ")
  }

  path
}
