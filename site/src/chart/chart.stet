// The day's orders, laid beneath its running order.
import page
import extra/gestures { Motion }
import ../rules/causes
import ../rules/clock { minute }
import ../state/focus
import ../state/study
import ./arrivals { Column }
import ./geometry { Plot }
import ./lanes

var width = 900.0

live stocked = causes.of_day(study.day).filter(cause => focus.includes(cause.product))
pub live column_seconds = geometry.column_seconds(focus.viewport, @width)
live all_columns = arrivals.columns(study.report, @column_seconds, focus.product)

live columns =
  @all_columns.filter(it => focus.viewport.span().overlaps(it.start, it.start + @column_seconds))

live plot = Plot {
  viewport: focus.viewport,
  width: @width,
  top_rate: geometry.ceiling(highest_rate()),
}

pub live scrubbed_column = column_at(focus.playhead)

fn column_at(time: Int) -> Column {
  start = time.floor_div(@column_seconds) * @column_seconds
  @columns.first_where(it => it.start == start) else Column { start, orders: 0, parts: [] }
}

fn rate_of(orders_in_column: Int) -> F64 { F64(orders_in_column * minute) / F64(@column_seconds) }

fn highest_rate() -> F64 {
  max(rate_of(@columns.map(it => it.orders).max() else 0), focus.best_rate)
}

fn time_under(event: PointerEvent) -> Int { focus.viewport.time_at(event.x / @width) }

fn tap(event: PointerEvent) {
  focus.scrub(time_under(event))
  tapped = pitch_under(event)
  focus.pin(if tapped == focus.pinned { none } else { tapped })
}

// Among the orders received, this is the pitch that they're credited to.
fn pitch_under(event: PointerEvent) -> Size? {
  depth = event.y - geometry.received_base
  if depth < 0.0 { return study.day.pitch_at(time_under(event)) }
  column = column_at(time_under(event))
  part = try column.parts.first_where(it => depth <= @plot.rise(rate_of(it.below + it.orders)))
  if part.source is :pitch(position) { position } else { none }
}

fn follow(motion: Motion) {
  focus.pan(-motion.dx / @width)
  focus.zoom(motion.scale, motion.x / @width)
}

// Scrolling up or down is left to the page.
fn turn_wheel(event: PointerEvent) {
  motion = gestures.wheel(event)
  if motion.scale == 1.0 and motion.dx.abs() <= motion.dy.abs() { return }
  event.prevent_default()
  follow(motion)
}

fn press_key(event: KeyEvent) {
  motion = gestures.key(event, @width, geometry.height) else return
  if motion.dy != 0.0 { return }
  event.prevent_default()
  follow(motion)
}

pub view Chart() {
  var pointers = gestures.Pointers.new()

  fn move_pointer(event: PointerEvent) {
    if @pointers.move(event) is some(motion) {
      follow(motion)
    } else {
      focus.scrub(time_under(event))
    }
  }

  // The drawing is in screen pixels, so that its text is the same size on any screen.
  task measure {
    await page.watch_rect("#chart", box => { @width = max(box?.width else @width, 100.0) })
  }

  <svg
    id="chart"
    viewBox="0 0 {@width} {geometry.height}"
    height={geometry.height}
    role="img"
    aria-label="Orders beneath the running order. The arrow keys move it, and + and - zoom."
    tabindex="0"
    on.pointerdown={if event.button == 0 { @pointers.press(event) }}
    on.pointermove={move_pointer(event)}
    on.pointerup={if @pointers.lift(event) { tap(event) }}
    on.pointercancel={@pointers.cancel(event)}
    on.wheel={turn_wheel(event)}
    on.keydown={press_key(event)}
  >
    <lanes.Grid plot={@plot}/>
    // The scale is in the margin, but all that's in here is cut off at the chart's edges.
    <svg width={@width} height={geometry.height}>
      <lanes.RunningOrder plot={@plot}/>
      <lanes.Credited plot={@plot} stocked={@stocked}/>
      <lanes.Received plot={@plot} columns={@columns} seconds={@column_seconds}/>
      <lanes.Unlisted plot={@plot}/>
      <lanes.Sellouts plot={@plot}/>
      <lanes.Playhead plot={@plot} column={@scrubbed_column}/>
    </svg>
    <text class="caption" x="0" y="98">
      <tspan>"Shifted back"</tspan>" orders per minute of airtime"
    </text>
    <text class="caption" x="0" y={geometry.height - 6.0}>
      <tspan>"As received"</tspan>" orders per minute, colored by cause"
    </text>
  </svg>
}
