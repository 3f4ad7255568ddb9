// A slider for the playhead, and where the orders that came in under it were credited.
import ../rules/clock { Span, minute, time_text }
import ../state/focus
import ../state/study
import ./arrivals { Column, Part }
import ./chart

const step = 30

pub view Scrubber() {
  shown = focus.viewport.span()
  column = chart.scrubbed_column

  <input
    type="range"
    aria-label="Playhead"
    aria-valuetext={time_text(focus.playhead)}
    min={shown.start.floor_div(step) * step}
    max={shown.end}
    step={step}
    value={focus.playhead}
    on.input={focus.scrub(value)}
  />
  <div class="readout">
    <p>
      <strong>{period_text(column.start, chart.column_seconds)}</strong>
      " {count_text(column, chart.column_seconds)}{on_air_text()}"
    </p>
    <ul>
      for rank, part in column.parts.sorted_by(it => -it.orders) key rank { <Origin part={part}/> }
    </ul>
  </div>
}

view Origin(part: Part) {
  match part.source {
    :background => <li class="swatch kind-background"><b>"{part.orders}"</b>" background"</li>
    :pitch(position) => {
      pitch = study.day.pitches.get(position) else return
      <li class="swatch kind-{pitch.kind.name}">
        <b>"{part.orders}"</b>
        " from the {time_text(pitch.span.start)} {study.day.products[pitch.product]} "
        {pitch.kind.label.lower_ascii()}
      </li>
    }
  }
}

fn period_text(start: Int, seconds: Int) -> Text {
  if seconds == minute { time_text(start) } else { Span { start, end: start + seconds }.text() }
}

fn count_text(column: Column, seconds: Int) -> Text {
  if column.start + seconds <= study.day.list_start() { return "The list of orders hasn't begun" }
  if column.start >= study.day.list_end() { return "The list of orders has ended" }
  "{column.orders.with_noun("order", "orders")} came in"
}

fn on_air_text() -> Text {
  position = study.day.pitch_at(focus.playhead) else return ", with no pitch on air"
  ", with {study.day.products[study.day.pitches[position].product]} on air"
}
