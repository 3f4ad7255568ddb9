// The chart's layers.
import ../rules/causes { Cause }
import ../rules/clock { Span, minute, time_text }
import ../rules/credit { Source }
import ../rules/day { Day }
import ../state/focus
import ../state/study
import ./arrivals { Column }
import ./geometry {
  Plot, credited_base, fitted, height, lane_height, pitches_height, pitches_top, products_top,
  received_base,
}

pub view Grid(plot: Plot) {
  for time in plot.ticks() {
    x = plot.x(time)
    <line class="gridline" x1={x} x2={x} y1="4" y2={height}/>
    if x + 40.0 < plot.width {
      <text class="tick" x={x + 5.0} y="15">{time_text(time)}</text>
    }
  }

  for rate in [plot.top_rate / 2, plot.top_rate] {
    rise = plot.rise(F64(rate))
    for side, y in [credited_base - rise, received_base + rise] key side {
      <line class="gridline" x1="0" x2={plot.width} y1={y} y2={y}/>
      <text class="scale" x="-6" y={y + 4.0}>"{rate}"</text>
    }
  }
}

pub view RunningOrder(plot: Plot) {
  for show in study.day.shows() key show.span.start {
    if not plot.shows(show.span) { continue }
    (x, width) = plot.extent(show.span)
    <g class="show">
      <rect x={x} y={products_top} width={width} height="22" rx="3"/>
      <text x={x + 6.0} y={products_top + 15.0}>
        {fitted(study.day.products[show.product], width)}
      </text>
    </g>
  }

  for position, pitch in study.day.pitches key position {
    if not plot.shows(pitch.span) { continue }
    (x, width) = plot.extent(pitch.span)
    <g class="pitch kind-{pitch.kind.name}" class.faded={not focus.includes(pitch.product)}>
      <rect x={x} y={pitches_top} width={width} height={pitches_height} rx="3"/>
      <text x={x + 6.0} y={pitches_top + 18.0}>{fitted(pitch.title(), width)}</text>
    </g>
  }
}

// A bar stands only over airtime when there was something to sell.
pub view Credited(plot: Plot, stocked: [Cause]) {
  for cause in stocked key cause.span.start {
    rate = study.report.scores[cause.pitch].rate() else continue
    lag = study.report.lag.usual
    if not plot.viewport.span().overlaps(cause.span.start, cause.span.end + lag) { continue }
    (x, width) = plot.extent(cause.span)
    rise = plot.rise(rate)
    <g
      class="credited kind-{study.day.pitches[cause.pitch].kind.name}"
      class.faded={is_faded(:pitch(cause.pitch))}
    >
      <path class="ribbon" d={plot.ribbon(cause.span, lag)}/>
      if width > 0.0 {
        <rect x={x} y={credited_base - rise} width={width} height={rise}/>
      }
      if width >= 22.0 {
        <text x={x + width / 2.0} y={credited_base - rise - 5.0}>{rate.to_fixed(1)}</text>
      }
    </g>
  }
}

pub view Received(plot: Plot, columns: [Column], seconds: Int) {
  per_minute = F64(minute) / F64(seconds)

  for column in columns {
    (x, width) = plot.extent(Span { start: column.start, end: column.start + seconds })
    for layer, part in column.parts key layer {
      <rect
        class="received kind-{color_of(study.day, part.source)}"
        class.faded={is_faded(part.source)}
        x={x}
        y={received_base + plot.rise(F64(part.below) * per_minute)}
        width={width}
        height={plot.rise(F64(part.orders) * per_minute)}
      />
    }
  }
}

// Marks the time when the orders received aren't known, which would otherwise look like a silence.
pub view Unlisted(plot: Plot) {
  whole = study.day.span

  <Unknown plot={plot} start={whole.start} end={study.day.list_start()} label="List not yet begun"/>
  <Unknown plot={plot} start={study.day.list_end()} end={whole.end} label="List has ended"/>
}

// A narrow mark has its label on end, and a sliver has it only as a tooltip.
view Unknown(plot: Plot, start: Int, end: Int, label: Str) {
  if start == end or not plot.shows(Span { start, end }) { return }

  (x, width) = plot.extent(Span { start, end })
  middle = "{x + width / 2.0} {received_base + lane_height / 2.0}"
  turn = if fitted(label, width) == label { 0 } else { -90 }

  <g class="unlisted">
    <title>{label}</title>
    <rect x={x} y={received_base} width={width} height={lane_height}/>
    if width >= 12.0 {
      <text transform="translate({middle}) rotate({turn})">{label}</text>
    }
  </g>
}

fn is_faded(source: Source) -> Bool {
  focus.pinned is some(position) and source != :pitch(position)
}

fn color_of(day: Day, source: Source) -> Literal {
  if source is :pitch(position) { day.pitches[position].kind.name } else { "background" }
}

// Threads run from the orders under the playhead back to the pitches that they're credited to.
pub view Playhead(plot: Plot, column: Column) {
  for layer, part in column.parts key layer {
    :pitch(position) = part.source else continue
    pitch = study.day.pitches.get(position) else continue
    <path
      class="thread"
      d={plot.thread(pitch.span, focus.playhead)}
      stroke-width={1.0 + 4.0 * F64(part.orders) / F64(column.orders)}
    />
  }

  x = plot.x(focus.playhead)

  <line class="playhead" x1={x} x2={x} y1={products_top - 4.0} y2={height}/>
}

// Hatches the airtime when there was nothing to sell.
pub view Sellouts(plot: Plot) {
  <pattern
    id="hatch"
    width="7"
    height="7"
    patternUnits="userSpaceOnUse"
    patternTransform="rotate(45)"
  >
    <rect width="7" height="7" fill="#12162a66"/>
    <rect width="1.5" height="7" fill="#ffffff38"/>
  </pattern>
  for span in study.day.sold_out_airtime() key span.start {
    if not plot.shows(span) { continue }
    (x, width) = plot.extent(span)
    <g class="sellout">
      <rect
        x={x}
        y={pitches_top}
        width={width}
        height={credited_base - pitches_top}
        fill="url(#hatch)"
      />
      if width >= 46.0 {
        <text x={x + width / 2.0} y={credited_base - 8.0}>"Sold out"</text>
      }
    </g>
  }
}
