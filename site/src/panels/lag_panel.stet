// The evidence for the lag, and a slider to try another.
import ../rules/clock { length_text, minute, time_text }
import ../rules/comparison
import ../rules/fit { Fit }
import ../rules/lag { Usual, longest_usual, shortest_usual }
import ../rules/reveals { window }
import ../state/focus
import ../state/study

const width = 300.0
const height = 110.0
const bar_seconds = 30

live counts = study.timing.survey.counts(bar_seconds)
live expected = study.timing.survey.expected_counts(study.report.lag, bar_seconds)
live tallest = max(F64(@counts.max() else 0), @expected.max() else 0.0)

pub view LagPanel() {
  <section class="panel lag" aria-label="Lag">
    <hgroup>
      <h2>"How long callers take"</h2>
      for line in evidence() { <p>{line}</p> }
    </hgroup>
    match study.timing.basis {
      :measured => <Delays/>
      :fitted(found) => <Merits found={found}/>
      :guessed(_) => {}
    }
    <LagSlider/>
    if not study.timing.survey.reveals.is_empty() { <RevealList/> }
  </section>
}

fn evidence() -> List<Text> {
  usual = length_text(study.timing.lag.usual)
  range = study.timing.range().text()
  isolated =
    study.timing.survey.isolated().with_noun("isolated price reveal", "isolated price reveals")
  lack = if study.timing.survey.isolated() == 0 {
    "No price reveal is isolated"
  } else {
    "Too few orders followed {isolated}"
  }

  match study.timing.basis {
    :measured => [
      "Half of the orders prompted by {isolated} came within {usual}.",
      "Allowing for luck, its range is {range}.",
    ]
    :fitted(_) => [
      "{lack}, so the reveals couldn't measure it.",
      "A lag of {usual} best explains the day's orders, and its range is {range}.",
    ]
    :guessed(doubt) => [
      "{lack}, so the estimate is only a guess of {usual}.",
      "The reveals couldn't measure it, and {doubt.reason}. Its range is {range}.",
    ]
  }
}

fn x_of(seconds: Int) -> F64 { F64(seconds) * width / F64(window) }

fn y_of(orders: F64) -> F64 { height - orders / @tallest * height }

view Delays() {
  <svg
    viewBox="0 -4 {width} {height + 22.0}"
    role="img"
    aria-label="Orders by minutes after a reveal"
  >
    for i, orders in @counts key i {
      if orders == 0 { continue }
      top = y_of(F64(orders))
      <rect
        class="kind-price_reveal"
        x={x_of(i * bar_seconds)}
        y={top}
        width={x_of(bar_seconds) - 1.0}
        height={height - top}
      />
    }
    <polyline points={curve()}/>
    usual = x_of(study.report.lag.usual)
    <line x1={usual} x2={usual} y1="0" y2={height}/>
    for minutes in 0..window / minute by 3 {
      <text x={x_of(minutes * minute)} y={height + 14.0}>"{minutes}m"</text>
    }
  </svg>
  <p class="fine">"The bars are orders after those reveals. The curve is the lag in use."</p>
}

fn curve() -> Text {
  var points = ""
  for i, orders in @expected {
    points.add("{x_of(i * bar_seconds + bar_seconds / 2)},{y_of(orders).to_fixed(1)} ")
  }

  points
}

// Each doubling of the lag takes the same width, so that a short lag's range can be seen.
fn x_of_lag(usual: Int) -> F64 {
  width * (F64(usual) / F64(shortest_usual)).ln() / (F64(longest_usual) / F64(shortest_usual)).ln()
}

view Merits(found: Fit) {
  (left, right) = (x_of_lag(found.range.shortest), x_of_lag(found.range.longest))
  usual = x_of_lag(study.report.lag.usual)
  points = found.trials.map(trial => {
    "{x_of_lag(trial.usual).to_fixed(1)},{(height - found.merit(trial) * height).to_fixed(1)}"
  })

  <svg
    viewBox="-10 -4 {width + 22.0} {height + 22.0}"
    role="img"
    aria-label="How well each lag explains the day"
  >
    <rect class="range" x={left} y="0" width={max(right - left, 1.0)} height={height}/>
    <polyline points={points.join(" ")}/>
    <line x1={usual} x2={usual} y1="0" y2={height}/>
    for seconds in [shortest_usual, 30, 60, 120, 240, 480, longest_usual] {
      <text x={x_of_lag(seconds)} y={height + 14.0}>{length_text(seconds)}</text>
    }
  </svg>
  <p class="fine">
    "The higher the curve, the better that lag explains the day. The band is the range of lags that "
    "do about as well as the best, and the dashed line is the lag in use."
  </p>
}

view LagSlider() {
  usual = study.report.lag.usual

  <label for="lag">"Usual lag"<b>{length_text(usual)}</b></label>
  <input
    id="lag"
    type="range"
    aria-label="Usual lag"
    aria-valuetext={length_text(usual)}
    min={shortest_usual}
    max={longest_usual}
    value={Int(usual)}
    on.input={study.try_lag(Usual.of(value))}
  />
  if study.tried_lag is none {
    <p class="fine">"Drag it to see whether the ranking depends on the lag."</p>
  } else {
    <p class="fine" role="status">
      "With this lag, over the whole day{focus.for_product}: {comparison.judge(focus.day_standings).text()}"
    </p>
    <button class="small" on.click={study.try_lag(none)}>"Go back to the estimate"</button>
  }
}

view RevealList() {
  <details>
    <summary>"Which reveals were used?"</summary>
    <p class="fine">
      "A reveal is isolated if its product has no other pitch and no sellout within {window / minute} minutes, "
      "and the list of orders covers it until {window / minute} minutes after its end."
    </p>
    <ul>
      for found in study.timing.survey.reveals {
        pitch = study.day.pitches.get(found.pitch) else continue
        <li>
          <button class="link" on.click={focus.jump_to(found.pitch)}>
            "{time_text(pitch.span.start)} {study.day.products[pitch.product]}"
          </button>
          <small class.success={found.status == :isolated}>{found.status.reason}</small>
        </li>
      }
    </ul>
  </details>
}
