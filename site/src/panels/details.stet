// One moment's figures: the one that's pinned, or else the one under the playhead.
import icons { Icon }
import ../rules/airtime { Airtime, whole_seconds }
import ../rules/clock { length_text }
import ../rules/report { Score }
import ../state/focus
import ../state/study

pub view Details() {
  <section class="panel details" aria-label="Moment" tabindex="-1">
    <header>
      <small>
        if focus.pinned is none { "At the playhead. Click a moment to pin it." } else { "Pinned" }
      </small>
      if focus.pinned is not none {
        <button class="ghost small" on.click={focus.pin(none)}>"Unpin"</button>
      }
      <StepButton label="Previous moment" target={focus.previous}>
        <Icon name={icons.chevron_left}/>
      </StepButton>
      <StepButton label="Next moment" target={focus.next}>
        <Icon name={icons.chevron_right}/>
      </StepButton>
    </header>
    if focus.subject is some(position) {
      <PitchFigures position={position}/>
    } else {
      <p class="muted">"No pitch is on air here."</p>
    }
  </section>
}

view StepButton(label: Str, target: Size?, children: view()) {
  <button
    class="ghost icon small"
    aria-label={label}
    disabled={target is none}
    on.click={focus.go_to(target)}
  >
    children()
  </button>
}

view PitchFigures(position: Size) {
  pitch = study.day.pitches.get(position) else return
  score = study.report.scores[position]

  <hgroup>
    <h2>{pitch.title()}</h2>
    <p class="swatch kind-{pitch.kind.name}">
      "{pitch.kind.label} · {study.day.products[pitch.product]} · {pitch.span.text()}"
    </p>
  </hgroup>
  <Rate score={score}/>
  <dl>
    <Figure label="Orders credited" text={score.orders.with_commas()}/>
    <Figure label="Came in after it ended" text={study.report.late_orders(position).with_commas()}/>
    <AirtimeFigures aired={score.airtime}/>
  </dl>
  if focus.day_standings.first_where(it => it.kind == pitch.kind)?.score.rate() is some(average) {
    <p class="fine">
      "{pitch.kind.plural}{focus.for_product} averaged {average.to_fixed(1)} over the whole day."
    </p>
  }
}

view Rate(score: Score) {
  <p class="rate">
    if score.rate() is some(rate) {
      <b>{rate.to_fixed(1)}</b>
      if score.margin() is some(margin) { " ±{margin.to_fixed(1)}" }
      " orders a minute"
    } else if score.shortfall() is some(shortfall) {
      <b>"Not rated"</b>
      " {shortfall.reason}"
    }
  </p>
}

view AirtimeFigures(aired: Airtime) {
  <Figure label="Airtime counted" text={length_text(whole_seconds(aired.counted))}/>
  <NotCounted why="sold out" seconds={whole_seconds(aired.sold_out)}/>
  <NotCounted why="callers found it gone" seconds={whole_seconds(aired.turned_away)}/>
  <NotCounted why="before the first order" seconds={whole_seconds(aired.before_list)}/>
  <NotCounted why="after the last order" seconds={whole_seconds(aired.after_list)}/>
}

view NotCounted(why: Str, seconds: Int) {
  if seconds > 0 {
    <Figure label="Not counted: {why}" text={length_text(seconds)}/>
  }
}

view Figure(label: Str, text: Str) { <div><dt>{label}</dt><dd>{text}</dd></div> }
