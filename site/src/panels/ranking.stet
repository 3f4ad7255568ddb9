// Compares the kinds of moment that the chart is showing.
import ../rules/comparison { Standing }
import ../rules/headline
import ../state/focus
import ../state/study

live standings = comparison.standings(study.report, focus.pitches)

// A lag that she sets is taken as known.
live heading = if study.tried_lag is none {
  headline.of_pitches(@standings, focus.pitches, study.ends)
} else {
  headline.of_pitches(@standings, focus.pitches, none)
}

pub view Ranking() {
  <section class="panel" aria-label="Comparison">
    <hgroup>
      <h2 id="verdict">{@heading.text()}</h2>
      if @heading.detail() is some(detail) { <p class="ends">{detail}</p> }
      <p>
        "Orders per minute of airtime, for the {focus.pitches.size.with_noun("moment", "moments")} in view. Each dot is one."
      </p>
    </hgroup>
    <ol>
      for standing in @standings.filter(it => it.competes()) { <KindRow standing={standing}/> }
    </ol>
    others = @standings.filter(it => not it.competes())
    if not others.is_empty() {
      <p class="fine divider">"Other airtime, for scale"</p>
      <ol>
        for standing in others { <KindRow standing={standing}/> }
      </ol>
    }
  </section>
}

view KindRow(standing: Standing) {
  score = standing.score

  <li class="standing kind-{standing.kind.name}">
    <div class="figures">
      <span>{standing.kind.plural}</span>
      <small>"{score.orders.with_commas()} in {score.minutes().to_fixed(1)} min"</small>
      <b>{score.rate()?.to_fixed(1) else "Not rated"}</b>
      if score.margin() is some(margin) { <small>"±{margin.to_fixed(1)}"</small> }
    </div>
    <div class="track">
      <div class="bar" style.width="{percent(score.rate() else 0.0)}%"></div>
      for position in standing.pitches {
        rate = study.report.scores.get(position)?.rate() else continue
        <i class="dot" style.left="{percent(rate)}%"></i>
      }
    </div>
  </li>
}

fn percent(rate: F64) -> F64 { 100.0 * rate / max(focus.best_rate, 0.1) }
