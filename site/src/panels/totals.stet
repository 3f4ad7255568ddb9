// The day's sum, written as one.
import ../rules/clock { length_text }
import ../state/study

fn lag_origin() -> Text {
  if study.tried_lag is not none { return "set by you" }
  match study.timing.basis {
    :measured => "measured"
    :fitted(_) => "fitted"
    :guessed(_) => "guessed"
  }
}

pub view Totals() {
  <dl class="totals">
    <div><dt>"orders received"</dt><dd>{study.day.orders.size.with_commas()}</dd></div>
    <div class="equals">
      <dt>"credited to moments"</dt><dd>{study.report.credited().with_commas()}</dd>
    </div>
    <div class="plus"><dt>"background"</dt><dd>{study.report.background.with_commas()}</dd></div>
    <div class="apart">
      <dt>"usual lag, {lag_origin()}"</dt><dd>{length_text(study.report.lag.usual)}</dd>
    </div>
  </dl>
}
