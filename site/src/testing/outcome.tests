// What the page would say of a whole day, worked out without a browser.
import ../reading/paste { Reading }
import ../rules/comparison { Standing }
import ../rules/day { Day }
import ../rules/headline { Headline }
import ../rules/report { Report }
import ../rules/timing { Timing }

pub data Outcome { report: Report, ranked: List<Standing>, headline: Headline }

pub fn outcome_of(day: Day) -> Outcome {
  timing = Timing(day)
  report = Report(day, timing.lag)
  positions = comparison.pitches_in(report, day.span, none)
  ranked = comparison.standings(report, positions)
  found = headline.of_pitches(ranked, positions, headline.ends_of(day, timing))
  Outcome { report, ranked, headline: found }
}

// The totals, each kind's rate and the headline.
pub fn figures(reading: Reading) -> List<Text> {
  day = reading.day else return []
  outcome = outcome_of(day)
  totals = "{day.orders.size} = {outcome.report.credited()} + {outcome.report.background}"
  rates = outcome.ranked.map(it => "{it.kind.plural} {it.score.rate()?.to_fixed(1) else "unrated"}")
  [totals] + rates + [outcome.headline.text()]
}
