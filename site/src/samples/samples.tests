import ../rules/comparison
import ../rules/day { Day }
import ../rules/report { Report, Score }
import ../rules/reveals

fn day_of(sample: Sample) -> Day { sample.reading().day else panic("a sample is valid") }

test "every line of a sample is read without a guess" {
  sample = each(Sample.saturday, Sample.late_night)
  reading = sample.reading()
  expect reading.order_problems.is_empty() and reading.cautions.is_empty()
}

test "the estimated lag is within a tenth of the true one" {
  sample = each(Sample.saturday, Sample.late_night)
  found = reveals.estimate(day_of(sample))
  expect found.is_measured
  expect (F64(found.lag.usual) - sample.true_lag).abs() < sample.true_lag / 10.0
}

// What the page finds for one kind of moment, beside the orders that it really prompted.
type Finding { kind: Kind, score: Score, truth: Int }

// Plays a sample twenty times, with other callers each time.
fn replay(sample: Sample) -> List<Finding> {
  show = running_order.parse(sheet.parse(sample.moments()), :day_first)
  aired = show.span() else panic("a sample has pitches")
  var findings = List<Finding>()
  for seed in 0..20 {
    calls = simulate_calls(sample, show, seed)
    day = Day(aired, show.catalog.names, show.pitches, calls.map(call => call.order), show.sellouts)
    report = Report(day, reveals.estimate(day).lag)
    for standing in comparison.standings(report, comparison.pitches_in(report, day.span, none)) {
      truth = calls.count(call => call.prompted_by == standing.kind)
      findings.push(Finding { kind: standing.kind, score: standing.score, truth })
    }
  }

  findings
}

fn Finding.is_within_margin(self) -> Bool {
  (some(rate), some(margin)) = (@score.rate(), @score.margin()) else return false
  (rate - rate * F64(@truth) / F64(@score.orders)).abs() <= margin
}

// One quiet night can be out by a quarter through luck alone, so this looks at many.
test "each kind gets within 5% of its true orders on average, and the margin covers the luck" {
  set_time_limit(120s)
  all_findings = replay(each(Sample.saturday, Sample.late_night))
  for kind in [Kind.demonstration, Kind.testimonial, Kind.countdown] {
    findings = all_findings.filter(it => it.kind == kind)
    expect 95 <= 100 * findings.sum(it => it.score.orders) / findings.sum(it => it.truth) <= 105
    expect findings.count(it => it.is_within_margin()) >= 18
  }
}
