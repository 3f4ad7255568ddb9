import ../rules/report { Report }
import ../rules/reveals

test "every line of a sample is read without a guess" {
  sample = each(Sample.saturday, Sample.late_night)
  reading = paste.parse(sample.moments(), sample.orders())
  expect reading.order_problems.is_empty() and reading.cautions.is_empty()
}

test "the estimated lag is within a tenth of the true one" {
  sample = each(Sample.saturday, Sample.late_night)
  found = reveals.estimate(sample.day())
  expect found.is_measured
  expect (F64(found.lag.usual) - sample.true_lag).abs() < sample.true_lag / 10.0
}

// Replays a sample with other callers. For demonstrations, testimonials and countdowns, this gives
// the orders credited as a percentage of those that they really prompted.
fn percents_found(sample: Sample, aired: Day, seed: Int) -> List<Int> {
  show = running_order.parse(sheet.parse(sample.moments()), :day_first)
  calls = simulate_calls(sample, show, seed)
  day = Day { ..aired, orders: calls.map(call => call.order) }
  report = Report(day, reveals.estimate(day).lag)
  [Kind.demonstration, Kind.testimonial, Kind.countdown].map(kind => {
    credited = report.credits.count(it => it.source is :pitch(at) and day.pitches[at].kind == kind)
    100 * credited / calls.count(call => call.prompted_by == kind)
  })
}

// One quiet night can be out by a quarter through luck alone, so this takes the mean of many.
test "no kind is favored: on average each gets within 5% of the orders that it prompted" {
  set_time_limit(120s)
  sample = each(Sample.saturday, Sample.late_night)
  aired = sample.day()
  replays = List.filled_by(20, seed => percents_found(sample, aired, seed))
  for kind in 0..3 {
    expect 95 <= replays.sum(percents => percents[kind]) / 20 <= 105
  }
}
