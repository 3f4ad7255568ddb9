import ../testing/fixtures { day_of, kettle, minutes, pitch_of, sellout_of }
import ./causes
import ./day { Day, Order }

type Second = Int where 0 <= it < 1800
type ShortUsual = Int where 15 <= it <= 420

test "the arrivals during a span are the sum of its seconds' echoes" (
  usual: ShortUsual,
  start: Second,
  length: Second,
) {
  (lag, aired) = (Lag(usual), [minutes(5, 7), minutes(9, 10)])
  during = Span { start, end: start + length + 1 }
  var echoes = 0.0
  for time in during.start..during.end { echoes += aired.sum(span => lag.echo(span, time)) }
  expect (Curve(lag).arrivals(aired, during) - echoes).abs() < 1e-6
}

// Follows every second of the day, and finds the pulls by many rounds of expectation-maximization.
// The sources are the pitches, the background, and the airtime during the day's one sellout.
fn slow_likelihood(day: Day, lag: Lag) -> F64 {
  (batches, all_causes) = (evidence.of_day(day)[0].batches, causes.of_day(day))
  var due = List.filled(day.pitches.size + 2, List.filled(batches.size, 0.0))
  var totals = List.filled(due.size, 0.0)
  for time in day.list_start()..day.list_end() {
    if day.is_sold_out(kettle, time) { continue }
    var rates = List.filled(due.size, 0.0)
    rates[day.pitches.size] = 1.0
    rates[day.pitches.size + 1] = lag.echo(day.sellouts[0].span, time)
    for cause in all_causes { rates[cause.pitch] += lag.echo(cause.span, time) }
    batch = batches.find_where(it => it.span.has(time))
    for source, rate in rates {
      totals[source] += rate
      if batch is some(i) { due[source][i] += rate }
    }
  }

  totals = totals.map(total => max(total, 1.0))
  var pulls = List.filled(due.size, 1.0), likelihood = 0.0
  for _ in 0..2000 {
    var shares = List.filled(due.size, 0.0)
    likelihood = 0.0
    for source, pull in pulls { likelihood -= pull * totals[source] }
    for i, batch in batches {
      parts = List.filled_by(due.size, source => pulls[source] * due[source][i])
      likelihood += F64(batch.orders) * parts.sum().ln()
      for source, part in parts { shares[source] += F64(batch.orders) * part / parts.sum() }
    }

    pulls = List.filled_by(due.size, source => shares[source] / totals[source])
  }

  likelihood
}

test "the likelihood is that of a slow, plain model" (usual: ShortUsual, times: List<Second>) {
  set_time_limit(120s)
  day = day_of(
    [
      pitch_of(kettle, :demonstration, 1, 6),
      pitch_of(kettle, :price_reveal, 6, 7),
      pitch_of(kettle, :countdown, 7, 12),
    ],
    orders: (times + [500]).map(time => Order { time, product: kettle }),
    sellouts: [sellout_of(kettle, 9, 11)],
  )
  found = of_product(evidence.of_day(day)[0], Curve(Lag(usual)))
  expect (found - slow_likelihood(day, Lag(usual))).abs() < 0.05
}
