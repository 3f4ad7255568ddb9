// How well one lag explains when a product's orders came, if each of its pitches and its background
// is given the pull that suits that lag best.
//
// pull.stet finds such pulls too, but the fit asks about a hundred times and compares the answers.
// So this adjusts one source at a time by Newton's method, which settles in a few rounds.
import ./clock { Span }
import ./evidence { Evidence }
import ./lag { Lag, everyone }

const most_rounds = 100

// A round that gains less than this for each source is the last.
const least_gain = 0.005

// A source keeps this many orders, so that every batch has something to explain it.
const reserved_orders = 1e-6

// Running totals of a lag's shares, which give the arrivals over any span at once.
pub type Curve { totals: List<F64> }

pub fn Curve.new(lag: Lag) -> Curve {
  var totals: List<F64> = [0.0]
  for delay in 0..lag.longest() {
    totals.push(totals[delay] + F64(lag.within(delay)) / F64(everyone))
  }

  Curve { totals }
}

// If one order a second is prompted from now on, this many arrive in the next `seconds`.
fn Curve.arrived(self, seconds: Int) -> F64 {
  last = @totals.size - 1
  if seconds > last { @totals[last] + F64(seconds - last) } else { @totals[max(seconds, 0)] }
}

// If some airtime prompts one order a second, this many arrive during a span.
fn Curve.arrivals(self, aired: [Span], during: Span) -> F64 {
  var orders = 0.0
  for span in aired {
    orders += @arrived(during.end - span.start) - @arrived(during.start - span.start)
    orders -= @arrived(during.end - span.end) - @arrived(during.start - span.end)
  }

  // Rounding may leave a hair under zero.
  max(orders, 0.0)
}

// A pitch or the background. Of its orders that could be seen, these shares are due in the batches
// from `first` on.
type Source { first: Size, shares: List<F64> }

fn sources(seen: Evidence, curve: Curve) -> List<Source> {
  seconds = F64(seen.watched.sum(span => span.seconds()))
  var found: List<Source> = [
    Source { first: 0, shares: seen.batches.map(batch => F64(batch.span.seconds()) / seconds) },
  ]
  for aired in seen.pitches {
    // As in pull.stet, a sliver of airtime counts as a second, or its pull could be boundless.
    counted = max(seen.watched.sum(span => curve.arrivals(aired, span)), 1.0)
    through = aired[aired.size - 1].end + curve.totals.size
    first = seen.batches.partition_point(batch => batch.span.end <= aired[0].start)
    end = seen.batches.partition_point(batch => batch.span.start < through)
    shares = seen.batches[first..end].map(batch => curve.arrivals(aired, batch.span) / counted)
    found.push(Source { first, shares })
  }

  found
}

// The log of how likely the batches are, less a part that's the same for every lag.
pub fn of_product(seen: Evidence, curve: Curve) -> F64 {
  all_sources = sources(seen, curve)
  received = seen.batches.map(batch => F64(batch.orders))
  var given = List.filled(all_sources.size, received.sum() / F64(all_sources.size))
  var expected = List.filled(received.size, 0.0)
  for i, source in all_sources { source.spread(given[i], edit expected) }

  for _ in 0..most_rounds {
    var gain = 0.0
    for i, source in all_sources {
      gain += source.adjust(edit given[i], received, edit expected)
    }

    if gain < least_gain * F64(all_sources.size) { break }
  }

  var likelihood = -given.sum()
  for i, orders in received { likelihood += orders * expected[i].ln() }
  likelihood
}

fn Source.spread(self, orders: F64, edit expected: [F64]) {
  for i, share in @shares { expected[@first + i] += orders * share }
}

// Moves the orders that this source is given toward the likeliest number, and returns roughly how
// much likelihood that gained.
fn Source.adjust(self, edit given: F64, received: [F64], edit expected: [F64]) -> F64 {
  var slope = 0.0, bend = 0.0
  for i, share in @shares {
    ratio = share / expected[@first + i]
    weighed = received[@first + i] * ratio
    slope += weighed
    bend += weighed * ratio
  }

  // The slope is 1 at the best number. A step down can overshoot, so it leaves at least a tenth.
  best = if bend > 0.0 { max(given + slope * (slope - 1.0) / bend, given / 10.0) } else { 0.0 }
  step = max(best, reserved_orders) - given
  given += step
  @spread(step, edit expected)
  step * (slope - 1.0)
}
