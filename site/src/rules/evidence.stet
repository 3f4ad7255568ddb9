// What a day can tell about the lag. The fit sees only this, so no slip in its statistics can take
// a sellout, or an end of the list, for quick callers.
import ./airtime
import ./clock { Span, Time }
import ./day { Day, Order, Product, is_covered }
import ./lag { longest_usual, patience }

// Orders this close together are weighed as one batch. The work grows with the pitches, and so does
// the evidence, so a long day can do with coarser batches.
table batch_seconds(pitches: Size) -> Int {
  0..=80   => 10
  81..=240 => 30
  else     => 60
}

pub data Batch { span: Span, orders: Int }

// All that's known of one product.
pub data Evidence {
  // The time when an order could have been taken, and would be on the list.
  watched: List<Span>,
  // The parts of that time which had orders, in order.
  batches: List<Batch>,
  // The airtime of each pitch that could have prompted one of them.
  pitches: List<List<Span>>,
}

pub spec fn is_evidence(day: Day, order: Order) -> Bool {
  not is_covered(day.sellouts, order.product, order.time)
    and day.pitches.any(pitch => pitch.product == order.product)
}

pub fn orders(day: Day) -> List<Order> {
  claim result == day.orders.filter(order => is_evidence(day, order))

  aired = Set.of(day.pitches.map(pitch => pitch.product))
  day.orders.filter(order => {
    aired.has(order.product) and not day.is_sold_out(order.product, order.time)
  })
}

pub fn of_day(day: Day) -> List<Evidence> {
  var times = List.filled(day.products.size, List<Time>())
  for order in orders(day) { times[order.product].push(order.time) }

  followed = List.filled_by(times.size, product => {
    airings(day, product).filter(aired => is_followed(aired, times[product]))
  })

  seconds = batch_seconds(followed.sum(pitches => pitches.size))
  var found = List<Evidence>()
  for product, pitches in followed {
    if pitches.is_empty() { continue }
    watched = watched_spans(day, product)
    found.push(Evidence {
      batches: batch_orders(times[product], watched, seconds),
      watched,
      pitches,
    })
  }

  found
}

// A pitch's sold-out airtime stands apart. It may or may not bring callers once the stock is back,
// and the lag shouldn't be bent to explain either.
fn airings(day: Day, product: Product) -> List<List<Span>> {
  sellouts = day.sellouts.filter(sellout => sellout.product == product)
  var found = List<List<Span>>()
  for pitch in day.pitches {
    if pitch.product != product { continue }
    found.push(airtime.stocked_spans(day, pitch))
    for sellout in sellouts {
      if sellout.span.shared_with(pitch.span) is some(span) { found.push([span]) }
    }
  }

  found
}

fn is_followed(aired: [Span], times: [Time]) -> Bool {
  aired.any(span => {
    next = times.get(times.partition_point(time => time <= span.start)) else return false
    next < span.end + patience * longest_usual
  })
}

spec fn takes_in(spans: [Span], time: Int) -> Bool {
  any span in spans { span.start <= time and time < span.end }
}

fn watched_spans(day: Day, product: Product) -> List<Span> {
  // Sold-out time and time outside the list are no evidence, and all other time is.
  claim every time: Int {
    takes_in(result, time)
      == (day.list_start() <= time < day.list_end() and not is_covered(day.sellouts, product, time))
  }

  if day.orders.is_empty() { return [] }
  var spans: List<Span> = [Span { start: day.list_start(), end: day.list_end() }]
  for sellout in day.sellouts {
    if sellout.product == product { spans = without(spans, sellout.span) }
  }

  spans
}

fn without(spans: [Span], gap: Span) -> List<Span> {
  claim every time: Int {
    takes_in(result, time) == (takes_in(spans, time) and not gap.has(time))
  }

  var left = List<Span>()
  for span in spans {
    if span.start < gap.start { left.push(Span { ..span, end: min(span.end, gap.start) }) }
    if gap.end < span.end { left.push(Span { ..span, start: max(span.start, gap.end) }) }
  }

  left
}

fn batch_orders(times: [Time], watched: [Span], seconds: Int) -> List<Batch> {
  var batches = List<Batch>()
  for time in times {
    if batches.last() is some(last) and last.span.has(time) {
      batches[batches.size - 1].orders += 1
      continue
    }

    around = watched.first_where(span => span.has(time)) else panic("an order's time is watched")
    start = time - time.floor_mod(seconds)
    span = Span { start: max(start, around.start), end: min(start + seconds, around.end) }
    batches.push(Batch { span, orders: 1 })
  }

  batches
}
