// How much of a pitch's airtime it's fair to judge it by.
//
// A sellout could count against a pitch in two ways. The pitch may be on air with nothing to sell,
// or it may air just before the stock goes, so that its callers find nothing left. Both are taken
// off its airtime. So is the time whose callers would have ordered before the list of orders
// begins, or after it ends.
import ./clock { Span, Time, full_day }
import ./day { Day, Pitch, Product, Sellout, are_apart, is_covered }
import ./lag { Lag, Share, everyone }

part airtime_proofs

// From any time to any other.
type Delay = Int where -5 * full_day <= it <= 5 * full_day

// Each part is in millionths of a second, since a second counts by the share of its callers who
// could still buy, and be on the list. A caller who misses on both counts is only `turned_away`.
pub data Airtime {
  counted: Int = 0,
  sold_out: Int = 0,
  turned_away: Int = 0,
  before_list: Int = 0,
  after_list: Int = 0,
}

pub fn of_pitch(day: Day, pitch: Pitch, lag: Lag) -> Airtime {
  claim is_exact(result, day, pitch, lag)
  claim result.counted <= seconds_with_stock(day, pitch) * everyone

  (list_start, list_end) = (day.list_start(), day.list_end())
  var airtime = Airtime {}
  for time in pitch.span.start..pitch.span.end {
    invariant airtime.counted + airtime.sold_out <= (time - pitch.span.start) * everyone

    if day.is_sold_out(pitch.product, time) {
      airtime.sold_out += everyone
    } else {
      by_start = share_with_stock(day, pitch.product, time, lag, list_start - time)
      by_end = share_with_stock(day, pitch.product, time, lag, list_end - time)
      turned_away = share_turned_away(day, pitch.product, time, lag, lag.longest())
      proof one_second(day, pitch.product, lag, time)
      airtime.counted += by_end - by_start
      airtime.turned_away += turned_away
      airtime.before_list += by_start
      airtime.after_list += everyone - by_end - turned_away
    }
  }

  prove is_exact(airtime, day, pitch, lag)
  airtime
}

// Says what each part is, by following every second's callers to the second when they get through.
pub spec fn is_exact(airtime: Airtime, day: Day, pitch: Pitch, lag: Lag) -> Bool {
  seconds = range_list(pitch.span.start, pitch.span.end)
  airtime.counted == seconds.sum(time => served(day, pitch.product, lag, time))
    and airtime.turned_away == seconds.sum(time => disappointed(day, pitch.product, lag, time))
    and airtime.sold_out == seconds.count(time => day.is_sold_out(pitch.product, time)) * everyone
    and airtime.before_list == seconds.sum(time => too_early(day, pitch.product, lag, time))
    and airtime.after_list
      == seconds.size * everyone
        - airtime.counted
        - airtime.turned_away
        - airtime.sold_out
        - airtime.before_list
}

// The callers of a second with stock who get through to find stock, and within the list.
pub spec fn served(day: Day, product: Product, lag: Lag, time: Int) -> Int {
  if is_covered(day.sellouts, product, time) { return 0 }
  range_list(0, 5 * lag.usual).sum(delay => {
    is_served = day.list_start() <= time + delay < day.list_end()
      and not is_covered(day.sellouts, product, time + delay)
    if is_served { callers(lag, delay) } else { 0 }
  })
}

// The callers of a second with stock who get through to find stock, but before the list begins.
spec fn too_early(day: Day, product: Product, lag: Lag, time: Int) -> Int {
  if is_covered(day.sellouts, product, time) { return 0 }
  range_list(0, 5 * lag.usual).sum(delay => {
    is_early =
      time + delay < day.list_start() and not is_covered(day.sellouts, product, time + delay)
    if is_early { callers(lag, delay) } else { 0 }
  })
}

// The callers of a second with stock who get through to find it gone.
pub spec fn disappointed(day: Day, product: Product, lag: Lag, time: Int) -> Int {
  if is_covered(day.sellouts, product, time) { return 0 }
  range_list(0, 5 * lag.usual).sum(delay => {
    if is_covered(day.sellouts, product, time + delay) { callers(lag, delay) } else { 0 }
  })
}

// The share of callers who take this many whole seconds.
spec fn callers(lag: Lag, delay: Int) -> Int {
  if 0 <= delay < 5 * lag.usual { lag.within(delay + 1) - lag.within(delay) } else { 0 }
}

pub spec fn seconds_with_stock(day: Day, pitch: Pitch) -> Int {
  range_list(pitch.span.start, pitch.span.end)
    .count(time => not day.is_sold_out(pitch.product, time))
}

pub spec fn is_stocked(day: Day, product: Product, start: Int, end: Int) -> Bool {
  every sellout in day.sellouts {
    sellout.product != product or sellout.span.end <= start or end <= sellout.span.start
  }
}

// The share of the callers prompted at `time` who'll get through within `cutoff` seconds, and find
// stock.
fn share_with_stock(day: Day, product: Product, time: Time, lag: Lag, cutoff: Delay) -> Share {
  if cutoff <= 0 { return 0 }
  lag.within(cutoff) - share_turned_away(day, product, time, lag, cutoff)
}

// The share of the callers prompted at `time` who'll get through within `cutoff` seconds, and while
// the product is sold out.
fn share_turned_away(day: Day, product: Product, time: Time, lag: Lag, cutoff: Delay) -> Share {
  claim result == caught(day.sellouts, product, lag, time, cutoff)
  claim result <= lag.within(cutoff)
  claim if is_stocked(day, product, time, time + 5 * lag.usual) { result == 0 }

  var share = 0
  for sellout in day.sellouts {
    if sellout.product != product { continue }
    by_start = lag.within(min(sellout.span.start - time, cutoff))
    by_end = lag.within(min(sellout.span.end - time, cutoff))
    share += by_end - by_start
  }

  proof caught_by_caller(day.sellouts, product, lag, time, cutoff)
  share
}

// The parts of a pitch during which its product was in stock.
pub fn stocked_spans(day: Day, pitch: Pitch) -> List<Span> {
  claim every span in result { is_stocked_part(span, day, pitch) }
  claim every time in pitch.span.start..pitch.span.end {
    day.is_sold_out(pitch.product, time) or any span in result { span.has(time) }
  }

  claim follow_in_turn(result)

  var spans = List<Span>()
  for time in pitch.span.start..pitch.span.end {
    if day.is_sold_out(pitch.product, time) { continue }
    if spans.last()?.end == time {
      spans[spans.size - 1].end = time + 1
    } else {
      spans.push(Span { start: time, end: time + 1 })
    }
  }

  spans
}

pub spec fn is_stocked_part(span: Span, day: Day, pitch: Pitch) -> Bool {
  pitch.span.start <= span.start
    and span.end <= pitch.span.end
    and is_stocked(day, pitch.product, span.start, span.end)
}

spec fn follow_in_turn(spans: [Span]) -> Bool {
  every later in 0..spans.size {
    every earlier in 0..later { spans[earlier].end <= spans[later].start }
  }
}

// Rounds one part of an Airtime.
pub fn whole_seconds(part: Int) -> Int { (part + everyone / 2) / everyone }
