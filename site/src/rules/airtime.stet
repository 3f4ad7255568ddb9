// How much of a pitch's airtime it's fair to judge it by.
//
// A sellout could count against a pitch in two ways. The pitch may be on air with nothing to sell,
// or it may air just before the stock goes, so that its callers find nothing left. Both are taken
// off its airtime. So is the time whose callers would have ordered after the list of orders ends.
import ./clock { Span, Time }
import ./day { Day, Pitch, Product }
import ./lag { Lag, Share, everyone }

// Each part is in millionths of a second, since a second counts by the share of its callers who
// could still buy, and be on the list. A caller who misses on both counts is only `turned_away`.
pub data Airtime { counted: Int = 0, sold_out: Int = 0, turned_away: Int = 0, after_list: Int = 0 }

pub fn of_pitch(day: Day, pitch: Pitch, lag: Lag) -> Airtime {
  spec seconds = range_list(pitch.span.start, pitch.span.end)
  claim result.sold_out == seconds.count(time => day.is_sold_out(pitch.product, time)) * everyone
  claim result.counted + result.sold_out + result.turned_away + result.after_list
    == seconds.size * everyone
  claim 0 <= result.counted <= seconds_with_stock(day, pitch) * everyone
  claim result.counted <= seconds_until_last_order(day, pitch) * everyone
  claim result.counted <= answered_in_time(day, pitch, lag)

  // Another product's sellout takes nothing off, and nor does one that's already over.
  claim if is_stocked_from(day, pitch.product, pitch.span.start) {
    result.counted == answered_in_time(day, pitch, lag)
      and result.sold_out == 0
      and result.turned_away == 0
  }

  list_end = day.list_end()
  var airtime = Airtime {}
  for time in pitch.span.start..pitch.span.end {
    invariant airtime.counted + airtime.sold_out <= (time - pitch.span.start) * everyone

    if day.is_sold_out(pitch.product, time) {
      airtime.sold_out += everyone
    } else {
      in_time = lag.within(list_end - time)
      counted = in_time - share_turned_away(day, pitch.product, time, lag, in_time)
      turned_away = share_turned_away(day, pitch.product, time, lag, everyone)
      airtime.counted += counted
      airtime.turned_away += turned_away
      airtime.after_list += everyone - counted - turned_away
    }
  }

  airtime
}

pub spec fn seconds_with_stock(day: Day, pitch: Pitch) -> Int {
  range_list(pitch.span.start, pitch.span.end)
    .count(time => not day.is_sold_out(pitch.product, time))
}

pub spec fn is_stocked_from(day: Day, product: Product, time: Time) -> Bool {
  every sellout in day.sellouts { sellout.product != product or sellout.span.end <= time }
}

pub spec fn seconds_until_last_order(day: Day, pitch: Pitch) -> Int {
  last = day.orders.last() else return 0
  range_list(pitch.span.start, pitch.span.end).count(time => time <= last.time)
}

// Each second, by the share of its callers who'd have ordered when the last order's second ends.
pub spec fn answered_in_time(day: Day, pitch: Pitch, lag: Lag) -> Int {
  last = day.orders.last() else return 0
  range_list(pitch.span.start, pitch.span.end).sum(time => lag.within(last.time + 1 - time))
}

pub spec fn orders_outlast(day: Day, pitch: Pitch, lag: Lag) -> Bool {
  day.orders.last() is some(last) and last.time + 1 >= pitch.span.end + 5 * lag.usual
}

// The share of the callers prompted at `time` who are among the `quickest`, and who'll get through
// while the product is sold out.
fn share_turned_away(day: Day, product: Product, time: Time, lag: Lag, quickest: Share) -> Share {
  claim result <= quickest
  claim if is_stocked_from(day, product, time) { result == 0 }

  var share = 0
  for sellout in day.sellouts {
    if sellout.product != product { continue }
    by_start = min(lag.within(sellout.span.start - time), quickest)
    by_end = min(lag.within(sellout.span.end - time), quickest)
    share += by_end - by_start
  }

  share.clamp(0, quickest)
}

// The parts of a pitch during which its product was in stock.
pub fn stocked_spans(day: Day, pitch: Pitch) -> List<Span> {
  claim every span in result {
    pitch.span.has(span.start) and not day.is_sold_out(pitch.product, span.start)
  }

  var spans = List<Span>()
  for time in pitch.span.start..pitch.span.end {
    if day.is_sold_out(pitch.product, time) { continue }
    if spans.last()?.end == time {
      spans[spans.size - 1].end = time + 1
    } else {
      spans.push(Span { start: time, end: time + 1 })
    }
  }

  spans
}

// Rounds one part of an Airtime.
pub fn whole_seconds(part: Int) -> Int { (part + everyone / 2) / everyone }
