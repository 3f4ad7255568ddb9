// Measures the lag from isolated price reveals. When a price goes on screen and nothing else is
// selling that product, the rush of orders that follows shows how long callers take.
import ./clock { Span, minute }
import ./day { Day, Pitch, Product }
import ./lag { Lag, Range, Usual, everyone, longest_usual, shortest_usual }

// A reveal is followed for this long, and needs as much quiet on each side.
pub const window = 15 * minute
pub const longest_reveal = 3 * minute

// It takes this many prompted orders to measure a lag.
const smallest_rush = 20.0

// Whether callers can be timed from a reveal, and if not, why.
pub table Status | reason: Str {
  isolated       | "Isolated"
  crowded        | "Too near another pitch for this product"
  sold_out       | "The product was sold out around then"
  too_long       | "Too long to time callers from"
  not_covered    | "The list of orders doesn't cover it"
}

pub data Reveal { key pitch: Size, status: Status }

// A day's price reveals, and the orders that followed the isolated ones.
pub data Survey {
  reveals: List<Reveal>,
  // For each order since an isolated reveal began, the seconds since its middle or else 0, in
  // order.
  delays: List<Int>,
  // How many of those orders would have come anyway.
  background: F64,
}

// The list of orders runs from the start of a price reveal until 15 minutes after its end.
spec fn is_listed_reveal(day: Day, pitch: Pitch) -> Bool {
  (some(first), some(last)) = (day.orders.first(), day.orders.last()) else return false
  pitch.kind == :price_reveal
    and first.time <= pitch.span.start
    and pitch.span.end + 15 * minute <= last.time + 1
}

// The delay is that of one of the product's orders since the pitch began, counted from its middle.
spec fn is_timed_from(day: Day, pitch: Pitch, delay: Int) -> Bool {
  any order in day.orders {
    order.product == pitch.product
      and order.time >= pitch.span.start
      and delay == max(order.time - pitch.span.middle(), 0)
  }
}

spec fn follows_listed_reveal(day: Day, delay: Int) -> Bool {
  any pitch in day.pitches {
    is_listed_reveal(day, pitch) and is_timed_from(day, pitch, delay)
  }
}

pub fn survey(day: Day) -> Survey {
  // A reveal that the list doesn't cover is never called isolated, and no caller is timed from it.
  claim every found in result.reveals {
    found.status != :isolated
      or (day.pitches.get(found.pitch) is some(pitch) and is_listed_reveal(day, pitch))
  }

  claim every delay in result.delays { follows_listed_reveal(day, delay) }

  // If it covers none, nothing is measured.
  claim if not day.pitches.any(pitch => is_listed_reveal(day, pitch)) { result.lag() is none }

  var reveals = List<Reveal>(), delays = List<Int>(), background = 0.0
  for position, pitch in day.pitches {
    if pitch.kind != :price_reveal { continue }
    status = status_of(day, pitch)
    reveals.push(Reveal { pitch: position, status })
    if status == :isolated {
      quiet = quiet_rate(day, pitch.product)
      delays.append(delays_after(day, pitch, quiet))
      background += quiet * F64(window)
    }
  }

  delays.sort()
  Survey { reveals, delays, background }
}

pub fn Survey.isolated(self) -> Size { @reveals.count(found => found.status == :isolated) }

// The lag that the reveals measure. It's none unless the rush is too large to be luck.
pub fn Survey.lag(self) -> Lag? {
  prompted = F64(@delays.size) - @background
  if prompted < max(smallest_rush, 4.0 * @background.sqrt()) { return none }

  early = @delay_until(prompted * 0.25)
  usual = @delay_until(prompted * 0.5)
  late = @delay_until(prompted * 0.75)

  // On a log-logistic curve, the ratio of the quartiles is 9 to the power of 1 / sharpness.
  sharpness = F64(9).ln() / (F64(late + 1) / F64(early + 1)).ln()
  Lag(as_usual(usual), sharpness: sharpness.clamp(2.0, 8.0))
}

// The lags that luck could as well have measured. The number of orders that come before the true
// lag is like that of heads in as many tosses, and 19 times in 20 it's within `luck` of half.
pub fn Survey.range_around(self, usual: Usual) -> Range {
  claim result.shortest <= usual <= result.longest

  half = (F64(@delays.size) - @background) / 2.0
  luck = 0.95 * F64(@delays.size).sqrt()
  Range {
    shortest: min(usual, as_usual(@delay_until(half - luck))),
    longest: max(usual, as_usual(@delay_until(half + luck))),
  }
}

// How many of the orders came in each step of the window.
pub fn Survey.counts(self, step: Int) -> List<Int> {
  List.filled_by(window / step, i => Int(@delays.count(delay => delay / step == i)))
}

// What those counts would be if callers followed this lag exactly.
pub fn Survey.expected_counts(self, lag: Lag, step: Int) -> List<F64> {
  prompted = F64(@delays.size) - @background
  List.filled_by(window / step, i => {
    share = F64(lag.within((i + 1) * step) - lag.within(i * step)) / F64(everyone)
    prompted * share + @background * F64(step) / F64(window)
  })
}

fn status_of(day: Day, pitch: Pitch) -> Status {
  is_crowded =
    day.pitches.any(other => other != pitch and disturbs(other.product, other.span, pitch))
  if pitch.span.seconds() > longest_reveal { return :too_long }
  if is_crowded { return :crowded }
  if day.sellouts.any(sellout => disturbs(sellout.product, sellout.span, pitch)) {
    return :sold_out
  }

  is_covered = day.list_start() <= pitch.span.start and pitch.span.end + window <= day.list_end()
  if is_covered { :isolated } else { :not_covered }
}

fn disturbs(product: Product, span: Span, pitch: Pitch) -> Bool {
  product == pitch.product and span.overlaps(pitch.span.start - window, pitch.span.end + window)
}

// The quickest callers order before the reveal's middle. That's outside the window, whose
// background is taken off later, so theirs is taken off here.
fn delays_after(day: Day, pitch: Pitch, quiet: F64) -> List<Int> {
  claim every delay in result { is_timed_from(day, pitch, delay) }

  delays = day.orders
    .filter(order => order.product == pitch.product and order.time >= pitch.span.start)
    .map(order => order.time - pitch.span.middle())
  early = delays.count(delay => delay < 0)
  unprompted = (quiet * F64(pitch.span.seconds()) / 2.0).round().to_int_clamped(0, early)
  List.filled(early - unprompted, 0) + delays.filter(delay => 0 <= delay < window)
}

// The orders a second that come in while a product is in stock and hasn't been pitched lately.
// Only time within the list can show that, so its first and last minutes may count in part.
fn quiet_rate(day: Day, product: Product) -> F64 {
  (start, end) = (day.list_start(), day.list_end())
  pitches = day.pitches.filter(pitch => pitch.product == product)
  var quiet_minutes = Set<Int>(), quiet_seconds = 0
  for number in start.floor_div(minute)..end.ceil_div(minute) {
    time = number * minute
    is_pitched = pitches.any(pitch => pitch.span.overlaps(time - window, time + minute))
    if is_pitched or day.is_sold_out(product, time) { continue }
    quiet_minutes.add(number)
    quiet_seconds += min(time + minute, end) - max(time, start)
  }

  orders = day.orders.count(order => {
    order.product == product and quiet_minutes.has(order.time.floor_div(minute))
  })

  F64(orders) / F64(max(quiet_seconds, 1))
}

fn as_usual(delay: Int) -> Usual { delay.clamp(shortest_usual, longest_usual) }

// How long it took for this many orders to come in, over and above the background.
fn Survey.delay_until(self, orders: F64) -> Int {
  for earlier, delay in @delays {
    if F64(earlier + 1) - @background * F64(delay) / F64(window) >= orders { return delay }
  }

  window
}
