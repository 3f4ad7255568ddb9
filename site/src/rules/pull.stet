// Finds how hard each pitch must have pulled to bring in the orders when they came.
//
// This is expectation-maximization. Each round shares the orders among their possible causes by
// the current pulls, and then sets each pull to its share divided by its airtime.
import ./airtime { Airtime }
import ./causes { Cause }
import ./clock { Span }
import ./day { Day, Order, Product }
import ./lag { Lag, everyone }

const rounds = 80

// Orders this close together are fitted as one batch, so a busy day takes no longer than a quiet
// one.
const batch_seconds = 10

// In orders a second, for each pitch and for each product's background.
pub data Pulls { pitches: List<F64>, backgrounds: List<F64> }

// How strongly a pitch's callers are arriving at some time, for each unit of its pull.
pub data Echo { pitch: Size, strength: F64 }

type Batch { product: Product, orders: F64, echoes: List<Echo> }

pub fn echoes(all_causes: [Cause], order: Order, lag: Lag) -> List<Echo> {
  proved require causes.are_in_turn(all_causes)
  claim every echo in result {
    any cause in all_causes {
      cause.pitch == echo.pitch and causes.could_prompt(cause, order, lag)
    }
  }

  // Every pitch that the search finds is weighed.
  claim every cause in all_causes {
    if causes.could_prompt(cause, order, lag) {
      any echo in result { echo.pitch == cause.pitch }
    }
  }

  causes.of_order(all_causes, order, lag)
    .map(cause => Echo { pitch: cause.pitch, strength: lag.echo(cause.span, order.time) })
}

// The orders a second that are expected from one pitch.
pub fn Pulls.from_pitch(self, echo: Echo) -> F64 { @pitches[echo.pitch] * echo.strength }

// The orders a second that are expected from all these pitches and the background together.
pub fn Pulls.from_all(self, product: Product, heard: [Echo]) -> F64 {
  @backgrounds[product] + heard.sum(echo => @from_pitch(echo))
}

pub fn fit(day: Day, lag: Lag, all_causes: [Cause], airtimes: [Airtime]) -> Pulls {
  proved require causes.are_in_turn(all_causes)

  batches = batch_orders(day, lag, all_causes)
  counted = airtimes.map(airtime => F64(airtime.counted) / F64(everyone))
  stocked = List.filled_by(day.products.size, product => F64(seconds_in_stock(day, product)))

  var pulls = first_guess(day, batches, stocked)
  for _ in 0..rounds {
    var shares = filled(day, 0.0)
    for batch in batches { share_out(batch, pulls, edit shares) }
    divide(edit shares.pitches, counted)
    divide(edit shares.backgrounds, stocked)
    pulls = shares
  }

  pulls
}

// The background starts from the orders that no pitch can explain. If it started high, a product
// that's on air all day would have too little quiet time to bring it down again.
fn first_guess(day: Day, batches: [Batch], stocked: [F64]) -> Pulls {
  var pulls = filled(day, 1.0)
  for batch in batches {
    if batch.echoes.is_empty() { pulls.backgrounds[batch.product] += batch.orders }
  }

  divide(edit pulls.backgrounds, stocked)
  pulls
}

fn filled(day: Day, pull: F64) -> Pulls {
  Pulls {
    pitches: List.filled(day.pitches.size, pull),
    backgrounds: List.filled(day.products.size, pull),
  }
}

fn share_out(batch: Batch, pulls: Pulls, edit shares: Pulls) {
  scale = batch.orders / pulls.from_all(batch.product, batch.echoes)
  shares.backgrounds[batch.product] += pulls.backgrounds[batch.product] * scale
  for echo in batch.echoes { shares.pitches[echo.pitch] += pulls.from_pitch(echo) * scale }
}

fn divide(edit orders: [F64], seconds: [F64]) {
  for i in 0..orders.size { orders[i] /= max(seconds[i], 1.0) }
}

// The background is judged, as a pitch is, only by the time that the list of orders covers.
fn seconds_in_stock(day: Day, product: Product) -> Int {
  if day.orders.is_empty() { return 0 }
  listed = Span { start: day.list_start(), end: day.list_end() }
  sellouts = day.sellouts.filter(sellout => sellout.product == product)
  listed.seconds() - sellouts.sum(sellout => sellout.span.shared_with(listed)?.seconds() else 0)
}

// Orders that came during a sellout are left out, as the time itself is.
fn batch_orders(day: Day, lag: Lag, all_causes: [Cause]) -> List<Batch> {
  proved require causes.are_in_turn(all_causes)

  var groups = Map<(Product, Int), List<Order>>()
  for order in day.orders {
    if day.is_sold_out(order.product, order.time) { continue }
    groups.get_or_insert((order.product, order.time.floor_div(batch_seconds)), []).push(order)
  }

  groups.values().map(orders => Batch {
    product: orders[0].product,
    orders: F64(orders.size),
    echoes: echoes(all_causes, orders[orders.size / 2], lag),
  })
}
