// What happened on one broadcast day: what was on air, what was ordered and what was sold out.
import ./clock { Span, Time, full_day }

pub table Kind  | label: Str      | plural: Str {
  demonstration | "Demonstration" | "Demonstrations"
  testimonial   | "Testimonial"   | "Testimonials"
  countdown     | "Countdown"     | "Countdowns"
  price_reveal  | "Price reveal"  | "Price reveals"
  talk          | "Talk"          | "Talk"
}

// A product is known by its position in the day's list of products.
pub type Product = Size

// A pitch is one on-air moment. Stet already uses the name Moment for a point in time.
pub data Pitch { span: Span, product: Product, kind: Kind, note: Text = "" }

pub fn Pitch.title(self) -> Text {
  if @note.is_empty() { @kind.label } else { @note }
}

pub data Order { time: Time, product: Product }

pub data Sellout { span: Span, product: Product }

pub spec fn is_covered(sellouts: [Sellout], product: Product, time: Int) -> Bool {
  any sellout in sellouts {
    sellout.product == product and sellout.span.start <= time and time < sellout.span.end
  }
}

pub spec fn are_apart(sellouts: [Sellout]) -> Bool {
  every i, a in sellouts {
    every j, b in sellouts {
      i == j or a.product != b.product or a.span.end <= b.span.start or b.span.end <= a.span.start
    }
  }
}

pub spec fn run_in_turn(pitches: [Pitch]) -> Bool {
  every later in 0..pitches.size {
    every earlier in 0..later { pitches[earlier].span.end <= pitches[later].span.start }
  }
}

spec fn come_in_turn(orders: [Order]) -> Bool {
  every later in 0..orders.size {
    every earlier in 0..later { orders[earlier].time <= orders[later].time }
  }
}

pub type Day {
  pub readonly span: Span,
  pub readonly products: List<Text>,
  pub readonly pitches: List<Pitch>,
  pub readonly orders: List<Order>,
  pub readonly sellouts: List<Sellout>,
}
  // Pitches and orders are in order of time, and only one pitch is on air at once.
  claim run_in_turn(@pitches) and come_in_turn(@orders)
  // One product's sellouts don't overlap.
  claim are_apart(@sellouts)
  // Every product is on the list.
  claim every pitch in @pitches { pitch.product < @products.size }
  claim every order in @orders { order.product < @products.size }
  claim every sellout in @sellouts { sellout.product < @products.size }
  // The span covers the pitches and the orders, though a sellout may run past it.
  claim every pitch in @pitches {
    @span.start <= pitch.span.start and pitch.span.end <= @span.end
  }
  claim every order in @orders { @span.start <= order.time < @span.end }

// The orders may be in any order, and the day's span is widened to take them in.
pub fn Day.new(
  aired: Span,
  take products: List<Text>,
  take pitches: List<Pitch>,
  take orders: List<Order>,
  take sellouts: List<Sellout>,
) -> Day {
  proved require run_in_turn(pitches) and are_apart(sellouts)
  proved require every pitch in pitches {
    pitch.product < products.size
      and aired.start <= pitch.span.start
      and pitch.span.end <= aired.end
  }

  proved require every order in orders { order.product < products.size }
  proved require every sellout in sellouts { sellout.product < products.size }
  claim result.products == products and result.pitches == pitches and result.sellouts == sellouts
  claim is_permutation(result.orders, old orders)

  orders.sort_by(order => order.time)
  var span = aired
  if orders.first() is some(first) { span.start = min(span.start, first.time) }
  if orders.last() is some(last) { span.end = max(span.end, last.time + 1) }
  Day { span, products, pitches, orders, sellouts }
}

pub fn Day.is_sold_out(self, product: Product, time: Int) -> Bool {
  claim result == is_covered(@sellouts, product, time)

  @sellouts.any(sellout => sellout.product == product and sellout.span.has(time))
}

// A list can't say when it was cut, so it's taken to begin with the second of its earliest order.
// Nothing is known before this time.
pub fn Day.list_start(self) -> Int {
  claim every order in @orders { result <= order.time }
  claim if @orders.is_empty() {
    result == @list_end()
  } else {
    any order in @orders { order.time == result }
  }

  if @orders.first() is some(first) { first.time } else { @list_end() }
}

// In the same way, it's taken to end with the second of its latest order.
// Nothing is known from this time on, and without an order nothing is known at all.
pub fn Day.list_end(self) -> Int {
  claim every order in @orders { order.time < result }
  claim @orders.is_empty() or any order in @orders { order.time + 1 == result }

  if @orders.last() is some(last) { last.time + 1 } else { -full_day }
}

// Returns the position of the pitch that's on air.
pub fn Day.pitch_at(self, time: Int) -> Size? { @pitches.find_where(pitch => pitch.span.has(time)) }

// A show is a run of pitches for one product, with nothing between them.
pub data Show { span: Span, product: Product }

pub fn Day.shows(self) -> List<Show> {
  var shows = List<Show>()
  for pitch in @pitches {
    if shows.last() is some(last)
        and last.product == pitch.product
        and last.span.end == pitch.span.start {
      shows[shows.size - 1].span.end = pitch.span.end
    } else {
      shows.push(Show { span: pitch.span, product: pitch.product })
    }
  }

  shows
}

// The times when a product was on air though it was sold out.
pub fn Day.sold_out_airtime(self) -> List<Span> {
  @shows().flat_map(show => {
    own = @sellouts.filter(sellout => sellout.product == show.product)
    own.filter_map(sellout => sellout.span.shared_with(show.span))
  })
}
