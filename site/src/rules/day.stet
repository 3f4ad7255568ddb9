// What happened on one broadcast day: what was on air, what was ordered and what was sold out.
import ./clock { Span, Time, full_day }

pub table Kind  | label: Str      | plural: Str {
  demonstration | "Demonstration" | "Demonstrations"
  testimonial   | "Testimonial"   | "Testimonials"
  countdown     | "Countdown"     | "Countdowns"
  price_reveal  | "Price reveal"  | "Price reveals"
  talk          | "Talk"          | "Talk"
}

// A product is known by its position in the day's list of products.
pub type Product = Size

// A pitch is one on-air moment. Stet already uses the name Moment for a point in time.
pub data Pitch { span: Span, product: Product, kind: Kind, note: Text = "" }

pub fn Pitch.title(self) -> Text {
  if @note.is_empty() { @kind.label } else { @note }
}

pub data Order { time: Time, product: Product }

pub data Sellout { span: Span, product: Product }

pub spec fn is_covered(sellouts: [Sellout], product: Product, time: Int) -> Bool {
  any sellout in sellouts {
    sellout.product == product and sellout.span.start <= time and time < sellout.span.end
  }
}

pub spec fn are_apart(sellouts: [Sellout]) -> Bool {
  every i, a in sellouts {
    every j, b in sellouts {
      i == j or a.product != b.product or a.span.end <= b.span.start or b.span.end <= a.span.start
    }
  }
}

// Pitches and orders are in order of time, and one product's sellouts don't overlap. The span
// covers them all.
pub data Day {
  span: Span,
  products: List<Text>,
  pitches: List<Pitch>,
  orders: List<Order>,
  sellouts: List<Sellout>,
}

pub fn Day.is_sold_out(self, product: Product, time: Int) -> Bool {
  claim result == is_covered(@sellouts, product, time)

  @sellouts.any(sellout => sellout.product == product and sellout.span.has(time))
}

// A list can't say when it was cut, so it's taken to end with the second of its latest order.
// Nothing is known from this time on, and without an order nothing is known at all.
pub fn Day.list_end(self) -> Int {
  if @orders.last() is some(last) { last.time + 1 } else { -full_day }
}

// Returns the position of the pitch that's on air.
pub fn Day.pitch_at(self, time: Int) -> Size? { @pitches.find_where(pitch => pitch.span.has(time)) }

// A show is a run of pitches for one product, with nothing between them.
pub data Show { span: Span, product: Product }

pub fn Day.shows(self) -> List<Show> {
  var shows = List<Show>()
  for pitch in @pitches {
    if shows.last() is some(last)
        and last.product == pitch.product
        and last.span.end == pitch.span.start {
      shows[shows.size - 1].span.end = pitch.span.end
    } else {
      shows.push(Show { span: pitch.span, product: pitch.product })
    }
  }

  shows
}

// The times when a product was on air though it was sold out.
pub fn Day.sold_out_airtime(self) -> List<Span> {
  @shows().flat_map(show => {
    own = @sellouts.filter(sellout => sellout.product == show.product)
    own.filter_map(sellout => sellout.span.shared_with(show.span))
  })
}
