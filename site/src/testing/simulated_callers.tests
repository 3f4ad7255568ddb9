// Simulated days whose callers follow the page's usual curve, with a lag of 3 minutes.
import random { Rng }
import ../rules/clock { Span, hour, minute }
import ../rules/day { Day, Kind, Order, Pitch, Product }
import ../rules/reveals

// One moment, and the orders that each of its minutes prompts on average.
pub data Slot { product: Product, kind: Kind, minutes: Int, rate: F64 }

// `truths` has the number of orders that each pitch really prompted.
pub data Played { day: Day, truths: List<Int> }

// The show starts at nine, and the list runs from 8:00 to 13:00. Each product gets `trickle`
// background orders in that time.
pub fn play(edit rng: Rng, slots: [Slot], trickle: Int = 0) -> Played {
  var pitches = List<Pitch>(), truths = List<Int>(), now = 9 * hour
  var orders: List<Order> = [8, 13].map(hours => Order { time: hours * hour, product: 0 })
  for slot in slots {
    span = Span { start: now, end: now + slot.minutes * minute }
    times = order_times(edit rng, span, slot.rate)
    pitches.push(Pitch { span, product: slot.product, kind: slot.kind })
    truths.push(times.size)
    orders.append(times.map(time => Order { time, product: slot.product }))
    now = span.end
  }

  products = (slots.map(slot => slot.product).max() else 0) + 1
  for i in 0..products * trickle {
    orders.push(Order { time: 8 * hour + rng.below(5 * hour), product: i % products })
  }

  names = List.filled_by(products, i => "Product {i}")
  Played { day: Day(Span { start: 9 * hour, end: now }, names, pitches, orders, []), truths }
}

fn order_times(edit rng: Rng, span: Span, rate: F64) -> List<Int> {
  var times = List<Int>(), now = F64(span.start)
  loop {
    now -= (1.0 - rng.float()).ln() * F64(minute) / rate
    if now >= F64(span.end) { return times }

    // The odds of having ordered are the cube of the delay, in usual lags, and that stops at five.
    share = rng.float() * 125.0 / 126.0
    delay = 180.0 * (share / (1.0 - share)).pow(1.0 / 3.0)
    times.push((now + delay).to_int() else panic("it's a time"))
  }
}

// Eighty days whose lag can be measured. On each, five products have three moments each, and then a
// sixth has a one-minute reveal.
pub fn measured_days(countdown_rate: F64, reveal_orders: F64, trickle: Int = 0) -> List<Day> {
  var rng = random.new(1), days = List<Day>()
  while days.size < 80 {
    var slots = List<Slot>()
    for product in 0..5 {
      for kind in [Kind.demonstration, Kind.testimonial] {
        slots.push(Slot { product, kind, minutes: 2 + rng.below(7), rate: 100.0 })
      }

      slots.push(Slot { product, kind: :countdown, minutes: 2, rate: countdown_rate })
    }

    slots.push(Slot { product: 5, kind: :price_reveal, minutes: 1, rate: reveal_orders })
    day = play(edit rng, slots, trickle: trickle).day
    if reveals.survey(day).lag() is not none { days.push(day) }
  }

  days
}
