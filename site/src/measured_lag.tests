// Days whose lag is measured from one isolated reveal.
import random
import ./callers { Slot }
import ./rules/comparison
import ./rules/day { Day, Kind }
import ./rules/headline
import ./rules/report { Report }
import ./rules/reveals
import ./rules/timing { Timing }

// Five products have three moments each, and then a sixth has a one-minute reveal.
fn measured_days(countdown_rate: F64, reveal_orders: F64) -> List<Day> {
  var rng = random.new(1), days = List<Day>()
  while days.size < 80 {
    var slots = List<Slot>()
    for product in 0..5 {
      for kind in [Kind.demonstration, Kind.testimonial] {
        slots.push(Slot { product, kind, minutes: 2 + rng.below(7), rate: 100.0 })
      }

      slots.push(Slot { product, kind: :countdown, minutes: 2, rate: countdown_rate })
    }

    slots.push(Slot { product: 5, kind: :price_reveal, minutes: 1, rate: reveal_orders })
    day = callers.play(edit rng, slots).day
    if reveals.estimate(day).is_measured { days.push(day) }
  }

  days
}

fn winner_of(day: Day) -> Kind? {
  timing = Timing(day)
  report = Report(day, timing.lag)
  positions = comparison.pitches_in(report, day.span, none)
  ranked = comparison.standings(report, positions)
  :plain(:winner(kind)) =
    headline.of_pitches(ranked, positions, headline.ends_of(day, timing)) else return none
  kind
}

test "a small reveal seldom gets a winner named when every way of selling pulls equally" {
  set_time_limit(120s)
  expect measured_days(100.0, 30.0).filter_map(winner_of).size <= 10
}

test "countdowns that pull twice as hard are named, more often after a larger reveal" {
  set_time_limit(120s)
  (reveal_orders, fewest) = each((30.0, 32), (300.0, 76))
  expect measured_days(200.0, reveal_orders).count(day => winner_of(day) == Kind.countdown)
    >= fewest
}
