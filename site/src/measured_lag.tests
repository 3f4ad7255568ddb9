// Days whose lag is measured from one isolated reveal.
import random
import test_tabs { open_tab }
import ./rules/clock { minute }
import ./rules/day { Day, Kind }
import ./rules/headline
import ./rules/reveals
import ./rules/timing { Timing }
import ./testing/lists { rush }
import ./testing/outcome { outcome_of }
import ./testing/page_steps { headline_of, lag_evidence, open_day }
import ./testing/simulated_callers { Slot }

// Five products have three moments each, and then a sixth has a one-minute reveal.
fn measured_days(countdown_rate: F64, reveal_orders: F64, trickle: Int = 0) -> List<Day> {
  var rng = random.new(1), days = List<Day>()
  while days.size < 80 {
    var slots = List<Slot>()
    for product in 0..5 {
      for kind in [Kind.demonstration, Kind.testimonial] {
        slots.push(Slot { product, kind, minutes: 2 + rng.below(7), rate: 100.0 })
      }

      slots.push(Slot { product, kind: :countdown, minutes: 2, rate: countdown_rate })
    }

    slots.push(Slot { product: 5, kind: :price_reveal, minutes: 1, rate: reveal_orders })
    day = simulated_callers.play(edit rng, slots, trickle: trickle).day
    if reveals.survey(day).lag() is not none { days.push(day) }
  }

  days
}

fn winner_of(day: Day) -> Kind? {
  if outcome_of(day).headline is :plain(:winner(kind)) { kind } else { none }
}

test "a small reveal seldom gets a winner named when every way of selling pulls equally" {
  set_time_limit(120s)
  expect measured_days(100.0, 30.0).filter_map(winner_of).size <= 10
}

test "countdowns that pull twice as hard are named, more often after a larger reveal" {
  set_time_limit(120s)
  (reveal_orders, fewest) = each((30.0, 32), (300.0, 76))
  expect measured_days(200.0, reveal_orders).count(day => winner_of(day) == Kind.countdown)
    >= fewest
}

// A trickle of 1,200 puts 60 background orders among the reveal's.
test "the range holds the true lag, whatever the size of the reveal or of the background" {
  set_time_limit(120s)
  (reveal_orders, trickle) = each((30.0, 0), (300.0, 0), (60.0, 1200))
  days = measured_days(100.0, reveal_orders, trickle: trickle)
  expect days.count(day => Timing(day).range().has(3 * minute)) >= 70
}

test "a reveal with a tenth of the orders has a range that's about three times as wide" {
  set_time_limit(120s)
  widths = [30.0, 300.0].map(reveal_orders => {
    ranges = measured_days(100.0, reveal_orders).map(day => Timing(day).range())
    F64(ranges.sum(range => range.longest - range.shortest))
  })

  expect 2.5 < widths[0] / widths[1] < 4.0
}

test "the ends are credited on the measured curve, as the slider would have them" {
  day = measured_days(100.0, 30.0)[0]
  timing = Timing(day)
  ends = headline.ends_of(day, timing)
  expect timing.lag.sharpness != 3.0
  expect [ends.shortest, ends.longest].all(end => end.lag.sharpness == timing.lag.sharpness)
}

test "each sample shows its range, and opens on a winner" with test_tabs {
  tab = open_tab("/")
  expect lag_evidence(tab)[1] == "Allowing for luck, its range is 2m 31s to 3m 02s."
  expect headline_of(tab) == ["Countdowns moved viewers most."]
  tab.click("Late-night jewelry")
  expect lag_evidence(tab)[1] == "Allowing for luck, its range is 4m 16s to 5m 01s."
  expect headline_of(tab) == ["Testimonials moved viewers most."]
}

// The kettle's 25 callers come every 15 seconds from the reveal's middle. Luck is 4.75 callers, so
// the lag is the 13th's, and its range runs from the 8th to the 18th.
test "no winner is named that depends on a measured lag, until she sets it" with test_tabs {
  set_time_limit(120s)
  tab = open_day(
    "9:00, Mop, demo\n9:04, Mop, countdown\n9:08, Kettle, price reveal\n9:09, end",
    "8:30, Mop\n{rush("Mop", 90, 5 * minute + 15, 1)}{rush("Kettle", 25, 510, 15)}11:00, Mop",
  )
  expect lag_evidence(tab) == [
    "Half of the orders prompted by 1 isolated price reveal came within 3m.",
    "Allowing for luck, its range is 1m 45s to 4m 15s.",
  ]
  expect headline_of(tab) == [
    "The winner depends on the lag.",
    "Countdowns lead at 1m 45s, and demonstrations at 4m 15s.",
  ]
  tab.type("Usual lag", "181")
  expect headline_of(tab) == ["Demonstrations moved viewers most."]
}
