import ../testing/crowded_hour { day_with, quick_callers, trickle }
import ../testing/fixtures {
  closing_order, day_of, kettle, opening_order, orders_of, pitch_of, quilt, sellout_of,
}
import ../testing/simulated_callers { measured_days }

test "a day with no isolated reveal gets the fitted lag" {
  day = day_with(quick_callers())
  (found, fitted) = (Timing(day), fit.of_day(day))
  expect found.basis == :fitted(fitted) and found.range() == fitted.range
  expect found.lag == Lag(fitted.best.usual)
}

test "a day whose orders fit quick and slow callers alike gets the guess" {
  found = Timing(day_with(trickle()))
  expect found.basis == :guessed(:lags_fit_alike) and found.lag == Lag(180)
  expect found.range() == Range { shortest: 60, longest: 420 }
}

// The quilt is never on air, and the kettle's last 50 orders come while it's sold out.
test "a fit needs 100 orders that are evidence" {
  count = each(99, 100)
  orders = orders_of(kettle, count, 11, 15) + orders_of(kettle, 50, 60, 70)
  day = day_of(
    [pitch_of(kettle, :demonstration, 10, 14)],
    orders: orders + orders_of(quilt, 300, 0, 300),
    sellouts: [sellout_of(kettle, 60, 70)],
  )
  found = Timing(day)
  expect (found.basis is :fitted(_)) == (count == 100)
  expect (found.basis == :guessed(:too_few_orders)) == (count == 99)
}

test "too few orders is the reason if every lag fits alike too" {
  day = day_of([pitch_of(kettle, :talk, 10, 14)], orders: orders_of(kettle, 99, 0, 300))
  expect fit.of_day(day).range == Range { shortest: 15, longest: 900 }
  expect Timing(day).basis == :guessed(:too_few_orders)
}

// The reveal's 30 callers take a minute, and the quilt's 2,000 take six. Luck is 5.2 callers, so
// the range runs from the 10th to the 21st.
test "a measured lag stands, even if the rest of the day would fit another" {
  pitches = [pitch_of(kettle, :price_reveal, 10, 11), pitch_of(quilt, :demonstration, 60, 70)]
  orders = orders_of(kettle, 30, 11, 12) + orders_of(quilt, 2000, 66, 76)
  day = day_of(pitches, orders: opening_order() + orders + closing_order())
  found = Timing(day)
  expect fit.of_day(day).range.shortest > 300
  expect found.basis == :measured and found.lag.usual == 58
  expect found.range() == Range { shortest: 48, longest: 70 }
}

// The list begins a minute after the reveal does, and the callers take three.
test "a reveal that the list doesn't cover is fitted as any pitch is" {
  found = [day.Kind.price_reveal, day.Kind.talk].map(kind => {
    orders = orders_of(quilt, 1, 11, 12) + orders_of(kettle, 200, 13, 15) + closing_order()
    Timing(day_of([pitch_of(kettle, kind, 10, 12)], orders: orders))
  })

  expect found[0].survey.reveals[0].status == :not_covered
  expect found[0].basis is :fitted(_) and found[0].basis == found[1].basis
}

// A trickle of 1,200 puts 60 background orders among the reveal's.
test "the range holds the true lag, whatever the size of the reveal or of the background" {
  set_time_limit(120s)
  (reveal_orders, trickle) = each((30.0, 0), (300.0, 0), (60.0, 1200))
  days = measured_days(100.0, reveal_orders, trickle: trickle)
  expect days.count(day => Timing(day).range().has(3 * minute)) >= 70
}

test "a reveal with a tenth of the orders has a range that's about three times as wide" {
  set_time_limit(120s)
  widths = [30.0, 300.0].map(reveal_orders => {
    ranges = measured_days(100.0, reveal_orders).map(day => Timing(day).range())
    F64(ranges.sum(range => range.longest - range.shortest))
  })

  expect 2.5 < widths[0] / widths[1] < 4.0
}
