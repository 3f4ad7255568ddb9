import ../testing/fixtures {
  closing_order, day_of, kettle, minutes, opening_order, orders_of, pitch_of, quilt, sellout_of,
}
import ./day { Sellout }

test "a product is watched while it has stock and the list runs" {
  day = day_of(
    [pitch_of(kettle, :demonstration, 10, 30)],
    orders: orders_of(quilt, 1, 5, 6) + orders_of(kettle, 35 * 60, 15, 50),
    sellouts: [sellout_of(kettle, 45, 90), sellout_of(quilt, 0, 12), sellout_of(kettle, 20, 25)],
  )
  [found] = of_day(day) else panic("only the kettle is on air")
  expect found.watched == [minutes(5, 20), minutes(25, 45)]
  expect found.pitches == [[minutes(10, 20), minutes(25, 30)], [minutes(20, 25)]]
  expect orders(day).size == 25 * 60 and found.batches.map(it => it.orders) == List.filled(150, 10)
}

test "a batch stops at a sellout, and at each end of the list" {
  day = day_of(
    [pitch_of(kettle, :demonstration, 0, 1)],
    orders: [3, 9, 11, 14, 16, 19, 42].map(time => Order { time, product: kettle }),
    sellouts: [Sellout { span: Span { start: 13, end: 16 }, product: kettle }],
  )
  expect of_day(day)[0].batches.map(it => (it.span.start, it.span.end, it.orders))
    == [(3, 10, 2), (10, 13, 1), (16, 20, 2), (40, 43, 1)]
}

// The slowest callers of the longest lag take 75 minutes.
test "a pitch that no order could have come from is left out" {
  pitches = [0, 1, 75, 76].map(start => pitch_of(kettle, :talk, start, start + 1))
  day = day_of(pitches, orders: opening_order() + orders_of(kettle, 1, 76, 77) + closing_order())
  expect of_day(day)[0].pitches == [[minutes(1, 2)], [minutes(75, 76)]]
  expect of_day(day_of(pitches)).is_empty()
}

type Second = Int where 0 <= it < 3600

test "orders during a sellout, or for a product that's never on air, change nothing" (
  own: List<Second>,
  others: List<Second>,
) {
  (pitches, sellouts) = ([pitch_of(kettle, :demonstration, 10, 40)], [sellout_of(kettle, 20, 30)])
  plain = opening_order() + own.map(time => Order { time, product: kettle }) + closing_order()
  extra = others.map(time => Order { time, product: quilt })
    + others.map(time => Order { time: 1200 + time % 600, product: kettle })
  expect of_day(day_of(pitches, orders: plain + extra, sellouts: sellouts))
    == of_day(day_of(pitches, orders: plain, sellouts: sellouts))
}
