import ../testing/fixtures {
  closing_order, day_of, kettle, opening_order, orders_of, pitch_of, quilt, sellout_of,
}
import ./airtime

// The orders that each pitch gets, and then the background's.
fn totals(day: Day) -> List<Int> {
  lag = Lag(180)
  credits = assign(day, lag, day.pitches.map(pitch => airtime.of_pitch(day, pitch, lag)))
  var counts = List<Int>()
  for position in 0..day.pitches.size {
    counts.push(credits.count(credit => credit.source == :pitch(position)))
  }

  counts.push(credits.count(credit => credit.source == :background))
  counts
}

test "orders that arrive during the next product go back to their own pitch" {
  pitches = [pitch_of(kettle, :countdown, 10, 12), pitch_of(quilt, :demonstration, 12, 20)]
  orders = opening_order() + orders_of(kettle, 30, 13, 16)
  expect totals(day_of(pitches, orders: orders)) == [30, 0, 1]
}

test "orders before a pitch, as it begins or long after it are background" {
  orders = orders_of(kettle, 9, 7, 10) + orders_of(kettle, 1, 10, 11) + orders_of(kettle, 5, 27, 30)
  expect totals(day_of([pitch_of(kettle, :countdown, 10, 12)], orders: orders)) == [0, 15]
}

// The pitch's last second begins at 719, and five usual lags are 900.
test "nobody needs over five times the usual lag" {
  all_causes = causes.of_day(day_of([pitch_of(kettle, :countdown, 10, 12)]))
  found = [600, 601, 1619, 1620].map(
    time => causes.of_order(all_causes, Order { time, product: kettle }, Lag(180)).size
  )
  expect found == [0, 1, 1, 0]
}

test "a rush goes to the pitch one lag earlier, and not to the one on air" {
  pitches = [pitch_of(kettle, :demonstration, 10, 12), pitch_of(kettle, :talk, 12, 18)]
  orders = orders_of(kettle, 40, 13, 15) + closing_order()
  expect totals(day_of(pitches, orders: orders)) == [40, 0, 1]
}

test "a steady trickle stays in the background while a pitch is on" {
  pitches = [pitch_of(kettle, :talk, 100, 110)]
  counts = totals(day_of(pitches, orders: orders_of(kettle, 600, 0, 300)))
  expect counts[0] <= 1 and counts.sum() == 600
}

test "a weak pitch keeps its share beside a strong one" {
  var dealer = Dealer(Pulls { pitches: [3.0, 1.0], backgrounds: [1.0] })
  echoes = [Echo { pitch: 0, strength: 1.0 }, Echo { pitch: 1, strength: 1.0 }]
  var sources = List<Source>()
  for _ in 0..100 { sources.push(dealer.deal(kettle, echoes).source) }
  expect sources.count(source => source == :pitch(0)) == 60
  expect sources.count(source => source == :pitch(1)) == 20
}

test "orders during a sellout are background, and a pitch with no stock gets none" {
  pitches = [pitch_of(kettle, :countdown, 8, 10), pitch_of(kettle, :talk, 30, 35)]
  orders = orders_of(kettle, 6, 11, 14) + orders_of(kettle, 4, 36, 38)
  expect totals(day_of(pitches, orders: orders, sellouts: [sellout_of(kettle, 11, 35)]))
    == [0, 0, 10]
}

test "a day may have no orders or no pitches" {
  expect totals(day_of([pitch_of(kettle, :talk, 0, 5)])) == [0, 0]
  expect totals(day_of([], orders: orders_of(quilt, 3, 0, 5))) == [3]
}

test "a product that's on air all day doesn't lose its orders to the background" {
  pitches = List.filled_by(30, i => pitch_of(kettle, :demonstration, i * 10, i * 10 + 10))
  counts = totals(day_of(pitches, orders: orders_of(kettle, 3000, 3, 300)))
  expect counts[30] < 60
}
